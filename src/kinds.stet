// The kinds of work, and how their figures are worded.
import extra/tui
import ./day { Figures }

// Each has its own mark as well as its own color, for those who can't tell the colors apart.
pub table Kind | title: Str      | color: tui.Color | mark: Str {
  fresh        | "Fresh writing" | :green           | "█"
  reworked     | "Reworking"     | :yellow          | "▒"
  cut          | "Cuts"          | :red             | "╳"
  moved        | "Moves"         | :blue            | "≡"
  copied       | "Copies"        | :magenta         | "░"
}

pub fn Kind.style(self) -> tui.Style { tui.Style { color: @color } }

// Putting one word in place of another is one word of reworking.
pub fn Kind.words(self, figures: Figures) -> Size {
  match self {
    :fresh => figures.tally.fresh
    :reworked => max(figures.tally.reworked_in, figures.tally.reworked_out)
    :cut => figures.tally.cut
    :moved => figures.moved
    :copied => figures.tally.copied
  }
}

pub fn signed(n: Int) -> Text {
  sign = if n > 0 { "+" } else if n < 0 { "−" } else { "" }
  "{sign}{n.abs().with_commas()}"
}

// Each figure has the sign of what it does to the manuscript's length.
pub fn Kind.figure(self, figures: Figures) -> Text {
  words = @words(figures)
  match self {
    :fresh | :copied => signed(words)
    :reworked if words > 0 => {
      parts = [figures.tally.reworked_in, -figures.tally.reworked_out]
      parts.filter(part => part != 0).map(part => signed(part)).join(" ")
    }
    :reworked | :moved => words.with_commas()
    :cut => signed(-words)
  }
}

// Copies usually last only until the other half of a move is saved, so their row comes and goes.
pub fn shown_kinds(figures: Figures) -> List<Kind> {
  Kind.all.filter(kind => kind is not :copied or figures.tally.copied > 0)
}

pub fn balance(figures: Figures) -> Text {
  (gained, lost) = (figures.tally.gained().with_commas(), figures.tally.lost().with_commas())
  "{gained} gained − {lost} lost = {signed(figures.length - figures.morning_length)}"
}

pub fn lengths(figures: Figures) -> Text {
  "{figures.morning_length.with_commas()} → {figures.length.with_commas()} words"
}
