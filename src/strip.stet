// Draws the book from its first word to its last, colored where the day's work was.
import unicode
import extra/term_ui as ui
import extra/tui { Frame, Style }
import ./book_map { BookMap, Visit }
import ./kinds { Kind }

const dim = Style { dim: true }

// The end of the book is in the last column.
fn column_of(word: Size, length: Size, columns: Size) -> Int {
  if word >= length { columns - 1 } else { word * columns / length }
}

// Returns the first and last column of a visit, which always has at least one.
fn columns_of(visit: Visit, length: Size, columns: Size) -> (Int, Int) {
  first = column_of(visit.start, length, columns)
  after = if visit.end >= length { columns } else { column_of(visit.end, length, columns) }
  (first, max(first, after - 1))
}

// Returns a chapter's name if that fits, or else the number in it, or else as much as fits.
fn label_for(name: Str, room: Int) -> Text {
  if unicode.display_width(name) <= room { return name }
  (folder, file) = name.cut_last('/')
  numbers = unicode.split_where(file else folder, c => not c.is_digit())
  match numbers.first_where(number => not number.is_empty()) {
    some(number) => if number.size <= room { number } else { "" }
    none => if room >= 2 { unicode.truncate(name, room) } else { "" }
  }
}

fn draw_chapters(edit frame: Frame, map: BookMap) {
  starts = map.chapters.map(chapter => column_of(chapter.start, map.length, frame.columns))
  for at, chapter in map.chapters {
    room = (starts.get(at + 1) else frame.columns) - starts[at] - 1
    frame.put(starts[at], 0, "╷{label_for(chapter.name, room)}", dim)
    frame.put(starts[at], 1, "┴", dim)
  }
}

fn draw_pointer(edit frame: Frame, latest: Visit, length: Size) {
  (first, last) = columns_of(latest, length, frame.columns)
  (column, width) = ((first + last) / 2, unicode.display_width(latest.chapter))
  is_on_right = column + 2 + width <= frame.columns or column < frame.columns / 2
  frame.put(column, 2, "▲", Style { bold: true })
  frame.put(if is_on_right { column + 2 } else { column - 1 - width }, 2, latest.chapter, Style {})
}

fn draw(edit frame: Frame, map: BookMap) {
  frame.put(0, 1, "─".repeat(frame.columns), dim)
  draw_chapters(edit frame, map)

  // Cuts go on top, since they're one column wide however much was cut.
  for visit in map.visits.sorted_by(found => found.kind == :cut) {
    kind = visit.kind else continue
    (first, last) = columns_of(visit, map.length, frame.columns)
    frame.put(first, 1, kind.mark.repeat(last - first + 1), kind.style())
  }

  if map.visits.last() is some(latest) { draw_pointer(edit frame, latest, map.length) }
}

pub fn show(map: BookMap, is_wide: Bool) {
  ui.column(() => {
    ui.row(gap: 2, () => {
      ui.label("Where you've been", style: Style { bold: true })
      ui.spacer()
      for kind in Kind.all {
        if is_wide and kind is not :copied {
          ui.label("{kind.mark} {kind.name}", style: kind.style())
        }
      }
    })

    ui.canvas(height: :fixed(3), (edit frame) => draw(edit frame, map))
  })
}

// Fills the rest of the screen with the paragraphs that were last worked on.
pub fn show_recent(map: BookMap, is_wide: Bool) {
  ui.canvas((edit frame) => {
    var recent = List<read Visit>()
    for visit in reverse map.visits {
      if visit.kind is not none and recent.size < frame.rows { recent.push(visit) }
    }

    widest = recent.map(visit => unicode.display_width(visit.chapter)).max() else 0
    name_width = min(widest, if is_wide { 20 } else { 8 })
    for row, visit in recent {
      if visit.kind is some(kind) { frame.put(0, row, kind.mark, kind.style()) }
      frame.put(2, row, unicode.truncate(visit.chapter, name_width), dim)
      text = unicode.truncate(visit.text, frame.columns - name_width - 4)
      frame.put(name_width + 4, row, text, Style { strike: visit.kind == :cut })
    }
  })
}
