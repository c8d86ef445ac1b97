// Manuscripts for the tests of several modules.
import time
import ./day { Day }
import ./ledger { Tally }
import ./prose { Chapter, Passage }
import ./record { Row, RowKind }

pub const rain = "The rain came down all night on the tin roof."  // 10 words
pub const slate = "The rain came down all night on the slate roof."
pub const lamp = "Mara trimmed the lamp and waited."  // 6 words
pub const boat = "By morning the boat was gone."      // 6 words
pub const gulls = "Gulls walked the quay."            // 4 words

pub const storm = "The storm came in after four."  // 6 words
pub const unlit = "Mara did not light the lamp."   // 6 words
pub const stove = "Mara did not light the stove."
pub const slept = "Nobody slept that night."  // 4 words

// Each of these resembles the next.
pub const no = "“No,” she said."
pub const yes = "“Yes,” she said."
pub const yes_then = "“Yes,” she then said."

// These resemble `no` too.
pub const whisper = "“No,” she whispered."
pub const home = "“Go home,” she said."
pub const he_left = "“No,” she said. He left."

// A paragraph of 28 words, and a reworking of 27 that's too far from it to be taken for it.
pub const out_late = "Her father's boat was still out beyond the reef. He had left before dawn "
  + "with the Keane boy and two dozen pots, promising to be home for tea."

pub const not_back = "Her father's boat had not come back from the reef. He had gone out before "
  + "dawn with the Keane boy, and nobody had seen a sail since."

// A paragraph of 22 words, and a light reworking of it.
pub const apron = "Mara carried the knocker home in her apron and hid it under the stairs. "
  + "Years later she could not have said why."

pub const shawl = apron.replace("apron", "shawl")

// A paragraph of 23 words, and what's left of it without the 13 of its first two sentences.
pub const ferry = "The ferry was late. Mara stood on the quay and watched the gulls. {trimmed}"
pub const trimmed = "Nobody spoke. It began to rain. She did not move."

// Lines of 8 words, which are nearly the same.
pub const harbour = "\"I was down at the harbour,\" he said."
pub const pub_line = harbour.replace("harbour", "pub")

// A paragraph of 27 words, which has a short sentence and the word "no" in it.
pub const sleepless = "Nobody in the village slept that night, and no lamp was put out. "
  + "She waited. The slates went one after another, and the dogs howled until dawn."

// In these tests a bar separates paragraphs.
fn with_breaks(text: Str) -> Text { text.replace("|", "\n\n") }

pub fn paragraphs_in(text: Str) -> List<Passage> { prose.paragraphs_of(with_breaks(text)) }

// Reads a book such as "1:First.|Second./2:Third.", where a slash separates chapters, and a colon
// follows a chapter's name.
pub fn book(text: Str) -> List<Chapter> {
  text.split('/').map(chapter => {
    (name, some(body)) = chapter.cut(':') else panic("a chapter needs a name")
    Chapter { name, text: with_breaks(body) }
  })
}

// Returns a date in January 2027, whose Mondays are the 4th, 11th, 18th and 25th.
pub fn january(day: Int) -> time.Date { time.Date.of(2027, 1, day) else panic("no such day") }

// Returns a day once it has taken in each of these books as a save.
pub fn play(take today: Day, saves: [Str]) -> Day {
  for save in saves { today.record(book(save)) }
  today
}

// Returns a day in that month after the morning's book, which comes first, and then each save. The
// `notes` are there all along.
pub fn day_after(saves: [Str], notes: Str = "", day: Int = 8) -> Day {
  var morning = Day.new(january(day), book(saves[0]))
  _ = morning.see_notes(paragraphs_in(notes))
  play(morning, saves[1..])
}

pub fn tally_after(saves: [Str], notes: Str = "") -> Tally {
  day_after(saves, notes).figures().tally
}

// Returns the tally and the Moves bar.
pub fn bars_of(today: Day) -> (Tally, Size) {
  figures = today.figures()
  (figures.tally, figures.moved)
}

pub fn bars(saves: [Str]) -> (Tally, Size) { bars_of(day_after(saves)) }

pub fn row_on(day: Int, kind: RowKind, saves: [Str]) -> Row {
  Row.of(day_after(saves, day: day), day, kind)
}
