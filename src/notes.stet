// Remembers which paragraphs the writer's notes have had, so that moving one into a chapter isn't
// taken for writing it. It holds none of their text.
import bytes { Bytes }
import ./prose { Passage }
import ./track { form_of }

// The forms of those that were read today, and of those that an earlier day passed on.
pub type Notes { today: Set<u64> = Set(), earlier: Set<u64> = Set() }

pub Notes is Bytes

pub fn Notes.new() -> Notes { Notes {} }

pub fn Notes.has(self, paragraph: Passage) -> Bool {
  form = form_of(paragraph)
  @today.has(form) or @earlier.has(form)
}

// Returns whether any of them is new today.
pub fn Notes.add(edit self, paragraphs: [Passage]) -> Bool {
  count = @today.size
  @today.extend(paragraphs.map(form_of))
  @today.size > count
}

// One that has left the notes lasts as long as a cut does, so only an idle day passes them all on.
pub fn Notes.next(self, is_idle: Bool) -> Notes {
  Notes { earlier: if is_idle { @today.union(@earlier) } else { @today } }
}
