// What the day remembers about one paragraph.
import fnv
import ./prose { Chapter, Passage, have_words }

// A paragraph in the book, and the name of its chapter.
pub data Spot { chapter: Text, paragraph: Passage }

pub fn Spot.without_chapter(self) -> Spot { Spot { chapter: "", paragraph: @paragraph } }

pub spec fn words_of_book(chapters: [Chapter]) -> List<List<Int>> {
  chapters.flat_map(chapter => prose.words_of_file(chapter.text))
}

pub fn spots_of(chapters: [Chapter]) -> List<Spot> {
  claim have_words(result.map(spot => spot.paragraph), words_of_book(chapters))

  var spots = List<Spot>()
  for at, chapter in chapters {
    invariant have_words(spots.map(spot => spot.paragraph), words_of_book(chapters[..at]))

    paragraphs = prose.paragraphs_of(chapter.text)
    found = paragraphs.map(paragraph => Spot { chapter: chapter.name, paragraph })
    prove found.map(spot => spot.paragraph) == paragraphs
    spots.append(found)
  }

  spots
}

// What a paragraph was last changed back from.
pub type Rejected = wording(Text) | being_cut

pub data History {
  forms: List<u64> = [],        // its wordings, oldest first, once it has had more than one
  is_retreating: Bool = false,  // Its last change was to an older wording.
  times_changed_back: Size = 0,
  rejected: Rejected? = none,
}

pub fn form_of(paragraph: Passage) -> u64 { fnv.hash_64(paragraph.text) }

fn History.change_back(edit self, take rejected: Rejected) {
  @times_changed_back += 1
  @rejected = rejected
}

// Holding down Undo passes through many saved wordings, so only a change of direction counts.
fn History.reword(edit self, before: Passage, after: Passage) {
  if @forms.is_empty() { @forms.push(form_of(before)) }
  from = @forms.find(form_of(before)) else panic("every wording is recorded")
  to = @forms.find(form_of(after)) else {
    @forms.push(form_of(after))
    @is_retreating = false
    return
  }

  if (to < from) != @is_retreating { @change_back(:wording(before.text)) }
  @is_retreating = to < from
}

// One paragraph, whatever its wording. If it's cut, `spot` and `position` say where it last was.
pub data Track {
  id: Size,    // Later paragraphs have higher ids.
  home: Text,  // the chapter that it began the day in, or was written in
  spot: Spot,
  position: Size,
  is_new: Bool,              // It wasn't there in the morning.
  cut_before: Size? = none,  // While it's cut, this is the first id that was given out afterward.
  is_moved: Bool = false,
  touched_in: Size = 0,  // the number of the last save that did anything to it, or 0
  history: History = History {},
}

// Saves are numbered from 1, and the morning's paragraphs come before any.
pub fn Track.new(id: Size, spot: Spot, position: Size, save: Size = 0) -> Track {
  Track { id, home: spot.chapter, spot, position, is_new: save > 0, touched_in: save }
}

pub fn Track.is_cut(self) -> Bool { @cut_before is not none }

// Returns the book that these tracks were last in.
pub fn spots_in_book(tracks: [Track]) -> List<Spot> {
  tracks
    .filter(track => not track.is_cut())
    .sorted_by(track => track.position)
    .map(track => track.spot)
}

pub fn Track.is_steady(self) -> Bool { not @is_cut() and not @is_moved }

pub fn Track.moved_words(self) -> Size {
  if @is_moved and not @is_cut() { @spot.paragraph.words } else { 0 }
}

// Records where and how the paragraph stands after a save.
pub fn Track.continue_at(edit self, spot: Spot, position: Size, is_moved: Bool, save: Size) {
  if spot != @spot or is_moved != @is_moved or @is_cut() { @touched_in = save }
  if spot.paragraph != @spot.paragraph {
    @history.reword(@spot.paragraph, spot.paragraph)
  } else if @is_cut() and (not is_moved or (spot == @spot and position == @position)) {
    @history.change_back(:being_cut)
  }

  (@spot, @position, @is_moved, @cut_before) = (spot, position, is_moved, none)
}

// Takes it that the paragraph was cut when it had this earlier wording, and never had the later
// ones.
pub fn Track.rewind(edit self, wording: Passage, cut_before: Size) {
  at = @history.forms.find(form_of(wording)) else panic("it has had that wording")
  @history.forms.truncate(if at == 0 { 0 } else { at + 1 })
  (@spot.paragraph, @cut_before) = (wording, cut_before)
}
