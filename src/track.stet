// What the day remembers about one paragraph.
import ./prose { Chapter, Passage }

// A paragraph in the book, and the name of its chapter.
pub data Spot { chapter: Text, paragraph: Passage }

pub fn spots_of(chapters: [Chapter]) -> List<Spot> {
  chapters.flat_map(chapter => {
    prose.paragraphs_of(chapter.text).map(paragraph => Spot { chapter: chapter.name, paragraph })
  })
}

// One paragraph, whatever its wording. If it's cut, `spot` and `position` say where it last was.
pub data Track {
  id: Size,    // Later paragraphs have higher ids.
  home: Text,  // the chapter that it began the day in, or was written in
  spot: Spot,
  position: Size,
  is_new: Bool,              // It wasn't there in the morning.
  cut_before: Size? = none,  // While it's cut, this is the first id that was given out afterward.
  is_moved: Bool = false,
}

pub fn Track.new(id: Size, spot: Spot, position: Size, is_new: Bool) -> Track {
  Track { id, home: spot.chapter, spot, position, is_new }
}

pub fn Track.is_cut(self) -> Bool { @cut_before is not none }

// Records where and how the paragraph stands after a save.
pub fn Track.continue_at(edit self, spot: Spot, position: Size, is_moved: Bool) {
  (@spot, @position, @is_moved, @cut_before) = (spot, position, is_moved, none)
}
