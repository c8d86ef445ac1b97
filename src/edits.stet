// Says which wordings could be edits of a paragraph, going by their text alone.
import ./likeness
import ./lineage { Heir }
import ./prose { Passage, sentences_of }

// A paragraph that was saved in the middle of its first few words may have no whole word in common
// with its next form.
pub fn is_first_keystrokes(before: Passage, after: Passage) -> Bool {
  before.words <= 4 and after.text.starts_with(before.text)
}

// A paragraph that's saved while it's being deleted may have too little left to resemble it.
pub fn is_remnant(before: Passage, after: Passage) -> Bool {
  start = before.text.common_prefix(after.text).size
  before.text[start..].ends_with(after.text[start..])
}

pub spec fn has_sentence(paragraph: Passage, sentence: Passage) -> Bool {
  opaque
  sentences_of(paragraph).has(sentence)
}

pub fn sentences_in(paragraph: Passage) -> List<Passage> {
  claim every sentence in result { has_sentence(paragraph, sentence) }

  sentences_of(paragraph)
}

pub spec fn share_a_sentence(one: Passage, other: Passage) -> Bool {
  any sentence: Passage {
    has_sentence(one, sentence) and has_sentence(other, sentence)
  }
}

// Says that `wording` is enough like `draft` that it could be taken for an edit of it.
pub spec fn may_become(draft: Passage, wording: Passage) -> Bool {
  opaque
  likeness.overlap_of(draft, wording).is_resemblance()
    or is_first_keystrokes(draft, wording)
    or is_remnant(draft, wording)
    or (wording.words == 1 and draft.text.contains(wording.text))
    or share_a_sentence(draft, wording)
}

// Says that a paragraph that was cut earlier is plainly back, as `wording` or inside it.
pub spec fn comes_back_as(draft: Passage, wording: Passage) -> Bool {
  likeness.overlap_of(draft, wording).is_return()
}

pub spec fn are_holders(holders: Map<Passage, List<Heir>>, wordings: [Passage]) -> Bool {
  every sentence, heirs in holders {
    every heir in heirs {
      wordings.has(heir.wording.value) and has_sentence(heir.wording.value, sentence)
    }
  }
}

pub fn holders_of_sentences(wordings: [Passage]) -> Map<Passage, List<Heir>> {
  claim are_holders(result, wordings)

  var holders = Map<Passage, List<Heir>>()
  for wording in wordings {
    invariant are_holders(holders, wordings)

    heir = Heir.of(wording)
    for sentence in sentences_in(wording) {
      invariant are_holders(holders, wordings)

      holders.get_or_insert(sentence, []).push(heir)
    }
  }

  holders
}
