// Tests of whole days on which a chapter is backed up inside the book.
import ./day { Figures }
import ./ledger { Tally }
import ./prose { Passage }
import ./samples { apron, book, day_after, ferry, gulls, no, rain, storm, stove, trimmed, unlit }

// Returns a book with these two files, in the order of their names.
fn with_backup(original: Str, name: Str, backup: Str) -> Text {
  if name == "0" { "0:{backup}/1:{original}" } else { "1:{original}/{name}:{backup}" }
}

test "editing a chapter that's been backed up counts as it does without the backup" {
  name = each("old", "0", "1 copy")
  (start, end, tally, words) = each(
    ("{storm}|{ferry}", "{storm}|{trimmed}", Tally { cut: 13 }, 29),
    ("{storm}|{unlit}", "{storm}|{stove}", Tally { reworked_in: 1, reworked_out: 1 }, 12),
  )

  saves: [Str] = ["1:{start}", with_backup(start, name, start), with_backup(end, name, start)]
  figures = Figures { tally, moved: 0, morning_length: words, length: words - tally.cut }
  expect day_after(saves).figures() == Figures {
    ..figures,
    tally: Tally { ..tally, copied: words },
    length: figures.length + words,
  }

  expect day_after(saves + ["1:{end}"]).figures() == figures
}

type Revision =
  | reword(word: u8)
  | add_sentence
  | delete_sentences(from: u8, count: u8)
  | split(after: u8)
  | join
  | write
  | undo(is_cut_first: Bool)
  | cut_and_restore

// `step` keeps the new words apart from all others.
fn revised(paragraphs: [Text], at: Size, revision: Revision, step: Int) -> List<Text> {
  (text, size) = (paragraphs[at], paragraphs.size)
  sentences = prose.sentences_of(Passage.of(text)).map(sentence => sentence.text)
  new_sentence = "Then{step} came{step} more{step}."
  pieces: List<Text> = match revision {
    :reword(word) => {
      var words: List<Text> = text.words().map(found => copy found)
      edit changed = words[word % words.size]
      changed = if changed.contains(".") { "Word{step}." } else { "Word{step}" }
      [words.join(" ")]
    }
    :add_sentence => ["{text} {new_sentence}"]
    :delete_sentences(from, count) if sentences.size > 1 => {
      start = from % sentences.size
      end = min(start + 1 + count % (sentences.size - 1), sentences.size)
      [(sentences[..start] + sentences[end..]).join(" ")]
    }
    :split(after) if sentences.size > 1 => {
      end = 1 + after % (sentences.size - 1)
      [sentences[..end].join(" "), sentences[end..].join(" ")]
    }
    :join if at + 1 < size => {
      return paragraphs[..at] + ["{text} {paragraphs[at + 1]}"] + paragraphs[at + 2..]
    }
    :write => [text, new_sentence]
    else => [text]
  }

  paragraphs[..at] + pieces + paragraphs[at + 1..]
}

const names: List<Text> = ["old", "0", "1 copy"]

// The backup is made before the revision at `made_at`, and deleted before that at `deleted_at`.
fn expect_no_difference(
  revisions: [(u8, Revision)],
  is_from_today: Bool,
  name: Str,
  made_at: Int,
  deleted_at: Int,
) {
  first: List<Text> = [storm, ferry, no, apron, unlit]
  var paragraphs = copy first, earlier = List<List<Text>>()
  var plain = day_after(["1:{if is_from_today { rain } else { paragraphs.join("|") }}/x:{gulls}"])
  plain.record(book("1:{paragraphs.join("|")}/x:{gulls}"))
  var backed_up = copy plain, backup = ""
  for step, (which, revision) in revisions {
    var saves: List<List<Text>> = [paragraphs]
    if step == made_at { backup = paragraphs.join("|") }
    if step == deleted_at { backup = "" }

    at = which % paragraphs.size
    match revision {
      :undo(is_cut_first) => if earlier.pop() is some(last) {
        // Cutting what the backup has may be half of a move, and so may pasting it. So that's only
        // taken for restoring if it adds no writing, as with the morning's wording.
        is_restored = not is_from_today and last == first and backup == first.join("|")
        if is_cut_first and is_restored { saves.push(paragraphs.filter(text => last.has(text))) }
        paragraphs = last
      }
      :cut_and_restore => saves.push(paragraphs[..at] + paragraphs[at + 1..])
      else => {
        // Undoing a new paragraph cuts it whole, which may show as a move to the backup.
        if revision is :write { earlier.clear() } else { earlier.push(paragraphs) }
        paragraphs = revised(paragraphs, at, revision, step)
      }
    }

    for save in saves + [paragraphs] {
      text = save.join("|")
      files: Text = if backup == "" { "1:{text}" } else { with_backup(text, name, backup) }
      plain.record(book("1:{text}/x:{gulls}"))
      backed_up.record(book("{files}/x:{gulls}"))
    }

    (figures, copies) = (plain.figures(), backup.replace("|", " ").words().count())
    tally = Tally { ..figures.tally, copied: figures.tally.copied + copies }
    expect backed_up.figures().tally == tally
    if backup == "" or not revisions.any(other => other.1 is :cut_and_restore | :undo(true)) {
      expect backed_up.figures().moved == figures.moved
    }
  }
}

test "any revision counts as it does with no backup, while that's there and once it's gone" (
  revisions: [(u8, Revision); 5],
  is_from_today: Bool,
  name: u8,
  made_at: u8,
  lasts: u8,
) {
  made = made_at % 3
  expect_no_difference(revisions, is_from_today, names[name % 3], made, made + 1 + lasts % 5)
}

test "joining and undoing don't confuse a chapter with its backup" {
  revisions: List<(u8, Revision)> = each(
    [(0, :add_sentence), (1, :add_sentence), (0, :join), (0, :undo(false))],
    [(0, :add_sentence), (0, :undo(false)), (0, :join), (0, :add_sentence)],
    [(3, :join), (0, :undo(false)), (0, :cut_and_restore), (4, :reword(0))],
    [(1, :join), (0, :cut_and_restore), (1, :split(1)), (0, :add_sentence)],
    [(3, :join), (3, :write), (3, :join), (3, :split(0)), (0, :add_sentence)],
  )
  expect_no_difference(revisions, each(false, true), names[each(0..3)], 0, each(1..5))
}

test "a backup from an earlier day makes no difference either" (
  revisions: [(u8, Revision); 4],
  which_name: u8,
) {
  name = names[which_name % 3]
  var paragraphs: List<Text> = [storm, ferry, no, apron, unlit]
  backup = paragraphs.join("|")
  var plain = day_after(["1:{backup}"]), backed_up = day_after([with_backup(backup, name, backup)])
  for step, (which, revision) in revisions {
    paragraphs = revised(paragraphs, which % paragraphs.size, revision, step)
    plain.record(book("1:{paragraphs.join("|")}"))
    backed_up.record(book(with_backup(paragraphs.join("|"), name, backup)))
    expect backed_up.figures().tally == plain.figures().tally
    expect backed_up.figures().moved == plain.figures().moved
  }
}

test "a paragraph that's cut whole has moved to the backup, until that's deleted" {
  start = "{storm}|{ferry}"
  saves: [Str] = ["1:{start}", with_backup(start, "old", start), with_backup(storm, "old", start)]
  expect day_after(saves).figures()
    == Figures { tally: Tally { copied: 6 }, moved: 23, morning_length: 29, length: 35 }
  expect day_after(saves + ["1:{storm}"]).figures()
    == Figures { tally: Tally { cut: 23 }, moved: 0, morning_length: 29, length: 6 }
}
