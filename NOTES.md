# Notes

## Open questions
- **Should paragraph breaks be followed sentence by sentence?** Moving breaks back and forth over several saves, or joining equal lines to different neighbors, can show a few lines as Moves, or as both fresh and cut. Paragraphs are matched whole, so one whose halves both went into longer ones, or whose equal was matched instead, is lost.
- **What if a whole chapter looks like a quoted letter?** If each paragraph is one line that starts with spaces, and there are no blank lines, the exception for indents covers all of it. The exception is followed, so a line there that looks wrapped is joined to the next, and moving it alone can break rule 1.
- **What if the morning's wording is put back before the changed one is cut?** Once both have been saved in the book together, they count as two paragraphs, and cutting the changed one is an ordinary cut, which leaves its writing on the bars. It could be half of a move, and if the cut took that writing back, the paste would count as writing.
- **What if half of a move could also be an edit?** These are taken for edits, and can break rule 1:
  - A paragraph is pasted in the very place of one that's much like it, and the original is cut afterward. The saves are then the same, byte for byte, as if she had edited the one and cut the other.
  - A line that's in the book twice is pasted, and its twin is edited before the move is finished. That's taken for an edit of the copy, or else any new paragraph that was saved at "No." would stay partly a copy. Likewise, if a line is edited and pasted in the save that rewrites its twin beyond recognition, the paste is taken for the twin.
  - A line that's in the book twice is cut, and a new one much like it is typed before the paste, or its twins are split, joined or changed back. The paste can then be a copy, and leave the cut standing.
- **Should each of several equal lines be followed by its place?** That would settle the last two cases, but a move could then change how other typing in its save is counted. As it is, editing or splitting several equal lines in one save can also show as a small move.
- **What if a copy is reworked, and then it or its original is deleted?** Deleting the original of a lightly reworked morning paragraph finishes a move. Otherwise they count as two paragraphs, so Copies and Cuts both stay up, and a changed sentence of one that was written today is fresh twice. The same goes for a sentence that's taken from a cut paragraph. The alternative is to cancel the copy against the cut, but then restoring that paragraph would change more than Cuts.
- **What if a move spans two days?** A paragraph that's cut before 4 in the morning and pasted after it is fresh writing, against rule 1, since a day knows nothing of the one before. The alternative is to keep yesterday's cuts, and count such a paste as a copy.

## Rules that must always hold
1. Moving an unchanged paragraph, even to another file, never counts as writing, whichever file I save first, and whether I mark my paragraphs by blank lines or by indents.
2. Words gained minus words lost always equals the change in my manuscript's length.
3. Restoring a paragraph that I cut earlier today cancels the cut, even if I had changed it first, or closed the screen in between.
4. My chapter files are never changed.
5. A file that's half saved or can't be read isn't counted as a cut.

## Other rules that a writer would notice
- Chapters are the .txt, .text, .md and .markdown files in the folder and below it, in order of name, with 2 before 10. Symbolic links, and names that begin with `.`, `~` or `#`, are left out.
- Files are read as UTF-8, or as UTF-16 if they begin with its mark. In other encodings accents are lost, but words are still counted. Lines may end with LF, CR LF, CR or Unicode's line and paragraph separators.
- A word is whatever stands between spaces and has a letter or a digit, so languages that are written without spaces aren't counted usefully.
- A paragraph ends at a blank line, a heading or an indent, with the exception in README.md. Between those, each line is a paragraph, unless the lines look wrapped: they stop in mid-sentence, and are 55 to 120 characters long or are followed by a small letter. A title such as "Mrs." is in mid-sentence, and so is a long line's question that's followed by "she asked". Rewrapping changes no count as long as the lines still look wrapped.
- Bars compare the book with the morning's, so undoing a change shrinks its bar, and so does moving a paragraph back.
- A sentence that was written today counts as fresh at its latest length, however often it's polished. Deleting a whole paragraph from today counts as both fresh and cut, but trimming one just lowers fresh writing.
- Putting back the wording that was cut cancels just the cut. Putting back the morning's exact wording, or any that was saved since, cancels the later changes too. The first four words or fewer of a paragraph that was typed today aren't such a wording.
- A paragraph that's saved while it's being deleted has been shortened, however little is left.
- If the morning had a paragraph twice, and one was changed and cut, pasting that wording restores it and isn't a copy. But if that would add to the writing that's counted, it's a copy, since it may be half of a move.
- A cut paragraph counts as joined to an edited one only if the edit brought its words in. Editing a line that was already like it leaves the cut standing.
- A short line isn't taken to have become a paragraph that's many times as long just because that has its words. The paragraph has to have the line exactly, or begin with the same word.
- A cut paragraph that comes back slightly changed counts as reworked, and is no longer cut.
- Splitting or joining paragraphs between sentences, and moving a sentence out of one that stays, count as nothing.
- A paragraph that's pasted a second time, or any new one that equals another, is a copy, and so is a repeated sentence of six words or more. A shorter one is fresh. A paragraph that's edited in its place or split until it equals another isn't a copy if it keeps words that would otherwise be lost, or was saved during its first four.
- When paragraphs change places, the ones that moved are those that were cut and pasted, or else the fewest, or else the shortest. Equal lines aren't said to have moved if they could have stayed. Renaming a file moves nothing, unless it changes the order.
- The summary names a paragraph once it has gone back to an earlier wording, or been cut and restored in place, twice. One run of undos counts once.
- All bars share a scale, which steps up from 100 words to 250, 500, 1,000 and so on.
- A save shows within about half a second, but a file that's emptied or removed is believed only after two, even at the opening, which then waits. While any file can't be read, the screen says so and nothing is counted.
- Changes that are made while the screen is closed count as one save when it's opened again that day.
- A day ends at 4 in the morning, local time. If it ends while the screen is open, the bars start again, and that day's summary is printed on quitting too.
- The day is saved within five seconds of a change, and on quitting. If the saved day is damaged, the screen says so and the count begins again.
- It exits with 1 if it can't start, or if at the end it can't read the book, as when a file never stops changing, or can't save the day, and with 130 after Ctrl-C, which also prints the summary.
