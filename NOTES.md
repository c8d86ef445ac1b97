# Notes

## Open questions
None.

## Rules that must always hold
1. Moving an unchanged paragraph, even to another file, never counts as writing, on the bars or in any row of the record, whichever file I save first, whether I mark my paragraphs by blank lines or by indents, and even if the book has it twice, or the day turns between the cut and the paste. README.md gives the limits.
2. Words gained minus words lost always equals the change in my manuscript's length, on each day.
3. Restoring a paragraph that I cut earlier today cancels the cut, whatever I typed meanwhile, and even if I had changed it first, or closed the screen in between.
4. My chapter files and my notes are never changed.
5. A chapter that's half saved or can't be read isn't counted as a cut.
6. Each row of the record starts at the length at which the one before ended. Unless it's lost, its words gained minus words lost equals its change in length.
7. A finished row never changes, vanishes or appears twice, even if the program is killed as the day turns, and no screen loses work that another has saved.
8. The record holds none of my text, and `--history` reads no chapter and writes nothing.
9. The book's length is the words of its chapters alone.
10. What I type in my notes changes no figure.
11. Renaming chapters, with their order kept, adds nothing to any bar.
12. Joining, splitting or trimming a saved paste between sentences never counts as fresh writing.

## Other rules that a writer would notice
**Reading the book**
- Chapters are the .txt, .text, .md and .markdown files in the folder and below it, in order of name, with 2 before 10. Notes can have any of those endings. Names that begin with `.` or `~` are left out.
- Files are read as UTF-8, or as UTF-16 if they begin with its mark. In other encodings only ASCII is kept, so accents are lost, and a word with no ASCII letter or digit isn't counted. Lines may end with LF, CR LF, CR or Unicode's line and paragraph separators.
- A word is whatever stands between spaces and has a letter or a digit, so languages that are written without spaces aren't counted usefully.
- A sentence ends at a stop, unless the next word begins with a small letter. A stop is `.`, `!`, `?`, `…` or `।`, even if it's set off by spaces or followed by closing quotation marks or brackets. So is `—` or `--` just before a closing quotation mark, and no other dash.
- Between blank lines, headings and indents, each line is a paragraph, unless the lines look wrapped: they stop in mid-sentence, and are 55 to 120 characters long or are followed by a small letter. A title such as "Mrs." is in mid-sentence, and so is a long line's question that's followed by "she asked". Rewrapping changes no count as long as the lines still look wrapped.
- A save shows within about half a second, but a chapter that's emptied or removed is believed only after two, even at the opening, which then waits. While any chapter can't be read, the screen says so and nothing is counted. Notes that can't be read aren't reported.

**Writing, cutting and restoring**
- Bars compare the book with the morning's, so undoing a change shrinks its bar, and so does moving a paragraph back.
- A sentence that was written today counts as fresh at its latest length, however often it's polished. Deleting a whole paragraph from today counts as both fresh and cut, even if a near copy of it was typed too, but trimming one just lowers fresh writing. A paragraph that's saved while it's being deleted has been shortened.
- Putting back any wording that was saved today cancels the cut, and the changes that came after that wording. The first four words or fewer of a paragraph that was typed today aren't such a wording. If the morning had a paragraph twice, or it has had a backup, and one was changed and cut, pasting that wording restores it, unless that would add writing. Then it's a copy.
- A cut paragraph that comes back slightly changed counts as reworked, and is no longer cut. If its own wording is put back after all, the other is a new paragraph, and hasn't moved. Likewise, the morning's wording and a changed one are two paragraphs once they're saved together.
- Splitting or joining paragraphs between sentences, and moving a sentence out of one that stays, aren't writing or cuts. A cut paragraph was joined to an edited one only if the edit brought its words in. A piece that's split off in a later save than it was cut in has to have six of the paragraph's words, or be a run of them exactly.
- A new paragraph or sentence is fresh when the line that it resembles is still in the book, changed or not, and gave it none of its words by a split. If the edit and the typing are in one save, the edit is the one that keeps the most words. A short line has become a paragraph that's many times as long only if that has the line exactly, or begins with the same word.

**Copies and moves**
- A new paragraph that equals another is a copy, and so is a repeated sentence of six words or more. A paragraph that's edited in its place or split until it equals another isn't a copy if it keeps words that would otherwise be lost, or was saved during its first four.
- A new paragraph of about seven words or more that's nearly the same as one from before today is a lightly reworked copy, and deleting the original finishes a move. Deleting the copy leaves it under both Copies and Cuts.
- A paragraph from my notes isn't a copy if it restores a cut or an earlier wording, or if the notes only got it in that same save. Once a paste is saved, from my notes, an earlier day's cuts or the book, it can be reworked or deleted as any copy can, and stays under Copies while any of its sentences is left. A piece of it that equals another paragraph is a copy by itself.
- One of several equal lines is edited only by a wording that takes its place in the same save, and a place ends with its chapter. Otherwise it's cut, unless it comes back whole, joined to another paragraph or at six words or more.
- When paragraphs change places, the ones that moved are those that were cut and pasted, or else the fewest, or else the shortest. Equal lines aren't said to have moved if they could have stayed. If no file's name is new or missing, a chapter that's left empty wasn't renamed, and its paragraphs have moved.

**Days and the record**
- The day is saved within five seconds of a change, and on quitting. Changes that are made while the screen is closed count as one save when it's opened again that day. If the saved day is damaged, the screen says so and the count begins again.
- Once another screen has saved, a screen carries on from that as if it had just been opened, whether it was running or suspended. What it hadn't saved itself then counts as one save. It doesn't replace a saved day that it can't read.
- If a day ends while the screen is open, the bars start again, and that day's summary is printed on quitting too.
- The cuts that a day remembers include those made while the screen was closed before it, and the morning's wording of a paragraph that seemed to be moved and reworded. A day with no changes passes them all on, and any other passes on just those that it pasted and cut again.
- A day that an earlier version counted with fewer stops keeps its figures, unless there's more typing in it. One that was saved before there was a record keeps the copies that it had found.
- Rows stay in the order in which they were counted, so a date can have several if the clock goes back. A saved day that's older than the record is lost too. A "lost" row is dated the day on which that's found, goes from the last row's end to the book's length, and is never the first.
- If damage to the record is found by a screen that had already read the rows, the new record has them. While the record can't be read or written, the screen says so and keeps trying, and finished rows wait in the saved day. If there's no saved day to carry on from, a record that can't be read keeps the screen from opening.

**The screen**
- All bars share a scale, which steps up from 100 words to 250, 500, 1,000 and so on.
- The summary names a paragraph once it has gone back to an earlier wording, or been cut and restored in place, twice. One run of undos counts once.
- A week runs from Monday to Sunday. Its totals include unwatched work, and its change in length includes lost rows. If the clock went back and divided a week, each part is headed by the whole week's totals.
- A narrow history page gives up its commas, then Copies, Moves, Reworking, Cuts and Change, and then the kind. The bars get the room that's left.
- It exits with 1 if it can't start, or if at the end it can't read the book, as when a chapter never stops changing, or can't save the day or the record, and with 130 after Ctrl-C, which also prints the summary.
