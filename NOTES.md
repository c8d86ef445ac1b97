# Notes

## Open questions
None.

## Rules that must always hold
1. Moving an unchanged paragraph, even to another file, never counts as writing, on the bars or in any row of the record, whichever file I save first, whether I mark my paragraphs by blank lines or by indents, and even if the book has it twice, or the day turns between the cut and the paste. README.md gives the limits.
2. Words gained minus words lost always equals the change in my manuscript's length, on each day.
3. Restoring a paragraph that I cut earlier today cancels the cut, whatever I typed meanwhile, and even if I had changed it first, or closed the screen in between.
4. My chapter files and my notes are never changed.
5. A chapter that's half saved or can't be read isn't counted as a cut.
6. Each row of the record starts at the length at which the one before ended. Unless it's lost, its words gained minus words lost equals its change in length.
7. A finished row never changes, vanishes or appears twice, even if the program is killed as the day turns, and no screen loses work that another has saved.
8. The record holds none of my text, and `--history` reads no chapter and writes nothing.
9. The book's length is the words of its chapters alone.
10. What I type in my notes changes no figure.
11. Renaming chapters, with their order kept, adds nothing to any bar.
12. Joining, splitting or trimming a saved paste between sentences never counts as fresh writing.

## Other rules that a writer would notice
- Chapters are the .txt, .text, .md and .markdown files in the folder and below it, in order of name, with 2 before 10. Symbolic links, and names that begin with `.`, `~` or `#`, are left out.
- One of those files is notes instead if its name is just `notes` before its ending, or it's anywhere below a folder named `notes`, in any capitals. The book's own folder, and those above it, don't count.
- Notes have no place on the strip or in the summary, and nothing that's done only to them adds to a bar, a row or the streak. Notes that can't be read hold nothing up, aren't reported and don't change the exit code.
- Notes that are in the book of a day that an earlier version saved leave it once, as a deleted file would.
- A paragraph that's moved from a chapter to my notes is cut. One that comes into a chapter exactly as my notes had it before that save is a copy, unless it restores a cut or an earlier wording, or takes the place of a like paragraph. Once saved there, it can be reworked or deleted as any copy can. Nothing else in a chapter is compared with my notes.
- A paragraph that comes unchanged from my notes is a copy even if I drafted it there today, retyped it, or saved my notes first. There alone, rule 1 outranks rule 10.
- A paragraph that has left my notes is remembered for as long as one that was cut from the book.
- Files are read as UTF-8, or as UTF-16 if they begin with its mark. In other encodings accents are lost, but words are still counted. Lines may end with LF, CR LF, CR or Unicode's line and paragraph separators.
- A word is whatever stands between spaces and has a letter or a digit, so languages that are written without spaces aren't counted usefully.
- A stop is `.`, `!`, `?`, `…` or `।`, even if it's set off by spaces or followed by closing quotation marks or brackets. So is `—` or `--` just before a closing quotation mark, and no other dash. A sentence ends at a stop, unless the next word begins with a small letter.
- A day that an earlier version counted with fewer stops keeps its figures, unless there's more typing in it.
- A paragraph ends at a blank line, a heading or an indent, with the exception in README.md. Between those, each line is a paragraph, unless the lines look wrapped: they stop in mid-sentence, and are 55 to 120 characters long or are followed by a small letter. A title such as "Mrs." is in mid-sentence, and so is a long line's question that's followed by "she asked". Rewrapping changes no count as long as the lines still look wrapped.
- Bars compare the book with the morning's, so undoing a change shrinks its bar, and so does moving a paragraph back.
- A sentence that was written today counts as fresh at its latest length, however often it's polished. Deleting a whole paragraph from today counts as both fresh and cut, but trimming one just lowers fresh writing.
- Putting back the wording that was cut cancels just the cut. Putting back the morning's exact wording, or any that was saved since, cancels the later changes too. The first four words or fewer of a paragraph that was typed today aren't such a wording.
- A paragraph that's saved while it's being deleted has been shortened, however little is left.
- If the morning had a paragraph twice, or it has had a backup, and one was changed and cut, pasting that wording restores it and isn't a copy. But if that would add to the writing that's counted, it's a copy, since it may be half of a move.
- A cut paragraph counts as joined to an edited one only if the edit brought its words in. Editing a line that was already like it leaves the cut standing.
- A short line isn't taken to have become a paragraph that's many times as long just because that has its words. The paragraph has to have the line exactly, or begin with the same word.
- A cut paragraph that comes back slightly changed counts as reworked, and is no longer cut. If its own wording is put back after all, the other is a new paragraph, and hasn't moved.
- A new paragraph or sentence is fresh when the line that it resembles is still in the book, changed or not, and gave it none of its words by a split. The order of the edit and the typing doesn't matter. If they're in one save, the edit is the one that keeps the most words.
- A piece that's split off in a later save than it was cut in has to have six of the paragraph's words, or be a run of them exactly.
- Equal lines are told apart by their places. One of them is edited only by a wording that takes its place in the same save, and otherwise it's cut, unless it comes back whole, joined to another paragraph or at six words or more. Editing a short copy makes it fresh.
- Editing a paragraph in its place counts as it would with no copy of it, such as a backup in the book, and the copy stays under Copies. Cutting it whole shows as a move to the copy.
- A paste in the very place of a like paragraph is an edit. A place ends with its chapter.
- A chapter with spaces before every line is read as a quoted letter.
- The morning's wording and a changed one, once saved together, are two paragraphs. So are a heavily reworked copy and its original.
- A new paragraph that's nearly the same as another, and about seven words or longer, is a lightly reworked copy if the other is from before today, changed or not. Deleting the original finishes a move.
- Two such paragraphs that were both typed today are both fresh, and deleting one is a cut, unless one was first saved as an exact copy of the other. A day that was saved before there was a record keeps the copies that it had found.
- Deleting a reworked copy, or reusing a sentence from a cut paragraph, leaves Copies and Cuts.
- Splitting or joining paragraphs between sentences, and moving a sentence out of one that stays, count as nothing.
- Once a paste is saved, from my notes, yesterday's cuts or the book, joining or splitting it between sentences changes no bar, and deleting some of its sentences is a cut. It stays under Copies while any of them is left. A piece that equals another paragraph is a copy by itself, so deleting that piece lowers Copies.
- A paragraph that's pasted a second time, or any new one that equals another, is a copy, and so is a repeated sentence of six words or more. That goes for a sentence that two typed paragraphs share too. A shorter one is fresh. A paragraph that's edited in its place or split until it equals another isn't a copy if it keeps words that would otherwise be lost, or was saved during its first four.
- When paragraphs change places, the ones that moved are those that were cut and pasted, or else the fewest, or else the shortest. Equal lines aren't said to have moved if they could have stayed.
- A renamed file is the same chapter, whatever lines it shares, and even if a paragraph moves out of it. If no name is new or missing, a chapter that's left empty wasn't renamed, and its paragraphs have moved.
- The summary names a paragraph once it has gone back to an earlier wording, or been cut and restored in place, twice. One run of undos counts once.
- All bars share a scale, which steps up from 100 words to 250, 500, 1,000 and so on.
- A save shows within about half a second, but a chapter that's emptied or removed is believed only after two, even at the opening, which then waits. While any chapter can't be read, the screen says so and nothing is counted.
- Changes that are made while the screen is closed count as one save when it's opened again that day. On any other day they're the only save of a day in between, which is an "unwatched" row, dated the day on which it's found.
- A day ends at 4 in the morning, local time. If it ends while the screen is open, the bars start again, and that day's summary is printed on quitting too.
- A paragraph that was still cut when the last counted day ended is a copy when it's pasted, and can be reworked or deleted as any copy can. So is one that was cut while the screen was closed between the two days, and the morning's wording of one that seemed to be moved and reworded. A day with no changes passes them all on, and any other passes on just those that it pasted and cut again.
- The day is saved within five seconds of a change, and on quitting. If the saved day is damaged, the screen says so and the count begins again.
- A day that ends is a "day" row, with the bars and lengths of its last summary. Rows stay in the order in which they were counted, so a date can have several if the clock goes back. A row with nothing on its bars and equal lengths is left out.
- If the saved day is damaged, deleted or older than the record, a "lost" row, dated the day on which that's found, goes from the last row's end to the book's length. It has no bars, and is never the first row.
- A damaged record is set aside intact, none of its rows is trusted, and another is begun. If the damage is found by a screen that had already read the rows, the new record has them.
- While the record can't be read or written, the screen says so and keeps trying, and finished rows wait in the saved day. If there's no saved day to carry on from, a record that can't be read keeps the screen from opening.
- Once another screen has saved, a screen carries on from that as if it had just been opened, whether it was running or suspended. What it hadn't saved itself, which is at most five seconds of work, then counts as one save. It doesn't replace a saved day that it can't read.
- The streak is the number of consecutive dates, ending today or yesterday, that have a "day" row. A week runs from Monday to Sunday. Its totals include unwatched work, and its change in length includes lost rows. If the clock went back and divided a week, each part is headed by the whole week's totals.
- A narrow history page gives up its commas, then Copies, Moves, Reworking, Cuts and Change, and then the kind. The bars get the room that's left.
- It exits with 1 if it can't start, or if at the end it can't read the book, as when a chapter never stops changing, or can't save the day or the record, and with 130 after Ctrl-C, which also prints the summary.
