# Reviews

## 8 January 2027, at 8645056
I ran the built program in a terminal, with notes, renamed and linked files, one book inside another, a replaced folder, a day and a record that were cut short, two screens as the day turned, a hang-up, tiny windows and 20,000 files of notes. Through a driver that isn't committed, I checked 10,000 random days of typing, cutting, moving and undoing against known answers, ran 24,000 more among like lines to look for panics, and timed changes to the whole of a 93,000-word book. Nothing panicked, was slow or lost a row. I didn't try files that can't be read, since the review ran as root.

I saw each case below in the built program. S, L, T, Apron and Shawl are the paragraphs in TICKET.md, and there's a blank line between paragraphs. The others are:

| Name | Paragraph | Words |
|-|-|-|
| No | “No,” she said. | 3 |
| Ferry | The ferry was late. Mara stood on the quay and watched the gulls. Nobody spoke. It began to rain. She did not move. | 23 |
| Elm | Mara took the knocker home in her shawl and buried it under the elm. Years later she could not say why. | 21 |

### Bugs, worst first
**1. Joining, splitting or trimming a pasted paragraph counts as fresh writing.** `1.md` has Apron, and `notes.md` has Ferry. Paste Ferry after Apron, and save: Copies +23. Join the two paragraphs, and save.
- Right: still Copies +23 and no fresh writing. Nothing was typed, and NOTES.md says that splitting or joining between sentences counts as nothing.
- Seen: "You wrote 14 words of new prose", with Fresh writing +14 and Copies +9, on the bars and in `--history`. It's the same if Ferry is yesterday's cut.
- With S in place of Apron, splitting the paste in three, after "late." and "spoke.", also gives Fresh writing +14. Deleting its first two sentences gives Fresh writing +10.

**2. Renumbering chapters counts them as moved, if they share a line.** `1.md` has S, No and L, and `2.md` has Apron, No and T. Rename `2.md` to `3.md` and `1.md` to `2.md`, together or with the screen closed.
- Right: Moves 0, and no row. NOTES.md says that renaming a file moves nothing, unless it changes the order. That's the answer if the chapters share no line.
- Seen: Moves 41 of the book's 44 words, and a day row, which counts for the streak. In a 30-chapter book that has No 33 times, renumbering between two days left a permanent row with 65,375 of its 98,406 words moved.
- A rename also goes wrong beside a real move. `1.md` has S, Apron and T, and `2.md` has L. With the screen closed, move T to the end of `2.md` and rename `1.md` to `1 storm.md`. Moves should be 4, and is 32.

**3. Moving a saved paste from the notes, with one word changed, makes all of it fresh.** `1.md` has S, `2.md` has T, and `notes.md` has Apron. Paste Apron into `1.md`, and save. Cut it, and save. Put it in `2.md` as Shawl, and save.
- Right: Reworking +1 −1, Moves 22 and Copies +22, as when Apron is yesterday's cut. NOTES.md says that once it's saved in a chapter, it can be reworked as any copy can.
- Seen: Fresh writing +22 and Moves 22, with no reworking and no copy. It's the same if `2.md` is saved before the cut.

**4. Restoring a paste that was reworded and cut doesn't cancel the cut.** `1.md` has S, and `notes.md` has Apron. Saving after each step, paste Apron into `1.md`, reword it to Elm, cut it, and put Apron back.
- Right: just Copies +22. Rule 3 holds "even if I had changed it first", and putting back a wording that was saved today cancels the later changes. That's the answer if Elm is undone without being cut first.
- Seen: Fresh writing +21, Cuts −21 and Copies +22.

**5. A chapter in an older encoding that isn't Latin has no words.** Save "Мара не зажгла лампу." as `1.md` in Windows-1251. Add "Никто не спал.", and save.
- Right: 4 → 7 words, since NOTES.md says that in other encodings words are still counted.
- Seen: 0 → 0 words, "No new prose today", and no row.

### For the owner to decide
These are gaps that README.md or NOTES.md names, and that could hurt.
- **What's in the notes can take away real writing,** though the ticket says that typing there changes no figure. Type Apron in `1.md`, copy it to `notes.md`, and save the notes a second before the chapter: Copies +22, and no fresh writing. If the notes have Apron and you type it out, with a save after five words, the bars show Fresh writing +5, Cuts −5 and Copies +22, though nothing was cut. This is the open question in NOTES.md.
- **A move across a day of other work is writing.** Cut Apron on Thursday, write something else on Friday, and paste it on Saturday: Fresh writing +22, for good. SPEC.md says that a move never counts.
- **Links are left out with no warning.** If `3.md` is a symbolic link, typing Apron in it gives "No new prose today". If `notes` is one, a paste from it is fresh.
- **A slow save looks like second thoughts.** If a chapter is left half written for a second on two saves, as a slow sync might leave it, the bars recover, but the summary names its paragraphs as ones that you kept changing back.

## 8 January 2027, at fcd935a
I looked where the review above didn't, and its bugs are still open. In the built program I tried files and folders that can't be read or written, odd file names and arguments, a suspended screen, starting over, a clock that goes back, backups inside the book, and other languages' punctuation. Through a driver that isn't committed, I checked about 15,000 days on a short story against known answers, with saves in the middle of typing and deleting, rewrapping, moved scenes and earlier drafts in the notes.

Nothing panicked, and unreadable notes, chapters, days and records behaved as NOTES.md says. Replacing, rewrapping or backing up a whole book and renaming its hero took at most 8 seconds a save at 91,000 words. At 570,000 words it took up to a minute, with three running at once.

I saw each case below in the built program. The names are those of the review above, and Knocker is Apron's first sentence, of 14 words.

### Bugs, worst first
**1. A screen that was suspended wipes out the day that another one saved.** `1.md` has S and L, and `2.md` has T. On Friday, open the screen and press Ctrl-Z. Open another, type Apron in `2.md`, save, and quit that one. After 4 on Saturday morning, `--history` has `2027-01-08,day,22,0,0,0,0,0,16,38`. Now resume the first screen with `fg`, and quit.
- Right: that row stays. Friday is over, and rule 7 says that a finished row never changes or vanishes. That's the answer if the first screen was left running.
- Seen: Friday has no row, so it's lost to the streak, and the only row is `2027-01-09,day,22,0,0,0,0,0,16,38`. There's no warning, and NOTES.md's "the first to see the day end writes its row" gives no hint of it.
- If Apron was also cut on Friday, the row `2027-01-08,day,22,0,0,22,0,0,16,16` vanishes and nothing takes its place. That happens even if the first screen is resumed on Friday.

**2. After a chapter is backed up, editing the original counts as fresh writing.** `1.md` has S and Ferry. Copy it to `old.md`. Delete Ferry's first two sentences from `1.md`, and save. Then delete `old.md`.
- Right: just Cuts −13, as without the backup. Nothing was typed, and the copy was never edited. README.md says that equal lines are told apart by their places.
- Seen: "you still wrote 10 words of new prose", with Fresh writing +10 and Cuts −23. The 10 are there before `old.md` is deleted, too.
- If `1.md` has S and L, and the edit is "stove" for "lamp", it gives Fresh writing +6 and Cuts −6 in place of Reworking +1 −1. NOTES.md says that editing a short copy makes it fresh, "and editing its twin doesn't".

**3. A new sentence isn't fresh after some common endings.** `1.md` has one of the lines below. Add L to the same paragraph, and save.

    She thought he might come . . .
    “But I only meant to—”
    Où est le bateau ?
    „Wo ist das Boot?“
    कोई नहीं सोया।

- Right: Fresh writing +6, since README.md says that it's "new sentences, in a new paragraph or an old one". That's the answer after `come...` or `bateau?`.
- Seen: Reworking +6 and no fresh writing. Deleting L again on a day that began with it is Reworking −6, and not a cut. The last line ends with Hindi's ordinary full stop.

**4. Moving an unchanged line of German dialogue counts as reworking.** `1.md` has one paragraph on each line, with no blank lines: S, `„Hast du das Boot heute Morgen unten am Hafen noch gesehen?“`, L, T and Apron. Move the German line to after T, and save.
- Right: just Moves, by rule 1. It's Moves 11 with English quotation marks. README.md's limit is for a long line with no stop, and this one has a stop.
- Seen: Reworking +6 −6 and Moves 0, on the bars and in `--history`.

**5. Only deleting can count as fresh writing.** `1.md` has S and Apron. Backspace through Apron, with a save when "Mara carr" is left, as an editor that saves by itself would make, and another when it's gone.
- Right: no fresh writing, and 22 words lost. NOTES.md says that a paragraph that's saved while it's being deleted has been shortened, however little is left.
- Seen: "you still wrote 2 words of new prose", with Fresh writing +2 and Cuts −24, also in `--history`. A save at "…under the stairs. Years" gives Fresh writing +1 and Cuts −23.

**6. Mending a typo in a paragraph's first words counts as a cut.** `1.md` has S. Type "Mara carried teh knocker" as a new paragraph, and save. Mend "teh", go on to the end of Apron, and save.
- Right: just Fresh writing +22, as without the typo. NOTES.md says that today's sentence counts at its latest length, however often it's polished, and this one begins with the same word.
- Seen: Fresh writing +26 and Cuts −4.

**7. Moving a sentence can count as moving the paragraph that it's added to.** `1.md` has S, and then T and Knocker as one paragraph. `2.md` has L and No. Move Knocker to the end of No, and save both together.
- Right: nothing, as NOTES.md says of moving a sentence out of a paragraph that stays. That's the answer if the cut is saved first.
- Seen: Moves 17, which includes No's three words.

### For the owner to decide
These are gaps that README.md or NOTES.md names, and that could hurt.
- **Changing one word of a short line from the notes makes all of it fresh.** Paste L from the notes, save, and change "lamp" to "stove": Fresh writing +6. When I brought a made-up book of 91,000 words in from the notes and renamed its hero, that gave Fresh writing +6,915.
- **A backup that's gone can stay on the bars.** `1.md` has S and Apron. Copy it to `old.md`, add Ferry to Apron's paragraph in `1.md`, and delete `old.md`. Fresh writing is rightly +23, but Cuts −22 and Copies +22 stay, though nothing is cut or there twice.
- **A chapter whose name begins with `#` is left out with no warning.** Typing Apron in `#2.md` gives "No new prose today". Only NOTES.md says so, and a writer may well number her chapters that way.
