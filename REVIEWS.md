# Reviews

## 8 January 2027, at 8645056
I ran the built program in a terminal, with notes, renamed and linked files, one book inside another, a replaced folder, a day and a record that were cut short, two screens as the day turned, a hang-up, tiny windows and 20,000 files of notes. Through a driver that isn't committed, I checked 10,000 random days of typing, cutting, moving and undoing against known answers, ran 24,000 more among like lines to look for panics, and timed changes to the whole of a 93,000-word book. Nothing panicked, was slow or lost a row. I didn't try files that can't be read, since the review ran as root.

I saw each case below in the built program. S, L, T, Apron and Shawl are the paragraphs in TICKET.md, and there's a blank line between paragraphs. The others are:

| Name | Paragraph | Words |
|-|-|-|
| No | “No,” she said. | 3 |
| Ferry | The ferry was late. Mara stood on the quay and watched the gulls. Nobody spoke. It began to rain. She did not move. | 23 |
| Elm | Mara took the knocker home in her shawl and buried it under the elm. Years later she could not say why. | 21 |

### Bugs, worst first
**1. Joining, splitting or trimming a pasted paragraph counts as fresh writing.** `1.md` has Apron, and `notes.md` has Ferry. Paste Ferry after Apron, and save: Copies +23. Join the two paragraphs, and save.
- Right: still Copies +23 and no fresh writing. Nothing was typed, and NOTES.md says that splitting or joining between sentences counts as nothing.
- Seen: "You wrote 14 words of new prose", with Fresh writing +14 and Copies +9, on the bars and in `--history`. It's the same if Ferry is yesterday's cut.
- With S in place of Apron, splitting the paste in three, after "late." and "spoke.", also gives Fresh writing +14. Deleting its first two sentences gives Fresh writing +10.

**2. Renumbering chapters counts them as moved, if they share a line.** `1.md` has S, No and L, and `2.md` has Apron, No and T. Rename `2.md` to `3.md` and `1.md` to `2.md`, together or with the screen closed.
- Right: Moves 0, and no row. NOTES.md says that renaming a file moves nothing, unless it changes the order. That's the answer if the chapters share no line.
- Seen: Moves 41 of the book's 44 words, and a day row, which counts for the streak. In a 30-chapter book that has No 33 times, renumbering between two days left a permanent row with 65,375 of its 98,406 words moved.
- A rename also goes wrong beside a real move. `1.md` has S, Apron and T, and `2.md` has L. With the screen closed, move T to the end of `2.md` and rename `1.md` to `1 storm.md`. Moves should be 4, and is 32.

**3. Moving a saved paste from the notes, with one word changed, makes all of it fresh.** `1.md` has S, `2.md` has T, and `notes.md` has Apron. Paste Apron into `1.md`, and save. Cut it, and save. Put it in `2.md` as Shawl, and save.
- Right: Reworking +1 −1, Moves 22 and Copies +22, as when Apron is yesterday's cut. NOTES.md says that once it's saved in a chapter, it can be reworked as any copy can.
- Seen: Fresh writing +22 and Moves 22, with no reworking and no copy. It's the same if `2.md` is saved before the cut.

**4. Restoring a paste that was reworded and cut doesn't cancel the cut.** `1.md` has S, and `notes.md` has Apron. Saving after each step, paste Apron into `1.md`, reword it to Elm, cut it, and put Apron back.
- Right: just Copies +22. Rule 3 holds "even if I had changed it first", and putting back a wording that was saved today cancels the later changes. That's the answer if Elm is undone without being cut first.
- Seen: Fresh writing +21, Cuts −21 and Copies +22.

**5. A chapter in an older encoding that isn't Latin has no words.** Save "Мара не зажгла лампу." as `1.md` in Windows-1251. Add "Никто не спал.", and save.
- Right: 4 → 7 words, since NOTES.md says that in other encodings words are still counted.
- Seen: 0 → 0 words, "No new prose today", and no row.

### For the owner to decide
These are gaps that README.md or NOTES.md names, and that could hurt.
- **What's in the notes can take away real writing,** though the ticket says that typing there changes no figure. Type Apron in `1.md`, copy it to `notes.md`, and save the notes a second before the chapter: Copies +22, and no fresh writing. If the notes have Apron and you type it out, with a save after five words, the bars show Fresh writing +5, Cuts −5 and Copies +22, though nothing was cut. This is the open question in NOTES.md.
- **A move across a day of other work is writing.** Cut Apron on Thursday, write something else on Friday, and paste it on Saturday: Fresh writing +22, for good. SPEC.md says that a move never counts.
- **Links are left out with no warning.** If `3.md` is a symbolic link, typing Apron in it gives "No new prose today". If `notes` is one, a paste from it is fresh.
- **A slow save looks like second thoughts.** If a chapter is left half written for a second on two saves, as a slow sync might leave it, the bars recover, but the summary names its paragraphs as ones that you kept changing back.
