# Notes

## Open questions
- **When does a day end?** The spec says "that day". Here a day ends at 4 in the morning, local time, so that midnight doesn't fall in the middle of a late sitting.
- **Is a paragraph that's pasted in a second time writing?** The book gets longer, but a move between two files looks just like this until the second file is saved. So it's counted as a copy, and never as writing.

## Rules that must always hold
1. Moving an unchanged paragraph, even to another file, never counts as writing, whichever file I save first.
2. Words gained minus words lost always equals the change in my manuscript's length.
3. Restoring a paragraph that I cut earlier today cancels the cut, even if I closed the screen in between.
4. My chapter files are never changed.
5. A file that's half saved or can't be read isn't counted as a cut.
