#!/usr/bin/env python3
"""Runs the built program, PROGRAM, beside 600,000 words of notes, and moves them into the book."""
import os

from sittings import ZONE_OF_ANOTHER_DAY, history, save, sitting
from vocabulary import Vocabulary

FILES, PARAGRAPHS, WORDS = 120, 100, 50
vocabulary = Vocabulary()


def paragraph():
    return vocabulary.sentence(WORDS)


os.makedirs("book/Notes")
for number in range(FILES):
    with open(f"book/Notes/{number}.md", "w") as file:
        file.write("\n\n".join(paragraph() for _ in range(PARAGRAPHS)))

book = [[paragraph()]]
save(book)
book[0].append(paragraph())
figures = sitting("writing beside the notes", book).figures
assert figures == {"Fresh writing": f"+{WORDS}"}, figures

os.rename("book/Notes", "book/part 2")
figures = sitting("another day, after they became chapters", book, ZONE_OF_ANOTHER_DAY).figures
assert figures == {}, figures

moved = FILES * PARAGRAPHS * WORDS
assert history() == [
    ("day", WORDS, 0, 0, 0, 0, 0, WORDS, 2 * WORDS),
    ("unwatched", 0, 0, 0, 0, 0, moved, 2 * WORDS, 2 * WORDS + moved),
], history()
