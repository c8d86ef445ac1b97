#!/usr/bin/env python3
"""Runs the built program, PROGRAM, beside 600,000 words of notes, and moves them into the book."""
import os
import random

from sittings import ZONE_OF_ANOTHER_DAY, history, save, sitting

FILES, PARAGRAPHS, WORDS = 120, 100, 50
rng = random.Random(1)
VOCABULARY = ["".join(rng.choices("abcdefghijklmnop", k=rng.randint(2, 8))) for _ in range(15000)]


def paragraph():
    return " ".join(rng.choices(VOCABULARY, k=WORDS)).capitalize() + "."


os.makedirs("book/Notes")
for number in range(FILES):
    with open(f"book/Notes/{number}.md", "w") as file:
        file.write("\n\n".join(paragraph() for _ in range(PARAGRAPHS)))

book = [[paragraph()]]
save(book)
book[0].append(paragraph())
figures = sitting("writing beside the notes", book).figures
assert figures == {"Fresh writing": f"+{WORDS}"}, figures

os.rename("book/Notes", "book/part 2")
figures = sitting("another day, after they became chapters", book, ZONE_OF_ANOTHER_DAY).figures
assert figures == {}, figures

moved = FILES * PARAGRAPHS * WORDS
assert history() == [
    ("day", WORDS, 0, 0, 0, 0, 0, WORDS, 2 * WORDS),
    ("unwatched", 0, 0, 0, 0, 0, moved, 2 * WORDS, 2 * WORDS + moved),
], history()
