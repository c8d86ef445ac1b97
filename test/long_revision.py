#!/usr/bin/env python3
"""Runs the built program, PROGRAM, on a novel of 600,000 words that's renumbered and backed up, and
on a paste of 100,000 that's joined and split."""
import os
import shutil

from sittings import save, sitting
from vocabulary import Vocabulary

CHAPTERS, PARAGRAPHS = 120, 100
vocabulary = Vocabulary()


def paragraph():
    """Returns 50 words, in sentences that are too short to be taken for copies."""
    return " ".join(vocabulary.sentence(5) for _ in range(10))


def without_first_sentence(text):
    return text.partition(". ")[2]


def check(name, book, expected):
    figures = sitting(name, book).figures
    assert figures == expected, figures


os.mkdir("book")
book = [["“No,” she said."] + [paragraph() for _ in range(PARAGRAPHS)] for _ in range(CHAPTERS)]
save(book)
book = [["“No,” she said."]] + book
check("renumbering every chapter", book, {"Copies": "+3"})

length = CHAPTERS * (3 + 50 * PARAGRAPHS)
shutil.copytree("book", "book/old", ignore=shutil.ignore_patterns(".*", "0.md"))
check("backing up the book", book, {"Copies": f"+{3 + length}"})
book = [chapter[:1] + [without_first_sentence(text) for text in chapter[1:]] for chapter in book]
cuts = {"Cuts": f"−{5 * CHAPTERS * PARAGRAPHS}"}
check("trimming every original", book, {**cuts, "Copies": f"+{3 + length}"})
shutil.rmtree("book/old")
check("deleting the backup", book, {**cuts, "Copies": "+3"})

shutil.rmtree("book")
os.mkdir("book")
spare = [paragraph() for _ in range(2000)]
with open("book/notes.md", "w") as file:
    file.write("\n\n".join(spare))

save([[]])
copies = {"Copies": "+100000"}
check("pasting the notes", [spare], copies)
check("joining them", [[" ".join(spare)]], copies)
check("splitting every sentence", [[text.replace(". ", ".\n\n") for text in spare]], copies)
