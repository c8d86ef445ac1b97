#!/usr/bin/env python3
"""Runs the built program, PROGRAM, on a novel as long as War and Peace, and checks its summaries.

Each sitting opens the screen, changes the book, and quits, so the saved day is exercised too.
"""
import itertools
import os

from sittings import ZONE_OF_ANOTHER_DAY, history, save, sitting
from vocabulary import Vocabulary

CHAPTERS, PARAGRAPHS = 120, 80
vocabulary = Vocabulary()
rng = vocabulary.rng
WEIGHTS = list(itertools.accumulate(1 / rank for rank in range(2, len(vocabulary.words) + 2)))


def paragraph():
    sentences = [f"Tom {vocabulary.phrase(9, WEIGHTS)}."]
    for _ in range(rng.randint(1, 7)):
        sentences.append(vocabulary.sentence(rng.randint(8, 18), WEIGHTS))
    return " ".join(sentences)


def length(paragraphs):
    return sum(len(text.split()) for text in paragraphs)


os.mkdir("book")
book = [[paragraph() for _ in range(PARAGRAPHS)] for _ in range(CHAPTERS)]
save(book)

new = [paragraph() for _ in range(40)]
book[-1] += new
cut, book[7] = book[7][10:], book[7][:10]
fresh = {"Fresh writing": f"+{length(new)}"}
figures = sitting("a morning's work", book).figures
assert figures == {**fresh, "Cuts": f"−{length(cut)}"}, figures

book[7] += cut
figures = sitting("restoring the cut", book).figures
assert figures == fresh, figures

sitting("backspacing half of the book", [[text[:30] for text in chapter] for chapter in book[:60]])
sitting("cutting what's left of it", [["* * *"]] * 60)
figures = sitting("restoring the morning's wording", book).figures
assert figures == fresh, figures

book = [[text.replace("Tom ", "Jim ") for text in chapter] for chapter in book]
count = CHAPTERS * PARAGRAPHS
reworked = {**fresh, "Reworking": f"+{count} −{count}"}
figures = sitting("a new name in every paragraph", book).figures
assert figures == reworked, figures

everything = [text for chapter in book for text in chapter]
rng.shuffle(everything)
shuffled = [everything[at::CHAPTERS] for at in range(CHAPTERS)]
figures = sitting("shuffling every paragraph", shuffled).figures
moves = int(figures.pop("Moves"))
assert moves > 0.95 * length(everything) and figures == reworked, figures

total = length(everything)
first = ("day", length(new), count, count, 0, moves, 0, total - length(new), total)
assert history() == [first], history()

book = [[text.replace("Jim ", "Sam ") for text in chapter] for chapter in shuffled]
save(book)
figures = sitting("another day, after every paragraph changed", book, ZONE_OF_ANOTHER_DAY).figures
renamed = sum(text.startswith("Jim ") for text in everything)
assert figures == {}, figures
assert history() == [first, ("unwatched", 0, renamed, renamed, 0, 0, 0, total, total)], history()
