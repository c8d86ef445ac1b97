#!/usr/bin/env python3
"""Joins a book of 100,000 words into one paragraph, and splits it, within the time and memory."""
import os
import re
import shutil

from sittings import save, sitting
from vocabulary import Vocabulary

SECONDS, MEGABYTES = 5, 500
vocabulary = Vocabulary(5000)
rng = vocabulary.rng


def check_day(name, morning, *saves, bars={}, limit=SECONDS):
    """Each save is a chapter's paragraphs, and has to leave those bars, unless they're None."""
    shutil.rmtree("book", ignore_errors=True)
    os.mkdir("book")
    save([morning])
    for number, chapter in enumerate(saves, 1):
        figures, seconds, megabytes = sitting(f"{name}, save {number}", [chapter])
        assert bars is None or figures == bars, figures
        assert seconds < limit and megabytes < MEGABYTES


paragraphs = [" ".join(vocabulary.sentence(10) for _ in range(5)) for _ in range(2000)]
joined = [" ".join(paragraphs)]
check_day("joining", paragraphs, joined)
check_day("splitting", joined, paragraphs)

# The cost has to follow the book's length, however it's regrouped, and whatever is repeated in it.
lines = ["No.", "“No,” she said.", "“Yes,” she said.", vocabulary.sentence(10)]
mixed = [rng.choice(lines) if rng.random() < 0.2 else text for text in paragraphs]


def regrouped(most):
    """Returns the mixed book with up to that many neighbors joined at a time."""
    groups, at = [], 0
    while at < len(mixed):
        size = rng.randint(1, most)
        groups.append(" ".join(mixed[at : at + size]))
        at += size
    return groups


whole = [" ".join(mixed)]
check_day("joining and undoing", mixed, whole, mixed)
check_day("splitting and undoing", whole, mixed, whole)

# This makes five times as many paragraphs.
sentences = re.split(r"(?<=\.) ", joined[0])
check_day("splitting finer", paragraphs, joined, sentences, joined, limit=3 * SECONDS)

# Moving the breaks about can miscount a few lines, as README.md says, so this checks just the cost.
groupings = [regrouped(most) for most in (4, 1000, 2)]
check_day("moving the breaks", mixed, whole, *groupings, whole, bars=None, limit=3 * SECONDS)
