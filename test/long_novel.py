#!/usr/bin/env python3
"""Runs the built program, PROGRAM, on a novel as long as War and Peace, and checks its summaries.

Each sitting opens the screen, changes the book, and quits, so the saved day is exercised too.
"""
import fcntl
import itertools
import os
import pty
import random
import re
import select
import struct
import subprocess
import termios
import time

CHAPTERS, PARAGRAPHS = 120, 80
rng = random.Random(1)
VOCABULARY = ["".join(rng.choices("abcdefghijklmnop", k=rng.randint(2, 8))) for _ in range(15000)]
WEIGHTS = list(itertools.accumulate(1 / rank for rank in range(2, len(VOCABULARY) + 2)))

# The program's clock reads about noon, so that the day can't turn during the test.
ZONE = f"TEST{time.gmtime().tm_hour - 12:+}"


def paragraph():
    sentences = ["Tom " + " ".join(rng.choices(VOCABULARY, cum_weights=WEIGHTS, k=9)) + "."]
    for _ in range(rng.randint(1, 7)):
        words = rng.choices(VOCABULARY, cum_weights=WEIGHTS, k=rng.randint(8, 18))
        sentences.append(" ".join(words).capitalize() + ".")
    return " ".join(sentences)


def length(paragraphs):
    return sum(len(text.split()) for text in paragraphs)


def save(book):
    for number, chapter in enumerate(book):
        with open(f"book/{number}.md", "w") as file:
            file.write("\n\n".join(chapter))


def read_until(terminal, text):
    """Reads until the text appears, or with None, until the program ends."""
    output = b""
    while text is None or text not in output:
        assert select.select([terminal], [], [], 60)[0], f"it stopped at {output[-500:]}"
        try:
            piece = os.read(terminal, 65536)
        except OSError:
            piece = b""
        if not piece:
            assert text is None, f"it ended with {output[-500:]}"
            break
        output += piece
    return output.decode(errors="replace")


def sitting(name, book):
    """Returns the figures in the closing summary after the book has been saved."""
    terminal, child_end = pty.openpty()
    fcntl.ioctl(child_end, termios.TIOCSWINSZ, struct.pack("HHHH", 24, 80, 0, 0))
    child = subprocess.Popen(
        [os.environ["PROGRAM"], "book"],
        stdin=child_end,
        stdout=child_end,
        stderr=child_end,
        env={**os.environ, "TZ": ZONE, "TERM": "xterm"},
        start_new_session=True,
    )
    os.close(child_end)
    try:
        read_until(terminal, b"quit")
        save(book)
        started = time.monotonic()
        os.write(terminal, b"q")
        summary = read_until(terminal, None).rpartition("The Day's Real Writing,")[2]
        assert child.wait() == 0, summary
    finally:
        child.kill()
        os.close(terminal)

    print(f"{name}: {time.monotonic() - started:.1f} s")
    rows = re.findall(r"^  (Fresh writing|Reworking|Cuts|Moves|Copies) +(.*?)\r?$", summary, re.M)
    return {title: figure.replace(",", "") for title, figure in rows if figure != "0"}


os.mkdir("book")
book = [[paragraph() for _ in range(PARAGRAPHS)] for _ in range(CHAPTERS)]
save(book)

new = [paragraph() for _ in range(40)]
book[-1] += new
cut, book[7] = book[7][10:], book[7][:10]
fresh = {"Fresh writing": f"+{length(new)}"}
figures = sitting("a morning's work", book)
assert figures == {**fresh, "Cuts": f"−{length(cut)}"}, figures

book[7] += cut
figures = sitting("restoring the cut", book)
assert figures == fresh, figures

sitting("backspacing half of the book", [[text[:30] for text in chapter] for chapter in book[:60]])
sitting("cutting what's left of it", [["* * *"]] * 60)
figures = sitting("restoring the morning's wording", book)
assert figures == fresh, figures

book = [[text.replace("Tom ", "Jim ") for text in chapter] for chapter in book]
count = CHAPTERS * PARAGRAPHS
reworked = {**fresh, "Reworking": f"+{count} −{count}"}
figures = sitting("a new name in every paragraph", book)
assert figures == reworked, figures

everything = [text for chapter in book for text in chapter]
rng.shuffle(everything)
figures = sitting("shuffling every paragraph", [everything[at::CHAPTERS] for at in range(CHAPTERS)])
assert int(figures.pop("Moves")) > 0.95 * length(everything) and figures == reworked, figures
