"""Opens the built program, PROGRAM, on a book, for the scripts beside this file."""
import collections
import fcntl
import os
import pty
import re
import select
import struct
import subprocess
import sys
import termios
import time

# The program's clock reads about noon, so that the day can't turn during the test.
OFFSET = time.gmtime().tm_hour - 12
ZONE = f"TEST{OFFSET:+}"
ZONE_OF_ANOTHER_DAY = f"TEST{OFFSET + 24 if OFFSET < 0 else OFFSET - 24:+}"

# The bars that aren't 0, and the processor time and memory that the whole sitting took.
Sitting = collections.namedtuple("Sitting", "figures seconds megabytes")


def save(book):
    for number, chapter in enumerate(book):
        with open(f"book/{number}.md", "w") as file:
            file.write("\n\n".join(chapter))


def read_until(terminal, text):
    """Reads until the text appears, or with None, until the program ends."""
    output = b""
    while text is None or text not in output:
        assert select.select([terminal], [], [], 60)[0], f"it stopped at {output[-500:]}"
        try:
            piece = os.read(terminal, 65536)
        except OSError:
            piece = b""
        if not piece:
            assert text is None, f"it ended with {output[-500:]}"
            break
        output += piece
    return output.decode(errors="replace")


def sitting(name, book, zone=ZONE):
    """Opens the screen, saves the book, quits, and reads the closing summary."""
    terminal, child_end = pty.openpty()
    fcntl.ioctl(child_end, termios.TIOCSWINSZ, struct.pack("HHHH", 24, 80, 0, 0))
    child = subprocess.Popen(
        [os.environ["PROGRAM"], "book"],
        stdin=child_end,
        stdout=child_end,
        stderr=child_end,
        env={**os.environ, "TZ": zone, "TERM": "xterm"},
        start_new_session=True,
    )
    os.close(child_end)
    try:
        read_until(terminal, b"quit")
        save(book)
        os.write(terminal, b"q")
        summary = read_until(terminal, None).rpartition("The Day's Real Writing,")[2]
        _, status, usage = os.wait4(child.pid, 0)
        assert status == 0, summary
    finally:
        child.kill()
        os.close(terminal)

    seconds = usage.ru_utime + usage.ru_stime
    megabytes = usage.ru_maxrss / (1e6 if sys.platform == "darwin" else 1e3)
    print(f"{name}: {seconds:.1f} s, {megabytes:.0f} MB")
    rows = re.findall(r"^  (Fresh writing|Reworking|Cuts|Moves|Copies) +(.*?)\r?$", summary, re.M)
    figures = {title: figure.replace(",", "") for title, figure in rows if figure != "0"}
    return Sitting(figures, seconds, megabytes)


def history():
    """Returns the rows that --history prints, each as its kind and its figures."""
    text = subprocess.check_output([os.environ["PROGRAM"], "book", "--history"], text=True)
    rows = [line.split(",") for line in text.splitlines()[1:]]
    return [(row[1], *map(int, row[2:])) for row in rows]
