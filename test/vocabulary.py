"""Makes up the words of the long books, for the scripts beside this file."""
import random


class Vocabulary:
    """Every run gets the same words, and the same draws from `rng`."""

    def __init__(self, size=15000):
        self.rng = rng = random.Random(1)
        letters = "abcdefghijklmnop"
        self.words = ["".join(rng.choices(letters, k=rng.randint(2, 8))) for _ in range(size)]

    def phrase(self, length, cum_weights=None):
        return " ".join(self.rng.choices(self.words, cum_weights=cum_weights, k=length))

    def sentence(self, length, cum_weights=None):
        return self.phrase(length, cum_weights).capitalize() + "."
