#!/usr/bin/env python3
"""Checks the built program's report on random mail against a plain model of README.md."""
import os
import random
import re
import struct
import subprocess
from collections import Counter
from fractions import Fraction
from math import prod

HALF = Fraction(1, 2)
REASONS = ["arithmetic", "unknown", "repeated", "rare", "weaker", "a"]  # each reason's first word
ORDERS = ["words reversed", "junkiest words first", "junkiest words last"]


def f32(number):
    return struct.unpack("f", struct.pack("f", number))[0]


def combine(chances):
    junk, good = prod(chances), prod(1 - chance for chance in chances)
    return Fraction(junk) / (junk + good)


def old_folder(score, junk=Fraction(9, 10), inbox=Fraction(1, 5)):
    return "junk" if score >= junk else "inbox" if score < inbox else "unsure"


class Model:
    def __init__(self, training):
        self.totals = Counter(label for label, _ in training)
        self.seen = Counter((label, word) for label, words in training for word in set(words))

    def sightings(self, word):
        return self.seen["junk", word] + self.seen["good", word]

    def rates(self, word):
        return [Fraction(self.seen[label, word], self.totals[label]) for label in ("junk", "good")]

    def chance(self, word):
        junk, good = self.rates(word)
        return junk / (junk + good) if self.sightings(word) else Fraction(2, 5)

    def old_chance(self, word):
        return min(max(self.chance(word), Fraction(1, 100)), Fraction(99, 100))

    def tempered(self, word):
        return (HALF + self.sightings(word) * self.chance(word)) / (1 + self.sightings(word))

    def float_chance(self, word):
        if not self.sightings(word):
            return f32(0.4)
        junk, good = map(f32, self.rates(word))
        return min(max(f32(junk / f32(junk + good)), f32(0.01)), f32(0.99))

    def float_folder(self, words):
        junk = good = 1.0
        for chance in map(self.float_chance, words):
            junk, good = f32(junk * chance), f32(good * f32(1 - chance))
        return old_folder(f32(junk / f32(junk + good)) if junk + good else 0, f32(0.9), f32(0.2))

    def repaired(self, words):
        """Returns the folder before any repair and after each one, and the new score."""
        known = [word for word in words if self.sightings(word)]
        tempered = [self.tempered(word) for word in set(known)]
        strongest = sorted(tempered, key=lambda chance: (-abs(chance - HALF), chance))[:15]
        stages = [list(map(self.old_chance, each)) for each in (words, known, set(known))]
        scores = [combine(chances) for chances in stages + [tempered, strongest]]
        folders = [self.float_folder(words)] + [old_folder(score) for score in scores]
        return folders + ["unsure" if scores[-1] == Fraction(9, 10) else folders[-1]], scores[-1]

    def reorder(self, words, how):
        if how == "words reversed":
            return words[::-1]
        return sorted(words, key=self.chance, reverse=how == "junkiest words first")


def write(name, messages):
    with open(name, "w") as file:
        file.writelines(f"=== {label}: t\n{' '.join(words)}\n" for label, words in messages)


def check(seed, found):
    rng = random.Random(seed)
    vocabulary = [f"w{number}" for number in range(60)]
    training = [("junk", rng.sample(vocabulary[:40], 12)) for _ in range(rng.randint(1, 9))]
    training += [("good", rng.sample(vocabulary[10:50], 12)) for _ in range(rng.randint(1, 9))]
    sizes = rng.choices([0, 1, 2, 4, 30, 100, 200], k=60)
    mail = [("junk", rng.choices(vocabulary[: rng.randint(15, 60)], k=size)) for size in sizes]
    write("training", training)
    write("mail", mail)
    report = subprocess.check_output([os.environ["PROGRAM"], "training", "mail"], text=True)

    model = Model(training)
    blocks = {int(number): block for number, block in re.findall(r"^#(\d+) .*\n((?:  .*\n)+)", report, re.M)}
    for number, (_, words) in enumerate(mail, 1):
        where = f"seed {seed}, message {number}"
        folders, score = model.repaired(words)
        _, _, old, new, shown, _ = report.splitlines()[number].split()
        assert (old, new) == (folders[0], folders[-1]), where
        assert abs(Fraction(shown.lstrip("<>")) - score) <= Fraction(1, 10_000), where

        block = blocks.get(number, "")
        if claim := re.search(r"the old filter says (\w+) with its (.*)", block):
            assert old != claim[1] == model.float_folder(model.reorder(words, claim[2])), where
            found["order"] += 1
        else:
            assert all(model.float_folder(model.reorder(words, how)) == old for how in ORDERS), where

        if block or old != new or folders[1] != old:
            steps = [step for step in zip(folders, folders[1:], REASONS) if step[0] != step[1]]
            said = re.sub("underflow|rounding", "arithmetic", block)
            assert re.findall(r"^  (\w+) -> (\w+) +(\w+)", said, re.M) == steps, where
            found.update(reason for _, _, reason in steps)


found = Counter()
for seed in range(30):
    check(seed, found)
assert set(found) == {*REASONS, "order"}, f"the random mail only reached {found}"
