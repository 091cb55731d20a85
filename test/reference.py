#!/usr/bin/env python3
"""Checks every line of the built program's report on random mail against a plain model of
README.md and NOTES.md. The model comes first, then the makers of mail, and then the four rounds."""
import os
import random
import re
import struct
import subprocess
from collections import Counter, namedtuple
from fractions import Fraction
from functools import cache
from itertools import zip_longest
from math import frexp, prod

HALF = Fraction(1, 2)
SMALLEST_FULL_FLOAT, SMALLEST_FLOAT = 2.0**-126, 2.0**-149
FOLDERS = ["inbox", "unsure", "junk"]
ORDERS = ["words reversed", "junkiest words first", "junkiest words last"]
OLD_JUNK_THRESHOLD, OLD_INBOX_THRESHOLD = Fraction(9, 10), Fraction(1, 5)

UNKNOWN_WORDS = "unknown words no longer count as good"
REPEATS = "repeated words count once"
RARE_WORDS = "rare words are tempered"
LIMITS = "chances are no longer kept between 0.01 and 0.99"
WEAK_CLUES = "weaker clues are left out"
TIED_CLUES = "equally strong clues lost the tie for a place"
REPAIRS = [UNKNOWN_WORDS, REPEATS, RARE_WORDS, LIMITS, WEAK_CLUES, TIED_CLUES]
ROUNDING = "rounding: the floats landed on the wrong side of a threshold"
ON_THRESHOLD = "a score exactly on the junk threshold is no longer junk"


class Settings(namedtuple("Settings", "balance clues junk_above inbox_below", defaults=[False, 15, "0.9", "0.2"])):
    """`junk_above` and `inbox_below` are text, as a user would write them."""

    @property
    def junk_threshold(self):
        return Fraction(self.junk_above)

    @property
    def inbox_threshold(self):
        return Fraction(self.inbox_below)

    def options(self):
        options = ["--balance"] if self.balance else []
        options += [f"--clues {self.clues}", f"--junk-above {self.junk_above}"]
        if self.inbox_threshold != DEFAULTS.inbox_threshold:
            options.append(f"--inbox-below {self.inbox_below}")
        return options

    def arguments(self):
        """These are given backward, so that the report can't just repeat them."""
        return " ".join(reversed(self.options())).split()

    def __str__(self):
        """The report gives each threshold four places."""
        return re.sub(r"0\.\d+", lambda threshold: f"{threshold[0]:0<6}", " ".join(self.options()))


DEFAULTS = Settings()


def f32(number):
    return struct.unpack("f", struct.pack("f", number))[0]


def unbounded_product(factors):
    """Rounds each product as a float would, but has no smallest exponent."""
    digits, exponent = 1.0, 0
    for factor in factors:
        digits, shift = frexp(f32(digits * factor))
        exponent += shift
    return Fraction(digits) * Fraction(2) ** exponent


def unbounded_round(number):
    """Rounds a fraction to a float's 24 binary digits, however small it is."""
    unit = Fraction(2) ** (number.numerator.bit_length() - number.denominator.bit_length() - 24)
    unit *= 2 if number / unit >= 2**24 else 1
    return round(number / unit) * unit


def odds(chance):
    return chance / (1 - chance)


def limited(chance):
    return min(max(chance, Fraction(1, 100)), Fraction(99, 100))


def combine(weights):
    total = Fraction(prod(weights.values()))
    return total / (1 + total)


def old_folder(score, junk=OLD_JUNK_THRESHOLD, inbox=OLD_INBOX_THRESHOLD):
    return "junk" if score >= junk else "inbox" if score < inbox else "unsure"


def new_folder(score, junk, inbox):
    return "junk" if score > junk else "inbox" if score < inbox else "unsure"


def score_text(score, settings):
    rounded = round(score, 4)
    if rounded in (0, 1):
        return "<0.0001" if rounded == 0 else ">0.9999"
    thresholds = OLD_INBOX_THRESHOLD, OLD_JUNK_THRESHOLD, settings.inbox_threshold, settings.junk_threshold
    misleads = rounded != score and rounded in thresholds
    return ("" if not misleads else "<" if score < rounded else ">") + f"{float(rounded):.4f}"


def first_few(items):
    return ", ".join(items[:5]) + (f" and {len(items) - 5} more" if len(items) > 5 else "")


def movers(before, after, is_upward, shown):
    """Words that matter exactly as much may come in any order, so those follow the report's."""
    rises = {word: after.get(word, 1) / weight for word, weight in before.items()}
    pulls = {word: rise if is_upward else 1 / rise for word, rise in rises.items()}
    words = [word for word, pull in pulls.items() if pull > 1]
    return sorted(words, key=lambda word: (-pulls[word], (shown + [word]).index(word)))


class Model:
    def __init__(self, training, settings):
        self.settings = settings
        self.totals = Counter(label for label, _ in training)
        self.seen = Counter((label, word) for label, words in training for word in set(words))

    def sightings(self, word):
        return self.seen["junk", word] + self.seen["good", word]

    def rates(self, word):
        return [Fraction(self.seen[label, word], self.totals[label]) for label in ("junk", "good")]

    @cache
    def chance(self, word):
        junk, good = self.rates(word)
        return junk / (junk + good) if self.sightings(word) else Fraction(2, 5)

    @cache
    def old_chance(self, word):
        return limited(self.chance(word))

    @cache
    def tempered(self, word):
        balanced = min(self.totals.values()) * sum(self.rates(word))
        n = balanced if self.settings.balance else self.sightings(word)
        return (HALF + n * self.chance(word)) / (1 + n)

    def strength(self, word):
        return abs(self.tempered(word) - HALF)

    @cache
    def float_chance(self, word):
        if not self.sightings(word):
            return f32(0.4)
        junk, good = map(f32, self.rates(word))
        return min(max(f32(junk / f32(junk + good)), f32(0.01)), f32(0.99))

    def float_folder(self, words):
        junk = good = 1.0
        for chance in map(self.float_chance, words):
            junk, good = f32(junk * chance), f32(good * f32(1 - chance))
        return old_folder(f32(junk / f32(junk + good)) if junk + good else 0, f32(0.9), f32(0.2))

    def unbounded_folder(self, words):
        chances = list(map(self.float_chance, words))
        junk, good = unbounded_product(chances), unbounded_product(f32(1 - p) for p in chances)
        return old_folder(unbounded_round(junk / unbounded_round(junk + good)), f32(0.9), f32(0.2))

    def vanishing(self, factors):
        """Returns the numbers of the words that left a product short of full precision, and
        whether it ended too small for any float."""
        product, faint = 1.0, []
        for number, factor in enumerate(factors, 1):
            product = f32(product * factor)
            if product < SMALLEST_FULL_FLOAT:
                faint.append(number)
        return faint, product == 0 or prod(map(Fraction, factors)) < SMALLEST_FLOAT

    def clues(self, words):
        def rank(word):
            return -self.strength(word), self.tempered(word), word

        return sorted(filter(self.sightings, set(words)), key=rank)[: self.settings.clues]

    def weights(self, words):
        """Returns each word's share of the odds in exact arithmetic, and after each of REPAIRS."""
        exact = {word: odds(self.old_chance(word)) ** times for word, times in Counter(words).items()}
        known = list(filter(self.sightings, exact))
        clues = self.clues(words)
        weakest = min(map(self.strength, clues), default=0)
        return [
            exact,
            {word: exact[word] for word in known},
            {word: odds(self.old_chance(word)) for word in known},
            {word: odds(limited(self.tempered(word))) for word in known},
            {word: odds(self.tempered(word)) for word in known},
            {word: odds(self.tempered(word)) for word in known if self.strength(word) >= weakest},
            {word: odds(self.tempered(word)) for word in clues},
        ]

    def reorder(self, words, how):
        if how == "words reversed":
            return words[::-1]
        return sorted(words, key=self.chance, reverse=how == "junkiest words first")


class Review:
    """What the report should say of one message. `said` is what it does say."""

    def __init__(self, model, label, words, said):
        weights = model.weights(words)
        folders = [old_folder(combine(each)) for each in weights]
        self.label, self.score, self.old = label, combine(weights[-1]), model.float_folder(words)
        self.settings = model.settings
        junk_above, inbox_below = self.settings.junk_threshold, self.settings.inbox_threshold
        self.has_known_words = any(map(model.sightings, words))
        self.new = new_folder(self.score, junk_above, inbox_below) if self.has_known_words else "unsure"
        self.shown = score_text(self.score, self.settings)
        self.rows, self.faults = [], set()

        self.explain_floats(model, words, folders[0])
        for at, repair in enumerate(REPAIRS):
            before, after = folders[at : at + 2]
            if before != after:
                shown = re.findall(r"w\d+", "".join(re.findall(f"{repair}.*", said)))
                is_upward = FOLDERS.index(after) > FOLDERS.index(before)
                named = movers(weights[at], weights[at + 1], is_upward, shown)
                self.add(repair, f"{before} -> {after} {repair}: {first_few(named)}")
        with_old_inbox = new_folder(self.score, junk_above, OLD_INBOX_THRESHOLD)
        if with_old_inbox != folders[-1] and self.score == junk_above:
            self.add("on the junk threshold", f"junk -> unsure {ON_THRESHOLD}")
        elif with_old_inbox != folders[-1]:
            reason = f"the junk threshold is now {float(junk_above):.4f}"
            self.add(f"junk threshold to {with_old_inbox}", f"{folders[-1]} -> {with_old_inbox} {reason}")
        if self.new != with_old_inbox:
            reason = f"the inbox threshold is now {float(inbox_below):.4f}"
            self.add(f"inbox threshold to {self.new}", f"{with_old_inbox} -> {self.new} {reason}")

        for how in ORDERS:
            folder = model.float_folder(model.reorder(words, how))
            if folder != self.old:
                self.add("order", f"word order the old filter says {folder} with its {how}")
                break

        clues = [f"{word} {score_text(model.tempered(word), self.settings)}" for word in model.clues(words)]
        self.rows.append(f"new clues {first_few(clues) or 'none'}")

    def explain_floats(self, model, words, exact):
        chances = list(map(model.float_chance, words))
        junk_faint, junk_vanished = model.vanishing(chances)
        good_faint, good_vanished = model.vanishing([f32(1 - chance) for chance in chances])
        # Only the last word can lose precision and leave no product faint, by rounding one up.
        first = min(junk_faint + good_faint, default=len(words))
        underflow = f"underflow: a product began to vanish at word {first} of {len(words)}"
        between = model.unbounded_folder(words)
        step = f"{self.old} -> {between}"
        if junk_vanished and good_vanished:
            is_luck = self.old == between
            fault, start = ("luck", f"{between} by luck") if is_luck else ("both vanished", step)
            self.add(fault, f"{start} {underflow}, and in the end both did")
        elif self.old != between:
            self.add("one vanished", f"{step} {underflow}")
        if between != exact:
            self.add("rounding", f"{between} -> {exact} {ROUNDING}")

    def add(self, fault, row):
        self.faults.add(fault)
        self.rows.append(row)


VANISHED = {"luck", "both vanished", "one vanished"}
ACCIDENTS = VANISHED | {"rounding", "order"}


def expected_report(reviews, settings):
    """Returns the report's lines, with no blank ones and no padding."""
    numbered = list(enumerate(reviews, 1))
    lines = [f"Settings: {settings}"] if str(settings) != str(DEFAULTS) else []
    lines += ["# label old new new score title"]
    lines += [f"{n} {r.label} {r.old} {r.new} {r.shown} t{n}" for n, r in numbered]

    changed = [(n, r) for n, r in numbered if r.old != r.new]
    accidents = [(n, r) for n, r in numbered if r.old == r.new and r.faults & ACCIDENTS]
    sections = {"Changed folders": changed, "Same folder, but the old verdict was an accident": accidents}
    for heading, members in sections.items():
        lines += [f"== {heading} =="] if members else []
        for n, r in members:
            lines += [f"#{n} t{n} ({r.label}): {r.old} -> {r.new}", *r.rows]

    lines.append(" ".join(FOLDERS))
    for label in ("good", "junk"):
        for which in ("old", "new"):
            filed = Counter(getattr(r, which) for r in reviews if r.label == label)
            lines.append(f"{label} mail, {which} filter " + " ".join(str(filed[f]) for f in FOLDERS))

    return lines + [
        f"Changed folder: {len(changed)} of {len(reviews)}",
        f"Old verdict came from vanishing products: {sum(bool(r.faults & VANISHED) for r in reviews)}",
        f"Old verdict depended on word order: {sum('order' in r.faults for r in reviews)}",
    ]


def write(name, messages):
    with open(name, "w") as file:
        for number, (label, words) in enumerate(messages, 1):
            file.write(f"=== {label}: t{number}\n{' '.join(words)}\n")


def varied_mail(rng):
    vocabulary = [f"w{number}" for number in range(60)]
    training = [("junk", rng.sample(vocabulary[:40], 12)) for _ in range(rng.randint(1, 9))]
    training += [("good", rng.sample(vocabulary[10:50], 12)) for _ in range(rng.randint(1, 9))]
    sizes = rng.choices([0, 1, 2, 4, 30, 100, 200], k=60)
    return training, [rng.choices(vocabulary[: rng.randint(15, 60)], k=size) for size in sizes]


def training_with(counts, totals=(10, 10)):
    return [
        (label, [word for word in counts if counts[word][side] > number])
        for side, label in enumerate(["junk", "good"])
        for number in range(totals[side])
    ]


def borderline_mail(rng):
    """Words with simple odds often land on a threshold, and about 145 times w0, which has even
    odds, takes both products to the very end of a float's range."""
    counts = {f"w{number}": rng.choices([1, 2, 3, 4, 6, 9], k=2) for number in range(1, 7)}
    vocabulary = list(counts)
    counts["w0"] = [5, 5]
    training = training_with(counts)
    padding = [0] * 80 + [rng.randint(140, 148) for _ in range(20)]
    return training, [["w0"] * size + rng.choices(vocabulary, k=rng.randint(2, 5)) for size in padding]


def threshold_mail(rng):
    """Every message is exactly on a threshold, so the last digit of a float decides its folder. Its
    w0s, of even odds, take the products to about where they lose that digit."""
    total, threshold = None, rng.choice([Fraction(1, 4), 9, 9])
    while total != threshold:
        counts = {f"w{number}": rng.choices(range(1, 11), k=2) for number in range(1, 5)}
        total = Fraction(*map(prod, zip(*counts.values())))
    texts = [[*counts] + ["w0"] * rng.randint(115, 155) for _ in range(20)]
    return training_with({**counts, "w0": [5, 5]}), [rng.sample(text, len(text)) for text in texts]


def well_tried_mail(rng):
    """A word that's in 49 messages of one kind, and none of the other, has a new chance of exactly
    0.01 or 0.99. These have counts on both sides of that, and the piles are often unequal."""
    totals, counts = rng.choices([100, 300, 600], k=2), {}
    for number in range(20):
        side = number % 2
        most, few = rng.choice([1, 3, 48, 49, 50, totals[side], totals[side]]), rng.choice([0, 0, 0, 1, 2])
        counts[f"w{number}"] = [few, most] if side else [most, few]
    return training_with(counts, totals), [rng.sample([*counts], rng.randint(2, 20)) for _ in range(40)]


def random_settings(rng, moves_inbox):
    """The thresholds are mostly round numbers, which scores often land on exactly."""
    junk_choices = ["0.5", "0.75", "0.9", "0.9375", "0.95", "0.9999", f"0.{rng.randint(5000, 9999)}"]
    junk_above = rng.choice(junk_choices)
    balance, clues = rng.choice([False, True]), rng.choice([1, 2, 3, 15, 30, 200])
    inbox_below = random_inbox_below(rng, junk_above) if moves_inbox else DEFAULTS.inbox_below
    return Settings(balance, clues, junk_above, inbox_below)


def random_inbox_below(rng, junk_above):
    choices = ["0.0001", "0.05", "0.1", "0.25", "0.5", "0.5001", "0.75", "0.8333", "0.9"]
    choices += [junk_above, f"0.{rng.randint(1, 9999):04}"]
    return rng.choice([choice for choice in choices if Fraction(choice) <= Fraction(junk_above)])


def run(*options):
    """Returns what the program prints, and its lines, with no blank ones and no padding."""
    output = subprocess.check_output([os.environ["PROGRAM"], *options, "training", "mail"], text=True)
    return output, [" ".join(line.split()) for line in output.splitlines() if line]


def check_report(make_mail, seed, settings):
    rng = random.Random(seed)
    training, texts = make_mail(rng)
    mail = [(rng.choice(["good", "junk"]), words) for words in texts]
    write("training", training)
    write("mail", mail)
    report, lines = run() if settings is DEFAULTS else run(*settings.arguments())

    model = Model(training, settings)
    blocks = dict(re.findall(r"^#(\d+) .*\n((?:  .*\n)+)", report, re.M))
    reviews = [Review(model, *message, blocks.get(str(n), "")) for n, message in enumerate(mail, 1)]
    for number, (said, expected) in enumerate(zip_longest(lines, expected_report(reviews, settings)), 1):
        assert said == expected, f"{make_mail.__name__}, seed {seed}, {settings}, line {number}:\n{said}\n{expected}"
    return reviews


def mistakes(training, mail, settings):
    model = Model(training, settings)
    junked = [label for label, words in mail if combine(model.weights(words)[-1]) > settings.junk_threshold]
    return junked.count("good"), sum(label == "junk" for label, _ in mail) - junked.count("junk")


def check_suggestion(seed):
    """Also runs the suggested settings, and returns them."""
    rng = random.Random(seed)
    vocabulary = [f"w{number}" for number in range(120)]
    pools = {"junk": vocabulary[:105], "good": vocabulary[15:]}
    training = [(label, rng.sample(pools[label], 30)) for label in pools for _ in range(rng.choice([2, 3, 12]))]
    mail = [(label, rng.sample(pools[label], rng.choice([2, 10, 40, 90]))) for label in [*pools] * 4]
    write("training", training)
    write("mail", mail)

    thresholds = "0.9", "0.99", "0.999", "0.9999"
    rows = [[Settings(on, clues, x) for x in thresholds] for on in (False, True) for clues in (15, 50, 150)]
    counts = {settings: mistakes(training, mail, settings) for row in rows for settings in row}
    costs = {settings: 10 * junked + missed for settings, (junked, missed) in counts.items()}
    best = min(costs, key=costs.get)
    expected = ["balance clues junk above good junked junk missed cost"]
    for row in rows:
        settings = min(row, key=costs.get)
        cells = settings.clues, f"{settings.junk_above:0<6}", *counts[settings], costs[settings]
        expected.append(" ".join(map(str, ["yes" if settings.balance else "no", *cells])))
    expected += [f"Cost of the defaults: {costs[DEFAULTS]}", f"Suggested: {best}"]
    output, lines = run("--suggest")
    assert lines == expected, f"suggestion, seed {seed}:\n{output}\n" + "\n".join(expected)

    report, _ = run(*lines[-1].split()[1:])
    good, junk = [[*map(int, row.split())] for row in re.findall(r"mail, new filter(.*)", report)]
    assert (good[2], junk[0] + junk[1]) == counts[best], f"suggested settings, seed {seed}"
    return best


def check_reports(files_by_maker, draw_settings):
    """Checks that many files from each maker, and returns the reviews of all their messages."""
    return [
        review
        for make_mail, files in files_by_maker.items()
        for seed in range(files)
        for review in check_report(make_mail, seed, draw_settings())
    ]


# Each round says what it draws, and then what that has to reach, since the comparison shows nothing
# about a case that never comes up.


def round_with_defaults():
    files = {varied_mail: 30, borderline_mail: 30, threshold_mail: 30, well_tried_mail: 30}
    reviews = check_reports(files, lambda: DEFAULTS)

    reached = {fault for r in reviews if r.old != r.new for fault in r.faults}
    assert reached == {*ACCIDENTS, *REPAIRS, "on the junk threshold"}, f"the defaults only reached {reached}"
    accidents_that_stayed = [r.faults & ACCIDENTS for r in reviews if r.old == r.new]
    for accident in ACCIDENTS:
        assert {accident} in accidents_that_stayed, f"no folder stayed with only this accident: {accident}"
    for fault in VANISHED:
        assert any({fault, "rounding"} <= r.faults for r in reviews), f"rounding never came with {fault}"


def round_with_other_settings(rng):
    files = {varied_mail: 30, borderline_mail: 10, threshold_mail: 10, well_tried_mail: 10}
    reviews = check_reports(files, lambda: random_settings(rng, moves_inbox=False))

    changed = [r for r in reviews if r.old != r.new]
    reached = {fault for r in changed for fault in r.faults}
    junk_steps = {"on the junk threshold", "junk threshold to junk", "junk threshold to unsure"}
    assert reached == {*ACCIDENTS, *REPAIRS, *junk_steps}, f"other settings only reached {reached}"
    for balance in False, True:
        for pair in {RARE_WORDS, LIMITS}, {WEAK_CLUES, TIED_CLUES}:
            has_both = any(r.settings.balance == balance and pair <= r.faults for r in changed)
            assert has_both, f"with balance {balance}, no message had both of {pair}"


def round_with_other_inboxes(rng):
    files = {varied_mail: 16, borderline_mail: 3, threshold_mail: 3, well_tried_mail: 3}
    reviews = check_reports(files, lambda: random_settings(rng, moves_inbox=True))

    changed = [r for r in reviews if r.old != r.new]
    for steps in (
        {"inbox threshold to inbox"},
        {"inbox threshold to unsure"},
        {"junk threshold to unsure", "inbox threshold to inbox"},
    ):
        assert any(steps <= r.faults for r in changed), f"no changed folder had {steps}"
    is_on_it = any(r.has_known_words and r.score == r.settings.inbox_threshold for r in reviews)
    assert is_on_it, "no score was on the inbox threshold"
    is_kept_out = any(not r.has_known_words and r.score < r.settings.inbox_threshold for r in reviews)
    assert is_kept_out, "no message without known words was below the inbox threshold"


def round_of_suggestions():
    suggested = [check_suggestion(seed) for seed in range(12)]

    for name in "balance", "clues", "junk_above":
        values = {getattr(settings, name) for settings in suggested}
        assert len(values) > 1, f"every suggestion had the same {name}"


def main():
    settings_rng = random.Random(0)
    round_with_defaults()
    round_with_other_settings(settings_rng)
    round_with_other_inboxes(settings_rng)
    round_of_suggestions()


if __name__ == "__main__":
    main()
