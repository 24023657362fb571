#!/usr/bin/env python3
"""Revises shows through the built program, and judges each revision by the ticket's words.

A show here is a dict from (formation, dancer) to (x, y) in nanometres, so the judging is exact.
"""
import itertools
import os
import random
import subprocess
import tempfile
import time
from concurrent.futures import ThreadPoolExecutor
from decimal import Decimal
from fractions import Fraction

from full_size import block, by_hand, crowd, production_number

MILLIMETRE = 10**6
METRE = 10**9
SQUEEZE = 10 * MILLIMETRE


def metres(nanometres):
    return f"{Decimal(nanometres).scaleb(-9).normalize():f}"


def run(command, text):
    done = subprocess.run([os.environ["PROGRAM"], *command], input=text, text=True, capture_output=True)
    assert done.returncode == 0 and "gave up" not in done.stderr, done.stderr
    return done


def to_sheet(show):
    return "formation,dancer,x,y\n" + "".join(f"{f},{d},{metres(x)},{metres(y)}\n" for (f, d), (x, y) in show.items())


def decode(parts):
    rows = (line.split(",") for line in run(["decode"], parts).stdout.splitlines()[1:])
    return {(int(f), int(d)): (int(Decimal(x) * METRE), int(Decimal(y) * METRE)) for f, d, x, y in rows}


def squared_gap(a, b):
    return (a[0] - b[0]) ** 2 + (a[1] - b[1]) ** 2


def nearest(mark):
    return tuple(round(Fraction(length, MILLIMETRE)) * MILLIMETRE for length in mark)


class Rules:
    def __init__(self, tolerance=100, spacing=500, named=()):
        self.tolerance, self.spacing, self.named = tolerance * MILLIMETRE, spacing * MILLIMETRE, set(named)
        self.options = ["--tolerance", metres(self.tolerance), "--spacing", metres(self.spacing)]
        if named:
            self.options += ["--exact", ",".join(map(str, named))]

    def is_near(self, dancer, meant, given):
        if dancer in self.named or not self.tolerance:
            return given == nearest(meant)
        return squared_gap(meant, given) <= self.tolerance**2

    def are_spaced(self, meant_a, given_a, meant_b, given_b):
        after = squared_gap(given_a, given_b)
        if after >= self.spacing**2:
            return True
        before = squared_gap(meant_a, meant_b)
        if before >= self.spacing**2:
            return given_a == nearest(meant_a) and given_b == nearest(meant_b)
        excess = before - after - SQUEEZE**2
        return excess <= 0 or excess**2 <= 4 * SQUEEZE**2 * after

    def are_kept(self, meant, given):
        if meant.keys() != given.keys() or not all(self.is_near(key[1], meant[key], given[key]) for key in meant):
            return False
        return all(
            self.are_spaced(*a, *b)
            for _, keys in itertools.groupby(given, key=lambda key: key[0])
            for a, b in itertools.combinations([(meant[key], given[key]) for key in keys], 2)
        )

    def could_stay(self, key, learned, meant, given, cast):
        others = ((key[0], dancer) for dancer in cast if dancer != key[1])
        return self.is_near(key[1], meant[key], learned) and all(
            self.are_spaced(meant[key], learned, meant[other], given[other]) for other in others
        )


def encode(show, rules):
    return run(["encode", "-", *rules.options], to_sheet(show)).stdout.strip()


def ask_for_revision(parts, meant, rules):
    with tempfile.NamedTemporaryFile("w", dir=".") as sent:
        sent.write(parts)
        sent.flush()
        return run(["encode", "-", "--from", sent.name, *rules.options], to_sheet(meant))


def revise(parts, meant, rules):
    """Returns the revision, or an empty text if there's none."""
    held, done = decode(parts), ask_for_revision(parts, meant, rules)
    revision = done.stdout.strip()
    if rules.are_kept(meant, held):
        assert (done.stdout, done.stderr) == ("", "no marks changed\n")
        return revision

    parts += " + " + revision
    given, cast = decode(parts), {dancer for _, dancer in meant}
    assert rules.are_kept(meant, given)
    changed = sorted(key for key in held.keys() | given.keys() if held.get(key) != given.get(key))
    assert not any(rules.could_stay(key, held[key], meant, given, cast) for key in changed if key in held and key in given)

    def cells(mark):
        return ",".join(map(metres, mark)) if mark else ","

    rows = [f"{f},{d},{cells(given.get((f, d)))},{cells(held.get((f, d)))}" for f, d in changed]
    assert run(["decode", "--changes"], parts).stdout.splitlines()[1:] == rows
    report = done.stderr.split()
    assert [report[0], report[4], report[6]] == [str(n) for n in (len(changed), len({d for _, d in changed}), len(revision))]
    run(["explain"], parts)
    return revision


def to_show(formations, unit=MILLIMETRE):
    def rounded(length):
        return round(length * MILLIMETRE / unit) * unit

    return {
        (f, d): (rounded(mark.real), rounded(mark.imag))
        for f, marks in enumerate(formations, 1)
        for d, mark in enumerate(marks, 1)
    }


def shifted(show, keys, x, y):
    return show | {key: (show[key][0] + x, show[key][1] + y) for key in keys}


def small_edits(show, rng):
    """Yields the ticket's three kinds of edit, with a title for each."""
    three = show
    for key in rng.sample(list(show), 3):
        three = shifted(three, [key], rng.randint(200, 3000) * MILLIMETRE, rng.randint(-3000, 3000) * MILLIMETRE)
    yield "three marks moved", three

    dropped = rng.sample(range(1, 201), 6)
    yield "six dancers dropped", {key: mark for key, mark in show.items() if key[1] not in dropped}

    for x, y in (1000, 0), (600, -800), (707, 707), (-259, 966):
        formation = rng.randint(1, 8)
        keys = [key for key in show if key[0] == formation]
        yield "a formation shifted", shifted(show, keys, x * MILLIMETRE, y * MILLIMETRE)


def check_lengths(title, show):
    rules, longest = Rules(), {}
    code = encode(show, rules)
    for edit, meant in small_edits(show, random.Random(title)):
        longest[edit] = max(longest.get(edit, 0), len(revise(code, meant, rules)))
    print(f"{title}, {len(code)} characters:", longest)
    assert max(longest.values()) <= 50


def check_crowded_history(seed):
    """Revises a small, tight show again and again, under rules that change as it goes."""
    rng = random.Random(seed)
    unit, step = rng.choice([1, 1000, MILLIMETRE]), rng.choice([0, 5, 300, 499, 500, 501, 560])

    def noise(reach):
        return rng.randint(-reach * MILLIMETRE // unit, reach * MILLIMETRE // unit) * unit

    def some_rules():
        return Rules(rng.choice([0, 1, 2, 30, 100, 100, 100, 400]), rng.choice([0, 2, 9, 300, 500, 500, 500]))

    def fresh_mark(dancer):
        return dancer % 4 * step * MILLIMETRE + noise(reach), dancer // 4 * step * MILLIMETRE + noise(reach)

    reach, rules = rng.choice([0, 1, 40]), some_rules()
    show = {(f, d): fresh_mark(d) for f in (1, 2) for d in range(12)}
    parts = encode(show, rules)
    for _ in range(4):
        formations, cast = [sorted({key[at] for key in show}) for at in (0, 1)]
        if rng.random() < 0.3:
            formations, cast = rng.sample(range(4), rng.randint(1, 3)), rng.sample(range(16), rng.randint(1, 16))
        show = {(f, d): show.get((f, d)) or fresh_mark(d) for f in formations for d in cast}
        for _ in range(rng.randrange(4)):
            nudge = rng.choice([1, 12, 110, 600])
            show = shifted(show, rng.sample(list(show), rng.randint(1, len(show))), noise(nudge), noise(nudge))
        rules = some_rules() if rng.random() < 0.3 else rules
        if revision := revise(parts, show, rules):
            parts += "+" + revision


def check_size(title, formations):
    show, rules = to_show(formations), Rules()
    code = encode(show, rules)
    meant = shifted(show, [key for key in show if key[0] == 2 or key[1] == 3], METRE, 0)
    started = time.monotonic()
    revision = ask_for_revision(code, meant, rules).stdout
    print(f"{title}: {len(revision.strip())} characters, {time.monotonic() - started:.2f} s to encode")
    held, given = decode(code), decode(code + "+" + revision)
    assert all(rules.is_near(key[1], meant[key], given[key]) for key in meant)
    assert all(given[key] == held[key] for key in meant if meant[key] == show[key])


def main():
    number, rng = production_number(), random.Random(1)
    roomy = [[2 * mark for mark in marks] for marks in number]
    scattered = [[mark + error for mark, error in zip(block(20, 10), crowd(200, 140))] for _ in number]
    check_lengths("drawn exactly", to_show(roomy))
    check_lengths("placed by hand", to_show([by_hand(marks) for marks in roomy], unit=1))
    check_lengths("numbers shuffled", to_show([rng.sample(marks, 200) for marks in roomy]))
    check_lengths("no pattern", to_show([rng.sample(marks, 200) for marks in scattered]))
    check_size("most dancers", [[3 * mark for mark in block(100, 50)]] * 2)
    check_size("most formations", [[3 * mark + f for mark in block(4, 2)] for f in crowd(1000, 4000)])
    with ThreadPoolExecutor(4) as pool:
        list(pool.map(check_crowded_history, range(150)))


if __name__ == "__main__":
    main()
