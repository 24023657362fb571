#!/usr/bin/env python3
"""Runs full-size shows through the built program, and judges the marks that come back."""
import cmath
import itertools
import math
import os
import random
import subprocess
import time

# Marks are complex numbers, in millimetres.
TOLERANCE = 100
SPACING = 500
SQUEEZE = 10
rng = random.Random(1)


def turned(marks, degrees):
    return [mark * cmath.rect(1, math.radians(degrees)) for mark in marks]


def moved(marks, offset):
    return [mark + offset for mark in marks]


def mirrored(marks):
    return [-mark.conjugate() for mark in marks]


def block(width, depth):
    return [complex(1000 * x, 1200 * y) for y in range(depth) for x in range(width)]


def arc(count, radius, start, step):
    return [cmath.rect(radius, math.radians(start + step * at)) for at in range(count)]


def crowd(count, reach):
    return [complex(rng.uniform(-reach, reach), rng.uniform(-reach, reach)) for _ in range(count)]


def by_hand(marks):
    return [mark + error for mark, error in zip(marks, crowd(len(marks), 60))]


def production_number():
    """Returns eight formations for 200 dancers."""
    opening = moved(block(20, 10), -9500)
    rings = [mark for count in (20, 40, 60, 80) for mark in arc(count, 150 * count, 90, 360 / count)]
    wing = [complex(500 + 600 * at, 500 * at + 1500 * row) for row in range(5) for at in range(20)]
    chevrons = wing + mirrored(wing)
    parted = moved(chevrons[:100], 3000) + moved(chevrons[100:], -3000)
    pinwheel = [mark for arm in range(10) for mark in turned(moved(arc(20, 9000, 20, 5), -9000), 36 * arm)]
    rainbow = [mark for row in range(4) for mark in arc(49, 10_000 + 1500 * row, 0, 3.75)] + crowd(4, 4000)
    return [opening, rings, chevrons, parted, pinwheel, turned(pinwheel, 45), rainbow, moved(opening, -4000j)]


def run(command, text):
    started = time.monotonic()
    done = subprocess.run([os.environ["PROGRAM"], *command], input=text, text=True, capture_output=True)
    assert done.returncode == 0 and "gave up" not in done.stderr, done.stderr
    return done.stdout, time.monotonic() - started


def to_sheet(formations):
    return "formation,dancer,x,y\n" + "".join(
        f"{formation},{dancer},{mark.real / 1000:.3f},{mark.imag / 1000:.3f}\n"
        for formation, marks in enumerate(formations, 1)
        for dancer, mark in enumerate(marks, 1)
    )


def from_sheet(text):
    rows = (line.split(",") for line in text.splitlines()[1:])
    return [(f, d, (round(float(x) * 1000), round(float(y) * 1000))) for f, d, x, y in rows]


def check(title, formations, most_characters, tolerance=TOLERANCE):
    sheet = to_sheet(formations)
    code, encoding = run(["encode", "-", "--tolerance", str(tolerance / 1000)], sheet)
    decoded, decoding = run(["decode"], code)
    run(["explain"], code)
    length = len(code.strip())
    print(f"{title}: {length} characters, {encoding:.2f} s to encode, {decoding:.3f} s to decode")
    assert length <= most_characters

    intended, given = from_sheet(sheet), from_sheet(decoded)
    assert [row[:2] for row in given] == [row[:2] for row in intended]
    moves = [(before[2], after[2]) for before, after in zip(intended, given)]
    assert all(math.dist(before, after) <= tolerance for before, after in moves)
    cast_size = len(formations[0])
    for start in range(0, len(moves), cast_size):
        for (a, new_a), (b, new_b) in itertools.combinations(moves[start : start + cast_size], 2):
            meant = math.dist(a, b)
            assert math.dist(new_a, new_b) >= (SPACING if meant >= SPACING else meant - SQUEEZE)


def main():
    number = production_number()
    check("drawn exactly", number, 160)
    check("placed by hand", [by_hand(marks) for marks in number], 160)
    check("numbers shuffled", [rng.sample(marks, 200) for marks in number], 2800)
    check("no pattern", [crowd(200, 12_000) for _ in number], 5300)
    check("most dancers", [block(100, 45) + moved(crowd(500, 20_000), -30_000)], 1900)
    check("most formations", [crowd(8, 4000) for _ in range(1000)], 28_000)

    # The search has the most to do when nearly everything looks like a pattern.
    check("all on one mark", [[1000 + 1000j] * 200] * 2, 25)
    check("only the corners", [[1_000_000 * 1j ** rng.randrange(4) * (1 + 1j) for _ in range(200)]] * 2, 380)
    check("a crush", [crowd(200, 500) for _ in range(2)], 1350)
    check("a loose tolerance", [rng.sample(block(200, 1), 200) for _ in range(2)], 700, tolerance=30_000)
    check("no tolerance", number, 950, tolerance=0)


if __name__ == "__main__":
    main()
