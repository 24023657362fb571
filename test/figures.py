"""Draws formations for the scripts in this folder.

A figure is a list of complex numbers, in millimetres. `to_show` makes a show of some figures.
"""
import cmath
import math
import random

from tool import MILLIMETRE

rng = random.Random(1)


def turned(marks, degrees):
    return [mark * cmath.rect(1, math.radians(degrees)) for mark in marks]


def moved(marks, offset):
    return [mark + offset for mark in marks]


def mirrored(marks):
    return [-mark.conjugate() for mark in marks]


def block(width, depth):
    return [complex(1000 * x, 1200 * y) for y in range(depth) for x in range(width)]


def arc(count, radius, start, step):
    return [cmath.rect(radius, math.radians(start + step * at)) for at in range(count)]


def crowd(count, reach):
    return [complex(rng.uniform(-reach, reach), rng.uniform(-reach, reach)) for _ in range(count)]


def by_hand(marks):
    return [mark + error for mark, error in zip(marks, crowd(len(marks), 60))]


def production_number():
    """Returns eight formations for 200 dancers."""
    opening = moved(block(20, 10), -9500)
    rings = [mark for count in (20, 40, 60, 80) for mark in arc(count, 150 * count, 90, 360 / count)]
    wing = [complex(500 + 600 * at, 500 * at + 1500 * row) for row in range(5) for at in range(20)]
    chevrons = wing + mirrored(wing)
    parted = moved(chevrons[:100], 3000) + moved(chevrons[100:], -3000)
    pinwheel = [mark for arm in range(10) for mark in turned(moved(arc(20, 9000, 20, 5), -9000), 36 * arm)]
    rainbow = [mark for row in range(4) for mark in arc(49, 10_000 + 1500 * row, 0, 3.75)] + crowd(4, 4000)
    return [opening, rings, chevrons, parted, pinwheel, turned(pinwheel, 45), rainbow, moved(opening, -4000j)]


def to_show(formations, unit=MILLIMETRE):
    def rounded(length):
        return round(length * MILLIMETRE / unit) * unit

    return {
        (f, d): (rounded(mark.real), rounded(mark.imag))
        for f, marks in enumerate(formations, 1)
        for d, mark in enumerate(marks, 1)
    }


def shifted(show, keys, x, y):
    return show | {key: (show[key][0] + x, show[key][1] + y) for key in keys}


class Crush:
    """A small, tight block, four dancers wide, whose marks are multiples of one of the units."""

    def __init__(self, rng, units):
        self.rng, self.unit = rng, rng.choice(units)
        self.step = rng.choice([0, 5, 300, 499, 500, 501, 560]) * MILLIMETRE
        self.roughness = rng.choice([0, 1, 40])

    def noise(self, reach):
        return self.rng.randint(-reach * MILLIMETRE // self.unit, reach * MILLIMETRE // self.unit) * self.unit

    def mark(self, place):
        return place % 4 * self.step + self.noise(self.roughness), place // 4 * self.step + self.noise(self.roughness)

    def nudged(self, show, reaches):
        """Moves some of the marks together, by up to one of the reaches each way."""
        reach = self.rng.choice(reaches)
        keys = self.rng.sample(list(show), self.rng.randint(1, len(show)))
        return shifted(show, keys, self.noise(reach), self.noise(reach))
