#!/usr/bin/env python3
"""Holds the built program to the format as it was first released.

This is a second, frozen statement of the format, which shares nothing with src/. It makes up codes
that take every choice the format has, and works out their marks as it goes. If it fails, codes that
have been sent would change their meaning, so mend the program and leave this as it is.
"""
import hashlib
import math
import os
import random
import subprocess
from concurrent.futures import ThreadPoolExecutor

GRIDS = [1000, 500, 250, 200, 100, 50, 25, 20, 10, 5, 2, 1]
ANGLE_UNITS = [90_000, 15_000, 5000, 1000, 250, 50, 10, 1]
FULL_TURN = 360_000
FLOOR = 1_000_000
MAX_LENGTH = 8_000_000
MAX_NUMBER = 999_999_999
ONE = 1 << 30

rng = random.Random(1)


def between(low, high):
    # Python only promises that random() stays the same from version to version.
    return low + int(rng.random() * (high - low + 1))


def up_to(most):
    """Returns a number of any magnitude, which is often the greatest allowed."""
    return most if between(0, 7) == 0 else between(0, most >> between(0, most.bit_length()))


def around_zero(most):
    return up_to(most) * (2 * between(0, 1) - 1)


def divide(dividend, divisor):
    return (dividend + divisor // 2) // divisor


def direction(angle):
    parts = [math.radians(part / 1000) for part in (angle - angle % 1000, angle % 1000)]
    (cos_a, sin_a), (cos_b, sin_b) = [(round(math.cos(a) * ONE), round(math.sin(a) * ONE)) for a in parts]
    return divide(cos_a * cos_b - sin_a * sin_b, ONE), divide(sin_a * cos_b + cos_a * sin_b, ONE)


class Impossible(Exception):
    """The choices that were made don't describe a group, so it has to be made again."""


def need(condition):
    if not condition:
        raise Impossible


class Code:
    """Each method writes one part of a code, and returns what that part means."""

    def __init__(self):
        self.bits = []
        self.choices = []

    def unsigned(self, value, width):
        self.bits += [value >> place & 1 for place in reversed(range(width))]
        return value

    def flag(self, value):
        return self.unsigned(int(value), 1)

    def below(self, value, bound):
        width = bound.bit_length() - 1
        short = (2 << width) - bound
        self.unsigned(*((value, width) if value < short else (value + short, width + 1)))
        return value

    def natural(self, value, order):
        biased = value + (1 << order)
        self.unsigned(biased, 2 * biased.bit_length() - 1 - order)
        return value

    def signed(self, value, order):
        self.natural(-2 * value - 1 if value < 0 else 2 * value, order)
        return value

    def choose(self, name, options):
        option = options[self.below(between(0, len(options) - 1), len(options))]
        self.choices += [(name, option, len(options))]
        return option

    def numbers(self, count):
        self.natural(count - 1, 4)
        numbers = []
        while len(numbers) < count:
            first, left = numbers[-1] + 2 if numbers else 0, count - len(numbers)
            length = left if between(0, 1) else between(1, left)
            first += self.natural(up_to(MAX_NUMBER - first - 2 * left + length + 1), 1)
            if not self.flag(length == left):
                self.natural(length - 1, 2)
            numbers += range(first, first + length)
        return numbers

    def roster(self, pool, count=None):
        style = self.choose("roster", ["everyone", "runs", "ascending", "listed"])
        if style == "everyone":
            return list(range(pool))
        count = count or 1 + up_to(pool - 1)
        picks, left = [], list(range(pool))
        if style == "runs":
            while len(picks) < count:
                start = self.below(between(0, pool - 1), pool)
                length = 1 + self.below(up_to(count - len(picks) - 1), pool - len(picks))
                stride = 1 + self.signed(around_zero(pool), 0) if length > 1 else 1
                picks += [start + step * stride for step in range(length)]
                need(len(set(picks)) == len(picks) and 0 <= picks[-1] < pool)
                if len(picks) < pool:
                    self.flag(len(picks) < count)
            return picks
        self.below(count - 1, pool)
        for done in range(count):
            if style == "listed":
                picks.append(left.pop(self.below(between(0, len(left) - 1), len(left))))
            else:
                least = picks[-1] + 1 if picks else 0
                skipped = up_to(pool - least - (count - done))
                picks.append(least + self.natural(skipped, (pool // count // 3).bit_length()))
        return picks

    def column(self, values):
        if len(values) == 1:
            self.signed(values[0], 6)
        elif self.choose("column", ["trail", "scatter"]) == "scatter":
            least = self.signed(min(values), 6)
            spread = self.natural(max(values) - least, 6)
            for value in values:
                self.below(value - least, spread + 1)
        else:
            self.signed(values[0], 6)
            order = self.natural(between(0, 15), 2)
            for before, value in zip(values, values[1:]):
                self.signed(value - before, order)
        return values

    def point(self, grid, most):
        point = around_zero(most // grid), around_zero(most // grid)
        for steps in point:
            if self.flag(steps != 0):
                self.signed(steps, (8000 // grid).bit_length())
        return point[0] * grid, point[1] * grid

    def stops(self, count):
        need(count >= 2)
        is_even = self.choose("even gaps", [False, True])
        gaps = [1] * (count - 1) if is_even else self.column([1 + up_to(MAX_LENGTH - 1) for _ in range(count - 1)])
        return [sum(gaps[:at]) for at in range(count)]

    def stragglers(self, count):
        grid = self.choose("stragglers' grid", GRIDS)
        xs, ys = [self.column([around_zero(FLOOR // grid) for _ in range(count)]) for _ in "xy"]
        return [(x * grid, y * grid) for x, y in zip(xs, ys)]

    def row(self, count):
        grid = self.choose("row's grid", GRIDS)
        (x, y), (across, along) = self.point(grid, FLOOR), self.point(grid, 2 * FLOOR)
        stops = self.stops(count)
        return [(x + divide(across * stop, stops[-1]), y + divide(along * stop, stops[-1])) for stop in stops]

    def arc(self, count):
        grid = self.choose("arc's grid", GRIDS)
        x, y = self.point(grid, MAX_LENGTH)
        radius = grid * self.natural(up_to(MAX_LENGTH // grid), (8000 // grid).bit_length())
        unit = self.choose("arc's unit", ANGLE_UNITS)
        steps = FULL_TURN // unit
        start = unit * self.below(between(0, steps - 1), steps)
        sweep = unit * self.below(steps + around_zero(steps), 2 * steps + 1) - FULL_TURN
        stops = self.stops(count)
        parts = stops[-1] + (abs(sweep) == FULL_TURN)
        spokes = [direction((start + divide(sweep * stop, parts)) % FULL_TURN) for stop in stops]
        return [(x + divide(radius * cos, ONE), y + divide(radius * sin, ONE)) for cos, sin in spokes]

    def sources(self, members, cast_size):
        style = self.choose("sources", ["themselves", "in step", "in reverse", "picked"])
        if style == "themselves":
            return members
        if style == "picked":
            return self.roster(cast_size, len(members))
        first, way = self.below(between(0, cast_size - 1), cast_size), 1 if style == "in step" else -1
        return [first + way * (member - members[0]) for member in members]

    def transform(self):
        side = -1 if self.choose("mirrored", [False, True]) else 1
        turn, scale = 0, 1000
        if self.choose("turned", [False, True]):
            unit = self.choose("turn's unit", ANGLE_UNITS)
            turn = unit * self.below(between(0, FULL_TURN // unit - 1), FULL_TURN // unit)
        if self.choose("scaled", [False, True]):
            unit = self.choose("scale's unit", GRIDS)
            scale = unit * self.natural(up_to(16_000 // unit), (1000 // unit).bit_length())
        right, up = self.point(self.choose("shift's grid", GRIDS), MAX_LENGTH)
        cos, sin = [divide(part * scale, 1000) for part in direction(turn)]
        return lambda x, y: (
            right + divide(side * x * cos - y * sin, ONE),
            up + divide(side * x * sin + y * cos, ONE),
        )

    def group(self, cast_size, earlier, placed):
        """Returns the formation's marks so far, with this group's."""
        waiting = [dancer for dancer in range(cast_size) if dancer not in placed]
        members = [waiting[pick] for pick in self.roster(len(waiting))]
        kind = self.choose("kind", ["stragglers", "row", "arc", "copy"])
        placed = dict(placed)
        if kind == "copy":
            back = self.natural(up_to(len(earlier)), 1)
            sources, moved = self.sources(members, cast_size), self.transform()
            need(len(sources) == len(members))
            origin = earlier[-back] if back else placed
            for member, source in zip(members, sources):
                need(source in origin)
                placed[member] = moved(*origin[source])
        else:
            placed.update(zip(members, getattr(self, kind)(len(members))))
        need(all(abs(length) <= FLOOR for member in members for length in placed[member]))
        return placed

    def show(self, cast_size, formation_count):
        """Returns the sheet that `decode` has to print."""
        dancers, formations, earlier = self.numbers(cast_size), self.numbers(formation_count), []
        for _ in formations:
            placed = {}
            while len(placed) < cast_size:
                bit_count, choice_count = len(self.bits), len(self.choices)
                try:
                    placed = self.group(cast_size, earlier, placed)
                except Impossible:
                    del self.bits[bit_count:], self.choices[choice_count:]
            earlier.append(placed)
        return "formation,dancer,x,y\n" + "".join(
            f"{formation},{dancer},{metres(marks[at][0])},{metres(marks[at][1])}\n"
            for formation, marks in zip(formations, earlier)
            for at, dancer in enumerate(dancers)
        )

    def text(self):
        self.unsigned(0, -len(self.bits) % 5)
        register = 0xDA9CE
        for bit in self.bits:
            register = (register << 1 & 0xFFFFF) ^ (0xC1ACF if register >> 19 != bit else 0)
        self.unsigned(register, 20)
        digits = "".join(map(str, self.bits))
        return "".join("0123456789ABCDEFGHJKMNPQRSTVWXYZ"[int(digits[at : at + 5], 2)] for at in range(0, len(digits), 5))


def metres(millimetres):
    return f"{millimetres / 1000:.3f}".rstrip("0").rstrip(".")


def check(case):
    text, sheet = case
    decoded = subprocess.run([os.environ["PROGRAM"], "decode"], input=text, text=True, capture_output=True)
    assert decoded.returncode == 0, f"{text} is refused: {decoded.stderr}"
    for given, meant in zip(decoded.stdout.splitlines(), sheet.splitlines()):
        assert given == meant, f"{text} gives {given}, and used to give {meant}"
    assert decoded.stdout == sheet, f"{text} has a different number of rows"
    explained = subprocess.run([os.environ["PROGRAM"], "explain"], input=text, text=True, capture_output=True)
    assert explained.returncode == 0, f"{text} can't be explained: {explained.stderr}"


def main():
    sizes = [(1 + up_to(29), 1 + up_to(9)) for _ in range(800)] + [(200, 8)] * 10 + [(5000, 2), (3, 1000)]
    cases, choices = [], []
    for cast_size, formation_count in sizes:
        code = Code()
        sheet = code.show(cast_size, formation_count)
        cases.append((code.text(), sheet))
        choices += code.choices

    for name, option_count in {(name, count) for name, _, count in choices}:
        taken = [option for other, option, _ in choices if other == name]
        assert len(set(taken)) == option_count and min(map(taken.count, set(taken))) >= 20, name

    with ThreadPoolExecutor(4) as pool:
        list(pool.map(check, cases))

    # The first release gave these very sheets. So this file can't be made to follow a change in src/.
    digest = hashlib.sha256("".join(text + sheet for text, sheet in cases).encode()).hexdigest()
    assert digest == "7b49ef1f88b71e01ca00fb47607f3acb5f6d58487333f7c7a0460634b6f57bc2", digest


if __name__ == "__main__":
    main()
