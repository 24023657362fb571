#!/usr/bin/env python3
"""Names dancers with --exact through the built program, and judges the marks in exact arithmetic."""
import cmath
import math
import random
import time
from concurrent.futures import ThreadPoolExecutor

from full_size import block, by_hand, crowd, production_number, turned
from revisions import MILLIMETRE, Rules, decode, encode, revise, shifted, to_show


def up_to_9_cm_out(marks, rng):
    return [mark + cmath.rect(90 * math.sqrt(rng.random()), rng.uniform(0, math.tau)) for mark in marks]


def check_lengths(title, show):
    """Names pairs of leads, both in a whole code and in a revision of the ordinary one."""
    ordinary = encode(show, Rules())

    def lengths(leads):
        rules = Rules(named=leads)
        code = encode(show, rules)
        assert rules.are_kept(show, decode(code))
        revision = revise(ordinary, show, rules)
        return len(code) - len(ordinary), len(revision)

    with ThreadPoolExecutor(4) as pool:
        added, revised = zip(*pool.map(lengths, [(17, 88), (1, 2), (139, 3), (5, 116)]))
    print(f"{title}, {len(ordinary)} characters: {min(added)} to {max(added)} more, or a revision of {max(revised)}")
    assert max(added + revised) <= 400


def check_crowded_history(seed):
    """Revises a small, tight show again and again, naming different dancers each time."""
    rng = random.Random(seed)
    unit, step = rng.choice([1, MILLIMETRE // 2, MILLIMETRE]), rng.choice([0, 5, 300, 499, 500, 501, 560])

    def noise(reach):
        return rng.randint(-reach * MILLIMETRE // unit, reach * MILLIMETRE // unit) * unit

    def fresh_mark(place):
        return place % 4 * step * MILLIMETRE + noise(reach), place // 4 * step * MILLIMETRE + noise(reach)

    def some_rules():
        return Rules(tolerance, spacing, rng.choices(cast, k=rng.choice([0, 1, 2, 2, 5, 40])))

    reach, tolerance, spacing = rng.choice([0, 1, 40]), rng.choice([0, 1, 30, 100, 100, 400]), rng.choice([0, 9, 500, 500])
    cast = sorted(rng.sample(range(40), 16))
    show = {(f, d): fresh_mark(place) for f in (1, 2) for place, d in enumerate(cast)}
    rules = some_rules()
    parts = encode(show, rules)
    assert rules.are_kept(show, decode(parts))
    for _ in range(3):
        nudge = rng.choice([0, 1, 12, 110, 600])
        show = shifted(show, rng.sample(list(show), rng.randint(1, len(show))), noise(nudge), noise(nudge))
        if revision := revise(parts, show, some_rules()):
            parts += "+" + revision


def check_size(title, formations, named):
    show, rules = to_show(formations), Rules(named=named)
    started = time.monotonic()
    code = encode(show, rules)
    print(f"{title}: {len(code)} characters, {time.monotonic() - started:.2f} s to encode")
    given = decode(code)
    assert all(rules.is_near(key[1], show[key], given[key]) for key in show)


def main():
    number, rng = production_number(), random.Random(1)
    roomy = [[2 * mark for mark in marks] for marks in number]
    blocks = [block(width, 200 // width) for width in (20, 10, 25, 40, 8, 5)]
    blocks += [turned(block(20, 10), 30), turned(block(50, 4), -12)]
    check_lengths("drawn exactly", to_show(number))
    check_lengths("placed by hand", to_show([by_hand(marks) for marks in number]))
    check_lengths("up to 9 cm out", to_show([up_to_9_cm_out(marks, rng) for marks in roomy], unit=1))
    check_lengths("blocks, up to 9 cm out", to_show([up_to_9_cm_out(marks, rng) for marks in blocks]))
    check_lengths("no pattern", to_show([crowd(200, 40_000) for _ in number]))
    check_size("most dancers", [by_hand(block(100, 50))], [17, 88])
    check_size("most names", [by_hand(block(100, 50))], range(1, 5001))
    check_size("most formations", [by_hand([mark + f for mark in block(4, 2)]) for f in crowd(1000, 4000)], [2, 7])
    with ThreadPoolExecutor(4) as pool:
        list(pool.map(check_crowded_history, range(150)))


if __name__ == "__main__":
    main()
