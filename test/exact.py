#!/usr/bin/env python3
"""Names dancers with --exact through the built program, and judges the marks in exact arithmetic."""
import cmath
import math
import random
from concurrent.futures import ThreadPoolExecutor

from figures import Crush, block, by_hand, crowd, production_number, to_show, turned
from judge import Rules, check_history, check_size, checked_code, checked_revision
from tool import MILLIMETRE, encode


def up_to_9_cm_out(marks, rng):
    return [mark + cmath.rect(90 * math.sqrt(rng.random()), rng.uniform(0, math.tau)) for mark in marks]


def check_lengths(title, show):
    """Names pairs of leads, both in a whole code and in a revision of the ordinary one."""
    ordinary = encode(show, Rules())

    def lengths(leads):
        rules = Rules(named=leads)
        code = checked_code(show, rules)
        revision = checked_revision(ordinary, show, rules)
        return len(code) - len(ordinary), len(revision)

    with ThreadPoolExecutor(4) as pool:
        added, revised = zip(*pool.map(lengths, [(17, 88), (1, 2), (139, 3), (5, 116)]))
    print(f"{title}, {len(ordinary)} characters: {min(added)} to {max(added)} more, or a revision of {max(revised)}")
    assert max(added + revised) <= 400


def crush_with_names(seed):
    """Yields versions of a small, tight show, naming different dancers each time."""
    rng = random.Random(seed)
    crush = Crush(rng, units=[1, MILLIMETRE // 2, MILLIMETRE])
    tolerance, spacing = rng.choice([0, 1, 30, 100, 100, 400]), rng.choice([0, 9, 500, 500])
    cast = sorted(rng.sample(range(40), 16))

    def some_rules():
        return Rules(tolerance, spacing, rng.choices(cast, k=rng.choice([0, 1, 2, 2, 5, 40])))

    show = {(f, d): crush.mark(place) for f in (1, 2) for place, d in enumerate(cast)}
    yield show, some_rules()
    for _ in range(3):
        show = crush.nudged(show, [0, 1, 12, 110, 600])
        yield show, some_rules()


def main():
    number, rng = production_number(), random.Random(1)
    roomy = [[2 * mark for mark in marks] for marks in number]
    blocks = [block(width, 200 // width) for width in (20, 10, 25, 40, 8, 5)]
    blocks += [turned(block(20, 10), 30), turned(block(50, 4), -12)]
    check_lengths("drawn exactly", to_show(number))
    check_lengths("placed by hand", to_show([by_hand(marks) for marks in number]))
    check_lengths("up to 9 cm out", to_show([up_to_9_cm_out(marks, rng) for marks in roomy], unit=1))
    check_lengths("blocks, up to 9 cm out", to_show([up_to_9_cm_out(marks, rng) for marks in blocks]))
    check_lengths("no pattern", to_show([crowd(200, 40_000) for _ in number]))
    check_size("most dancers", to_show([by_hand(block(100, 50))]), Rules(named=[17, 88]))
    check_size("most names", to_show([by_hand(block(100, 50))]), Rules(named=range(1, 5001)))
    wandering = [by_hand([mark + f for mark in block(4, 2)]) for f in crowd(1000, 4000)]
    check_size("most formations", to_show(wandering), Rules(named=[2, 7]))
    with ThreadPoolExecutor(4) as pool:
        list(pool.map(check_history, map(crush_with_names, range(150))))


if __name__ == "__main__":
    main()
