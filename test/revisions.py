#!/usr/bin/env python3
"""Revises shows through the built program, and judges each revision's marks, report and length."""
import random
from concurrent.futures import ThreadPoolExecutor

from figures import Crush, block, by_hand, crowd, production_number, shifted, to_show
from judge import Rules, check_history, check_size, checked_revision
from tool import METRE, MILLIMETRE, decode, encode


def small_edits(show, rng):
    """Yields three kinds of small edit, with a title for each."""
    three = show
    for key in rng.sample(list(show), 3):
        three = shifted(three, [key], rng.randint(200, 3000) * MILLIMETRE, rng.randint(-3000, 3000) * MILLIMETRE)
    yield "three marks moved", three

    dropped = rng.sample(range(1, 201), 6)
    yield "six dancers dropped", {key: mark for key, mark in show.items() if key[1] not in dropped}

    for x, y in (1000, 0), (600, -800), (707, 707), (-259, 966):
        formation = rng.randint(1, 8)
        keys = [key for key in show if key[0] == formation]
        yield "a formation shifted", shifted(show, keys, x * MILLIMETRE, y * MILLIMETRE)


def check_lengths(title, show):
    rules, longest = Rules(), {}
    code = encode(show, rules)
    for edit, meant in small_edits(show, random.Random(title)):
        longest[edit] = max(longest.get(edit, 0), len(checked_revision(code, meant, rules)))
    print(f"{title}, {len(code)} characters:", longest)
    assert max(longest.values()) <= 50


def changing_crush(seed):
    """Yields versions of a small, tight show, whose marks, cast, formations and rules all change."""
    rng = random.Random(seed)
    crush = Crush(rng, units=[1, 1000, MILLIMETRE])

    def some_rules():
        return Rules(rng.choice([0, 1, 2, 30, 100, 100, 100, 400]), rng.choice([0, 2, 9, 300, 500, 500, 500]))

    rules = some_rules()
    show = {(f, d): crush.mark(d) for f in (1, 2) for d in range(12)}
    yield show, rules
    for _ in range(4):
        formations, cast = [sorted({key[at] for key in show}) for at in (0, 1)]
        if rng.random() < 0.3:
            formations, cast = rng.sample(range(4), rng.randint(1, 3)), rng.sample(range(16), rng.randint(1, 16))
        show = {(f, d): show.get((f, d)) or crush.mark(d) for f in formations for d in cast}
        for _ in range(rng.randrange(4)):
            show = crush.nudged(show, [1, 12, 110, 600])
        rules = some_rules() if rng.random() < 0.3 else rules
        yield show, rules


def check_large_revision(title, formations):
    show, rules = to_show(formations), Rules()
    code = encode(show, rules)
    meant = shifted(show, [key for key in show if key[0] == 2 or key[1] == 3], METRE, 0)
    held, given = decode(code), check_size(title, meant, rules, code)
    assert all(given[key] == held[key] for key in meant if meant[key] == show[key])


def main():
    number, rng = production_number(), random.Random(1)
    roomy = [[2 * mark for mark in marks] for marks in number]
    scattered = [[mark + error for mark, error in zip(block(20, 10), crowd(200, 140))] for _ in number]
    check_lengths("drawn exactly", to_show(roomy))
    check_lengths("placed by hand", to_show([by_hand(marks) for marks in roomy], unit=1))
    check_lengths("numbers shuffled", to_show([rng.sample(marks, 200) for marks in roomy]))
    check_lengths("no pattern", to_show([rng.sample(marks, 200) for marks in scattered]))
    check_large_revision("most dancers", [[3 * mark for mark in block(100, 50)]] * 2)
    check_large_revision("most formations", [[3 * mark + f for mark in block(4, 2)] for f in crowd(1000, 4000)])
    with ThreadPoolExecutor(4) as pool:
        list(pool.map(check_history, map(changing_crush, range(150))))


if __name__ == "__main__":
    main()
