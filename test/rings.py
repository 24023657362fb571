#!/usr/bin/env python3
"""Names two leads in rings that aren't numbered along them, and judges the length that they add."""
import cmath
import math
import random
from concurrent.futures import ThreadPoolExecutor

from figures import to_show
from judge import Rules, checked_code
from tool import decode, encode, joined


def loose_ring(seed, radius=40_000, step=2000j):
    """Returns eight formations of a moving ring of 200, with each mark up to 9 cm off it."""
    rng = random.Random(seed)
    ring = [cmath.rect(radius, math.tau * at / 200) for at in range(200)]
    rng.shuffle(ring)
    return to_show(
        [[mark + step * f + cmath.rect(90 * rng.random() ** 0.5, rng.uniform(0, math.tau)) for mark in ring] for f in range(8)]
    )


def added_by_two_leads(seed):
    """Draws a ring and its leads, and sends it as a code, or as a revision of another show."""
    rng = random.Random(seed)
    show = loose_ring(seed, rng.uniform(30_000, 60_000), cmath.rect(rng.uniform(0, 3000), rng.uniform(0, math.tau)))
    rules = Rules(named=rng.sample(range(1, 201), 2))
    sent = None if seed % 2 else "KY7H0V4083DP8JEFSWJ"
    ordinary, named = encode(show, Rules(), sent), encode(show, rules, sent)
    assert rules.are_kept(show, decode(joined(sent, named)))
    return len(named) - len(ordinary)


def main():
    show, rules = loose_ring(56), Rules(named=(17, 88))
    code = checked_code(show, rules)
    print(f"a ring that's dear to arrange round its leads: {len(code)} characters")
    assert len(encode(show, Rules())) == 803 and len(code) <= 1203

    with ThreadPoolExecutor(4) as pool:
        added = list(pool.map(added_by_two_leads, range(32)))
    print("other rings, in revisions:", sorted(added[::2]), "and in codes:", sorted(added[1::2]))
    assert max(added) <= 400


if __name__ == "__main__":
    main()
