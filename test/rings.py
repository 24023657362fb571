#!/usr/bin/env python3
"""Names two leads in rings that aren't numbered along them, and judges the length that they add."""
import cmath
import math
import random

from revisions import Rules, decode, encode, to_show


def loose_ring(seed, radius=40_000, step=2000j):
    """Returns eight formations of a moving ring of 200, with each mark up to 9 cm off it."""
    rng = random.Random(seed)
    ring = [cmath.rect(radius, math.tau * at / 200) for at in range(200)]
    rng.shuffle(ring)
    return to_show(
        [[mark + step * f + cmath.rect(90 * rng.random() ** 0.5, rng.uniform(0, math.tau)) for mark in ring] for f in range(8)]
    )


def main():
    show, rules = loose_ring(56), Rules(named=(17, 88))
    code = encode(show, rules)
    print(f"the ticket's ring: {len(code)} characters")
    assert rules.are_kept(show, decode(code))
    assert len(encode(show, Rules())) == 803 and len(code) <= 1203


if __name__ == "__main__":
    main()
