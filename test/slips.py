#!/usr/bin/env python3
"""Types long codes into the built program with a character left out or added."""
import random

from figures import to_show
from judge import Rules
from tool import run_encode, try_to_run

ALPHABET = "0123456789ABCDEFGHJKMNPQRSTVWXYZ"
POLYNOMIAL = 0x1C1ACF


def absorb(register, character):
    register ^= ALPHABET.index(character) << 15
    for _ in range(5):
        register = register << 1 ^ (POLYNOMIAL if register >> 19 else 0)
    return register


def undo(register, character):
    for _ in range(5):
        register = (register ^ (POLYNOMIAL if register & 1 else 0)) >> 1
    return register ^ ALPHABET.index(character) << 15


def slips_that_pass_the_checksum(code):
    """A text passes if its start leaves the register that its ending needs."""
    left, needed = [0xDA9CE], [0]
    for character, from_the_end in zip(code, reversed(code)):
        left.append(absorb(left[-1], character))
        needed.append(undo(needed[-1], from_the_end))
    needed.reverse()
    for at in range(len(code) + 1):
        if at < len(code) and left[at] == needed[at + 1]:
            yield code[:at] + code[at + 1 :]
        yield from (code[:at] + added + code[at:] for added in ALPHABET if absorb(left[at], added) == needed[at])


def scattered(cast_size, seed):
    rng = random.Random(seed)
    return to_show([[complex(*rng.choices(range(-900_000, 900_000), k=2)) for _ in range(cast_size)] for _ in range(8)])


def check(cast_size, seed):
    show = scattered(cast_size, seed)
    quickest = min((run_encode(show, Rules(tolerance=0)) for _ in range(3)), key=lambda done: done.seconds)
    code, seconds = quickest.stdout.strip(), quickest.seconds
    slips = list(slips_that_pass_the_checksum(code))
    print(f"{len(code)} characters, {seconds:.2f} s to encode, {len(slips)} slips pass the checksum")
    assert 13_000 <= len(code) <= 15_000 and seconds <= 2

    # A 0 at the end always passes.
    assert code + "0" in slips
    for typed in slips:
        done = try_to_run(["decode"], typed)
        assert (done.exit_code, done.stdout) == (1, "") and "mistyped or incomplete" in done.stderr


if __name__ == "__main__":
    # Each of these sheets has a shortest code in which a slip gets past `decode`.
    for cast_size, seed in [(200, 110), (200, 120), (220, 19), (220, 139)]:
        check(cast_size, seed)
