#!/usr/bin/env python3
"""Types long codes into the built program with a character left out or added."""
import os
import random
import subprocess

from full_size import run, to_sheet

ALPHABET = "0123456789ABCDEFGHJKMNPQRSTVWXYZ"
POLYNOMIAL = 0x1C1ACF


def absorb(register, character):
    register ^= ALPHABET.index(character) << 15
    for _ in range(5):
        register = register << 1 ^ (POLYNOMIAL if register >> 19 else 0)
    return register


def undo(register, character):
    for _ in range(5):
        register = (register ^ (POLYNOMIAL if register & 1 else 0)) >> 1
    return register ^ ALPHABET.index(character) << 15


def slips_that_pass_the_checksum(code):
    """A text passes if its start leaves the register that its ending needs."""
    left, needed = [0xDA9CE], [0]
    for character, from_the_end in zip(code, reversed(code)):
        left.append(absorb(left[-1], character))
        needed.append(undo(needed[-1], from_the_end))
    needed.reverse()
    for at in range(len(code) + 1):
        if at < len(code) and left[at] == needed[at + 1]:
            yield code[:at] + code[at + 1 :]
        yield from (code[:at] + added + code[at:] for added in ALPHABET if absorb(left[at], added) == needed[at])


def scattered(cast_size, seed):
    rng = random.Random(seed)
    return to_sheet([[complex(*rng.choices(range(-900_000, 900_000), k=2)) for _ in range(cast_size)] for _ in range(8)])


def check(cast_size, seed):
    sheet = scattered(cast_size, seed)
    code, seconds = min(run(["encode", "-", "--tolerance", "0"], sheet) for _ in range(3))
    code = code.strip()
    slips = list(slips_that_pass_the_checksum(code))
    print(f"{len(code)} characters, {seconds:.2f} s to encode, {len(slips)} slips pass the checksum")
    assert 13_000 <= len(code) <= 15_000 and seconds <= 2

    # A 0 at the end always passes.
    assert code + "0" in slips
    for typed in slips:
        done = subprocess.run([os.environ["PROGRAM"], "decode"], input=typed, text=True, capture_output=True)
        assert (done.returncode, done.stdout) == (1, "") and "mistyped or incomplete" in done.stderr


if __name__ == "__main__":
    # Each of these sheets has a shortest code in which a slip gets past `decode`.
    for cast_size, seed in [(200, 110), (200, 120), (220, 19), (220, 139)]:
        check(cast_size, seed)
