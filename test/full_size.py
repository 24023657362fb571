#!/usr/bin/env python3
"""Runs full-size shows through the built program, and judges the marks that come back."""
from figures import block, by_hand, crowd, moved, production_number, rng, to_show
from judge import Rules
from tool import from_sheet, run, run_encode


def check(title, formations, most_characters, tolerance=100):
    show, rules = to_show(formations), Rules(tolerance)
    encoded = run_encode(show, rules)
    decoded = run(["decode"], encoded.stdout)
    run(["explain"], encoded.stdout)
    length = len(encoded.stdout.strip())
    print(f"{title}: {length} characters, {encoded.seconds:.2f} s to encode, {decoded.seconds:.3f} s to decode")
    assert length <= most_characters
    assert rules.are_kept(show, from_sheet(decoded.stdout))


def main():
    number = production_number()
    check("drawn exactly", number, 160)
    check("placed by hand", [by_hand(marks) for marks in number], 160)
    check("numbers shuffled", [rng.sample(marks, 200) for marks in number], 2800)
    check("no pattern", [crowd(200, 12_000) for _ in number], 5300)
    check("most dancers", [block(100, 45) + moved(crowd(500, 20_000), -30_000)], 1900)
    check("most formations", [crowd(8, 4000) for _ in range(1000)], 28_000)

    # The search has the most to do when nearly everything looks like a pattern.
    check("all on one mark", [[1000 + 1000j] * 200] * 2, 25)
    check("only the corners", [[1_000_000 * 1j ** rng.randrange(4) * (1 + 1j) for _ in range(200)]] * 2, 380)
    check("a crush", [crowd(200, 500) for _ in range(2)], 1350)
    check("a loose tolerance", [rng.sample(block(200, 1), 200) for _ in range(2)], 700, tolerance=30_000)
    check("no tolerance", number, 950, tolerance=0)


if __name__ == "__main__":
    main()
