"""Judges the built program's answers by the rules in NOTES.md, in exact arithmetic."""
import itertools
from fractions import Fraction

from tool import MILLIMETRE, decode, encode, joined, metres, run, run_encode

SQUEEZE = 10 * MILLIMETRE


def squared_gap(a, b):
    return (a[0] - b[0]) ** 2 + (a[1] - b[1]) ** 2


def nearest(mark):
    return tuple(round(Fraction(length, MILLIMETRE)) * MILLIMETRE for length in mark)


class Rules:
    def __init__(self, tolerance=100, spacing=500, named=()):
        self.tolerance, self.spacing, self.named = tolerance * MILLIMETRE, spacing * MILLIMETRE, set(named)
        self.options = ["--tolerance", metres(self.tolerance), "--spacing", metres(self.spacing)]
        if named:
            self.options += ["--exact", ",".join(map(str, named))]

    def is_near(self, dancer, meant, given):
        if dancer in self.named or not self.tolerance:
            return given == nearest(meant)
        return squared_gap(meant, given) <= self.tolerance**2

    def are_spaced(self, meant_a, given_a, meant_b, given_b):
        after = squared_gap(given_a, given_b)
        if after >= self.spacing**2:
            return True
        before = squared_gap(meant_a, meant_b)
        if before >= self.spacing**2:
            return given_a == nearest(meant_a) and given_b == nearest(meant_b)
        excess = before - after - SQUEEZE**2
        return excess <= 0 or excess**2 <= 4 * SQUEEZE**2 * after

    def are_kept(self, meant, given):
        if meant.keys() != given.keys() or not all(self.is_near(key[1], meant[key], given[key]) for key in meant):
            return False
        return all(
            self.are_spaced(*a, *b)
            for _, keys in itertools.groupby(given, key=lambda key: key[0])
            for a, b in itertools.combinations([(meant[key], given[key]) for key in keys], 2)
        )

    def could_stay(self, key, learned, meant, given, cast):
        others = ((key[0], dancer) for dancer in cast if dancer != key[1])
        return self.is_near(key[1], meant[key], learned) and all(
            self.are_spaced(meant[key], learned, meant[other], given[other]) for other in others
        )


def checked_code(show, rules):
    code = encode(show, rules)
    assert rules.are_kept(show, decode(code))
    return code


def checked_revision(parts, meant, rules):
    """Returns the revision, or an empty text if there's none."""
    held, done = decode(parts), run_encode(meant, rules, parts)
    revision = done.stdout.strip()
    if rules.are_kept(meant, held):
        assert (done.stdout, done.stderr) == ("", "no marks changed\n")
        return revision

    parts += " + " + revision
    given, cast = decode(parts), {dancer for _, dancer in meant}
    assert rules.are_kept(meant, given)
    changed = sorted(key for key in held.keys() | given.keys() if held.get(key) != given.get(key))
    assert not any(rules.could_stay(key, held[key], meant, given, cast) for key in changed if key in held and key in given)

    def cells(mark):
        return ",".join(map(metres, mark)) if mark else ","

    rows = [f"{f},{d},{cells(given.get((f, d)))},{cells(held.get((f, d)))}" for f, d in changed]
    assert run(["decode", "--changes"], parts).stdout.splitlines()[1:] == rows
    report = done.stderr.split()
    assert [report[0], report[4], report[6]] == [str(n) for n in (len(changed), len({d for _, d in changed}), len(revision))]
    run(["explain"], parts)
    return revision


def check_history(versions):
    """Sends the first show and its rules as a code, and each of the others as a revision."""
    first, *later = versions
    parts = checked_code(*first)
    for show, rules in later:
        if revision := checked_revision(parts, show, rules):
            parts = joined(parts, revision)


def check_size(title, show, rules, sent=None):
    """Times a show that's too large to judge in pairs, and returns the marks that it's given."""
    done = run_encode(show, rules, sent)
    text = done.stdout.strip()
    print(f"{title}: {len(text)} characters, {done.seconds:.2f} s to encode")
    given = decode(joined(sent, text))
    assert all(rules.is_near(key[1], show[key], given[key]) for key in show)
    return given
