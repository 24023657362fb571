#!/usr/bin/env python3
"""Reads what `explain` says of made-up revisions, which take every choice that the format has.

They come from the frozen models of the format, so a show here is in whole millimetres, as theirs are.
"""
import collections
import re

from old_codes import Code, metres, up_to
from old_revisions import Revision, from_sheet
from tool import run

NUMBERS = r"\d[\d -]*"
COPY = re.compile(rf"(?:copy|mirror) of (?:({NUMBERS}) in )?formation (\d+) as it was")


def numbers_in(runs):
    for ends in (part.split("-") for part in runs.split()):
        first, last = int(ends[0]), int(ends[-1])
        yield from range(first, last + 1) if first <= last else range(first, last - 1, -1)


def check(words, held, revised):
    """Returns a count of the groups that have each kind of words."""
    kinds, described = collections.Counter(), []
    for line in words.splitlines():
        if heading := re.fullmatch(r"formation (\d+)", line):
            formation = int(heading[1])
        if " bits  " not in line:
            continue
        kind = []
        for clause in line.split(" bits  ")[1].split("; "):
            runs, shape = clause.split(": ")
            members = [(formation, dancer) for dancer in numbers_in(runs)]
            described += members
            if copied := COPY.match(shape):
                assert all((int(copied[2]), source) in held for source in numbers_in(copied[1] or runs)), line
                kind.append("copy")
            elif shape.startswith("at "):
                assert all(shape == "at ({}, {})".format(*map(metres, revised[key])) for key in members), line
                kind.append("place")
        kinds[" and ".join(kind) or "other"] += 1

    assert len(set(described)) == len(described)
    assert set(described) >= {key for key in revised if revised[key] != held.get(key)}
    return kinds


def main():
    kinds = collections.Counter()
    for _ in range(150):
        code = Code()
        show = from_sheet(code.show(1 + up_to(29), 1 + up_to(9)))
        text = code.text()
        for _ in range(3):
            revision = Revision()
            held, show = show, revision.revise(show, kind=0)
            text += "+" + revision.text()
            kinds += check(run(["explain"], text).stdout.split("\nrevision ")[-1], held, show)

    print(dict(kinds))
    assert min(kinds[kind] for kind in ("copy", "place", "copy and place")) >= 10


if __name__ == "__main__":
    main()
