"""Runs the built program, $PROGRAM, for the scripts in this folder.

A show here is a dict from (formation, dancer) to (x, y) in nanometres, so the judging is exact.
"""
import collections
import os
import subprocess
import tempfile
import time
from decimal import Decimal

MILLIMETRE = 10**6
METRE = 10**9

Outcome = collections.namedtuple("Outcome", "exit_code stdout stderr seconds")


def try_to_run(command, text):
    started = time.monotonic()
    done = subprocess.run([os.environ["PROGRAM"], *command], input=text, text=True, capture_output=True)
    return Outcome(done.returncode, done.stdout, done.stderr, time.monotonic() - started)


def run(command, text):
    """The command has to succeed, and the search mustn't give up."""
    done = try_to_run(command, text)
    assert done.exit_code == 0 and "gave up" not in done.stderr, done.stderr
    return done


def metres(nanometres):
    return f"{Decimal(nanometres).scaleb(-9).normalize():f}"


def to_sheet(show):
    return "formation,dancer,x,y\n" + "".join(f"{f},{d},{metres(x)},{metres(y)}\n" for (f, d), (x, y) in show.items())


def from_sheet(text):
    """The rows have to be in dancing order, with no repeats."""
    rows = [line.split(",") for line in text.splitlines()[1:]]
    show = {(int(f), int(d)): (int(Decimal(x) * METRE), int(Decimal(y) * METRE)) for f, d, x, y in rows}
    assert len(show) == len(rows) and list(show) == sorted(show)
    return show


def run_encode(show, rules, sent=None):
    """Asks for a code, or for a revision of the parts that were sent."""
    command = ["encode", "-", *rules.options]
    if sent is None:
        return run(command, to_sheet(show))
    with tempfile.NamedTemporaryFile("w", dir=".") as file:
        file.write(sent)
        file.flush()
        return run([*command, "--from", file.name], to_sheet(show))


def encode(show, rules, sent=None):
    return run_encode(show, rules, sent).stdout.strip()


def joined(sent, text):
    """Returns what the dancers hold once they have the text, which is a code if nothing was sent."""
    return text if sent is None else f"{sent}+{text}"


def decode(parts):
    return from_sheet(run(["decode"], parts).stdout)
