#!/usr/bin/env python3
"""Gives the search a sheet that it can't finish, as a code and as a revision, and expects exact marks.

Each takes 1,260 s of processor time. Run it as `PROGRAM=tmp/main slow/give_up.py`.
"""
import os
import random
import subprocess
import tempfile

rng = random.Random(1)
sheet = "formation,dancer,x,y\n" + "".join(
    f"{formation},{dancer},{rng.randint(-30_000, 30_000) / 1000:g},{rng.randint(-30_000, 30_000) / 1000:g}\n"
    for formation in range(12)
    for dancer in range(5000)
)


def run(command, text):
    return subprocess.run([os.environ["PROGRAM"], *command], input=text, text=True, capture_output=True, check=True, timeout=2400)


encoded = run(["encode", "-", "--tolerance", "30"], sheet)
assert "the search gave up" in encoded.stderr, encoded.stderr
assert run(["decode"], encoded.stdout).stdout == sheet

# The first dancer was sent a mark that's within the tolerance and clear of the crowd, so it stays.
header, first, rest = sheet.split("\n", 2)
learned = first.rsplit(",", 1)[0] + ",31"
code = run(["encode", "-", "--tolerance", "0"], f"{header}\n{learned}\n").stdout
with tempfile.NamedTemporaryFile("w") as sent:
    sent.write(code)
    sent.flush()
    revised = run(["encode", "-", "--tolerance", "30", "--from", sent.name], sheet)
assert "the search gave up" in revised.stderr, revised.stderr
assert run(["decode"], f"{code}+{revised.stdout}").stdout == f"{header}\n{learned}\n{rest}"
