#!/usr/bin/env python3
"""Gives the search a sheet that it can't finish, and expects the exact marks back.

This takes 860 s of processor time. Run it as `PROGRAM=tmp/main slow/give_up.py`.
"""
import os
import random
import subprocess

rng = random.Random(1)
sheet = "formation,dancer,x,y\n" + "".join(
    f"{formation},{dancer},{rng.randint(-30_000, 30_000) / 1000:g},{rng.randint(-30_000, 30_000) / 1000:g}\n"
    for formation in range(8)
    for dancer in range(5000)
)


def run(command, text):
    return subprocess.run([os.environ["PROGRAM"], *command], input=text, text=True, capture_output=True, check=True, timeout=1200)


encoded = run(["encode", "-", "--tolerance", "30"], sheet)
assert "the search gave up" in encoded.stderr, encoded.stderr
assert run(["decode"], encoded.stdout).stdout == sheet
