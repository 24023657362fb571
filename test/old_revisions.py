#!/usr/bin/env python3
"""Holds the built program to the format of revisions as it was first released.

Like old_codes.py, this is a second, frozen statement of the format. If it fails, revisions that have
been sent would change their meaning, so mend the program and leave this as it is.
"""
import hashlib
from concurrent.futures import ThreadPoolExecutor

from old_codes import Code, Impossible, between, check, metres, need, up_to

WORD = (1 << 64) - 1


def fingerprint(show):
    formations, dancers = numbers_of(show)
    lengths = [length for key in sorted(show) for length in show[key]]
    state = 0
    for value in [len(dancers), len(formations), *dancers, *formations, *lengths]:
        state = (state + 0x9E3779B97F4A7C15 ^ value) & WORD
        state = (state ^ state >> 30) * 0xBF58476D1CE4E5B9 & WORD
        state = (state ^ state >> 27) * 0x94D049BB133111EB & WORD
        state ^= state >> 31
    return state >> 44


def numbers_of(show):
    return [sorted({key[at] for key in show}) for at in (0, 1)]


def from_sheet(sheet):
    rows = (line.split(",") for line in sheet.splitlines()[1:])
    return {(int(f), int(d)): (round(float(x) * 1000), round(float(y) * 1000)) for f, d, x, y in rows}


def to_sheet(show):
    return "formation,dancer,x,y\n" + "".join(f"{f},{d},{metres(x)},{metres(y)}\n" for (f, d), (x, y) in sorted(show.items()))


class Revision(Code):
    def attempt(self, make):
        """Makes a part again and again, until it means something."""
        while True:
            bit_count, choice_count = len(self.bits), len(self.choices)
            try:
                return make()
            except Impossible:
                del self.bits[bit_count:], self.choices[choice_count:]

    def selection(self, items):
        style = self.choose("selection", ["nobody", "one", "these", "all but"]) if items else "nobody"
        if style == "nobody":
            return set()
        if style == "one":
            return {items[self.below(between(0, len(items) - 1), len(items))]}
        picked = {items[pick] for pick in self.roster(len(items))}
        return picked if style == "these" else set(items) - picked

    def revised_numbers(self, held):
        numbers = set(held) - self.selection(held)
        if self.choose("added", [False, True]):
            numbers |= set(self.numbers(1 + up_to(3)))
        need(numbers)
        return sorted(numbers)

    def changing_formations(self, held, formations, dancers):
        changing = self.selection(formations)
        need(all((f, d) in held for f in formations if f not in changing for d in dancers))
        return changing

    def patch(self, held):
        sent_formations, sent_dancers = numbers_of(held)
        dancers = self.attempt(lambda: self.revised_numbers(sent_dancers))
        formations = self.attempt(lambda: self.revised_numbers(sent_formations))
        changing = self.attempt(lambda: self.changing_formations(held, formations, dancers))

        def as_sent(formation):
            return {at: held.get((formation, dancer), (0, 0)) for at, dancer in enumerate(dancers)}

        earlier, show = [as_sent(formation) for formation in sent_formations], {}
        for formation in formations:
            placed = {at: held[formation, d] for at, d in enumerate(dancers) if (formation, d) in held}
            if formation in changing:
                for at in self.attempt(lambda: self.selection(list(placed))):
                    del placed[at]
            while len(placed) < len(dancers):
                placed = self.attempt(lambda: self.group(len(dancers), earlier + [as_sent(formation)], placed))
            earlier.append(placed)
            show |= {(formation, dancers[at]): mark for at, mark in placed.items()}
        return show

    def revise(self, held, kind):
        """Returns the revised show."""
        self.unsigned(fingerprint(held), 20)
        show = self.patch(held) if kind == 0 else from_sheet(self.show(1 + up_to(29), 1 + up_to(9)))
        self.unsigned(0, -len(self.bits) % 5)
        body, self.bits = self.bits, []
        size = len(body) // 5
        tally = [31] * (size // 32 // 31) + [size // 32 % 31]
        for symbol in [0, kind, (len(tally) + size) % 32, *tally]:
            self.unsigned(symbol, 5)
        self.bits += body
        return show


def main():
    cases, choices = [], []
    for cast_size, formation_count in [(1 + up_to(29), 1 + up_to(9)) for _ in range(150)] + [(200, 8)] * 4:
        code = Code()
        show = from_sheet(code.show(cast_size, formation_count))
        text = code.text()
        for _ in range(3):
            revision = Revision()
            show = revision.revise(show, kind=int(between(0, 9) == 0))
            text += "+" + revision.text()
            cases.append((text, to_sheet(show)))
            choices += revision.choices

    for name, option_count in {(name, count) for name, _, count in choices}:
        assert len({option for other, option, _ in choices if other == name}) == option_count, name
    assert max(len(text.split("+")[-1]) for text, _ in cases) > 2000

    with ThreadPoolExecutor(4) as pool:
        list(pool.map(check, cases))

    # The first release of revisions gave these very sheets.
    digest = hashlib.sha256("".join(text + sheet for text, sheet in cases).encode()).hexdigest()
    assert digest == "009b8527920a426f54e70b09d9c0c5dd705d6983dfc9e003e545ed7267086c50", digest


if __name__ == "__main__":
    main()
