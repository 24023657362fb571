# Reviews

## 2027-01-09, at 6fe7f41
I found two bugs, and neither sends a dancer to a wrong mark.

**Tried**
- 3,000 generated shows, each revised four times and judged in exact arithmetic: dancers and formations added, dropped and renumbered, marks at the floor's edge, tolerances and spacings from 0 to 1,000 m, and different names each time. No rule was broken, and the search never gave up.
- About 1,400 shows of 200 dancers in 8 formations, for the length that `--exact` adds.
- Odd cells and options, byte order marks, line endings, stray quotes, a sheet cut short, a repeated revision, a linked file, a full disk, and `decode` piped into `encode`.
- Crushes, tight blocks, 5,000 dancers in one formation, 200 in 200, and 8 in 1,000. The slowest took 28 s. I didn't run 5,000 in 1,000.

### Bugs
**1. Two leads can add far more than 400 characters.** This prints a sheet with a ring of 200 dancers who are never under 1.1 m apart. They aren't numbered along it, each mark is up to 9 cm off it, and it moves 2 m in each of 8 formations.

    import cmath, math, random
    r = random.Random(56)
    ring = [cmath.rect(40, math.tau * i / 200) for i in range(200)]
    r.shuffle(ring)
    print("formation,dancer,x,y")
    for f in range(8):
        for d, p in enumerate(ring):
            p += 2j * f + cmath.rect(0.09 * r.random() ** 0.5, r.uniform(0, math.tau))
            print(f"{f + 1},{d + 1},{p.real:.3f},{p.imag:.3f}")

- Right: `encode` gives 803 characters, so `encode --exact 17,88` should give 1,203 at most. TICKET.md says that two leads among 200 well-spaced dancers in 8 formations add 400 at most, and README.md says 150 to 350 for marks like these. It can be done: a revision of the ordinary code with `--exact 17,88` takes 194.
- Seen: 1,460 characters, which is 657 more, and 10 text messages in place of 6. Of the seeds 0 to 199, 28 go over 400. None does without the shuffle.

**2. `explain` says that a revision copies marks which never existed.** Encode examples/finale.csv, which has formations 1 to 4. Add a formation 5 with all 24 dancers offstage at (-20, 0), and encode that with `--from`. Then `explain` the code and its revision, `00E0C9G70R7QKR0PWX69Z`.

- Right: words that put the dancers at (-20, 0), with no earlier formation 5, since there wasn't one.
- Seen: "formations added: 5", and then "1-24: copy of formation 5 as it was, moved by (-20, 0)". A new dancer gets the same: add dancer 25 at (5.123, 0) in every formation, and it says "25: copy of formation 1 as it was, moved by (5.2, 0)". `decode` is right in both cases.

### Gaps, for the owner to decide
README.md or NOTES.md allows each of these, but they could hurt someone.

1. **Correcting one lead can move nearly the whole cast.** Take a block of 20 by 10, numbered along its rows, exactly 0.5 m apart, with dancer 1 at (0.03, 0.03). Its code puts the block at (0, 0). A revision for the same sheet with `--exact 1` changes the marks of 199 dancers. Moving 29 keeps every rule: the lead, the rest of that row by 3 cm in x, and the rest of that column by 3 cm in y. The ticket says that the rest "keep the marks that they've learned", but rule 9 asks only that nobody could be put back alone. Should a revision try harder to move few?
2. **One added character in a code of over 160 can give wrong marks with no warning.** Most shows that aren't drawn exactly have such a code. Among 7,231 codes of about 220 characters, one had such a slip. Type `Z0DHYY` for `Z0DYY` in this one, and `decode` exits with 0, with all 20 marks of formation 3 wrong. Dancer 1 is sent to (1.7, 16.8) in place of (1.7, 1.1). Should longer codes be tried for slips too?

       8ZJW4BYQTRPQ6HHZYEBVN0SC6NAR1MEBJGKT8APEYXVBAD47QZDZXZ2DERTPJH2NC0TBYV9JHG25QBQZZ3CHTYYBZQK01NE6ZSPHGCKZKX5D5XZBR7ZZQ80JGYVBVSACMTHZE9TECZ27YYY0H40QSQ3ZJX0V7HC9Z0DYYSWN2D1KQ81N2CRS0NZXE07SCXVRVFXCWRNBEFZXVXE9HJD8B702GHB

3. **A dancer who missed the latest revision gets the old marks, with no warning.** Neither `encode` nor `decode` says how many revisions there are, so there's nothing to check by word of mouth. Should they?
4. **A sheet that has lost its last formation drops it from the show.** With the first 73 lines of examples/finale.csv and `--from`, the report is "24 marks changed for 24 dancers", just as if they had moved. Should it say what was dropped?
