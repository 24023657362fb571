# Reviews

## 2027-01-09, at 6fe7f41
I found two bugs, and neither sends a dancer to a wrong mark.

**Tried**
- 3,000 generated shows, each revised four times and judged in exact arithmetic: dancers and formations added, dropped and renumbered, marks at the floor's edge, tolerances and spacings from 0 to 1,000 m, and different names each time. No rule was broken, and the search never gave up.
- About 1,400 shows of 200 dancers in 8 formations, for the length that `--exact` adds.
- Odd cells and options, byte order marks, line endings, stray quotes, a sheet cut short, a repeated revision, a linked file, a full disk, and `decode` piped into `encode`.
- Crushes, tight blocks, 5,000 dancers in one formation, 200 in 200, and 8 in 1,000. The slowest took 28 s. I didn't run 5,000 in 1,000.

### Bugs
**1. Two leads can add far more than 400 characters.** This prints a sheet with a ring of 200 dancers who are never under 1.1 m apart. They aren't numbered along it, each mark is up to 9 cm off it, and it moves 2 m in each of 8 formations.

    import cmath, math, random
    r = random.Random(56)
    ring = [cmath.rect(40, math.tau * i / 200) for i in range(200)]
    r.shuffle(ring)
    print("formation,dancer,x,y")
    for f in range(8):
        for d, p in enumerate(ring):
            p += 2j * f + cmath.rect(0.09 * r.random() ** 0.5, r.uniform(0, math.tau))
            print(f"{f + 1},{d + 1},{p.real:.3f},{p.imag:.3f}")

- Right: `encode` gives 803 characters, so `encode --exact 17,88` should give 1,203 at most. TICKET.md says that two leads among 200 well-spaced dancers in 8 formations add 400 at most, and README.md says 150 to 350 for marks like these. It can be done: a revision of the ordinary code with `--exact 17,88` takes 194.
- Seen: 1,460 characters, which is 657 more, and 10 text messages in place of 6. Of the seeds 0 to 199, 28 go over 400. None does without the shuffle.

**2. `explain` says that a revision copies marks which never existed.** Encode examples/finale.csv, which has formations 1 to 4. Add a formation 5 with all 24 dancers offstage at (-20, 0), and encode that with `--from`. Then `explain` the code and its revision, `00E0C9G70R7QKR0PWX69Z`.

- Right: words that put the dancers at (-20, 0), with no earlier formation 5, since there wasn't one.
- Seen: "formations added: 5", and then "1-24: copy of formation 5 as it was, moved by (-20, 0)". A new dancer gets the same: add dancer 25 at (5.123, 0) in every formation, and it says "25: copy of formation 1 as it was, moved by (5.2, 0)". `decode` is right in both cases.

### Gaps, for the owner to decide
README.md or NOTES.md allows each of these, but they could hurt someone.

1. **Correcting one lead can move nearly the whole cast.** Take a block of 20 by 10, numbered along its rows, exactly 0.5 m apart, with dancer 1 at (0.03, 0.03). Its code puts the block at (0, 0). A revision for the same sheet with `--exact 1` changes the marks of 199 dancers. Moving 29 keeps every rule: the lead, the rest of that row by 3 cm in x, and the rest of that column by 3 cm in y. The ticket says that the rest "keep the marks that they've learned", but rule 9 asks only that nobody could be put back alone. Should a revision try harder to move few?
2. **One added character in a code of over 160 can give wrong marks with no warning.** Most shows that aren't drawn exactly have such a code. Among 7,231 codes of about 220 characters, one had such a slip. Type `Z0DHYY` for `Z0DYY` in this one, and `decode` exits with 0, with all 20 marks of formation 3 wrong. Dancer 1 is sent to (1.7, 16.8) in place of (1.7, 1.1). Should longer codes be tried for slips too?

       8ZJW4BYQTRPQ6HHZYEBVN0SC6NAR1MEBJGKT8APEYXVBAD47QZDZXZ2DERTPJH2NC0TBYV9JHG25QBQZZ3CHTYYBZQK01NE6ZSPHGCKZKX5D5XZBR7ZZQ80JGYVBVSACMTHZE9TECZ27YYY0H40QSQ3ZJX0V7HC9Z0DYYSWN2D1KQ81N2CRS0NZXE07SCXVRVFXCWRNBEFZXVXE9HJD8B702GHB

3. **A dancer who missed the latest revision gets the old marks, with no warning.** Neither `encode` nor `decode` says how many revisions there are, so there's nothing to check by word of mouth. Should they?
4. **A sheet that has lost its last formation drops it from the show.** With the first 73 lines of examples/finale.csv and `--from`, the report is "24 marks changed for 24 dancers", just as if they had moved. Should it say what was dropped?

## 2027-01-09, a second review, at b86a3ee
I looked where the review above didn't, and found two more bugs. Both make a message far longer than it should be, and neither sends a dancer to a wrong mark.

**Tried**
- Sheets built from a known answer, for their length: 5,000 single figures, and 600 formations that were each repeated, moved, mirrored, turned or renumbered. Six shows at 11 or more tolerances, and at several spacings.
- 2,000 shows of mixed figures, each revised twice. The search never gave up. I followed `explain`'s words for 29,000 of their groups, and they gave `decode`'s marks, apart from bug 2 above and a few centimetres on arcs with radii of over 400 m.
- 500 shows for the length of a small revision, with and without leads, and 25 kinds of sweeping change to three more.
- The largest sheet, a block of 5,000 that moves through 1,000 formations. It took 19 minutes and 5.6 GB, and every mark came back right.
- The same show on one core and with its rows shuffled, which gave the same code. Odd numbers, repeated options, a code given twice, and closed streams.
- Two typos in a code of 153 characters. By calculation, 15 of the 11 million pairs pass the checksum, and `decode` refuses those too.

### Bugs
**1. A formation that's only been moved can cost 250 characters in place of 5.** This prints a ring of 200 dancers about 0.5 m apart, to the centimetre, and then the same ring 1.1 m to the right.

    import math
    print("formation,dancer,x,y")
    for f in range(2):
        for d in range(200):
            a = math.tau * d / 200
            print(f"{f + 1},{d + 1},{15.916 * math.cos(a) + 1.1 * f:.2f},{15.916 * math.sin(a):.2f}")

- Right: about 19 characters, as SPEC.md says that moved copies are found. `3BZ3S0403WY135GSMY5` is the ring and one copy of it, and `encode --from` with that code says "no marks changed" for this sheet. README.md warns that the choice is greedy and that a tight figure is hard to round. But here the ring alone takes 14 characters, and with a move of 1 m the whole sheet takes 18.
- Seen: 273 characters, in 2 text messages. Formation 2 is seven groups, over half of whose bits go on stragglers. 37 of the 100 moves from 1.00 to 1.99 m take over 150 characters.
- It's rare. With a radius of 15.93 m, or three decimals, this sheet takes 24 characters at most. I saw it only where dancers stand at about the spacing or closer.

**2. Shifting a formation 1 m diagonally can take 190 characters, where 50 were asked for.** This prints a block whose dancers are at least 1.3 m apart, with x to the decimetre. Its argument moves formation 1 that far in both x and y.

    import random, sys
    r, step = random.Random(1), float(sys.argv[1])
    print("formation,dancer,x,y")
    for f in range(8):
        for d in range(200):
            s = step if f == 0 else 0
            x = 1.5 * (d % 20) + r.choice([-0.1, 0, 0.1])
            print(f"{f + 1},{d + 1},{x + s:.6f},{1.5 * (d // 20) + 2 * f + s:.6f}")

Encode the sheet for 0, and then the sheet for 0.707107, as a spreadsheet would give it, with `--from` that code.

- Right: 50 characters at most. The ticket for revisions (TICKET.md at 19dc5f8) asks that for "a whole formation shifted by 1 m" among 200 well-spaced dancers in 8 formations, and README.md's table says 24. I haven't shown that 50 can be reached here. But 87 can, as a revision for 0.707, which takes 24, and then one for 0.707107, which takes 63.
- Seen: 190 characters, in 2 text messages. Sixteen such blocks took from 90 to 190. With the shift in whole millimetres, they all took 24 at most.

### Gaps, for the owner to decide
1. **A revision can be twenty times as long as a whole new code, and nothing says so.** Take a row of 200 who are 0.55 m apart, with each mark up to 5 cm out each way, in 8 formations. Shift the whole show 15 cm along the row. The revision takes 1,006 characters, in 7 text messages, and changes 1,483 of the 1,600 marks. A new code takes 46. With 1 m between them and a shift of 10 cm, it's 429 against 46. Should `encode` say when a new code would be much shorter?
2. **A figure that comes back with other dancers in its places is missed if it's more than 8 formations back.** Open with a spiral of 200, and end with the same marks, numbered in reverse. With 7 formations in between, the ending adds 5 characters. With 8, it adds 556. The code's comments say that older formations get only a quick look, but README.md and NOTES.md don't. Should the search look further, or README.md give the limit?
