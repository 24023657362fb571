# dancecode

dancecode turns a sheet of dancers' floor marks into a code that's short enough to send as a text message, and turns that code back into anyone's marks. It's for a set where two hundred dancers get new positions minutes before a take, with barely any signal.

It finds rows, arcs, rings, mirrors and moved, turned or scaled copies, chooses the descriptions that save the most bits, and lists the stragglers individually. A mark may move by up to 0.1 m, but dancers aren't brought too close together. When the marks are revised, it sends only what changed.

## Sending a show
Build the program with `stet build -o tmp/dancecode`, and run the examples in order from the top of this project.

The choreographer's sheet is a CSV file with one row for each dancer in each formation. Formations and dancers are whole numbers, and x and y are metres from any origin.

    $ head -3 examples/finale.csv
    formation,dancer,x,y
    1,1,-3.5,0
    1,2,-2.5,0

`encode` prints the code, and reports its length on standard error.

    $ tmp/dancecode encode examples/finale.csv > tmp/code
    24 dancers in 4 formations: 90 characters, 1 text message
    $ cat tmp/code
    9ZKX0Y9VBW9S01CS1D82M3A7BT0QR6C482T89RHK7Y6CGNS3THG7WX8TA1MPKCVQCKESZG57FAR8E880F290D0YF3B

`decode` prints everyone's marks, or just one dancer's.

    $ tmp/dancecode decode --dancer 17 < tmp/code
    formation,dancer,x,y
    1,17,-3.5,3
    2,17,-3,-2
    3,17,-2.3,-2.1
    4,17,-0.942,-0.969

`explain` shows which groups were found, and how many bits each takes.

    $ tmp/dancecode explain < tmp/code
    formation 1
        34 bits  1-8: row from (-3.5, 0) to (3.5, 0)
        26 bits  9-24: copy of 1-16, moved by (0, 1.5)
    formation 2
        34 bits  1-15: arc of radius 5 about (0, 0), from 0° through 180°
        41 bits  16-23: copy of 1-8 in formation 1, scaled by 1.2, moved by (0, -2)
        22 bits  24: stragglers
    formation 3
       204 bits  1-12: stragglers
        20 bits  13-24: mirror of 1-12
    formation 4
        28 bits  1-24: copy of formation 3, turned 30°, moved by (0, 2)

## Revising a show
Give `encode` the whole new sheet, and a file with what the dancers hold. That's the code, and then any revisions in order, joined by `+`. The sheet may move marks, and add or drop dancers and formations.

    $ sed 's/^2,24,.*/2,24,1,-4/' examples/finale.csv > tmp/revised.csv
    $ tmp/dancecode encode tmp/revised.csv --from tmp/code
    00D0C9G705FR118WVZWN
    1 mark changed for 1 dancer: 20 characters, 1 text message

A dancer types the revision after the code. `decode` prints the show as the last revision leaves it, or with `--changes`, only the marks that this revision changed.

    $ tmp/dancecode decode --changes $(cat tmp/code) + 00D0C9G705FR118WVZWN
    formation,dancer,x,y,was_x,was_y
    2,24,1,-4,0,1.3

Dancers have learned the marks that were sent, so each one stays exactly as it is unless it would break a rule. If the sent marks keep every rule already, `encode` prints no revision and says "no marks changed".

## Exact marks for the leads
`--exact` gives the dancers whom it names the sheet's own mark, to the nearest millimetre, in every formation. The others keep the usual tolerance.

    $ tmp/dancecode encode examples/finale.csv --exact 17 | tmp/dancecode decode --dancer 17
    24 dancers in 4 formations: 97 characters, 1 text message
    formation,dancer,x,y
    1,17,-3.5,3
    2,17,-3,-2
    3,17,-2.3,-2.1
    4,17,-0.94,-0.97

With `--from`, a named dancer's sent mark that isn't exact is corrected. The others keep the marks that they've learned, unless one is now too close to someone who had to move.

**A code doesn't remember who was named,** so name the leads again for each revision. Otherwise they have the usual tolerance, like everyone else.

## Options
| Command | Option | What it does |
|-|-|-|
| `encode` | `--tolerance METRES` | It sets how far a mark may move, which is 0.1 by default. |
| | `--spacing METRES` | It sets how close two dancers may be brought, which is 0.5 by default. A pair that the sheet has closer than that loses at most 0.01 m more. |
| | `--exact DANCERS` | It gives these dancers, as in `17,88`, the sheet's own marks. |
| | `--blocks` | It prints the code in blocks of five, to be read out or typed. |
| | `--from FILE` | It prints a revision of what the dancers already hold. |
| `decode` | `--dancer NUMBER` | It prints only this dancer's marks. |
| | `--changes` | It prints only the marks that the last revision changed. |

`encode` reads standard input if the sheet is `-`. `decode` and `explain` take the code as arguments or on standard input. Case, spaces and hyphens don't matter there, O counts as 0, and I and L count as 1.

The exit code is 1 for a bad sheet, code, revision or dancer's number, and 2 for a bad command line or a failure to read or write.

## What's proved, checked and tested
### Proved
- **A valid sheet gets a code.** A sheet is valid if it gives each dancer one mark in each formation, is within the format's limits, and has everyone whom `--exact` names. Any other is refused. If the search for patterns gives no code, or one that breaks a rule, `encode` prints a longer one that lists every mark, and that one always decodes to the sheet's marks, to the nearest millimetre.
- **A valid sheet can be sent as a revision of any good code,** after any number of others. If the search gives none, or one that breaks a rule, `encode` prints a longer one that lists every mark, and that one always passes the check below. It says "no marks changed" exactly when the sent marks keep every rule already.
- **`encode` names every dancer and formation that its revision drops.** Writing those numbers as runs, such as `3-4`, is only tested.
- **`decode` prints the code's own marks,** as its revisions leave them when each is applied in turn, in exact metres and under their own numbers. With `--dancer` it prints just that dancer's rows of the same list, and it accepts everyone who's in the code. For a code that's refused, it prints no rows.
- **`--changes` lists every mark that the last revision moved, added or dropped,** once each, in order, and no other. It accepts everyone who's in the show just before or after.
- **A typo is refused,** in a code or a revision: one wrong character, two neighbors swapped, or up to four in a row replaced by as many others. So is a character that no code has. Case, spaces, hyphens, O for 0 and I or L for 1 make no difference, so typing a space or a hyphen in place of a character counts as leaving it out.
- **A code or a revision that has lost its end is refused,** wherever it was cut, even if what's left happens to pass the checksum. But a message that's cut just before a `+` has only whole parts left, and gives the older marks.
- **A revision of any length is refused if one character is left out or added.**
- No text can crash or hang the reading of a code and its revisions, or their expansion into marks. Either it's refused, or each of its dancers gets exactly one mark in each of its formations, and no two dancers or formations share a number.

The proofs about a sheet start from its rows, once their cells have been read as numbers and each mark's nearest millimetre has been found. All the proofs take it that memory doesn't run out, and that the output can be written.

### Checked on every run
Nothing is proved of the search, so `encode` decodes the search's code and checks it before using it. It's proved that this is enough: for the very text that's printed, with or without `--blocks`, the rows that `decode` gives have
- each of the sheet's dancers once in each of its formations, under the same numbers, and nobody else
- every mark within the tolerance of the one in the sheet's row, and the nearest millimetre to it for a dancer who's named with `--exact`
- no two dancers closer than the spacing, unless the sheet had them so
- no pair that the sheet had under the spacing more than 0.01 m closer than it had them

These are measured from the sheet's own marks, to nine decimal places. But a code has only whole millimetres. So a tolerance of 0 gives the nearest one, which may be 0.71 mm away, and two dancers who each get their nearest one aren't held to the spacing, which can cost them up to 1.42 mm.

A revision is checked in the same way, by applying it to what the dancers hold. It's proved that the show which it leaves keeps all four rules for the new sheet, and that it moves a sent mark only if that mark
- is out of tolerance, or
- is a named dancer's and isn't exact, or
- would break a rule of spacing if it alone were put back among the revised marks

`encode` also looks through a code of up to 15,000 characters for places where the checksum could miss a character that's left out or added, and tries those slips. It's proved that `decode` refuses every slip, at any place, in the very text that's printed for such a code, unless `encode` goes on to say that the search gave up.

### Only tested
- The command line, and the CSV's columns and cells, are read correctly, and each mark is rounded to its nearest millimetre. Every coordinate in whole millimetres is tried, and so are generated sheets that are untidy or more precise, through the command itself.
- A `+` that's left out, added or mistyped is refused, and a refusal has the right words and names the right part.
- A revision is refused for any show but its own, apart from the one in a million that's described below.
- `encode`'s report has the right counts, with its lines in order. If `--exact` has numbers that aren't in the sheet, the lowest is the one that's reported.
- A search that panics or runs too long is stopped, so that the longer code can be printed.
- Other damage is refused, such as two typos far apart, a lost start or middle, or a character that's left out of a longer code or added to it.
- A code that lets a slip through has another wording that doesn't. There are three to try, and no sheet is known for which they all fail.
- A code or a revision keeps its meaning from one release to the next. test/old_codes.py holds the built program to a frozen model of the format, on 812 codes that take every grid, unit of angle and style. test/old_revisions.py does the same for 462 revisions. They have been run on only one kind of machine.
- Nothing that `explain` prints is proved. test/explain.py reads its words for 450 revisions, to see that it never copies a mark that didn't exist.
- Figures are found, and codes and revisions are short.
- If a block is square to the stage and its sent marks are all out by the same amount, correcting one lead moves at most that row and column.
- Two leads add at most 400 characters. That holds for the shows in the tests, and no well-spaced show of 200 dancers in 8 formations is known where it doesn't.

## How short, and how quick
These lengths are for 200 dancers in 8 formations (test/full_size.py). Each show takes about 0.3 s or less to encode on four cores, and a few milliseconds to decode.

| The show | Characters | Text messages |
|-|-:|-:|
| Blocks, rings, chevrons and a pinwheel, numbered along their figures | 153 | 1 |
| The same, with every mark up to 6 cm out each way | 154 | 1 |
| The same, with the numbers shuffled afresh in each formation | 2,669 | 18 |
| No pattern at all | 5,216 | 35 |

So number the dancers along their figures, since saying who stands where costs far more than the figures do. Couples cost little if they're drawn alike: sixteen round a ring, with partners 0.4 m apart, take about 30 characters.

Naming two leads adds about 50 characters if the show is drawn exactly, 100 if it has no pattern, and 130 to 280 if its marks are up to 9 cm off their figures (test/exact.py). For such a ring that isn't numbered along it, they usually add about 170, and added under 250 in each of 600 that were drawn (test/rings.py has a sample). Encoding then takes up to three times as long.

A revision's length depends on the change, and hardly on the code. These lengths are for 200 well-spaced dancers in 8 formations, with codes of 156 to 4,231 characters (test/revisions.py).

| The change | Characters, at most |
|-|-:|
| Three marks moved | 41 |
| Six dancers dropped | 24 |
| A formation shifted by 1 m | 24 |

## Corner cases
A number for `--exact` that isn't in the sheet is refused.

If a revision drops anyone or anything, the report goes on with a line such as `dancers dropped: 1 3-4`, and then one such as `formations dropped: 2`. The revision is still printed, and the exit code is still 0.

With `--changes`, an added mark has no `was_x` and `was_y`, and a dropped one has no `x` and `y`. There, `--dancer` accepts anyone who's in the show just before or after that revision.

`explain` lists each revision's groups after the code's. A revision may place new dancers or formations by a copy that has no mark to start from. `explain` gives their place, as in `1-24: at (-20, 0)`, or after the rest of the group, as in `1-12: copy of formation 1 as it was, moved by (1, 0); 13: at (1, 0)`.

When a code and its revisions are refused, the message names the first part that's at fault, counting the code as part 1.

| The refusal says | What it means |
|-|-|
| mistyped or incomplete | A part is empty or damaged. |
| needs the code | The first part is a revision. |
| not a revision | A later part is a whole code. |
| different code | A revision was made from other marks or numbers, as when one is skipped, repeated or out of order. |
| no revision | `--changes` was given a code alone. |

## Limits
### Mistakes that can get through
- Nothing can tell that the latest revision is missing altogether, so a dancer who lacks it gets the older marks.
- A revision knows its show by a 20-bit fingerprint of the marks and numbers, so any code for the same ones will do. **About one mismatch in a million gets through,** and may then give wrong marks.
- A code of up to 15,000 characters, not counting the spaces of `--blocks`, is refused if any one character is left out or added. That isn't promised for a longer code, for the exact one that's printed when the search gives up, or for one of over 160 that an earlier release printed.
- About one in a million of those slips passes the checksum, and so does as much of any other damage that the proofs don't cover. Most of those texts describe no show and are still refused, but the rest give wrong marks.

### Messages that are longer than they need be
The choice of groups is greedy, so a shorter code may exist. Accuracy is never traded for length, so a show that doesn't fit one text message gets a longer code.
- A figure that comes back with other dancers in its places is missed if it's more than 8 formations back.
- A revision can be far longer than a new code, and `encode` doesn't say so. For a whole show that's shifted 15 cm, it can take 1,006 characters against 46.
- A moved copy of a figure whose dancers stand at the spacing can be missed, which takes 273 characters in place of 19.
- With marks exactly at the tolerance, a formation's shift that isn't whole millimetres can take 190 characters in place of 24.
- A slanted block of 200 who are exactly the spacing apart has no room to be rounded, and may take 1,000 characters in place of 30. So leave a little more than the spacing between dancers.

### Revisions that move more dancers than they need to
A revision moves nobody whose mark could be put back by itself, but that doesn't mean that the fewest dancers move. In a slanted or staggered block with no room to spare, correcting one lead may move nearly everyone.

### The largest shows
A code holds at most 5,000 dancers and 1,000 formations, with x and y within 1,000 m of the origin. Without those limits, a few characters could fill the decoder's memory.

The largest sheets are slow. A block of 5,000 dancers that moves through 1,000 formations took 35 minutes and 4.6 GB to encode. Moving three marks and a formation in a show of that size took 51 characters, 2 minutes and 1.4 GB.

## The source
A search proposes each code or revision, and a proved check decides whether it's used. Start with show.stet and coder.stet. NOTES.md has the rules that a change has to keep.

| In src/ | What's there |
|-|-|
| main | It's the command line, and has the claims about what each command prints. |
| sheet, changes | They read and write the CSVs. |
| reports, explain | They word what `encode` reports, and what `explain` prints. |
| show | It defines a show, and the `Rules` that the user asks for. |
| coder | It checks a proposal or falls back on the exact one, and decodes. |
| rounded | It checks a code's marks in whole millimetres, within the `Allowance` that the rules leave for rounding. |
| precise, staying | They check a revision's marks to the nanometre, and say whose have to stay. |
| slips | It tries a code with a character left out or added. |
| history | It follows a code and its revisions, and says which is at fault. |
| format, roster, series, bits, typing | They're a code's format, from groups down to characters. |
| revision, selection, frame | They're a revision's format. |
| plan, geometry | They expand groups into marks, in whole numbers. |
| composer, reviser | They propose a code and a revision, by giving each formation to the planner. |
| planner | It searches with and without the named dancers, and keeps the shorter plan. |
| reservation | It decides who moves in a revision. |
| layout, curve_search, copy_search | They find patterns. |
| curve_fit, copy_fit, vector, offers | They round a pattern into a group that keeps the rules. |
| draft, chooser, arranger | They choose among the groups for one formation. |
| naming, trimming | They choose when some dancers need their exact marks, and cut a group down to the others. |
| promises | It says what's proved for a dancer, in terms of rows and typed text. |
| grammar, spelling, lemmas/ | They have the format as the proofs read and write it, and the proofs' lemmas. |

A module's tests are beside it, in a .tests file. Those in main, accuracy, exact, explain, revising and slips run the whole command, with the helpers in commands.tests. staging.tests draws formations and judges their codes.

The scripts in test/ try the built program. They share tool.py, which runs it, figures.py, which draws shows, and judge.py, which judges its answers.

`stet prove --thorough` proves the claims, and `stet test --thorough --scripts` runs the tests and the scripts. slow/give_up.py takes about twenty minutes, so it's run by hand.
