# dancecode

Compresses dancers' floor marks into a code that's short enough to send as a text message. It finds rows, arcs, rings, mirrors and moved, turned or scaled copies, chooses the descriptions that save the most bits, and lists the stragglers individually.

Build it with `stet build -o tmp/dancecode`.

    $ tmp/dancecode encode examples/finale.csv > tmp/code
    24 dancers in 4 formations: 90 characters, 1 text message
    $ cat tmp/code
    9ZKX0Y9VBW9S01CS1D82M3A7BT0QR6C482T89RHK7Y6CGNS3THG7WX8TA1MPKCVQCKESZG57FAR8E880F290D0YF3B

    $ tmp/dancecode decode --dancer 17 < tmp/code
    formation,dancer,x,y
    1,17,-3.5,3
    2,17,-3,-2
    3,17,-2.3,-2.1
    4,17,-0.942,-0.969

    $ tmp/dancecode explain < tmp/code
    formation 1
        34 bits  1-8: row from (-3.5, 0) to (3.5, 0)
        26 bits  9-24: copy of 1-16, moved by (0, 1.5)
    formation 2
        34 bits  1-15: arc of radius 5 about (0, 0), from 0° through 180°
        41 bits  16-23: copy of 1-8 in formation 1, scaled by 1.2, moved by (0, -2)
        22 bits  24: stragglers
    formation 3
       204 bits  1-12: stragglers
        20 bits  13-24: mirror of 1-12
    formation 4
        28 bits  1-24: copy of formation 3, turned 30°, moved by (0, 2)

## Using it
The sheet is a CSV file, or `-` for standard input, with the columns `formation`, `dancer`, `x` and `y`. It needs one row for each dancer in each formation. Formations and dancers are whole numbers, and x and y are metres from any origin.

| Command | Option | |
|-|-|-|
| `encode` | `--tolerance METRES` | how far a mark may move (0.1 by default) |
| | `--spacing METRES` | how close two dancers may be brought (0.5 by default). A pair that the sheet has closer than that loses at most 0.01 m more |
| | `--blocks` | print the code in blocks of five, to be read out or typed |
| `decode` | `--dancer NUMBER` | print only this dancer's marks |

`decode` and `explain` take the code as arguments or on standard input. Case, spaces and hyphens don't matter, O counts as 0, and I and L count as 1. The exit code is 1 for a bad sheet, code or dancer's number, and 2 for a bad command line or a failure to read or write.

A code of up to 160 characters, not counting the spaces of `--blocks`, is refused if any one character is left out or added. That isn't promised for a longer code, or for the exact one that's printed when the search gives up. There, about one such slip in a million passes the checksum. So about 3 in 100 codes of 1,000 characters have one that does, among the 33,000 that could be made in each. Most of those describe no show and are still refused, but the rest give wrong marks.

## How short, and how quick
These are for 200 dancers in 8 formations (test/full_size.py). Each takes about 0.3 s or less to encode on four cores, and a few milliseconds to decode.

| The show | Characters | Text messages |
|-|-:|-:|
| Blocks, rings, chevrons and a pinwheel, numbered along their figures | 153 | 1 |
| The same, with every mark up to 6 cm out each way | 154 | 1 |
| The same, with the numbers shuffled afresh in each formation | 2,669 | 18 |
| No pattern at all | 5,216 | 35 |

So number the dancers along their figures: saying who stands where costs far more than the figures do. And leave a little more than the spacing between them. A slanted block of 200 who are exactly the spacing apart has no room to be rounded, and may take 1,000 characters in place of 30. Couples cost little if they're drawn alike: sixteen round a ring, with partners 0.4 m apart, take about 30 characters.

The largest sheets are far slower. A block of 5,000 dancers that moves through 1,000 formations took 35 minutes and 4.6 GB to encode.

## What's proved, checked and tested
**Proved**
- **A valid sheet gets a code.** Rows that give each dancer one mark in each formation, within the format's limits, are never refused, and any others are. If the search for patterns gives no code, or one that breaks a rule, `encode` prints a longer one that lists every mark, and that one always decodes to the sheet's marks, to the nearest millimetre.
- **`decode` prints the code's own marks,** in exact metres and under their own numbers. With `--dancer` it prints just that dancer's rows of the same list, and it accepts everyone who's in the code. For a code that's refused, it prints no rows.
- **A typo is refused:** one wrong character, two neighbors swapped, or any others in place of up to four in a row. So is a character that no code has. Case, spaces, hyphens, O for 0 and I or L for 1 make no difference.
- **A code that has lost its end is refused,** wherever it was cut, even if what's left happens to pass the checksum.
- No text can crash or hang the reading of a code and its expansion into marks. Either it's refused, or each of its dancers gets exactly one mark in each of its formations, and no two dancers or formations share a number.

The proofs about a sheet start from its rows, once their cells have been read as numbers. They take it that memory doesn't run out, and that the output can be written.

**Checked on every run.** Nothing is proved of the search, so `encode` decodes the search's code and checks it before using it. It's proved that this is enough: for the very text that's printed, with or without `--blocks`, the rows that `decode` gives have
- each of the sheet's dancers once in each of its formations, under the same numbers, and nobody else
- every mark within the tolerance of the one in the sheet's row
- no two dancers closer than the spacing, unless the sheet had them so
- no pair that the sheet had under the spacing more than 0.01 m closer than it had them

These are measured from the sheet's own marks, to nine decimal places. But a code has only whole millimetres. So a tolerance of 0 gives the nearest one, and two dancers who each get their nearest one aren't held to the spacing, which can cost them up to 1.42 mm.

`encode` also tries a code of up to 160 characters with each character left out, and with each added at each place. It's proved that `decode` refuses every such slip in the text that's printed, unless `encode` goes on to say that the search gave up.

**Only tested**
- That the command line, and the CSV's columns and cells, are read correctly. Every coordinate in whole millimetres is tried, and so are generated sheets that are untidy or more precise, through the command itself.
- That a search which panics or runs too long is stopped, so that the longer code can be printed.
- That other damage is refused, such as a lost start or middle, or a character that's left out of a longer code or added to it. About once in a million times such damage passes the checksum, and it may then give wrong marks.
- That a code which lets a slip through has another wording that doesn't. There are three to try, and no sheet is known for which they all fail.
- That a code keeps its meaning from one release to the next. test/old_codes.py holds the built program to a frozen model of the format, on 812 codes that take every grid, unit of angle and style. It has been run on only one kind of machine.
- All that `explain` prints.
- That figures are found, and codes are short. The choice is greedy, so a shorter code may exist.

slow/give_up.py takes several minutes, so it's run by hand.

## The source
| In src/ | |
|-|-|
| main, sheet, explain | the command line, the CSV and the report |
| show, coder | the rules, and the calls `propose`, `encode` and `decode`. Start here |
| format, roster, series, bits, typing | the code's format, from groups down to characters |
| slips | trying a code with each character left out or added |
| plan, geometry | how groups expand into marks, in whole numbers |
| layout, curve_search, copy_search | finding patterns |
| curve_fit, copy_fit, vector, offers | rounding a pattern into a group that keeps the rules |
| draft, chooser, arranger | choosing among the groups |
| promises | what's proved for a dancer, in terms of rows and typed text |
| grammar, spelling, lemmas/ | the format as the proofs read and write it, and their lemmas |
