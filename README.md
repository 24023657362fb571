# dancecode

Compresses dancers' floor marks into a code that's short enough to send as a text message. It finds rows, arcs, rings, mirrors and moved, turned or scaled copies, chooses the descriptions that save the most bits, and lists the stragglers individually.

Build it with `stet build -o tmp/dancecode`.

    $ tmp/dancecode encode examples/finale.csv > tmp/code
    24 dancers in 4 formations: 90 characters, 1 text message
    $ cat tmp/code
    9ZKX0Y9VBW9S01CS1D82M3A7BT0QR6C482T89RHK7Y6CGNS3THG7WX8TA1MPKCVQCKESZG57FAR8E880F290D0YF3B

    $ tmp/dancecode decode --dancer 17 < tmp/code
    formation,dancer,x,y
    1,17,-3.5,3
    2,17,-3,-2
    3,17,-2.3,-2.1
    4,17,-0.942,-0.969

    $ tmp/dancecode explain < tmp/code
    formation 1
        34 bits  1-8: row from (-3.5, 0) to (3.5, 0)
        26 bits  9-24: copy of 1-16, moved by (0, 1.5)
    formation 2
        34 bits  1-15: arc of radius 5 about (0, 0), from 0° through 180°
        41 bits  16-23: copy of 1-8 in formation 1, scaled by 1.2, moved by (0, -2)
        22 bits  24: stragglers
    formation 3
       204 bits  1-12: stragglers
        20 bits  13-24: mirror of 1-12
    formation 4
        28 bits  1-24: copy of formation 3, turned 30°, moved by (0, 2)

## Using it
The sheet is a CSV file, or `-` for standard input, with the columns `formation`, `dancer`, `x` and `y`. It needs one row for each dancer in each formation. Formations and dancers are whole numbers, and x and y are metres from any origin.

| Command | Option | |
|-|-|-|
| `encode` | `--tolerance METRES` | how far a mark may move (0.1 by default) |
| | `--spacing METRES` | how close two dancers may be brought (0.5 by default) |
| | `--blocks` | print the code in blocks of five, to be read out or typed |
| `decode` | `--dancer NUMBER` | print only this dancer's marks |

`decode` and `explain` take the code as arguments or on standard input. Case, spaces and hyphens don't matter, O counts as 0, and I and L count as 1. The exit code is 1 for a bad sheet, code or dancer's number, and 2 for a bad command line or a failure to read or write.

## How short, and how quick
These are for 200 dancers in 8 formations (test/full_size.py). Each takes about 0.2 s or less to encode on four cores, and a few milliseconds to decode.

| The show | Characters | Text messages |
|-|-:|-:|
| Blocks, rings, chevrons and a pinwheel, numbered along their figures | 153 | 1 |
| The same, with every mark up to 6 cm out each way | 154 | 1 |
| The same, with the numbers shuffled afresh in each formation | 2,669 | 18 |
| No pattern at all | 5,170 | 34 |

So number the dancers along their figures: saying who stands where costs far more than the figures do.

## What's proved, checked and tested
**Proved**
- No text can crash the reading of a code and its expansion into marks. Either it's refused, or each of its dancers gets exactly one mark in each of its formations. Printing them is only tested.
- Replacing any one of a code's symbols with another makes it fail its checksum, however long it is. Turning characters into symbols, and refusing a code that fails, are only tested.

**Checked on every run.** `encode` decodes its own code, and stops without printing it unless:
- it has the same dancers and formations as the sheet, under the same numbers
- every mark is within the tolerance of the intended one
- no two dancers are closer than the spacing, unless their intended marks were

It's proved that the check tests exactly that, and that the encoder returns no code that hasn't passed it.

**Only tested**
- That the sheet is read correctly, and that every valid sheet gets a code.
- That a code is refused if it's cut short or has two neighboring characters swapped. Other damage gets past the checksum about once in a million times.
- That a code keeps its meaning from one release to the next.
- That figures are found, and codes are short. The choice is greedy, so a shorter code may exist.

## The source
| In src/ | |
|-|-|
| main, sheet, explain | the command line, the CSV and the report |
| show, coder | the rules, and the two calls `encode` and `decode`. Start here |
| format, roster, series, bits, typing | the code's format, from groups down to characters |
| plan, geometry | how groups expand into marks, in whole numbers |
| layout, curve_search, copy_search | finding patterns |
| curve_fit, copy_fit, vector, offers | rounding a pattern into a group that keeps the rules |
| draft, chooser, arranger | choosing among the groups |
