# Notes

## Rules that must always hold
1. I have exactly one mark in every formation, and it's under my own number.
2. My mark is within the tolerance of where the choreographer put me. If I'm named with `--exact`, or the tolerance is 0, it's the sheet's own mark to the nearest millimetre.
3. I'm never closer to someone than the required spacing, unless the choreographer put us that close in the same formation, or we each have the nearest millimetre to our own mark.
4. If the choreographer put me closer to someone than the spacing, the code brings us at most 0.01 m closer still.
5. After any number of revisions, my marks keep rules 1 to 4 for the latest sheet, with that run's tolerance, spacing and named dancers.
6. I'm told of a mistake in my typing, and not sent to a wrong mark. That covers a wrong character or a lost end in any code or revision. It also covers a character that's left out or added, in any revision or in a code of up to 15,000 characters that the search found.
7. Every valid sheet gets a code, and can be sent as a revision of any good code, however crowded or irregular its formations are.
8. A code or a revision means the same marks on every machine, and in every later release.
9. A revision moves me only if my old mark would break a rule, and `--changes` shows me every change that it made.
10. If my revision drops a dancer or a formation, `encode` tells me which.
11. `explain` never says that a mark is copied from one that didn't exist.

## Other rules
### Sheets and options
- The sheet's columns may be in any order and any case. Other columns, even with the same heading, and empty rows are ignored. A sheet is refused if it has one of the four columns twice, or a row with more or fewer cells than the header.
- A sheet has to be UTF-8, with commas between its cells, and any quote in a cell has to be escaped. That goes for the ignored columns too.
- Formations are danced in the order of their numbers, whatever the order of the sheet's rows. Numbers run from 0 to 999,999,999, and may have gaps.
- A sheet that's finer than a millimetre isn't refused. A coordinate that's exactly halfway between two millimetres has the even one as its nearest.
- `--tolerance` and `--spacing` take at most three decimal places, from 0 to 1,000 m.
- `--exact` may be given more than once, and then names everyone in any of its lists. Its numbers are plain digits, and may have leading zeros. One with a sign or a space, or above 999,999,999, is a bad command line.

### Tolerance and spacing
- The spec's "weren't before" means the sheet's marks for the same formation, and not the formation before it. Stragglers keep rules 3 and 4 too, though the spec asks for spacing only of groups.
- A mark exactly at the tolerance is within it, a pair exactly at the spacing has it, and a closer pair may lose exactly 0.01 m. It may also move apart.
- If any of a sheet's marks is finer than a millimetre, a whole code plays safe throughout: it uses 1 mm less of the tolerance, also keeps the spacing for pairs that are up to 2 mm short of it, and brings the other close pairs at most 8 mm closer than their nearest millimetres. Whether a sent mark has to move is judged with none of that playing safe.

### The search
- A rejected group is tried again more precisely, and then without the dancers who were at fault.
- If a code would break rule 6, `encode` words the same groups another way, with the usual report. The marks are the same, and the code is usually a character longer at most. That can take a code into one more text message, or past the 15,000.
- The search gives up if it fails, if a code has no wording that keeps rule 6, or if it runs out of time. It gets 60 s of processor time, and 20 ms more for each of the sheet's marks, which is 92 s for 200 dancers in 8 formations. The code or the revision then lists every mark, and `encode` says so on standard error and still exits with 0. Such a code has everyone's nearest millimetre, and takes about 9,400 characters for that show.

### Revisions
- Dancers and formations are matched from one sheet to the next by their numbers. So one that's renumbered is dropped and added, and `encode` reports its old number as dropped.
- A dancer who has to move is given a mark that lets the neighbors stay, if the search finds one, but a named dancer never steps aside. A neighbor who's pushed slides straight away from the push, when that moves fewer dancers in all, even if the revision is longer for it.

### Decoding and explaining
- A part is "mistyped or incomplete" if it has a character that no code has, or describes no show.
- Without `--changes`, `--dancer` refuses a dancer who isn't in the show as the last revision leaves it.
- In `explain`, a copy is mirrored (x becomes -x), turned, scaled and moved in that order, about the origin. Angles run from +x towards +y.
- For rule 11, a mark exists if it's in the show just before the revision. So a dancer or a formation that was dropped and comes back is new.
