# Notes

## Open questions
None.

## Rules that must always hold
1. I have exactly one mark in every formation, and it's under my own number.
2. My mark is within the tolerance of where the choreographer put me. With a tolerance of 0, it's the nearest millimetre.
3. I'm never closer to someone than the required spacing, unless the choreographer put us that close in the same formation, or we each have the nearest millimetre to our own mark.
4. If the choreographer put me closer to someone than the spacing, the code brings us at most 0.01 m closer still.
5. If I type a wrong character in a code or a revision, or it's cut short, I'm told so, and not sent to a wrong mark.
6. If I leave out or add a character in a revision, or in a code of up to 15,000 that the search found, I'm told so, and not sent to a wrong mark.
7. Every valid sheet gets a code, however crowded or irregular its formations are.
8. A code or a revision means the same marks on every machine, and in every later release.
9. A revision moves me only if my old mark would break a rule, and `--changes` shows me every change that it made.
10. After any number of revisions, my marks keep rules 1 to 4 for the latest sheet, at that run's tolerance and spacing.
11. Every valid sheet can be sent as a revision of any good code.
12. If I'm named with `--exact`, each of my marks is the sheet's own, to the nearest millimetre, whether it comes in a code or a revision.
13. If my revision drops a dancer or a formation, `encode` tells me which.
14. `explain` never says that a mark is copied from one that didn't exist.

## Other rules
- The tolerance and the spacing default to 0.1 m and 0.5 m. Both options take at most three decimal places, from 0 to 1000 m.
- Rules 2 to 4 are measured from the sheet's marks, which are read to nine decimal places. The spec's "weren't before" means those marks for the same formation, and not the formation before it.
- A code has nothing finer than a millimetre, and a finer sheet isn't refused. With one, a tolerance of 0 is missed by up to 0.71 mm, and a pair who both get their nearest millimetre may be up to 1.42 mm short of the spacing.
- If any of a sheet's marks is finer than a millimetre, a whole code plays safe throughout: it uses 1 mm less of the tolerance, also keeps the spacing for pairs that are up to 2 mm short of it, and brings the other close pairs at most 8 mm closer than their nearest millimetres.
- A mark exactly at the tolerance is within it, a pair exactly at the spacing has it, and a closer pair may lose exactly 0.01 m. It may also move apart.
- Stragglers keep rules 3 and 4 too, though the spec asks for spacing only of groups.
- A rejected group is tried again more precisely, and then without the dancers who were at fault.
- Formations are danced in the order of their numbers, whatever the order of the sheet's rows. Numbers run from 0 to 999,999,999, and may have gaps.
- The sheet's columns may be in any order and any case. Other columns, even with the same heading, and empty rows are ignored. A sheet is refused if it has one of the four columns twice, or a row with more or fewer cells than the header.
- A sheet has to be UTF-8, with commas between its cells, and any quote in a cell has to be escaped. That goes for the ignored columns too.
- A code holds at most 5,000 dancers and 1,000 formations, with x and y within 1,000 m of the origin. The spec gives no limits, but without them a few characters could fill the decoder's memory.
- Accuracy is never traded for length. A show that doesn't fit one text message gets a longer code, and the command says how many messages it takes.
- The search gets 60 s of processor time, and 20 ms more for each of the sheet's marks, which is 92 s for 200 dancers in 8 formations.
- For rule 6, the spaces of `--blocks` don't count towards the 15,000. A space or a hyphen isn't an added character: it's ignored, and the code gives the right marks.
- If a code would break rule 6, `encode` words the same groups another way, with the usual report. The marks are the same, and the code is usually a character longer at most. That can take a code into one more text message, or past the 15,000.
- If the search fails, runs out of time or has no wording that keeps rule 6, the code lists every mark exactly, and `encode` says so on standard error and still exits with 0. That's about 9,400 characters for 200 dancers in 8 formations.
- For rule 9, my old mark breaks a rule if it's out of tolerance, or if I'm named and it isn't exact, or if putting it back, alone, among the revised marks would break rule 3 or 4. That's judged from the sheet's marks to nine decimal places, with none of the encoder's playing safe.
- A dancer who has to move is given a mark that lets the neighbors stay, if the search finds one. If not, a neighbor who's pushed slides straight away from the push, when that moves fewer dancers in all, even if the revision is longer for it. Fewer moves may still be possible.
- A named dancer never steps aside. So a neighbor whose learned mark is too close to the exact one has to move, by rules 3 and 4.
- `--exact` may be given more than once, and then names everyone in any of its lists.
- A number for `--exact` is plain digits, and may have leading zeros. One with a sign or a space, or above 999,999,999, is a bad command line.
- A coordinate that's exactly halfway between two millimetres has the even one as its nearest.
- Dancers and formations are matched from one sheet to the next by their numbers. So one that's renumbered is dropped and added, and `encode` reports its old number as dropped.
- If the search for a revision fails or runs out of time, the revision lists every mark of the revised show, and `encode` says so and exits with 0. It still keeps rule 9.
- A refusal counts the parts from 1, so the first revision is part 2. A part is "mistyped or incomplete" if it has a character that no code has, or describes no show.
- Without `--changes`, `--dancer` refuses a dancer who isn't in the show as the last revision leaves it.
- In `explain`, a copy is mirrored (x becomes -x), turned, scaled and moved in that order, about the origin. Angles run from +x towards +y.
- For rule 14, a mark exists if it's in the show just before the revision. So a dancer or a formation that was dropped and comes back is new.
