# Notes

## Rules that always hold
README.md explains the terms. Where SPEC.md says that the check character passes, both checks have to. The table doesn't know which label a vote came from, so a "complete label" is any choice of 15 characters that have enough votes and pass both checks.
1. Nothing before a gap has any effect on the parcel after it, or on that parcel's report. That includes taking or matching an earlier report.
2. A label is reported only if all 15 positions have enough agreeing votes and both checks pass. One whose pieces were all seen often enough, with nothing against them, is reported.
3. A parcel with two different complete labels is reported as a conflict, however much more often one was seen, and no other parcel is.
4. Two different labels differ in at least three of their 15 characters, so one or two misread characters never give a wrong label.
5. A sweep votes once for each character that it crosses. Every vote is for a character that the runs showed at that position, with no break between it and its guard.
6. A sweep gives the same votes in either direction, at any scale, and however its runs are divided among calls. (The speck width scales with the runs, and no joined run may become too wide.)
7. If specks only split runs into parts that are wider than the speck width, the parcel gets the same report as it would without them.
8. A match isn't a read. A report's outcome is the one that `end_parcel` would have given, and no list changes it.
9. A matched label is on the list, has every settled character, and is the only listed label that fits and the only one that's close, at every limit on unsettled positions.
10. No answer names another label than the parcel's own if its own is listed and at most one settled character is wrong. Nor does one, listed or not, if at most two positions are unsettled and no settled character is wrong.
11. No stream or list can crash the decoder or a match, or make either allocate, and a report owns no heap. There's a fixed bound on the work for each run, for the end of a parcel, and for each listed label.

## Other rules
- A repeated shade is a glitch even if it's a speck's shade that's repeated.
- Characters vote only if an unbroken row of them reaches a guard, so those between two damaged spots don't.
- A row doesn't vote at all if it shows a guard too soon, too late or out of order, as a fold can make it. That's judged by the half that it's in, which is 7 characters on the left and 8 on the right.
- A row ends where a symbol is over a quarter wider than its neighbor.
- A row's last character has to fit within a third of a module, where the others get half of one. So does its guard, if the row has only one or two characters.
- Two copies of the same label aren't a conflict, and their votes add up.
- The checks only accept or reject the leading characters. They never repair one, fill in a missing one, or choose among rivals.
- A partly seen second label is a conflict if its characters help to make a second complete label.
