# Notes

## Rules that always hold
Where SPEC.md says that the check character passes, both checks have to. The table doesn't know which label a vote came from, so a "complete label" is any choice of 15 characters that have enough votes and pass both checks. A position is "settled" if a character has enough votes and leads by 4 to 1 every rival that has enough. A label "fits" if its own character has enough votes at every position where any character has. It's "close" if it has all the settled characters, or all but one, whatever it has where a position is empty or disputed. The rules for rows, votes, outcomes, reports and matches apply to the runs as joined across specks.
1. Nothing that was seen before a gap has any effect on the parcel after it.
2. A label is reported only if all 15 positions have enough agreeing votes and both checks pass.
3. A parcel with two different complete labels is reported as a conflict, however much more often one was seen, and no other parcel is.
4. A label whose pieces were all seen often enough, with nothing against them, is reported.
5. A sweep gives the same votes in either direction and at any scale, and votes once for each character that it crosses. (The speck width scales with the runs, and no joined run may become too wide.) Every vote is for a character that the runs showed at that position, with no break between it and its guard.
6. No stream can crash the decoder, make it allocate, or make one run take more than a fixed amount of work. The end of a parcel has a fixed bound too.
7. Two different labels differ in at least three of their 15 characters, so one or two misread characters never give a wrong label.
8. A matched label is on the list, has every settled character, and is the only listed label that fits and the only one that's close, at every limit on unsettled positions.
9. With at most two positions unsettled and no wrong character settled, a parcel is never matched with another label than its own, even if its own isn't listed.
10. A report depends only on its own parcel, and taking or matching it has no effect on the next.
11. A match isn't a read. A report's outcome is the one that `end_parcel` would have given, and no list changes it.
12. A report owns no heap. Matching can't crash or allocate, and does a fixed amount of work for each listed label.
13. At a speck width of 0, nothing is a speck, and every run is taken as it's given.
14. If specks only split runs into parts that are wider than the speck width, the parcel gets the same report as it would without them.
15. It makes no difference how a sweep's runs are divided among calls.
16. If a parcel's own label is listed, and at most one settled character is wrong, no answer names another label.

## Other rules
- A run from 1 up to the speck width is a speck. Two runs of one shade with only specks between them are one run, which includes all of those specks. The speck width lasts as long as the decoder.
- At the edge between a bar and a space, light specks are part of the bar, and dark ones are part of the space. At a speck width of 4, a bar of 30, a space of 3, a bar of 2 and a space of 25 count as a bar of 33 and a space of 27.
- Between a run and a glitch or either end of a sweep, the specks of the other shade are part of that run, and the rest are dropped. So are specks with no run on either side.
- A repeated shade or a width of 0 is taken as a glitch, even if it's a speck's shade that's repeated. No fragment is read across it, and nothing is joined across it or across the end of a sweep.
- A joined run that's wider than 4,294,967,295 is a glitch too, all of it, however much more is joined to it.
- Characters vote only if an unbroken row of them reaches a guard, so those between two damaged spots don't.
- A row doesn't vote at all if it shows a guard too soon, too late or out of order, as a fold can make it. That's judged by the half that it's in, which is 7 characters on the left and 8 on the right.
- A row ends where a symbol is over a quarter wider than its neighbor.
- A row's last character has to fit within a third of a module, where the others get half of one. So does its guard, if the row has only one or two characters.
- Two copies of the same label aren't a conflict, and their votes add up.
- The checks only accept or reject the leading characters. They never repair one, fill in a missing one, or choose among rivals.
- A partly seen second label is a conflict if its characters help to make a second complete label. Otherwise they're rivals like any others, and the 4 to 1 rule decides.
- Both checks count as positions, for the weakest count and for the limit on unsettled positions.
