# Notes

## Open questions
SPEC.md is a brief, so these were decided here.
- **How many votes are "enough"?** The caller chooses, and the default is 2.
- **What if a second label is only partly seen?** The table counts votes by position, and doesn't know which label a vote came from. So a "complete label" is any choice of characters with enough votes that passes the check. One whole label and a well-seen piece of another usually make two such choices, and are reported as a conflict. That's the safe side: the parcel goes to a person.
- **What if two different labels are each partly seen, with no position in common?** Then only the check character can tell, and the join passes it 1 time in 37. One check character can't do better. A second one would, if parcels often carry two torn labels.

## Rules that always hold
1. Nothing that was seen before a gap has any effect on the parcel after it.
2. A label is reported only if every position has enough agreeing votes and the check character passes.
3. A parcel with two different complete labels is reported as a conflict, however much more often one was seen, and no other parcel is.
4. A label whose pieces were all seen often enough, with nothing against them, is reported.
5. A sweep gives the same votes in either direction and at any scale, and votes once for each character that it crosses. Every vote is for a character that the runs showed at that position, with no break between it and its guard.
6. No stream can crash the decoder, make it allocate, or make one run take more than a fixed amount of work.

## Other rules
- A repeated shade or a width of 0 is taken as a glitch. No fragment is read across it.
- Characters vote only if an unbroken row of them reaches a guard, so those between two damaged spots don't.
- A row doesn't vote at all if it shows a guard too soon, too late or out of order, as a fold can make it.
- A row ends where a symbol is over a quarter wider than its neighbor.
- A row's last character has to fit within a third of a module, where the others get half of one. So does its guard, if the row has only one or two characters.
- Two copies of the same label aren't a conflict, and their votes add up.
- The check character only accepts or rejects the leading characters. It never chooses among rivals, or fills in a missing one.
- A count stops at 65,535 votes.
