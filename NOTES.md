# Notes

## Open questions
SPEC.md is a brief, so these were decided here. The rates are from simulations, and tests/limits.tests has an example for each of the first four.
- **Is one check character enough for a creased label?** A fold can change two neighboring characters in the same way for every sweep, so no number of votes helps, and the check can miss two errors. About 1 in 10,000 labels with a random fold is reported as another label, and a few in a million with a scratch. The same fold then does the same to every label that has those characters there. The alternative is a second check character, which changes the printed barcode.
- **What if two different labels are each partly seen?** Where the pieces cover every position between them, they're joined, and 1 join in 37 passes the check and is reported, though it's on neither label. That's so even where they overlap and disagree, if one leads by 4 to 1. With two labels torn at random, it's about 1 parcel in 400. A second check character would help here too. Dropping the 4 to 1 rule would stop only an eighth of these, and would turn away half of the good parcels that get a thousand sweeps.
- **Can a parcel crawl or stop under the scanner?** Stray votes add up, and any that reach `min_votes` can make a second "complete label". With the default, one good label is a conflict 1 time in 100 after a thousand sweeps, and usually after five thousand. The alternative is to ignore a rival with a tiny share of the votes, which would miss a real second label that's seldom seen.
- **Should counts go past 65,535?** Once the leader's has stopped, a rival with 16,384 votes disputes it, whatever the real lead. That never gives a wrong label. Wider counts would take another 1 KB.
- **How many votes are "enough"?** The caller chooses, and the default is 2.
- **What if a second label is only partly seen?** The table counts votes by position, and doesn't know which label a vote came from. So a "complete label" is any choice of characters with enough votes that passes the check. One whole label and a well-seen half of another make two such choices 19 times in 20, and are reported as a conflict. That's the safe side: the parcel goes to a person.

## Rules that always hold
1. Nothing that was seen before a gap has any effect on the parcel after it.
2. A label is reported only if every position has enough agreeing votes and the check character passes.
3. A parcel with two different complete labels, in the sense above, is reported as a conflict, however much more often one was seen, and no other parcel is.
4. A label whose pieces were all seen often enough, with nothing against them, is reported.
5. A sweep gives the same votes in either direction and at any scale, and votes once for each character that it crosses. Every vote is for a character that the runs showed at that position, with no break between it and its guard.
6. No stream can crash the decoder, make it allocate, or make one run take more than a fixed amount of work.

## Other rules
- A repeated shade or a width of 0 is taken as a glitch. No fragment is read across it.
- Characters vote only if an unbroken row of them reaches a guard, so those between two damaged spots don't.
- A row doesn't vote at all if it shows a guard too soon, too late or out of order, as a fold can make it.
- A row ends where a symbol is over a quarter wider than its neighbor.
- A row's last character has to fit within a third of a module, where the others get half of one. So does its guard, if the row has only one or two characters.
- Two copies of the same label aren't a conflict, and their votes add up.
- The check character only accepts or rejects the leading characters. It never chooses among rivals, or fills in a missing one.
- A count stops at 65,535 votes.
