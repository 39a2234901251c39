# Reviews
Each review says what held on its day. Since these two, a match is refused if another listed label is close, so their wrong matches from a fold or two specks are now `ambiguous`. README.md has today's rates and limits.

## 2027-01-07, after the ticket on dust
**No bug found.** Every answer that I saw follows the rules in NOTES.md. The gaps below can hurt a user all the same.

### What I tried
- 12,000 parcels against a model of my own in Python, with dust, glitches, two labels, runs too wide to join, and runs divided among calls at random. No outcome, reading, count or match differed.
- One speck of 1 or 5 at every place on three labels, edges included, at 20 units to a module and a speck width of 5. All 26,160 were read.
- Two labels in one sweep, either way round; swapped shades; bad texts; `min_votes` of 65,535; and README.md's examples from another project. All were right.
- One parcel of 4.5 billion runs was read in 30 s, by a program that used at most 14 MB. A full table and a list of 100,000 each took under 1 ms.
- Millions of folded, scratched and torn labels with consecutive serial numbers. Of 8 million with one scratch, none was misread or matched with another.

### For the owner to decide
These are worst first. A is PKG-0042-ZQ7X, and B is 1Z999AN101234. Runs are as drawn, each is swept twice, and the settings are the defaults, unless it says otherwise.

1. **A fold can match a parcel with another, even though its own label is listed.** PKG-4037-ZQ7X, with modules 68 up to 88 hidden, reads `PKG-3??7-ZQ7XNP`, and is `matched PKG-3317-ZQ7X`. It's the same with 50 sweeps and a `min_votes` of 50. With 10,000 serials listed, a million random folds gave 160 wrong matches, and 1 wrong read. README.md names this gap but gives no rate, and its table shows 0 wrong matches at this limit, since it only tries clean losses. At a `max_unsettled` of 1, the example is `too little`. Is the default of 2 worth that?
2. **A label with no second check can be read, and read wrongly.** Draw PKG-7253-JWSH in the old form, as 103 runs. Sweeps of its first 78 runs, and of all but its first 72, give PKG-7253-JWWS. Of 100,000 such labels in two pieces, 56 were misread and 397 were read rightly. That's within the 1 in 1,369, but README.md's heading says that such a label "isn't read". Are any still about?
3. **Halves of two serial numbers are joined nearly twice as often as README.md says.** The first 54 runs of PKG-1027-ZQ7X, and PKG-0302-ZQ7X without its first 48, give PKG-1022-ZQ7X, which is a third parcel's. For random pairs of PKG-####-ZQ7X that was 1,326 in a million, where README.md has 718 for random texts. You accepted 1 in 1,369. Is 1 in 750 all right too?
4. **A scratch can hide a second label.** Eight sweeps of A and two of B, each in two pieces that lack the fourth character, give `matched PKG-0042-ZQ7X` if only A is listed. README.md says so.
5. **A speck width that's too large can hide one too.** A at 20 units to a module and B at 5 are a conflict by default, but give A at a speck width of 5. Spreading ink also narrows spaces: with bars 3/4 of a module too wide, A is read by default, but is `no barcode` at the advised quarter of a module. Both break README.md's rule for the speck width, and nothing tells the caller.
6. **Raising `min_votes` doesn't help on a belt that has really stopped,** though README.md offers it as a cure. Its table is for a slow belt, with new print beside every sweep. A stopped one repeats the same stray. I repeated one sweep of a tilted label 1,000 times, and 86 of 5,000 good parcels were refused, at a `min_votes` of 2, 5 and 20 alike. And at 20, none of 2,000 battered labels was read at the demo's speed. Holding back sweeps avoids both. Should that be the only advice for a stop?
7. **One label with a scratch on its middle guard can be a conflict.** Draw PKG-1328-ZQ7X at 4 units to a module, with 11 and 1 in place of its 52nd and 53rd runs, which are 4 and 8. Every character is whole, but the guard now reads backward, and the outcome is `conflict`, even with 50 sweeps and a `min_votes` of 50. With that scratch, 64 of the 10,000 serials were a conflict and 1,816 were disputed. README.md gives only strays on a slow belt as a cause of false conflicts.

Three limits that your tickets have already accepted behave as README.md says: a near serial with three positions unsettled, part of a second label, and a count that has stopped.

## 2027-01-07, a second look
**No bug found.** I looked where the review above didn't. Its seven gaps stand, and here are four more.

### What I tried
- The demo, bench/rates.stet and bench/matching.stet print what README.md quotes. At a speck width of 0, `push` and `push_all` are within 0.3 ns a run of their time before the ticket on dust, or faster. The slowest stream that I found there, of nothing but guards, takes 8 ns a run.
- 90,000 parcels with a second code in the style of PDF417, QR, Code 39, ITF, EAN or Code 128. Six were disputed, all beside Code 128, and the rest were read.
- 810,000 labels that were battered, tilted by up to 36 degrees, noisy, or scanned at 1.5 to 4.5 units to a module. Two thirds had repetitive texts, such as 0000000000001 and 0101010101010. None was misread, matched with another or a conflict.
- Dust that's in the same place on every sweep, where the demo's moves. Of 2.7 million such labels at the advised speck width, none was misread or matched with another. Nor was any of 9 million with one scratch, and the serial at either end of the text.
- Two scratches, a fold on a tilted label, a label stuck over another, and fading print. See below.
- A gap after each run of a dusty label, sweeps that are never ended, and a decoder that's copied in the middle of a sweep. All were right. Another project can't build a label by hand, change a report's outcome, or write a setting that's out of range.

### For the owner to decide
These are worst first. Runs are as drawn, each is swept twice, the settings are the defaults, and the list is 1Z999AN100000 to 1Z999AN109999, unless it says otherwise.

1. **If labels start alike, a scrap of an old one always completes a torn new one.** The first 54 runs of 1Z999AN101234, and 1Z999AN105678 without its first 48, give `expected 1Z999AN105678`. All of 100,000 such pairs gave the second label, since the serial and both checks are in the right half. The runs are just those of one torn label, so no decoder could tell. But README.md gives only 1 in 1,369 for halves, and a reader would take that for their risk. Should it advise putting part of the serial in each half? For PKG-####-ZQ7X, 197 pairs in 100,000 gave another label than the first.
2. **Two specks or two thin scratches can match a parcel with another, even though its own label is listed.** Draw 1Z999AN101671 at 20 units to a module, with 21, 4, 35 in place of its 90th run, and 17, 2, 1 in place of its 102nd. It reads `1Z999AN101674??`, and is `matched 1Z999AN101674`, even with 50 sweeps and a `min_votes` of 50. So a speck can change a character, and not only lose it. That happened to 5 of 300,000 labels with two specks, and 40 of a million with two scratches close together. At a speck width of 5 the example is read rightly, and at a `max_unsettled` of 1 it's `too little`. Should README.md tell anyone who matches to set a speck width?
3. **A fold gives a wrong match about four times as often when the serial ends the text.** A million folds gave 635, against 168 for PKG-####-ZQ7X. For example, 1Z999AN105416 with modules 153 up to 174 hidden is `matched 1Z999AN105344`. This adds to the first question of the review above, on the default of 2.
4. **With a speck width, the weakest count gives little warning of a fading printer.** I thinned the bars of 2,000 straight labels on the demo's scanner, at the advised speck width. With bars half a module too thin, the count still averaged 19.7 of 20. At 0.6 it was 15.7, and 3 labels were lost. At 0.7, 85% were lost. With no speck width, it fell to 11.5 with none lost. README.md says that it shows fading before reads fail. Should it say how small a drop to act on?

README.md's "about 1 time in 10", for one whole label and half of another being a conflict, is for random texts. It was 1 in 2 for this list, and 1 in 500 for PKG-####-ZQ7X. In those trials, and with a label stuck over another, no parcel got a wrong label. A fold on a tilted label gave wrong matches about as often as on a straight one.
