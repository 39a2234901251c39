# Torn Barcode Stitcher
This Stet package reads the barcode on a parcel as it passes a laser scanner on a conveyor belt. It works even when the label is so tilted, creased or covered that the beam never crosses all of it at once. You give it the widths of the bars and spaces that the scanner sees, and for each parcel it gives you one label, or the reason why it can't. A parcel that can't be read can often be matched with a list of the labels that you expect.

The barcode is this package's own, and a label holds 13 characters, such as PKG-0042-ZQ7X. A decoder takes about 2 KB, and uses no heap. It has never been tried on a real scanner.

## How it works
- A *run* is one dark bar or one light space, as the scanner measured it. It has a shade and a width, in any unit.
- A *sweep* is one pass of the beam over the parcel, in either direction, and gives a series of runs. A parcel gets many sweeps, and then there's a *gap* before the next parcel.
- A *module* is the width of a label's narrowest bar as it's drawn. Every bar and space is drawn as a whole number of modules.
- A *guard* is a special pattern of bars at the start, the middle or the end of a label. It shows where the characters beside it belong.
- A label has 15 *positions*. The first 13 hold its text, and the last two hold *checks*, which are characters that are worked out from the text.

Each time that a sweep crosses a guard and an unbroken row of characters beside it, each of those characters gets a *vote* at its position. Different characters at one position are *rivals*. At the gap, the votes from all of the parcel's sweeps decide its outcome.

## Reading a label
Create a project, and add this package to it.

```sh
stet new sorter tool empty
cd sorter
stet add PATH/TO/THIS/FOLDER local/stitcher
```

Save this program there as example.stet, and run it with `stet run example.stet`. No sweep in it crosses the whole label, but it prints `read PKG-0042-ZQ7X`.

```stet
import local/stitcher { Decoder, Label }

fn main() {
  // A real program gets these widths from its scanner, in any unit.
  runs = stitcher.draw(Label.parse("PKG-0042-ZQ7X")).map(modules => modules * 25)

  var decoder = Decoder.new(min_votes: 2)
  for _ in 0..2 {
    decoder.push_all(:dark, runs[..61])  // This sweep slips off the label past its middle.
    decoder.end_sweep()
    decoder.push_all(:dark, runs[60..].reversed())  // This one comes back over the rest.
    decoder.end_sweep()
  }

  match decoder.end_parcel() {
    :label(label) => Console.print("read {label}")  // read PKG-0042-ZQ7X
    reason => Console.print("send it to a person: {reason}")
  }
}
```

| Call | What it does |
|-|-|
| `Decoder.new(min_votes, speck_width)` | It makes a decoder for one scanner. Both settings are optional (see Setting it up). |
| `push(shade, width)` | It takes one run, which is `:light` or `:dark`, with a u32 width. |
| `push_all(first, widths)` | It takes several runs, whose shades alternate from `first`. |
| `end_sweep()` | It keeps the next sweep's runs from being taken to continue this one. |
| `end_parcel()` | It signals the gap, returns the outcome, and forgets the parcel. |
| `end_parcel_with_report()` | It does the same, but returns a report of what was seen (see Reports and matching). |
| `Label.parse(text)` | It makes a label from 13 characters, each of which is 0-9, A-Z or `-`. |
| `draw(label)` | It returns the widths of a label's bars and spaces in modules, bar first. |

A parcel has one of these outcomes. If several reasons apply, it gets the first of them.

| Outcome | Meaning |
|-|-|
| `:label(label)` | The label was read, and `"{label}"` is its 13 characters. |
| `:no_barcode` | No character was read beside a guard. |
| `:incomplete(missing)` | Of the 15 positions, those that are true in `missing` lack enough agreeing votes. |
| `:conflict` | Two different labels each have enough votes everywhere, and pass both checks. |
| `:disputed` | At some position, two characters have enough votes and neither leads by 4 to 1. |
| `:bad_check` | Every position has a clear leader, but either check fails. |

## Setting it up
This section has all of the advice. The rates behind it are under Limits.

**Put part of the serial number in each half of the label.** The left half is the first 7 characters, so PKG-####-ZQ7X is a good layout, and 1Z999AN10#### is a poor one. If labels share their left half, a scrap of an old label can complete a torn new one, and the parcel is read as the old one.

**Print both checks,** as `draw` does. A label with no second check can be misread, so keep such labels off the belt.

**Leave `min_votes` at 2, unless the belt is slow.** It's how many times each character has to be read, from 1 to 65,535. If a parcel gets thousands of sweeps, stray votes can add up to a false conflict, and a higher value prevents that. In simulations, 2 suited 1,000 sweeps, 5 suited 5,000, and 20 suited 20,000. But a high value loses parcels at normal speed, where 20 read none of the tilted labels.

**If there's dust, set `speck_width` to about a quarter of a module.** A run that's no wider than that is taken for a speck, and is read through (see Dust). It's a u32 in the same unit as the runs, so at 20 units to a module, write `Decoder.new(speck_width: 5)`. At the default of 0, nothing is a speck. A quarter of a module suits good print. Always keep it below the narrowest bar or space as scanned, on the smallest label, and after fading or spreading ink. The decoder can't check this, and a value that's too large loses labels and can hide conflicts.

**Leave `max_unsettled` at 2, unless your list has every parcel.** It's how many positions may be missing or disputed in a parcel that's matched with a list, from 0 to 7, and you pass it to `match_with`. Above 2, a parcel that isn't listed can be matched with a near serial number, even though nothing was misread.

**Hold back sweeps while the belt stands still.** Give the decoder no runs until the belt moves again. A stopped belt repeats one sweep, along with any stray vote in it, and raising `min_votes` doesn't help.

## Dust
A grain of dust in a space, or a pinhole in a bar, turns one run into three. A decoder with a speck width joins them up again, and keeps that setting from parcel to parcel.

A run of either shade, from 1 up to the speck width, is a *speck*. Two runs of one shade with only specks between them are one run, which includes those specks. So at a speck width of 4, a bar of 28, a space of 3 and a bar of 29 count as one bar of 60. All the other rules apply to the runs as joined.
- Where specks aren't between two runs of one shade, the light ones are part of the bar beside them, and the dark ones are part of the space. So a bar of 30, a space of 3, a bar of 2 and a space of 25 count as a bar of 33 and a space of 27. If there's no such run, as at the end of a sweep, they're dropped.
- A width of 0 or a repeated shade is a *glitch*, at any speck width. Nothing is joined or read across one, or across the end of a sweep.
- A joined run that's wider than 4,294,967,295 is a glitch too, along with whatever else is joined to it.

## Reports and matching
A report says what was seen on a parcel, even if it wasn't read. It's a value of under 200 bytes with no heap, which you can keep while later parcels pass, and match with a list any number of times. This program matches a scratched label, and runs in the same way as the first.

```stet
import local/stitcher { Decoder, Label }

fn main() {
  manifest = [Label.parse("1Z999AN101234"), Label.parse("PKG-0042-ZQ7X")]
  runs = stitcher.draw(manifest[1])

  var decoder = Decoder.new()
  for _ in 0..2 {
    decoder.push_all(:dark, runs[..24])  // A scratch has taken the fourth character.
    decoder.end_sweep()
    decoder.push_all(:dark, runs[30..])
    decoder.end_sweep()
  }

  report = decoder.end_parcel_with_report()
  Console.print(report.reading())  // PKG?0042-ZQ7X6D
  match report.match_with(manifest) {
    :expected(label) | :matched(label) => Console.print("sort {label}")  // sort PKG-0042-ZQ7X
    answer => Console.print("send it to a person: {answer}, {report.reading()}")
  }
}
```

A position is *settled* if a character has enough votes and leads by 4 to 1 every rival that has enough. A label *fits* if its own character has enough votes at every position where any character has. It's *close* if it has all the settled characters, or all but one. "Enough" is the `min_votes` of the decoder that made the report.

| Of a report | What it gives |
|-|-|
| `outcome` | This is what `end_parcel` would have returned. A match never changes it. |
| `reading()` | It shows all 15 positions, with both checks. Each shows its settled character, or `?` if none has enough votes, or `*` if it's disputed. |
| `weakest_count` | This is the fewest votes that any settled character has, or 0 if none is settled. It can show a printer fading before reads fail, but gives little warning with a speck width (see Limits). |
| `match_with(listed, max_unsettled)` | It returns the first answer below that applies. The labels may be in any order, and repeats count as one. `max_unsettled` is 2 by default. |

| Answer | Meaning |
|-|-|
| `:expected(label)`, `:unexpected(label)` | The outcome is this label, which is on the list, or isn't. |
| `:conflict` | That's the outcome, whatever the list holds. |
| `:too_little` | More than `max_unsettled` positions are unsettled. |
| `:ambiguous` | Two different listed labels fit, however much more often one was seen. Or one fits and has every settled character, but a different listed label is close. |
| `:matched(label)` | One listed label fits, and it has every settled character. |
| `:unmatched` | None of those applies. A label is never matched just for being close. |

An answer prints as its words and any label, as in `too little` or `matched PKG-0042-ZQ7X`. A list of 100,000 takes about 1 ms.

## Limits
The rates are from simulations. bench/rates.stet and bench/matching.stet repeat them, apart from those that are said to be from a separate trial. tests/limits.tests has examples.

### Wrong labels
**A reported label can be wrong.** The checks catch any one or two wrong characters, but three or more pass about 1 time in 1,369, and more votes don't help. Of ten million labels with a random fold, 8 were misread.

**A scrap of an old label can complete a torn new one.** The left half is the first 7 characters, and both checks are in the right. If labels share their left half, the runs are just those of the label that the right half came from, and no decoder could tell. These rates are for a million pairs of halves each.

| The labels | What was reported |
|-|-|
| 1Z999AN10#### | The right half's label, every time |
| PKG-####-ZQ7X | A label that's on neither half, about 1 time in 750, and one half's label about 1 time in 850 |
| Random texts | A label that's on neither half, about 1 time in 1,369 |

**A label with no second check can be misread.** If its right half is seen in pieces, they land out of place, and count as wrong characters, which can pass both checks. Seen in two pieces, 74 of 100,000 were read wrongly, as PKG-7253-JWSH is read as PKG-7253-JWWS.

### Missed conflicts
**Part of a second label isn't always a conflict.** With random texts, one whole label and half of another are a conflict about 1 time in 10. That depends on the labels: in a separate trial, it was about 1 time in 2 for 1Z999AN10####, and 1 in 500 for PKG-####-ZQ7X. Otherwise the whole one is reported if it leads by 4 to 1 wherever they differ, and the parcel is `:disputed` if it doesn't.

**A speck width that's too large can hide a smaller second label, and so a conflict.** One label at 20 units to a module and another at 5 are a conflict at a speck width of 0 or 4. At 5, the smaller label's narrowest runs are taken for specks, and the larger label is reported.

### Wrong matches
**A match can be wrong if two settled characters are, or one on a parcel that isn't listed.** Two unsettled positions use up both checks, so a match has less to check it than a read. For example, a fold can make 1Z999AN106041 read `1Z999AN10604?DL`, which is matched with 1Z999AN106047. And a scratch can hide a conflict: a second label that's outvoted by 4 to 1 only stops a match if it's listed too.

These rates are at the defaults, for parcels on a list of 10,000 consecutive serial numbers. A million had a fold of up to 36 modules, and 20,000 had each other fault. Most that are ambiguous would have been matched rightly but for a close label, and go to a person.

| The list | PKG-####-ZQ7X | 1Z999AN10#### |
|-|-|-|
| A fold: matched with another label | 0 in a million | 8 in a million |
| A fold: read, or matched with its own | 41.2% | 43.8% |
| A fold: ambiguous | 10.3% | 9.9% |
| A scratch 4 modules wide: ambiguous | 5.3% | 8.9% |
| A tilt of 33 degrees: ambiguous | 0 | 46.4% |

**With three or more positions unsettled, a parcel that's missing from the list can be matched with a near serial number,** though no character is wrong. The votes can't settle that. For example, PKG-0042-ZQ7X and PKG-0114-ZQ7X both fit `PKG-0???-ZQ7X6D`. On a full list, some other serial is close and stops the match, but a short list may have none.

These rates are for PKG-0000-ZQ7X to PKG-9999-ZQ7X, on one list, and dealt at random into lists of 100. Each parcel lost each stretch of adjacent positions in turn, with `max_unsettled` high enough to allow it, and was matched with and without its own label on the list.

| Positions unsettled | 1 | 2 | 3 | 4 | 5 | 6 | 7 |
|-|-|-|-|-|-|-|-|
| Listed among 10,000, and matched with its own | 100% | 71.4% | 61.5% | 50.0% | 36.4% | 20.0% | 0 |
| The same, among 100 | 100% | 96.4% | 89.7% | 80.5% | 69.7% | 56.7% | 40.0% |
| Not listed among 10,000, and matched with another | 0 | 0 | 0 | 0 | 0 | 0 | 0 |
| The same, among 100 | 0 | 0 | 0.1% | 0.1% | 0.1% | 0.2% | 0.2% |

The worst stretches take three of the serial's four digits, and make the last row 0.7%. With the serial at the end of the text, the first row falls from 64.5% at two positions to 44.4% at seven, and the last two are much the same.

### Good labels that are refused
**A stopped belt can get a good label refused.** It repeats one sweep, and any stray vote in it soon outvotes the label, whatever `min_votes` is. With one sweep repeated 200 times, 162 of 10,000 good, tilted labels were refused, at a `min_votes` of 2 and 5 alike. With no stop, all were read.

**On a slow belt, a higher `min_votes` prevents false conflicts, but it loses parcels at normal speed.** At 20, none of those 10,000 labels was read, even with no stop. Other print beside a label casts a stray vote now and then, and strays can add up to a second complete label, which is a conflict however seldom it was seen. This is how often one good label on a slow belt was a conflict:

| Sweeps | `min_votes` 2 | 5 | 20 |
|-|-|-|-|
| 1,000 | 0 of 4,000 | 0 of 4,000 | 0 of 4,000 |
| 5,000 | 516 of 1,000 | 1 of 1,000 | 0 of 1,000 |
| 20,000 | 300 of 300 | 76 of 300 | 0 of 300 |

**A scratch can make the middle guard read backward.** The characters beside it then vote in the wrong places, so one good label can be refused as a conflict, or as disputed, and more votes don't help. In a separate trial, one such scratch made 64 of the 10,000 PKG-####-ZQ7X labels a conflict, and 1,816 disputed.

**Dusty labels are lost if the speck width is too small or too large.** This is how many of 10,000 tilted, creased and partly covered labels were read, with a speck of up to a fifth of a module in every 25 modules. None was misread.

| Speck width, in modules | 0 | 1/4 | 1/2 | 3/4 |
|-|-|-|-|-|
| Read | 2,195 | 10,000 | 9,770 | 3,455 |

**A speck width loses faded labels with little warning.** Fading narrows the bars, and spreading ink narrows the spaces, until they're taken for specks. The weakest count hardly falls until just before that. This is how many of 2,000 straight labels were read, each in 20 sweeps, with their average weakest count in parentheses.

| Error in each bar, in modules | 0.5 too thin | 0.6 too thin | 0.7 too thin | 0.9 too thin | 0.7 too wide |
|-|-|-|-|-|-|
| At a speck width of a quarter of a module | 2,000 (19.7) | 2,000 (15.8) | 388 (2.2) | 0 (0.0) | 70 (2.1) |
| With no speck width | 2,000 (20.0) | 2,000 (20.0) | 2,000 (20.0) | 2,000 (11.5) | 2,000 (20.0) |

**A count stops at 65,535.** Once the leader's has stopped, a rival with 16,384 votes disputes it, whatever the real lead.

## The demo
`stet build demo/main.stet -o tmp/demo && tmp/demo` sends parcels past a simulated scanner.

    straight                  PKG-0042-ZQ7X
    tilted 25 degrees         PKG-0042-ZQ7X
    tilted, creased, smudged  1Z999AA101234
    tilted, corner covered    PKG-0042-ZQ7X
    left half torn off        incomplete ???????........
    right half torn off       incomplete .......????????
    old label left on         conflict
    no label                  no barcode
    scratched                 incomplete ...?...........
      its reading             PKG?0042-ZQ7X6D
      its weakest count       14
      among 10,000 labels     matched PKG-0042-ZQ7X
    dusty                     incomplete ..?.........??.
      at a speck width of 5   PKG-0042-ZQ7X

`stet build bench/main.stet -o tmp/bench && tmp/bench` times 400 million runs. They take 3 to 6 ns each on one core, and about 3 ns more with a speck width. `end_parcel` takes about 1 µs, or 35 µs with two labels, and under 1 ms with votes for everything.

## The barcode
    start | 7 characters | middle | 6 characters, check, second check | end | closing bar

Characters are 0-9, A-Z and `-`, which are worth 0 to 36 in that order. The first check is the text's ISO 7064 MOD 37-2, with `-` for its `*`. The second makes the values of all 15 characters add up to a multiple of 37.

Each character or guard is three bars and three spaces in 12 modules (symbols.stet has the patterns). It's recognized by the widths of bar-and-space pairs as shares of its own width, so neither scale nor spreading ink matters, while every bar and space is wider than the speck width. Only guards have a bar wider than 3 modules, and none reads the same backward, so a guard tells both the position and the direction of the characters beside it. No blank margin is needed.

## What's proved
In short, it's proved that nothing is combined across a gap that you signal, that a reported label has enough votes and passes both checks, that two such labels are a conflict, and that no stream can crash the decoder. `stet prove` checks the full list below.

The claims hold for any calls to a decoder, with any runs and any speck width. Runs are *joined* across specks as joining.stet defines, and characters are *read* from the joined runs as decoding.stet defines. Each time that one is read, it gets a vote in the parcel's *table*.

The proofs are about what the runs show, which may not be what's printed on the parcel. A fold, a scratch or other print can look like a character or a guard (see Limits).

**Joining**
- Nothing is joined across a *break*, which is the end of a sweep, a width of 0 or a repeated shade.
- The joined runs depend only on the speck width and on the runs and breaks that were given, by `push` and `push_all` alike. So it makes no difference how runs are divided among calls.
- If there are no specks, as at a speck width of 0, every run is taken just as it's given.
- If specks only split runs into parts that are wider than the speck width, the joined runs are what they would be without the specks. So are the votes, the outcome and the report.
- No joined run is a speck, and together they're no wider than what was given.

**From joined runs to votes**
- After a gap, the decoder is identical to a new one with the same settings, so nothing is combined across it.
- Six runs match a symbol, which is a character or a guard, exactly when none is 0 and the first four pairs of neighbors are as wide as in its pattern, to the nearest module. That alone isn't enough for a vote.
- A parcel's outcome comes from a table with exactly one vote for each time that a character was read at a position, up to 65,535. The same six runs, read the same way round, never vote twice.
- Each vote stands for six runs that match the character, and a guard as far from them as it's drawn, with no break between. So each character of a reported label was shown at its position at least `min_votes` times.
- A parcel's runs give the same votes in reverse order, wherever its specks fall.
- They give the same votes if every width and the speck width are multiplied by one whole number, so long as no joined run is then too wide.

**From votes to an outcome**
- A label is reported only if each of its characters has enough votes and leads by 4 to 1 any rival that has enough, and both checks pass. If that's all so and there's no conflict, it is reported.
- The outcome is a conflict exactly when two different labels that pass both checks each have enough votes everywhere.
- If just one such label has enough votes everywhere, no other is reported. It's sure to be reported if none of its characters has a rival with enough votes.
- The other reasons are given just as the table of outcomes says, and `:incomplete` names exactly the positions that lack votes.

**Misreads**
- Two different labels differ in at least three of their 15 characters.
- If wrong characters are read `min_votes` times at no more than two positions, the outcome is never another label, or a conflict. This doesn't cover a match, which two wrong characters can mislead, or one if the parcel isn't listed.

**Reports and matches**
- A report is made from the same table as `end_parcel`'s outcome, which has only that parcel's votes. Its outcome is the same, and the decoder is left identical to a new one. A report holds no link to the decoder, and matching only reads it.
- The reading and the weakest count are just as they're described above.
- `match_with` gives the first of its answers that applies, in the order shown above. So a matched label is on the list, has every settled character, and is the only listed label that fits or is close.
- If the parcel's own label is listed, and at most one settled character is wrong, no answer names another label, at any `max_unsettled`.
- With at most two positions unsettled and no wrong character settled, no answer names another label than the parcel's own, even if its own isn't listed. But a report can't tell you whether a settled character is wrong.
- With at most one position unsettled, a close label never stops a match.

**Work and safety**
- No stream makes the decoder panic, and every call to it ends. The compiler also checks that no such call allocates.
- `push` and `end_sweep` look up at most 36 symbols and cast at most 30 votes, and `push_all` at most that for each run. With a speck width, a call of `push` or `push_all` may do one more run's worth. `end_parcel` does at most 30 runs' worth, and at most 759,810 steps of the checks. So does `end_parcel_with_report`.
- `match_with` ends, never panics or allocates, and makes no more tests of whether a label fits than there are listed labels. It counts the settled characters that a label lacks at most once more than that.
- `Label.parse` accepts exactly the texts of 13 characters from the alphabet, keeps those characters, and never panics.

## What's only tested
The proofs don't cover the following. `stet test --scripts` runs the tests that do.
- **A printed label is read.** The proofs take the patterns and the alphabet as given, and say nothing of `draw`, of a label's text, or of which letter a reading shows for a character. Tests pin every pattern, and read drawn labels: every stretch of one in both directions, at random scales, and on simulated parcels.
- **joining.stet and decoding.stet say what this page and NOTES.md do,** beyond the rules above. That includes which run gets a speck at an edge, that a joined run that's too wide is a glitch, and which rows of characters are trusted to vote.
- **The decoder stands up to noise.** Tests cover the patterns' tolerance of misplaced edges, that no guard is seen across two symbols, and how rarely other print casts a vote, including barcodes in the style of Code 128. Print that happens to match is a vote like any other.
- **It reads through most specks near an edge.** One that leaves a part no wider than the speck width can move that edge, which counts as noise.
- **It's fast.** The claims count lookups, votes, steps of the checks and tests of a label, and wouldn't notice a loop that did none of those. So test/long_parcel.stet checks that a run takes at most 20 times as long in a parcel of over 7 million as in a short one, and so does a speck in a bar that has a million. test/long_list.stet checks that 100,000 labels are matched in 5 ms.
- **The messages are right.** Tests cover the reason that `Label.parse` gives for a bad text, and how an outcome or a match is printed.

The decoder's calls are also compared, with and without specks, with a plain reader that shares only the patterns with them, in case the claims share a mistake with the code. Reports and matches are compared with a plain version too.
