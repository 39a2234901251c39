# Torn Barcode Stitcher
A Stet package that reads a barcode from the light and dark runs of a laser's sweeps, even when the label is so tilted, creased or covered that no sweep crosses all of it. Each piece that touches a guard pattern votes in a small table, and at the gap after a parcel you get one label or the reason why not. It reads in either direction and at any scale, in about 2 KB and with no heap.

## Using it
Add it with `stet add PATH/TO/THIS/FOLDER local/stitcher`.

```stet
import local/stitcher { Decoder, Label }

fn main() {
  // A real program gets these widths from its scanner, in any unit.
  runs = stitcher.draw(Label.parse("PKG-0042-ZQ7X")).map(modules => modules * 25)

  var decoder = Decoder.new(min_votes: 2)
  for _ in 0..2 {
    decoder.push_all(:dark, runs[..61])  // This sweep slips off the label past its middle.
    decoder.end_sweep()
    decoder.push_all(:dark, runs[60..].reversed())  // This one comes back over the rest.
    decoder.end_sweep()
  }

  match decoder.end_parcel() {
    :label(label) => Console.print("read {label}")  // read PKG-0042-ZQ7X
    reason => Console.print("send it to a person: {reason}")
  }
}
```

| Call | What it does |
|-|-|
| `Decoder.new(min_votes)` | Each character has to be read this many times: 1 to 65,535, and 2 by default. |
| `push(shade, width)` | Takes one run, which is `:light` or `:dark`, with a u32 width. |
| `push_all(first, widths)` | Takes several, whose shades alternate from `first`. |
| `end_sweep()` | Keeps the next sweep's runs from being taken to continue this one. |
| `end_parcel()` | Signals the gap. Returns the outcome, and forgets the parcel. |
| `Label.parse(text)`, `draw(label)` | Make a label, and its bar and space widths in modules, bar first. |

If several reasons apply to a parcel, its outcome is the first of them.

| Outcome | Meaning |
|-|-|
| `:label(label)` | `"{label}"` is its 13 characters. |
| `:no_barcode` | No character was read beside a guard. |
| `:incomplete(missing)` | Of the 15 positions, those that are true in `missing` lack enough agreeing votes. |
| `:conflict` | Two different labels each have enough votes everywhere, and pass both checks. |
| `:disputed` | At some position, two characters have enough votes and neither leads by 4 to 1. |
| `:bad_check` | Every position is settled, but either check fails. |

## Limits
The rates are from simulations, which bench/rates.stet repeats. tests/limits.tests has examples.

**A reported label can be wrong.** The checks catch any one or two wrong characters, but three or more pass about 1 time in 1,369, and more votes don't help. Of a million pairs of halves from different labels, 718 were joined into a label that's on neither. Of ten million labels with a random fold, 8 were misread.

**On a slow or stopped belt, raise `min_votes`, or hold back sweeps while the belt stands still.** Other print beside a label casts a stray vote now and then, and strays can add up to a second complete label, which is a conflict however seldom it was seen. This is how often one good label was a conflict:

| Sweeps | `min_votes` 2 | 5 | 20 |
|-|-|-|-|
| 1,000 | 0 of 4,000 | 0 of 4,000 | 0 of 4,000 |
| 5,000 | 516 of 1,000 | 1 of 1,000 | 0 of 1,000 |
| 20,000 | 300 of 300 | 76 of 300 | 0 of 300 |

**Part of a second label is seldom a conflict.** One whole label and half of another are a conflict about 1 time in 10. Otherwise the whole one is reported if it leads by 4 to 1, and the parcel is `:disputed` if it doesn't.

**A count stops at 65,535.** Once the leader's has stopped, a rival with 16,384 votes disputes it, whatever the real lead.

**A label with no second check isn't read.** If its right half is only seen in pieces, they land out of place, and count as wrong characters.

## The demo
`stet build demo/main.stet -o tmp/demo && tmp/demo` sends parcels past a simulated scanner.

    straight                  PKG-0042-ZQ7X
    tilted 25 degrees         PKG-0042-ZQ7X
    tilted, creased, smudged  1Z999AA101234
    tilted, corner covered    PKG-0042-ZQ7X
    left half torn off        incomplete ???????........
    right half torn off       incomplete .......????????
    old label left on         conflict
    no label                  no barcode

`stet build bench/main.stet -o tmp/bench && tmp/bench` times 300 million runs. They take 3 to 6 ns each on one core. `end_parcel` takes about 1 µs, or 35 µs with two labels, and under 1 ms with votes for everything.

## The barcode
    start | 7 characters | middle | 6 characters, check, second check | end | closing bar

Characters are 0-9, A-Z and `-`, which are worth 0 to 36 in that order. The first check is the text's ISO 7064 MOD 37-2, with `-` for its `*`. The second makes the values of all 15 characters add up to a multiple of 37.

Each character or guard is three bars and three spaces in 12 modules (symbols.stet has the patterns). It's recognized by the widths of bar-and-space pairs as shares of its own width, so neither scale nor spreading ink matters. Only guards have a bar wider than 3 modules, and none reads the same backward, so a guard tells both the position and the direction of the characters beside it. No blank margin is needed.

## What's proved
These hold for any calls to a decoder, with any runs. reading.stet defines when a character is *read*, by the rules for rows in NOTES.md.

**From runs to votes**
- After a gap, the decoder is identical to a new one, so nothing is combined across it.
- The end of a sweep, a width of 0 and a repeated shade each leave a break. Every other run is taken just as it's given, by `push` and `push_all` alike.
- Six runs are taken for a symbol exactly when none is 0, and their first four pairs round to its pattern's.
- A parcel's outcome comes from a table with exactly one vote for each time that a character was read at a position, up to 65,535. The same six runs, read the same way round, never vote twice.
- Each vote stands for six runs that match the character, and a guard as far from them as it's drawn, with no break between. So each character of a reported label was shown at its position at least `min_votes` times.
- A parcel's runs give the same votes backward, or with every width multiplied by the same whole number.

**From votes to an outcome**

These are about the table's counts. They don't say that a label, or the two in a conflict, is printed on the parcel.
- A label is reported only if each of its characters has enough votes and leads by 4 to 1 any rival that has enough, and both checks pass. If that's all so and there's no conflict, it is reported.
- The outcome is a conflict exactly when two different labels that pass both checks each have enough votes everywhere. If one label does, no other is reported, and it's reported itself if no other character has enough.
- The other reasons are given just as the table of outcomes says, and `:incomplete` names exactly the positions that lack votes.

**Misreads**
- Two different labels differ in at least three of their 15 characters.
- If wrong characters are read `min_votes` times at no more than two positions, the outcome is never another label, or a conflict.

**Work and safety**
- No stream makes the decoder panic, and every call to it ends. The compiler also checks that no such call allocates.
- `push` and `end_sweep` look up at most 36 symbols and cast at most 30 votes, and `push_all` at most that for each run. `end_parcel` does at most 30 times that, and at most 759,810 steps of the checks.
- `Label.parse` accepts exactly the texts of 13 characters from the alphabet, keeps those characters, and never panics.

## What's only tested
- **That a printed label is read.** The proofs take the patterns and the alphabet as given, and say nothing of `draw` or of a label's text. Tests pin every pattern, and read drawn labels: every stretch of one in both directions, at random scales, and on simulated parcels.
- **How well it stands up to noise:** the patterns' tolerance of misplaced edges, that no guard is seen across two symbols, and how rarely other print casts a vote, including barcodes in the style of Code 128. Print that happens to match is a vote like any other.
- **Time.** The claims count lookups, votes and steps of the checks, and wouldn't notice a loop that did none of those. So test/long_parcel.stet checks that a run takes at most 20 times as long in a parcel of over 7 million as in a short one.
- Which reason `Label.parse` gives for a bad text, and how an outcome is printed.

The decoder's calls are also compared with a plain reader that shares only the patterns with them, in case the claims share a mistake with the code. The package has never been tried on a real scanner.
