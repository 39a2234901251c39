// What a label says: 13 characters of text, an ISO 7064 MOD 37-2 check character, and a second
// check character that makes all 15 add up to a multiple of 37.

part proofs/labels

const alphabet = "0123456789ABCDEFGHIJKLMNOPQRSTUVWXYZ-"

pub const alphabet_size = 37
pub const text_size = 13
pub const label_size = text_size + 2

// An index into the alphabet.
pub type Character = u8 where it < alphabet_size
pub type Characters = [Character; label_size]

type Remainder = Int where 0 <= it < alphabet_size

// The two checks are worked out together from left to right, and each keeps a remainder.
pub data Remainders { first: Remainder, second: Remainder }

pub const passing_remainders = Remainders { first: 1, second: 0 }

pub type Label { internal readonly characters: Characters }
  claim passes_checks(@characters)

pub Label is Equal

// The text, without its check characters.
pub Label is Shown {
  fn text(self) -> Text {
    var text = ""
    for character in @characters[..text_size] { text.push_char(Char(alphabet[character])) }
    text
  }
}

// How a character is printed.
internal fn letter(character: Character) -> Ascii { alphabet[character] }

pub type InvalidText = wrong_size(Int) | bad_character_at(Int)

pub InvalidText is Shown {
  fn text(self) -> Text {
    match self {
      :wrong_size(size) => "a label has {text_size} characters, not {size}"
      :bad_character_at(at) => "character {at + 1} of the label isn't one of 0-9, A-Z and -"
    }
  }
}

// Makes the label for 13 characters from 0-9, A-Z and -, by adding their check characters.
pub fn Label.parse(text: Str) -> Label fails InvalidText {
  claim never panics
  claim succeeds == (text.size == 13 and every byte in text.bytes { alphabet.bytes.has(byte) })
  claim if succeeds {
    every at in 0..13 { alphabet[result.characters[at]] == text[at] }
  }

  if text.bytes.find_where(byte => not alphabet.bytes.has(byte)) is some(at) {
    fail :bad_character_at(at)
  }

  if text.size != text_size { fail :wrong_size(text.size) }

  var characters: Characters = [0; label_size]
  for at in 0..text_size {
    characters[at] = Character(alphabet.bytes.find_or_end(text[at]))
  }

  remainders = remainders_of(characters[..text_size])
  first = (passing_remainders.first - 2 * remainders.first).floor_mod(alphabet_size)
  second = (passing_remainders.second - remainders.second - first).floor_mod(alphabet_size)
  characters[text_size] = Character(first)
  characters[text_size + 1] = Character(second)
  Label.checked(characters) else panic("the check characters were worked out to pass")
}

// Returns the label that has these characters, unless either check fails.
internal fn Label.checked(characters: Characters) -> Label? {
  claim (result is not none) == passes_checks(characters)
  claim if result is some(label) { label.characters == characters }

  if remainders_of(characters) == passing_remainders { Label { characters } } else { none }
}

// Goes on by the character at this position. The first check doesn't cover the second.
pub fn next_remainders(remainders: Remainders, position: Int, character: Character) -> Remainders {
  Remainders {
    first: if position <= text_size {
      (2 * remainders.first + character) % alphabet_size
    } else {
      remainders.first
    },
    second: (remainders.second + character) % alphabet_size,
  }
}

fn remainders_of(characters: [Character]) -> Remainders {
  claim result == remainders_after(characters, characters.size)
  claim next_remainders.calls.size <= characters.size

  var remainders = Remainders { first: 0, second: 0 }
  for position, character in characters {
    remainders = next_remainders(remainders, position, character)
  }

  remainders
}

// The first is the standard's rule: with weights of 1, 2, 4 and so on from the right, the sum of 14
// characters is 1 modulo 37.
pub spec fn passes_checks(characters: Characters) -> Bool {
  weighted_sum(characters, 14) % 37 == 1 and plain_sum(characters, 15) % 37 == 0
}

pub spec fn remainders_after(characters: [Character], count: Int) -> Remainders {
  Remainders {
    first: weighted_sum(characters, min(count, 14)) % 37,
    second: plain_sum(characters, count) % 37,
  }
}

// The weighted sum of the first `count` characters.
spec fn weighted_sum(characters: [Character], count: Int) -> Int {
  claim result >= 0

  if 0 < count <= characters.size {
    2 * weighted_sum(characters, count - 1) + characters[count - 1]
  } else {
    0
  }
}

spec fn plain_sum(characters: [Character], count: Int) -> Int {
  claim result >= 0

  if 0 < count <= characters.size {
    plain_sum(characters, count - 1) + characters[count - 1]
  } else {
    0
  }
}

// So one or two misread characters never turn a label into another.
pub proof fn labels_are_far_apart(a: Characters, b: Characters) {
  require passes_checks(a), passes_checks(b)

  claim a == b or range_list(0, label_size).count(p => a[p] != b[p]) >= 3

  differing = range_list(0, label_size).filter(p => a[p] != b[p])
  if 1 <= differing.size <= 2 {
    (p, q) = (differing[0], differing[differing.size - 1])

    // The lemma takes two positions, so a single change is paired with another.
    if p < q {
      two_changes_are_caught(a, b, p, q)
    } else {
      two_changes_are_caught(a, b, min(p, 13), 14)
    }
  }
}
