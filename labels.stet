// What a label says: 13 characters of text, and then an ISO 7064 MOD 37-2 check character.

const alphabet = "0123456789ABCDEFGHIJKLMNOPQRSTUVWXYZ-"

pub const alphabet_size = 37
pub const text_size = 13
pub const label_size = text_size + 1

// An index into the alphabet.
pub type Character = u8 where it < alphabet_size
pub type Characters = [Character; label_size]

// The check is worked out from left to right, and passes if it ends on this remainder.
pub const passing_remainder = 1

pub type Remainder = Int where 0 <= it < alphabet_size

pub type Label { internal readonly characters: Characters }
  claim passes_check(@characters)

pub Label is Equal

// The text, without its check character.
pub Label is Shown {
  fn text(self) -> Text {
    var text = ""
    for character in @characters[..text_size] { text.push_char(Char(alphabet[character])) }
    text
  }
}

pub type InvalidText = wrong_size(Int) | bad_character_at(Int)

pub InvalidText is Shown {
  fn text(self) -> Text {
    match self {
      :wrong_size(size) => "a label has {text_size} characters, not {size}"
      :bad_character_at(at) => "character {at + 1} of the label isn't one of 0-9, A-Z and -"
    }
  }
}

// Makes the label for 13 characters from 0-9, A-Z and -, by adding their check character.
pub fn Label.parse(text: Str) -> Label fails InvalidText {
  claim never panics
  claim succeeds == (text.size == 13 and every byte in text.bytes { alphabet.bytes.has(byte) })
  claim if succeeds {
    every at in 0..13 { alphabet[result.characters[at]] == text[at] }
  }

  if text.bytes.find_where(byte => not alphabet.bytes.has(byte)) is some(at) {
    fail :bad_character_at(at)
  }

  if text.size != text_size { fail :wrong_size(text.size) }

  var characters: Characters = [0; label_size]
  for at in 0..text_size {
    characters[at] = Character(alphabet.bytes.find_or_end(text[at]))
  }

  doubled = 2 * remainder_of(characters[..text_size])
  characters[text_size] = Character((passing_remainder - doubled).floor_mod(alphabet_size))
  Label.checked(characters) else panic("the check character was worked out to pass")
}

// Returns the label that has these characters, unless their check fails.
internal fn Label.checked(characters: Characters) -> Label? {
  claim (result is not none) == passes_check(characters)
  claim if result is some(label) { label.characters == characters }

  if remainder_of(characters) == passing_remainder { Label { characters } } else { none }
}

pub fn next_remainder(remainder: Remainder, character: Character) -> Remainder {
  (2 * remainder + character) % alphabet_size
}

fn remainder_of(characters: [Character]) -> Remainder {
  claim result == weighted_sum(characters, characters.size) % 37
  claim next_remainder.calls.size <= characters.size

  var remainder: Remainder = 0
  for character in characters { remainder = next_remainder(remainder, character) }

  remainder
}

// The standard's rule: with weights of 1, 2, 4 and so on from the right, the sum is 1 modulo 37.
pub spec fn passes_check(characters: [Character]) -> Bool {
  weighted_sum(characters, characters.size) % 37 == 1
}

// The weighted sum of the first `count` characters.
pub spec fn weighted_sum(characters: [Character], count: Int) -> Int {
  claim result >= 0

  if 0 < count <= characters.size {
    2 * weighted_sum(characters, count - 1) + characters[count - 1]
  } else {
    0
  }
}

// So one or two misread characters never turn a label into another.
pub proof fn labels_are_far_apart(a: Characters, b: Characters) {
  require passes_check(a), passes_check(b)

  claim a == b or range_list(0, label_size).count(p => a[p] != b[p]) >= 3
}
