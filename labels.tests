test "the first check character is ISO 7064's" {
  expect alphabet[Label.parse("G123498654321").characters[text_size]] == 'H'
}

test "a label prints the text that it was made from" (characters: [Character; text_size]) {
  text = characters.map(character => "{Char(alphabet[character])}").join("")
  expect "{Label.parse(text)}" == text
}

expect Label.parse("") fails :wrong_size(0)
expect Label.parse("G1234986543210") fails :wrong_size(14)
expect Label.parse("G12349865432a") fails :bad_character_at(12)
expect Label.parse("GÖ23498654321") fails :bad_character_at(1)
expect "{InvalidText.wrong_size(14)}" == "a label has 13 characters, not 14"
expect "{InvalidText.bad_character_at(0)}" == "character 1 of the label isn't one of 0-9, A-Z and -"

test "any one wrong character fails the check" {
  label = Label.parse("PKG-0042-ZQ7X")
  for at in 0..label_size {
    for character in 0..alphabet_size {
      var characters = copy label.characters
      characters[at] = Character(character)
      expect (Label.checked(characters) is not none) == (characters == label.characters)
    }
  }
}

test "any two wrong characters fail the check" {
  label = Label.parse("PKG-0042-ZQ7X")
  var passed = 0
  for first in 0..label_size {
    for second in 0..first {
      for pair in 0..alphabet_size * alphabet_size {
        var characters = copy label.characters
        characters[first] = Character(pair / alphabet_size)
        characters[second] = Character(pair % alphabet_size)
        if characters != label.characters and Label.checked(characters) is not none { passed += 1 }
      }
    }
  }

  expect passed == 0
}

test "swapping any two different characters fails the check" {
  label = Label.parse("PKG-0042-ZQ7X")
  for first in 0..label_size {
    for second in 0..first {
      var characters = copy label.characters
      characters.swap(first, second)
      expect (Label.checked(characters) is not none) == (characters == label.characters)
    }
  }
}
