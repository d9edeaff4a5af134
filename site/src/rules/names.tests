import ./fixtures { Scrap }

test "a name keeps its spelling, and is compared by its letters alone" {
  name = Name.read(" Ram-Dín  SINGH ") else panic("it has letters")
  expect name.written == " Ram-Dín  SINGH "
  expect name.letters.utf8_lossy() == "ramdinsingh"
  expect name.words.map(word => word.utf8_lossy()) == ["ramdin", "singh"]
}

// No space comes after U+FFFF.
test "every kind of space parts a name's words, and nothing else does" {
  for code in 0..=0xffff {
    char = Char.of(code) else continue
    name = Name.read("Ram{char}Din") else panic("it has letters")
    is_space = char.is_space() or char is '\u{200b}' | '\u{feff}'
    expect (code, name.words.size) == (code, if is_space { 2 } else { 1 })
  }
}

test "a name with no letters is a blank, and so is one that says it's unknown" {
  expect Name.read(
    each("", "  ", "?", "…", "123", "Unknown", "not known", "don’t know", "None", "n/a", "Pa koné")
  ) is none
}

test "each script, accent and mark is judged rightly by itself" {
  for scrap in Scrap.all {
    expect has_unsearched_letters(scrap.text) == scrap.is_unsearched_letter
  }
}
