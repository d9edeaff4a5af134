import ./fixtures { blank_phrases, test_ship }
import ./register { Entry }

fn voyages() -> List<Frozen<Voyage>> { [test_ship([Entry { number: 2818 }])] }

test "a story takes five relatives, each with an id of their own" {
  var story = Story {}
  for _ in 0..3 { _ = story.add(:son) }
  expect story.remove(Relative { id: 2, relation: :son })
  expect [story.add(:wife), story.add(:son), story.add(:mother), story.add(:son)] == [4, 5, 6, none]
  expect List.filled_by(5, index => story.role(index))
    == ["First son", "Second son", "Wife", "Third son", "Mother"]
  expect story.traveler(:relative(2)) is none
}

test "a relation decides the sex, whatever was chosen before" {
  var story = Story {}
  _ = story.add(:companion, Traveler { sex: :female })
  expect story.query(voyages()).relatives[0].person.sex == Sex.female
  story.set_relation(1, :brother)
  expect story.query(voyages()).relatives[0].person.sex == Sex.male
}

test "what can't be read is searched as a blank" {
  story = Story { ancestor: Traveler { name: "?", age: "185" }, arrival: "long ago" }
  expect story.query(voyages()) == Query { ancestor: Person {} }
}

test "each field reaches the search" {
  ancestor = Traveler {
    name: "A",
    father: "B",
    sex: :male,
    age: "20",
    district: "C",
    ruled_out: [7],
  }

  query = Story { ancestor, arrival: "1870", port: :madras }.query(voyages())
  person = query.ancestor
  expect [person.name, person.father, person.district].map(name => name?.written else "")
    == ["A", "B", "C"]
  expect person.sex == Sex.male and person.age == read_age("20") and person.ruled_out == [7]
  expect query.arrival?.text() == "1870" and query.port == Port.madras
}

fn number_asked(number: Str) -> Int? {
  Story { ancestor: Traveler { number } }.query(voyages()).ancestor.number
}

test "a number may have an X or an x before it, and any spaces around it" {
  space = each("", "  ", "\t", "\u{a0}", "\u{202f}")
  expect number_asked("{space}{each("X", "x", "")}2818{space}") == 2818
}

test "any other text, or a number that's in no register, is searched as a blank" {
  expect number_asked(
    each(
      "",
      "X",
      "X2819",
      "281",
      "2818a",
      "X 2818",
      "28 18",
      "XX2818",
      "Xx2818",
      "+2818",
      "X-2818",
      "02818",
      "2818.0",
      "not sure",
      "99999999999999999999",
    )
  ) is none
}

type Style = plain | capital | accented | spaced | punctuated

fn styled(phrase: Str, styles: [Style]) -> Text {
  var text = ""
  for at in 0..phrase.size {
    letter = phrase[at..at + 1]
    text.add(match styles.get(at) else :plain {
      :plain => Text(letter)
      :capital => letter.upper_ascii()
      :accented => "{letter}\u{301}"
      :spaced => " {letter}"
      :punctuated => "{letter}?"
    })
  }

  text
}

fn asked_with(text: Str) -> Person {
  Story { ancestor: Traveler { name: text, father: text, district: text } }.query(
    voyages()
  ).ancestor
}

test "a way of saying blank is a blank however it's typed, but only as the whole field" (
  styles: List<Style>,
) {
  for phrase in blank_phrases {
    text = styled(phrase, styles)
    expect asked_with(text) == Person {}
    for longer in ["{text} Devi", "Ram{text}"] {
      person = asked_with(longer)
      expect [person.name, person.father, person.district].all(name => name?.written == longer)
    }
  }
}

expect mention(ancestor_role) == "the ancestor" and mention("Second son") == "the second son"
