test "a story takes five relatives, each with an id of their own" {
  var story = Story {}
  for _ in 0..3 { _ = story.add(:son) }
  expect story.remove(Relative { id: 2, relation: :son })
  expect [story.add(:wife), story.add(:son), story.add(:mother), story.add(:son)] == [4, 5, 6, none]
  expect List.filled_by(5, index => story.role(index))
    == ["First son", "Second son", "Wife", "Third son", "Mother"]
  expect story.traveler(:relative(2)) is none
}

test "a relation decides the sex, whatever was chosen before" {
  var story = Story {}
  _ = story.add(:companion, Traveler { sex: :female })
  expect story.query().relatives[0].person.sex == Sex.female
  story.set_relation(1, :brother)
  expect story.query().relatives[0].person.sex == Sex.male
}

test "what can't be read is searched as a blank" {
  story = Story { ancestor: Traveler { name: "?", age: "185" }, arrival: "long ago" }
  expect story.query() == Query { ancestor: Person {} }
}

test "each field reaches the search" {
  ancestor = Traveler {
    name: "A",
    father: "B",
    sex: :male,
    age: "20",
    district: "C",
    ruled_out: [7],
  }

  query = Story { ancestor, arrival: "1870", port: :madras }.query()
  person = query.ancestor
  expect [person.name, person.father, person.district].map(name => name?.written else "")
    == ["A", "B", "C"]
  expect person.sex == Sex.male and person.age == read_age("20") and person.ruled_out == [7]
  expect query.arrival?.text() == "1870" and query.port == Port.madras
}
