import ../rules/fixtures { blank_phrases }

test "a field with nothing but spaces says nothing" {
  text = each("", " ", "\t ")
  expect arrival_hint(text) == :nothing
  for field in Typed.all { expect traveler_hint(field, text, []) == :nothing }
}

test "a way of saying blank is taken as one in every field but an age or a year" {
  for phrase in blank_phrases {
    for field in [Typed.name, Typed.father, Typed.district, Typed.number] {
      expect traveler_hint(field, phrase, []) == :read_as("Taken as a blank.")
    }

    expect traveler_hint(:age, phrase, []) is :unsearched(_)
      and arrival_hint(phrase) is :unsearched(_)
  }
}
