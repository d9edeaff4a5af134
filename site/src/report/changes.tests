import ../rules/story { Traveler }

test "each traveler with entries ruled out has a line, in the story's order, with the numbers rising" {
  var story = Story { ancestor: Traveler { ruled_out: [2534, 1001, 2212] } }
  _ = story.add(:son, Traveler { ruled_out: [2818] })
  _ = story.add(:brother)
  _ = story.add(:brother, Traveler { ruled_out: [2818, 1307] })
  expect change_lines(story, Spellings.usual()) == [
    "Ruled out as the ancestor: X1001, X2212, X2534.",
    "Ruled out as the son: X2818.",
    "Ruled out as the second brother: X1307, X2818.",
  ]
}

test "equivalences keep the page's order, and their spellings as they were typed" {
  var spellings = Spellings.usual()
  spellings.equivalences[0].spellings = ["u", "oo"]
  _ = spellings.add(["x", "TCH"])
  _ = spellings.add([" Rám-din", "Ram  Dhun", "?"])
  expect change_lines(Story { ancestor: Traveler { ruled_out: [1001] } }, spellings) == [
    "Ruled out as the ancestor: X1001.",
    "Treated as the same: “ Rám-din”, “Ram  Dhun”, “?”.",
    "Treated as the same: “x”, “TCH”.",
    "Treated as the same: “u”, “oo”.",
  ]
}

test "an equivalence has no line if it joins nothing, or just what a usual one does" {
  var spellings = Spellings.usual()
  _ = spellings.add(
    each("", "x", "x X", "x ?", "v w", "W v", "v w V ?").words().list().map(it => Text(it))
  )
  expect change_lines(Story {}, spellings) == []
}

test "spellings from two usual equivalences make one of the person's own, while it's on" {
  var spellings = Spellings.usual()
  _ = spellings.add(["a", "oo"])
  expect change_lines(Story {}, spellings) == ["Treated as the same: “a”, “oo”."]
  spellings.equivalences[0].is_on = false
  expect change_lines(Story {}, spellings) == []
}
