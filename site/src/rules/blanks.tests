import ../archive/archive { invent_voyages }
import ./fixtures { judge }
import ./story { Story, Traveler }

test "a wife whose name was left blank has all the points of her other clues" {
  var story = Story { ancestor: Traveler { name: "Bhagwan", father: "Kishan" } }
  _ = story.add(:wife, Traveler { name: "Janki", father: "Fakir", age: "30" })
  best = search(invent_voyages(), story.query(invent_voyages()), judge())[0]
  wife = best.relative(0) else panic("she should be found")
  expect (best.ancestor().number, wife.number) == (2908, 2909) and wife.name is none

  // His name and father; her father, sex and age; and the remark, her place and their district.
  expect best.points == (8 + 6) + (6 + 1 + 3) + (8 + 1 + 2)
}

// She was 19, and nothing but the clerk's remark and their father ties her to the story.
test "leaving the ancestor's name blank doesn't hide the family that fits best" {
  var story = Story { ancestor: Traveler { name: each("Sukhia", ""), sex: :female, age: "30" } }
  _ = story.add(:brother, Traveler { name: "Ramdin", father: "Budhu", age: "25" })
  best = search(invent_voyages(), story.query(invent_voyages()), judge())[0]
  expect best.ancestor().number == 2534 and best.relative(0)?.number == 2535
}

test "nor does a clerk's leaving it blank" {
  var story = Story { ancestor: Traveler { name: "Gopal", sex: :male, age: "40" } }
  _ = story.add(:wife, Traveler { name: "Sukhia", age: "27" })
  groups = search(invent_voyages(), story.query(invent_voyages()), judge())
  found = groups.first_where(it => it.ancestor().number == 2820) else panic("he's left out")
  expect found.ancestor().name is none and found.relative(0)?.number == 2821

  // His sex and age; her name, sex and age; and the remark, her place and their district.
  expect found.points == (1 - 4) + (8 + 1 + 3) + (8 + 1 + 2)
}
