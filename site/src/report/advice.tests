import ../rules/fixtures { judge, test_ship }
import ../rules/register { Entry }
import ../rules/search { search }
import ../rules/story { Traveler }

// The Gull has X10 to X13, and the Tern has X20 to X23.
fn two_ships() -> List<Frozen<Voyage>> {
  [("Gull", 10), ("Tern", 20)].map(((ship, first)) => {
    entries = List.filled_by(4, line => Entry { number: first + line })
    test_ship(entries, name: ship)
  })
}

table Given | text: Str {
  blank     | ""
  unknown   | "X99"
  ten       | "X10"
  bare_ten  | "10"
  eleven    | "x11"
  twelve    | "12"
  twenty    | "X20"
}

data Sketch { given: Given, rules_out_eleven: Bool }
type Sketches = List<Sketch> where 1 <= it.size <= 4

// The entries are blank and the port agrees, so only its numbers can leave this story without a
// group.
fn story_of(sketches: [Sketch]) -> Story {
  travelers = sketches.map(it => Traveler {
    number: it.given.text,
    ruled_out: if it.rules_out_eleven { [11] } else { [] },
  })

  var story = Story { ancestor: travelers[0], port: :madras }
  for traveler in travelers[1..] { _ = story.add(:companion, traveler) }
  story
}

fn has_group(story: Story) -> Bool {
  not search(two_ships(), story.query(two_ships()), judge()).is_empty()
}

test "the advice blames numbers just when they leave no group, and names enough of them to show it" (
  sketches: Sketches,
) {
  var story = story_of(sketches)
  said = advice(story, two_ships()).join(" ").lower_ascii()
  expect said.contains("more spellings") == has_group(story)
  if has_group(story) {
    expect said.contains("number") == sketches.any(it => it.given is not :blank | :unknown)
    return
  }

  if not said.contains("the ancestor") { story.ancestor.number = "" }
  for index in 0..story.relatives.size {
    if not said.contains("the {story.role(index).lower_ascii()}") {
      story.relatives[index].traveler.number = ""
    }
  }

  expect not has_group(story)
}

test "a shared number comes before different ships, and those before an entry that's ruled out" {
  var story = Story { ancestor: Traveler { ruled_out: [11] } }
  _ = story.add(:mother, Traveler { number: "10", ruled_out: [10] })
  _ = story.add(:son, Traveler { number: "X20" })
  _ = story.add(:son, Traveler { number: " x20" })
  expect advice(story, two_ships())[0]
    .starts_with("The first son and the second son both have X20,")

  story.relatives[1].traveler.number = "11"
  expect advice(story, two_ships())[0]
    .starts_with("The mother’s X10 is on the Gull, and the second son’s X20 is on the Tern,")

  story.relatives[2].traveler.number = "X99"
  expect advice(story, two_ships())[0].starts_with("X10 is ruled out as the mother,")

  story.relatives[0].traveler.ruled_out = []
  expect advice(story, two_ships()) == [
    usual_advice,
    "You could also try clearing the mother’s number (X10) or the first son’s number (X11).",
  ]
}
