// What the page and its notes say of a relative who has no entry.
import test_tabs { css, open_tab }
import ../report/helpers { by_number }
import ../rules/register { Relation }
import ../rules/story { Story, Traveler }
import ./page_helpers { expect_caution, expect_outlook, open_story, saved_lines, section }

with test_tabs

fn whole_ship_ruled_out(role: Str, first: Int) -> Text {
  "Ruled out as the {role}: {List.filled_by(99, line => "X{first + line}").join(", ")}."
}

test "when A has no brother aboard, that's said after the outlook" {
  better = "A fits better than the others, but it could still be another family."
  tab = open_tab("/")
  expect_outlook(tab, ["A and B fit about equally well."])
  tab.type("Sample story", "Three brothers from Bombay")
  expect_outlook(tab, [better, "A has no entry for the second brother."])

  tab.click("Start blank")
  tab.type("Ancestor: Name", "Nursoo")
  tab.type("Ancestor: Father’s name", "Dhondu")
  tab.type("Ancestor: Age then, or birth year", "22")
  tab.click("Add someone who traveled with them")
  tab.type("Companion: Relation", "brother")
  tab.type("Brother: Name", "Ramdin")
  expect tab.texts(css(".entry-number")) == ["Entry X1913"]
  expect_outlook(tab, [better, "A has no entry for the brother."])
}

test "whoever A lacks is named after the outlook, in the story's order, and nobody else is" {
  set_time_limit(120s)

  // These two namesakes have whole families, which would come before the boy with half of his.
  var story = Story {
    ancestor: Traveler { name: "Murugan", father: "Ramsamy", age: "8", ruled_out: [2011, 3018] },
    arrival: "1863",
  }

  var missing = List<Text>()
  var changes: List<Text> = ["Ruled out as the ancestor: X2011, X3018."]
  for (relation, role) in [
    (Relation.companion, "first companion"),
    (Relation.mother, "mother"),
    (Relation.father, "father"),
    (Relation.companion, "second companion"),
  ] {
    var traveler = Traveler {}
    if each(false, true) {
      // These are all the numbers on the boy's ship.
      traveler.ruled_out = List.filled_by(99, line => 1801 + line)
      missing.push("the {role}")
      changes.push(whole_ship_ruled_out(role, 1801))
    }

    _ = story.add(relation, traveler)
  }

  told: List<Text> = match missing {
    [] => []
    [a] => ["A has no entry for {a}."]
    [a, b] => ["A has no entry for {a} or {b}."]
    [a, b, c] => ["A has no entry for {a}, {b} or {c}."]
    else => [
      "A has no entry for the first companion, the mother, the father or the second companion.",
    ]
  }

  tab = open_story(story)
  expect tab.is_visible("Candidate A: the Paper Peacock")
  expect_outlook(tab, tab.texts(css(".outlook p")).first_items(1) + told, changes: changes)
}

test "a father who's left missing for the mother's sake is said to be, and has his rivals" {
  var story = Story { ancestor: Traveler { name: "Hurry", age: "7" }, arrival: "1861" }
  _ = story.add(:father, Traveler { ruled_out: [1750] })
  _ = story.add(:mother, Traveler { name: "Mangri" })
  _ = story.add(:sister, Traveler {
    name: "Janki",
    ruled_out: List.filled_by(99, line => 1701 + line),
  })

  tab = open_story(story)
  outlook = "A and other groups that have the same ancestor fit about equally well."
  rivals = "Fitting about as well on this voyage: X1749."
  expect_outlook(tab, [outlook, "A has no entry for the father or the sister."], changes: [
    "Ruled out as the father: X1750.",
    whole_ship_ruled_out("sister", 1701),
  ])
  expect tab.texts(css("[aria-label=Father] p")) == [
    "An entry that’s left on this voyage could be his, but the others fit better without it.",
    rivals,
  ]
  expect tab.has_text(css("[aria-label=Sister] p"), "No entry that’s left on this voyage fits.")
  expect section(
    saved_lines(tab),
    "Candidate A: the Paper Moon",
    "Father: no entry found on this voyage",
  ) == ["  {rivals}"]
  expect_caution(tab, outlook)
}

test "a father who's missing for the sake of relatives with numbers is said to be" {
  var story = Story { ancestor: Traveler { number: "X1752" } }
  _ = story.add(:father, Traveler { ruled_out: [1750] })
  _ = story.add(:mother, Traveler { number: "X1751" })
  _ = story.add(:brother, Traveler { number: "X1753" })
  tab = open_story(story)
  expect_outlook(tab, [by_number, "A has no entry for the father."], changes: [
    "Ruled out as the father: X1750.",
  ])
  expect tab.texts(css("[aria-label=Father] p"))
    == ["An entry that’s left on this voyage could be his, but the others fit better without it."]
  expect tab.count(css(".rivals")) == 0
}
