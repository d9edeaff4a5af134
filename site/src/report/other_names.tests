// Ancestors who are in the invented registers under another name.
import ../archive/archive { invent_voyages }
import ../rules/fixtures { judge }
import ../rules/search { search }
import ../rules/story { Story, Traveler }
import ./helpers { outline, report_on }

fn lakhia_with(brother: Traveler) -> Story {
  var story = Story { ancestor: Traveler { name: "Lakhia", sex: :female, age: "19" } }
  _ = story.add(:brother, brother)
  story
}

test "an ancestor who went by another name is found through her brother" {
  story = lakhia_with(Traveler { name: "Ramdin", age: "25" })
  [best, next, ..] = report_on(story).candidates else panic("two fit")
  expect outline(best) == "Paper Heron 21: X2534, X2535"
  expect outline(next) == "Paper Monsoon 9: X2212, X2213"
  name = best.members[0].findings[0]
  expect name.written == "Sookhia" and name.verdict == :conflicts
}

test "she isn't found through a brother who has no name, or who's ruled out" {
  story = lakhia_with(
    each(Traveler { age: "25" }, Traveler { name: "Ramdin", age: "25", ruled_out: [2535] })
  )
  expect search(invent_voyages(), story.query(invent_voyages()), judge())
    .all(it => it.ancestor().number != 2534)
}

test "a husband vouches for a wife under another name, unless her district conflicts too" {
  var story = Story {
    ancestor: Traveler { name: "Lakhia", sex: :female, age: "21" },
    arrival: "1855",
  }

  _ = story.add(:husband, Traveler { name: "Kishan" })
  best = report_on(story).candidates[0]
  expect outline(best) == "Paper Comet 18: X1229, X1228"
  expect best.members[0].findings[0].verdict == :conflicts

  story.ancestor.district = "Salem"
  candidates = report_on(story).candidates
  expect outline(candidates[0]) == "Paper Banyan 8: X1438, X1402"
  expect candidates.all(it => it.number != 1229)
}
