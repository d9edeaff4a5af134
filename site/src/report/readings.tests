// Years and names that are easily misread, and what they find in the invented registers.
import ../archive/archive { invent_voyages }
import ../archive/samples { sample_story }
import ../rules/evidence { Judge }
import ../rules/fixtures { judge }
import ../rules/story { Story, Traveler }
import ./helpers { outline, report_on }
import ./outlook { outlook }
import ./report { Report, report }

// Each candidate's ancestor and points.
fn ranking(result: Report) -> List<(Int, Int)> {
  result.candidates.map(it => (it.number, it.points))
}

test "an arrival in or after 1877 agrees with the ship of 1877" {
  story = Story { ancestor: Traveler { name: "Sukhia" }, arrival: "in or after 1877" }
  expect ranking(report_on(story)) == [(2817, 10), (2821, 10), (2923, 10), (3119, 10)]
}

test "with no leeway, an arrival in or after 1872 doesn't conflict with the ship of 1872" {
  story = Story { ..sample_story(:sister), arrival: "in or after 1872" }
  result = report(invent_voyages(), story, Judge { ..judge(), leeway: 0 })
  expect ranking(result)[..2] == [(2534, 36), (2817, 32)]
}

test "a year of birth with an age earns no points for an age that fits neither" {
  story = Story {
    ancestor: Traveler { name: "Tetri", age: each("born 1820, aged 30", "1832, 40") },
  }

  expect ranking(report_on(story)) == [(1004, 8), (1202, 8), (1242, 8), (1742, 8)]
}

fn named(name: Str) -> Report { report_on(Story { ancestor: Traveler { name } }) }

test "a name is found inside a longer one, if its words are neighbors there" {
  result = named(each("Ramdhin Singh", "Ram Dhin Singh", "Babu Ram Din Singh"))
  expect outlook(result).starts_with("9 groups fit about equally well")
  expect ranking(result) == [(1748, 4), (2022, 4), (2312, 4), (2535, 4)]
  expect ranking(named("Ram Singh Dhin")) == []
}

test "a name is found among as many words as its field holds" {
  name = "{"a ".repeat(13)}R a m D i n{" a".repeat(11)}"
  expect ranking(named(name)) == [(1748, 4), (2022, 4), (2312, 4), (2535, 4)]
}

test "a pasted space parts a name's words as a typed one does" {
  name = "Sukhia{each(" ", "\u{a0}", "\u{2009}", "\u{202f}")}Devi"
  alone = named(name)
  expect outlook(alone).starts_with("12 groups fit about equally well")
  expect ranking(alone) == [(1438, 4), (1731, 4), (1736, 4), (1738, 4)]

  var story = sample_story(:sister)
  story.ancestor.name = name
  expect ranking(report_on(story)) == [(2534, 32), (2817, 28), (2212, 19), (2821, 17)]
}

test "a brother who's called Inconnu is searched for as one with no name" {
  found = [Traveler { name: "Inconnu", father: "not sure?" }, Traveler {}].map(brother => {
    var story = Story { ancestor: Traveler { name: "Sukhia", sex: :female, age: "young" } }
    _ = story.add(:brother, brother)
    report_on(story)
  })

  expect outline(found[0].candidates[0]) == "Paper Heron 26: X2534, X2535"
  expect found[0] == found[1]
}
