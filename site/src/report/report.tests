import ../archive/samples { Sample, sample_story }
import ../rules/evidence { Tie, arrival_weight, port_weight }
import ../rules/fixtures { judge, test_ship }
import ../rules/names { Name }
import ../rules/story { Traveler }
import ./helpers { outline, report_on, search_for_kalu }

// A name that's close is 4 points behind one that agrees, and one that's blank is 8 behind.
test "the entries that fit a relative about as well are named as rivals, with the best first" {
  found = search_for_kalu([("Kalu", ""), ("Hari", ""), ("Harit", ""), ("Hurry", ""), ("", "")])
  expect found.candidates[0].members[1].entry?.number == 10
  expect found.candidates[0].members[1].rivals == [30, 20]
}

test "an entry that another relative has isn't a rival" {
  entries = List.filled_by(3, line => Entry { number: 10 * line, sex: :male })
  var story = Story {}
  for _ in 0..2 { _ = story.add(:brother) }
  expect report([test_ship(entries)], story, judge()).candidates[0].members
    .all(it => it.rivals.is_empty())
}

test "a candidate's points are those of the findings that it shows" {
  found = report_on(sample_story(each(Sample.sister, Sample.boy, Sample.brothers)))
  for candidate in found.candidates {
    var points = candidate.observations.sum(it => {
      (if it.label == "Port" { port_weight } else { arrival_weight }).points(it.verdict)
    })

    for member in candidate.members {
      points += member.findings.sum(it => it.field.weight.points(it.verdict))
      for tie in Tie.all {
        points += member.ties
          .filter(it => it.label.cut(',').0 == tie.label)
          .sum(it => tie.weight.points(it.verdict))
      }
    }

    expect points == candidate.points
  }
}

test "each traveler is shown their own entry's spellings, and one who's missing is shown none" {
  entries: List<Entry> = [
    Entry { number: 1, name: Name.read("Hurry"), father: Name.read("Go paul"), age: 30 },
    Entry { number: 2, name: Name.read(" KALLOO"), sex: :male, district: Name.read("Gáya") },
  ]
  var story = Story { ancestor: Traveler { name: "Kalu" } }
  _ = story.add(:sister, Traveler { name: "Janki" })
  _ = story.add(:brother, Traveler { name: "Hari" })
  [only] = report([test_ship(entries)], story, judge()).candidates else panic("only Kalloo fits")
  expect only.members.map(it => "{it.role}: {it.findings.map(row => row.written).join("|")}")
    == ["Ancestor:  KALLOO||M||Gáya", "Sister: ", "Brother: Hurry|Go paul||30|"]
}

test "with two ancestors and a brother ruled out, another brother is found" {
  var story = sample_story(:sister)
  story.ancestor.ruled_out = [2534, 2212]
  story.relatives[0].traveler.ruled_out = [2818]
  expect outline(report_on(story).candidates[0]) == "Paper Lotus 17: X2817, X2814"
}
