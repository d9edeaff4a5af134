import ../archive/archive { invent_voyages }
import ../archive/samples { Sample, sample_story }
import ../rules/evidence { Tie, arrival_weight, port_weight }
import ../rules/fixtures { judge, test_ship }
import ../rules/names { Name }
import ../rules/story { Traveler }
import ./helpers { outline, report_on }
import ./outlook { outlook, question_to_ask }

// None of these stories has a father among its travelers.
fn question(found: Report) -> Text? { question_to_ask(found, Story {}, judge()) }

// Searches one ship of men, who are given as a name and a father's name, for Kalu and a brother.
fn search_for_kalu(men: List<(Str, Str)>) -> Report {
  entries = List.filled_by(men.size, line => {
    Entry {
      number: 10 * line,
      name: Name.read(men[line].0),
      father: Name.read(men[line].1),
      sex: :male,
    }
  })

  var story = Story { ancestor: Traveler { name: "Kalu" } }
  _ = story.add(:brother, Traveler { name: "Hari" })
  report([test_ship(entries)], story, judge())
}

// A name that's close is 4 points behind one that agrees, and one that's blank is 8 behind.
test "the entries that fit a relative about as well are named as rivals, with the best first" {
  found = search_for_kalu([("Kalu", ""), ("Hari", ""), ("Harit", ""), ("Hurry", ""), ("", "")])
  expect found.candidates[0].members[1].entry?.number == 10
  expect found.candidates[0].members[1].rivals == [30, 20]
}

test "an entry that another relative has isn't a rival" {
  entries = List.filled_by(3, line => Entry { number: 10 * line, sex: :male })
  var story = Story {}
  for _ in 0..2 { _ = story.add(:brother) }
  expect report([test_ship(entries)], story, judge()).candidates[0].members
    .all(it => it.rivals.is_empty())
}

test "an age is worth asking about only if the two differ by more than the leeway" {
  questions = [23, 24].map(age => {
    entries: List<Entry> = [
      Entry { number: 1, sex: :male, age: 20 },
      Entry { number: 2, sex: :male, age },
    ]
    question(report([test_ship(entries)], Story { ancestor: Traveler { sex: :male } }, judge()))
      else "none"
  })

  expect questions
    == ["none", "Does anyone remember the ancestor’s age? It’s “20” in A, and “24” in B."]
}

test "the outlook says how far the best group is from the rest" {
  expect outlook(search_for_kalu([("Gopal", "")])) == "No group in these registers fits."
  expect outlook(search_for_kalu([("Kalu", "")]))
    == "Only A fits, but it could still be another family."
  expect outlook(search_for_kalu([("Kalu", ""), ("Kalut", "")]))
    == "A and B fit about equally well."
  expect outlook(search_for_kalu(List.filled(3, ("Kalu", ""))))
    == "A, B and C fit about equally well."
  expect outlook(search_for_kalu(List.filled(5, ("Kalu", ""))))
    == "5 groups fit about equally well, and these are only 4 of them. Add anything else that’s remembered."
  expect outlook(search_for_kalu([("Kalu", "Gopal"), ("Hari", "Gopal"), ("Kalu", "Budhu")]))
    == "A fits better than the others, but it could still be another family."
}

test "a question is suggested only if its answer would tell A from B" {
  expect question(search_for_kalu([("Kalu", "Gopal"), ("Kalu", "Budhu")]))
    == "Does anyone remember the ancestor’s father’s name? It’s “Gopal” in A, and “Budhu” in B."
  expect question(search_for_kalu([("Kalu", "Gopal"), ("Kalu", each("Gopaul", ""))])) is none
}

test "a question quotes odd spellings unchanged" {
  expect question(search_for_kalu([("Kalu", " go  PÁL"), ("Kalu", "Bud-hu ")]))
    == "Does anyone remember the ancestor’s father’s name? It’s “ go  PÁL” in A, and “Bud-hu ” in B."
}

test "a candidate's points are those of the findings that it shows" {
  found = report_on(sample_story(each(Sample.sister, Sample.boy, Sample.brothers)))
  for candidate in found.candidates {
    var points = candidate.observations.sum(it => {
      (if it.label == "Port" { port_weight } else { arrival_weight }).points(it.verdict)
    })

    for member in candidate.members {
      points += member.findings.sum(it => it.field.weight.points(it.verdict))
      for tie in Tie.all {
        points += member.ties
          .filter(it => it.label.cut(',').0 == tie.label)
          .sum(it => tie.weight.points(it.verdict))
      }
    }

    expect points == candidate.points
  }
}

test "each traveler is shown their own entry's spellings, and one who's missing is shown none" {
  entries: List<Entry> = [
    Entry { number: 1, name: Name.read("Hurry"), father: Name.read("Go paul"), age: 30 },
    Entry { number: 2, name: Name.read(" KALLOO"), sex: :male, district: Name.read("Gáya") },
  ]
  var story = Story { ancestor: Traveler { name: "Kalu" } }
  _ = story.add(:sister, Traveler { name: "Janki" })
  _ = story.add(:brother, Traveler { name: "Hari" })
  [only] = report([test_ship(entries)], story, judge()).candidates else panic("only Kalloo fits")
  expect only.members.map(it => "{it.role}: {it.findings.map(row => row.written).join("|")}")
    == ["Ancestor:  KALLOO||M||Gáya", "Sister: ", "Brother: Hurry|Go paul||30|"]
}

test "a brother who's behind only by a blank is shown, and A isn't said to be the only fit" {
  entries: List<Entry> = [
    Entry { number: 10, name: Name.read("Kalu"), sex: :male },
    Entry { number: 20, name: Name.read("Hari"), sex: :male },
    Entry { number: 30, name: Name.read("Hurry") },
  ]
  var story = Story { ancestor: Traveler { name: "Kalu" } }
  _ = story.add(:brother, Traveler { name: "Hari" })
  found = report([test_ship(entries)], story, judge())
  expect found.candidates[0].members[1].rivals == [30]
  expect outlook(found) == "A and other groups that have the same ancestor fit about equally well."
}

fn Member.remark_finding(self) -> Text? {
  tie = try @ties.first_where(it => it.label == "Clerk’s remark")
  "{tie.verdict.name}: {tie.note}"
}

test "another man's wife is offered only with a conflict, which quotes the clerk" {
  var story = Story { ancestor: Traveler { name: "Sukhia", age: "27", district: "Ranchi" } }
  _ = story.add(:husband, Traveler { name: "Ramdin" })
  couple = report_on(story).candidates[0]
  expect outline(couple) == "Paper Lotus 26: X2821, X2820"
  expect couple.members[1].remark_finding() == "agrees: The clerk wrote “Wife of X2820”."

  story.relatives[0].traveler.ruled_out.push(2820)
  strangers = report_on(story).candidates[3]
  expect outline(strangers) == "Paper Lotus 16: X2821, X2818"
  expect strangers.members[1].remark_finding() == "conflicts: The clerk wrote “Wife of X2820”."
}

test "being someone's wife is no conflict with having a brother" {
  found = report_on(sample_story(:sister))
  expect found.candidates.map(outline) == [
    "Paper Heron 36: X2534, X2535",
    "Paper Lotus 32: X2817, X2818",
    "Paper Monsoon 23: X2212, X2213",
    "Paper Lotus 21: X2821, X2818",
  ]
  expect found.candidates[3].members[1].remark_finding() is none

  // A's brother has a blank district, and D's is from another.
  expect found.candidates.map(
    it => it.members[1].ties.first_where(tie => tie.label == "Shared district")?.verdict
  ) == [none, none, :agrees, :conflicts]
}

test "with two ancestors and a brother ruled out, another brother is found" {
  var story = sample_story(:sister)
  story.ancestor.ruled_out = [2534, 2212]
  story.relatives[0].traveler.ruled_out = [2818]
  expect outline(report_on(story).candidates[0]) == "Paper Lotus 17: X2817, X2814"
}

fn lakhia_with(brother: Traveler) -> Story {
  var story = Story { ancestor: Traveler { name: "Lakhia", sex: :female, age: "19" } }
  _ = story.add(:brother, brother)
  story
}

test "an ancestor who went by another name is found through her brother" {
  story = lakhia_with(Traveler { name: "Ramdin", age: "25" })
  [best, next, ..] = report_on(story).candidates else panic("two fit")
  expect outline(best) == "Paper Heron 21: X2534, X2535"
  expect outline(next) == "Paper Monsoon 9: X2212, X2213"
  name = best.members[0].findings[0]
  expect name.written == "Sookhia" and name.verdict == :conflicts
}

test "she isn't found through a brother who has no name, or who's ruled out" {
  story = lakhia_with(
    each(Traveler { age: "25" }, Traveler { name: "Ramdin", age: "25", ruled_out: [2535] })
  )
  expect search(invent_voyages(), story.query(invent_voyages()), judge())
    .all(it => it.ancestor().number != 2534)
}

test "a husband vouches for a wife under another name, unless her district conflicts too" {
  var story = Story {
    ancestor: Traveler { name: "Lakhia", sex: :female, age: "21" },
    arrival: "1855",
  }

  _ = story.add(:husband, Traveler { name: "Kishan" })
  best = report_on(story).candidates[0]
  expect outline(best) == "Paper Comet 18: X1229, X1228"
  expect best.members[0].findings[0].verdict == :conflicts

  story.ancestor.district = "Salem"
  candidates = report_on(story).candidates
  expect outline(candidates[0]) == "Paper Banyan 8: X1438, X1402"
  expect candidates.all(it => it.number != 1229)
}

test "a brother who isn't aboard costs nothing" {
  var story = Story { ancestor: Traveler { name: "Nursoo", father: "Dhondu", age: "22" } }
  _ = story.add(:brother, Traveler { name: "Ramdin", father: each("", "pa kone") })
  expect outline(report_on(story).candidates[0]) == "Paper Compass 17: X1913, nobody"
}

test "a brother who's called Inconnu is searched for as one with no name" {
  found = [Traveler { name: "Inconnu", father: "not sure?" }, Traveler {}].map(brother => {
    var story = Story { ancestor: Traveler { name: "Sukhia", sex: :female, age: "young" } }
    _ = story.add(:brother, brother)
    report_on(story)
  })

  expect outline(found[0].candidates[0]) == "Paper Heron 26: X2534, X2535"
  expect found[0] == found[1]
}
