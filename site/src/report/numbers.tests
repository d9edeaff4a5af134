// Stories that give a traveler's entry number, in the invented registers.
import ../archive/archive { invent_voyages }
import ../archive/samples { sample_story }
import ../rules/evidence { Verdict }
import ../rules/fixtures { judge }
import ../rules/search { search }
import ../rules/story { Story, Traveler }
import ./helpers { by_number, outline, plain_notes, report_on }
import ./outlook { caution, outlook, question_to_ask }
import ./report { Member, Report }

fn sample(ancestor: Str, brother: Str = "") -> Report {
  var story = sample_story(:sister)
  story.ancestor.number = ancestor
  story.relatives[0].traveler.number = brother
  report_on(story)
}

fn outlines(report: Report) -> List<Text> { report.candidates.map(outline) }

fn numbered(number: Str) -> Traveler { Traveler { number } }

fn ties_that(verdict: Verdict, member: Member) -> List<Text> {
  member.ties.filter(it => it.verdict == verdict).map(it => it.label)
}

test "the ancestor's number leaves one candidate, with the points that it had" {
  result = sample(each("X2817", " x2817 ", "2817"))
  expect outlines(result) == ["Paper Lotus 32: X2817, X2818"] and outlook(result) == by_number
}

test "a number that isn't searched changes nothing" {
  result = sample(each("X9999", "2817a", "not sure"))
  expect result.candidates.map(it => (it.number, it.points))
    == [(2534, 36), (2817, 32), (2212, 23), (2821, 21)]
  expect result == sample("")
}

test "a number alone is enough, and a father's number brings his own wife" {
  story = Story { ancestor: numbered("1307") }
  expect outlines(report_on(story)) == ["Paper Falcon 0: X1307"]
  expect outlines(report_on(story, [(:father, Traveler {}), (:mother, Traveler {})]))
    == ["Paper Falcon 30: X1307, X1305, X1306"]

  result = report_on(story, [(:father, numbered("X1303")), (:mother, Traveler {})])
  expect outlines(result) == ["Paper Falcon -3: X1307, X1303, X1304"]
  [_, father, mother] = result.candidates[0].members else panic("there are three travelers")
  expect ties_that(:conflicts, father) == ["Family line", "Clerk’s remark", "Shared district"]
  expect ties_that(:agrees, mother).has("Clerk’s remark, with the father")
}

test "an ancestor under another name is found by her number, with her conflicts and the caution" {
  result = report_on(Story { ancestor: Traveler { name: "Lakhia", age: "40", number: "X2534" } })
  expect outlines(result) == ["Paper Heron -12: X2534"]
  expect plain_notes(result).contains("""
    {caution}

    Ancestor: entry X2534
      Chosen by the number that you gave.
      Name: written “Sookhia”, remembered “Lakhia”. Conflicts.
      Father’s name: written “Boodhoo”. Not counted.
      Sex: written “F”. Not counted.
      Age: written “19”, remembered “Aged 40”. Conflicts.
    """)
}

test "nobody fits about as well as a brother who has a number" {
  unsure = sample("X2212")
  expect outlines(unsure) == ["Paper Monsoon 23: X2212, X2213"]
    and unsure.candidates[0].members[1].rivals == [2239]
  expect outlook(unsure) == "A and other groups that have the same ancestor fit about equally well."

  sure = sample("X2212", brother: "X2239")
  expect outlines(sure) == ["Paper Monsoon 21: X2212, X2239"]
    and sure.candidates[0].members[1].rivals == []
  expect outlook(sure) == by_number
}

test "a relative's number alone doesn't make A the one that has the number" {
  result = sample("", brother: "X2535")
  expect outlines(result)[0] == "Paper Heron 36: X2534, X2535" and outlook(result) != by_number
}

test "only the entry with a brother's number can vouch as him" {
  var story = Story { ancestor: Traveler { name: "Lakhan", sex: :male, age: "32" } }
  _ = story.add(:brother, Traveler { name: "Sinnatambi", number: each("", "X1517") })
  expect outlines(report_on(story))[0] == "Paper Pearl 16: X1516, X1517"

  story.relatives[0].traveler.number = "X1531"
  voyages = invent_voyages()
  expect search(voyages, story.query(voyages), judge()).all(it => it.ancestor().number != 1516)
}

test "a father is left missing for the sake of relatives who have numbers" {
  result = report_on(Story { ancestor: numbered("X1752") }, [
    (:father, Traveler { ruled_out: [1750] }),
    (:mother, numbered("X1751")),
    (:brother, numbered("X1753")),
  ])
  expect outlines(result) == ["Paper Moon 13: X1752, nobody, X1751, X1753"]
  expect plain_notes(result).lines()[2..4] == [by_number, "A has no entry for the father."]
  members = result.candidates[0].members
  expect members[1].is_passed_over and members.all(it => it.rivals.is_empty())
}

test "a daughter who has a number is compared with a husband who has none" {
  (number, summary, verdict, note) = each(
    (
      "1211",
      "Paper Comet 9: X1229, X1211, X1228",
      Verdict.conflicts,
      "The clerk wrote “Daughter of X1209”.",
    ),
    (
      "1231",
      "Paper Comet 30: X1229, X1231, X1228",
      Verdict.agrees,
      "The clerk wrote “Daughter of X1228”.",
    ),
  )
  result = report_on(Story { ancestor: numbered("1229") }, [
    (:daughter, numbered(number)),
    (:husband, Traveler {}),
  ])
  expect outlines(result) == [summary]
  expect result.candidates[0].members[1].ties.any(
    it => it.label == "Clerk’s remark, with the husband"
      and it.verdict == verdict
      and it.note == note
  )
}

test "a brother's and a mother's numbers find their father, and an ancestor who's blank" {
  var story = Story {}
  _ = story.add(:brother, numbered("1308"))
  _ = story.add(:mother, numbered("1306"))
  _ = story.add(:father)
  result = report_on(story)
  expect outlines(result) == [
    "Paper Falcon 43: X1307, X1308, X1306, X1305",
    "Paper Falcon 18: X1335, X1308, X1306, X1305",
  ]
  expect question_to_ask(result, story, judge())
    == "Does anyone remember the ancestor’s name? It’s “Sakhu” in A, and “Succaram” in B."
}

test "a number that's ruled out leaves no group, until it's put back" {
  var story = sample_story(:sister)
  story.ancestor.number = "X2534"
  expect outlines(report_on(story)) == ["Paper Heron 36: X2534, X2535"]
  story.ancestor.ruled_out = [2534]
  expect outlook(report_on(story)) == "No group in these registers fits."
}
