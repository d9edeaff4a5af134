// Families in the invented registers that are easily stitched together from strangers.
import ../archive/archive { invent_voyages }
import ../archive/samples { sample_story }
import ../rules/fixtures { judge }
import ../rules/register { Relation }
import ../rules/search { search }
import ../rules/story { Story, Traveler }
import ./helpers { outline, plain_notes, report_on }
import ./report { Member }

fn ties(member: Member) -> List<Text> {
  member.ties.map(it => "{it.label} {it.verdict.name}: {it.note}")
}

fn sakhu() -> Story {
  Story { ancestor: Traveler { name: "Sakhu", sex: :female, age: "6" }, arrival: "1850s" }
}

test "a father conflicts with an ancestor who's written as another man's daughter" {
  father = Traveler { name: "Toucaram", father: "Bicou", age: "35", ruled_out: [1305] }
  best = report_on(sakhu(), [(:father, father)]).candidates[0]
  expect outline(best) == "Paper Falcon 19: X1307, X1303"
  expect ties(best.members[1]) == [
    "Family line conflicts: This man is “Toucaram”, and the ancestor’s father is “Pundoo”.",
    "Age gap agrees: Aged 35 when the ancestor was 6. A parent is taken to be 14 or more years older.",
    "Clerk’s remark conflicts: The clerk wrote “Daughter of X1305”.",
    "Shared district conflicts: Their districts are written “Tannah” and “Malvan”.",
  ]
}

fn aged(age: Str) -> Traveler { Traveler { age } }

test "a child's mother is her father's wife, whichever of them is added first" {
  father = (Relation.father, aged("30"))
  mother = (Relation.mother, aged("28"))
  best = report_on(sakhu(), [father, mother]).candidates[0]
  expect outline(best) == "Paper Falcon 48: X1307, X1305, X1306"
  expect ties(best.members[2])[2..] == [
    "Shared district agrees: Their districts are written “Tannah” and “Tannah”.",
    "Clerk’s remark, with the father agrees: The clerk wrote “Wife of X1305”.",
  ]
  expect outline(report_on(sakhu(), [mother, father]).candidates[0])
    == "Paper Falcon 48: X1307, X1306, X1305"

  larger = report_on(sakhu(), [father, mother, (:brother, Traveler {})]).candidates[0]
  expect outline(larger) == "Paper Falcon 61: X1307, X1305, X1306, X1308"
  expect ties(larger.members[3])[3..] == [
    "Family line, with the father agrees: The father here is “Pandu”, and the father’s own entry has “Pundoo”.",
    "Age gap, with the father agrees: Aged 7 when the father was 30. A parent is taken to be 14 or more years older.",
  ]
}

test "a mother who's named as another man's wife is found, with both conflicts" {
  mother = Traveler { name: "Tany", father: "Tukaram", age: "28" }
  result = report_on(sakhu(), [(:father, aged("30")), (:mother, mother)])
  best = result.candidates[0]
  expect outline(best) == "Paper Falcon 42: X1307, X1305, X1304"
    and best.members[2].rivals == [1306]
  expect plain_notes(result).contains("""
      Shared district: Their districts are written “Tannah” and “Malwan”. Conflicts.
      Clerk’s remark, with the father: The clerk wrote “Wife of X1303”. Conflicts.
      Fitting about as well on this voyage: X1306.
    """)
}

test "nobody is compared with either of two fathers" {
  result = report_on(sakhu(), [
    (:father, aged("30")),
    (:mother, aged("28")),
    (:father, Traveler { name: "Zzz" }),
  ])
  expect outline(result.candidates[0]) == "Paper Falcon 40: X1307, X1305, X1306, nobody"
  expect not plain_notes(result).contains("with the father")
}

fn phoolia() -> Story {
  Story { ancestor: Traveler { name: "Phoolia", sex: :female, age: "21" }, arrival: "1855" }
}

test "a daughter is compared with the husband" {
  own = report_on(phoolia(), [(:husband, Traveler {}), (:daughter, aged("5"))]).candidates[0]
  expect outline(own) == "Paper Comet 45: X1229, X1228, X1231"
  expect ties(own.members[2]).filter(it => it.contains("with the husband")) == [
    "Family line, with the husband agrees: The father here is “Keeshun”, and the husband’s own entry has “Keeshun”.",
    "Age gap, with the husband agrees: Aged 2 when the husband was 21. A parent is taken to be 14 or more years older.",
    "Clerk’s remark, with the husband agrees: The clerk wrote “Daughter of X1228”.",
  ]

  lakshmi = Traveler { name: "Lakshmi", age: "5", district: "Arrah", ruled_out: [1230, 1231] }
  other = report_on(phoolia(), [(:husband, Traveler {}), (:daughter, lakshmi)]).candidates[0]
  expect outline(other) == "Paper Comet 35: X1229, X1228, X1211"
  expect ties(other.members[2]).filter(it => it.contains("with the husband")) == [
    "Age gap, with the husband agrees: Aged 6 when the husband was 21. A parent is taken to be 14 or more years older.",
    "Clerk’s remark, with the husband conflicts: The clerk wrote “Daughter of X1209”.",
  ]
}

test "a daughter isn't compared with either of two husbands" {
  result = report_on(phoolia(), [
    (:husband, Traveler {}),
    (:daughter, aged("5")),
    (:husband, Traveler { name: "Zzz" }),
  ])
  best = result.candidates[0]
  expect outline(best) == "Paper Comet 32: X1229, X1228, X1231, nobody"
  expect plain_notes(result).lines()[3] == "A has no entry for the second husband."
  expect not best.members.flat_map(ties).any(it => it.contains("with the husband"))
  expect best.members[2].rivals_text()
    == "Fitting about as well on this voyage: X1211, X1212, X1210, X1230."
}

fn hurry() -> Story {
  Story { ancestor: Traveler { name: "Hurry", age: "7" }, arrival: "1861" }
}

test "a father is left missing when the mother is another man's wife" {
  father = (Relation.father, Traveler { ruled_out: [1750] })
  expect outline(report_on(hurry(), [father]).candidates[0]) == "Paper Moon 18: X1752, X1749"
  result = report_on(hurry(), [father, (:mother, Traveler { name: "Mangri" })])
  expect outline(result.candidates[0]) == "Paper Moon 26: X1752, nobody, X1751"
  expect plain_notes(result).lines()[3] == "A has no entry for the father."
  expect not plain_notes(result).cut_text("Candidate B").0.contains("with the father")
}

test "another father fits about as well if he brings another mother" {
  papaty = Story { ancestor: Traveler { name: "Papaty", age: "13" }, arrival: "1867" }
  mother = (Relation.mother, Traveler { name: "Andjale" })
  result = report_on(papaty, [(:father, Traveler {}), mother])
  expect outline(result.candidates[0]) == "Paper Conch 35: X2126, X2124, X2125"
  expect result.candidates[0].members.map(it => it.rivals) == [[], [2113], []]
  expect plain_notes(result).lines()[2]
    == "A and other groups that have the same ancestor fit about equally well."
  expect outline(
    report_on(papaty, [(:father, Traveler { ruled_out: [2124] }), mother]).candidates[0]
  ) == "Paper Conch 32: X2126, X2113, X2114"
}

fn remark_finding(member: Member) -> Text? {
  tie = try member.ties.first_where(it => it.label == "Clerk’s remark")
  "{tie.verdict.name}: {tie.note}"
}

test "another man's wife is offered only with a conflict, which quotes the clerk" {
  var story = Story { ancestor: Traveler { name: "Sukhia", age: "27", district: "Ranchi" } }
  _ = story.add(:husband, Traveler { name: "Ramdin" })
  couple = report_on(story).candidates[0]
  expect outline(couple) == "Paper Lotus 26: X2821, X2820"
  expect remark_finding(couple.members[1]) == "agrees: The clerk wrote “Wife of X2820”."

  story.relatives[0].traveler.ruled_out.push(2820)
  strangers = report_on(story).candidates[3]
  expect outline(strangers) == "Paper Lotus 16: X2821, X2818"
  expect remark_finding(strangers.members[1]) == "conflicts: The clerk wrote “Wife of X2820”."
}

test "being someone's wife is no conflict with having a brother" {
  found = report_on(sample_story(:sister))
  expect found.candidates.map(outline) == [
    "Paper Heron 36: X2534, X2535",
    "Paper Lotus 32: X2817, X2818",
    "Paper Monsoon 23: X2212, X2213",
    "Paper Lotus 21: X2821, X2818",
  ]
  expect remark_finding(found.candidates[3].members[1]) is none

  // A's brother has a blank district, and D's is from another.
  expect found.candidates.map(
    it => it.members[1].ties.first_where(tie => tie.label == "Shared district")?.verdict
  ) == [none, none, :agrees, :conflicts]
}

test "a brother who isn't aboard costs nothing" {
  var story = Story { ancestor: Traveler { name: "Nursoo", father: "Dhondu", age: "22" } }
  _ = story.add(:brother, Traveler { name: "Ramdin", father: each("", "pa kone") })
  expect outline(report_on(story).candidates[0]) == "Paper Compass 17: X1913, nobody"
}

test "a woman whom the clerk calls a sister isn't offered as the brother" {
  var story = Story { ancestor: Traveler { name: "Bisesar", father: "Mohan", district: "Chapra" } }
  _ = story.add(:brother, Traveler { father: "Mohan" })
  group = search(invent_voyages(), story.query(invent_voyages()), judge())
      .first_where(it => it.ancestor().number == 1006)
    else panic("he should be found")
  sister = group.voyage.entries[group.ancestor_line + 1]
  expect sister.remark?.text() == "Sister of X1006"
  expect judge().tie(:remark, :brother, sister, group.ancestor(), group.voyage.entries)
    == :conflicts
  expect group.relative(0)?.number != sister.number
}

// With both men and nothing known of anyone, the search has the most to try.
test "five unnamed relatives of a blank ancestor score the same in either order" {
  set_time_limit(120s)
  relatives = [
    Relation.father,
    Relation.husband,
    Relation.mother,
    Relation.brother,
    Relation.son,
  ].map(relation => (relation, Traveler {}))
  (forward, backward) = (report_on(Story {}, relatives), report_on(Story {}, relatives.reversed()))
  expect forward.group_count > 1000 and forward.group_count == backward.group_count
  expect forward.candidates.map(it => (it.number, it.points))
    == backward.candidates.map(it => (it.number, it.points))
}
