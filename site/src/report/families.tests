// Families in the invented registers that are easily stitched together from strangers.
import ../archive/archive { invent_voyages }
import ../rules/evidence { Judge }
import ../rules/likeness { Matcher }
import ../rules/register { Relation, number_text }
import ../rules/spellings { Spellings }
import ../rules/story { Story, Traveler }
import ./report { Candidate, Member, Report, report }

fn found(take story: Story, relatives: List<(Relation, Traveler)>) -> Report {
  for (relation, traveler) in relatives { _ = story.add(relation, traveler) }
  report(invent_voyages(), story, Judge { matcher: Matcher(Spellings.usual()), leeway: 3 })
}

fn outline(candidate: Candidate) -> Text {
  numbers =
    candidate.members.map(member => member.entry.map(it => number_text(it.number)) else "nobody")
  "{candidate.points}: {numbers.join(", ")}"
}

fn ties(member: Member) -> List<Text> {
  member.ties.map(it => "{it.label} {it.verdict.name}: {it.note}")
}

fn sakhu() -> Story {
  Story { ancestor: Traveler { name: "Sakhu", sex: :female, age: "6" }, arrival: "1850s" }
}

test "a father conflicts with an ancestor who's written as another man's daughter" {
  father = Traveler { name: "Toucaram", father: "Bicou", age: "35", ruled_out: [1305] }
  best = found(sakhu(), [(:father, father)]).candidates[0]
  expect outline(best) == "19: X1307, X1303"
  expect ties(best.members[1]) == [
    "Family line conflicts: This man is “Toucaram”, and the ancestor’s father is “Pundoo”.",
    "Age gap agrees: Aged 35 when the ancestor was 6. A parent is taken to be 14 or more years older.",
    "Clerk’s remark conflicts: The clerk wrote “Daughter of X1305”.",
    "Shared district conflicts: Their districts are written “Tannah” and “Malvan”.",
  ]
}
