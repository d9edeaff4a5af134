// The few best groups, with all that the page shows about each.
import ../rules/evidence { Field, Judge, Person, Verdict }
import ../rules/register { Entry, Voyage, number_text }
import ../rules/search { Group, Query, offers_to, own_fits, search }
import ../rules/story { Story, Who }
import ./findings { Finding, Observation, finding, tie_observations, voyage_observations }

const letters: List<Text> = ["A", "B", "C", "D"]

// Groups this near the best are too near to choose between. It's half of what a name is worth.
pub const close_call = 4

const rivals_listed = 5

// One traveler in a candidate. `rivals` has the numbers of unused entries that fit just as well.
pub data Member {
  role: Text,
  who: Who,
  entry: Entry?,
  findings: List<Finding> = [],
  ties: List<Observation> = [],
  rivals: List<Int> = [],
}

// `number` is the ancestor's entry's, and no two candidates share it.
pub data Candidate {
  key number: Int,
  letter: Text,
  voyage: Frozen<Voyage>,
  points: Int,
  observations: List<Observation>,
  members: List<Member>,
}

// `contenders` counts the best group and any that are a close call with it, shown or not.
pub data Report { candidates: List<Candidate>, group_count: Int, contenders: Int }

pub fn report(voyages: [Frozen<Voyage>], story: Story, judge: Judge) -> Report {
  claim every shown in result.candidates {
    voyages.has(shown.voyage) and every member in shown.members {
      if member.entry is some(entry) { shown.voyage.entries.has(entry) }
    }
  }

  query = story.query()
  groups = search(voyages, query, judge)
  candidates = List.filled_by(min(groups.size, letters.size), place => {
    candidate(letters[place], groups[place], story, query, judge)
  })

  contenders = groups.count(group => group.points >= groups[0].points - close_call)
  Report { candidates, group_count: groups.size, contenders }
}

fn candidate(letter: Str, group: Group, story: Story, query: Query, judge: Judge) -> Candidate {
  require group.relative_lines.size == query.relatives.size == story.relatives.size

  // What's shown is the group's own entries, so it keeps the group's rules.
  claim result.voyage == group.voyage and result.members.size == 1 + story.relatives.size
  claim result.members[0].entry == group.ancestor()
  claim every index in 0..story.relatives.size {
    result.members[1 + index].entry == group.relative(index)
  }

  entry = group.ancestor()
  findings = findings_for(judge, query.ancestor, entry, group.voyage)
  var members: List<Member> = [Member { role: "Ancestor", who: :ancestor, entry, findings }]
  for index in 0..story.relatives.size { members.push(relative(index, group, story, query, judge)) }
  observations = voyage_observations(judge, query, group.voyage)
  Candidate {
    number: entry.number,
    letter,
    voyage: group.voyage,
    points: group.points,
    observations,
    members,
  }
}

fn relative(index: Size, group: Group, story: Story, query: Query, judge: Judge) -> Member {
  (role, who) = (story.role(index), Who.relative(story.relatives[index].id))
  line = group.relative_lines[index] else return Member { role, who, entry: none }
  (kin, entry) = (query.relatives[index], group.voyage.entries[line])
  fits = own_fits(kin.person, group.voyage, judge)
  offers = offers_to(kin.relation, fits, group.voyage, group.ancestor_line, judge)
  var rivals = List<Int>()
  for other, offer in offers {
    if offer == offers[line] and not group.relative_lines.has(other) {
      rivals.push(group.voyage.entries[other].number)
    }
  }

  findings = findings_for(judge, kin.person, entry, group.voyage)
  ties = tie_observations(judge, kin.relation, entry, group.ancestor())
  Member { role, who, entry, findings, ties, rivals }
}

fn findings_for(judge: Judge, person: Person, entry: Entry, voyage: Voyage) -> List<Finding> {
  Field.all.map(field => finding(judge, field, person, entry, voyage.year))
}

pub fn Candidate.count(self, verdict: Verdict) -> Int {
  @observations.count(it => it.verdict == verdict) + @members.sum(member => {
    member.findings.count(it => it.verdict == verdict)
      + member.ties.count(it => it.verdict == verdict)
  })
}

// As in "9 agree, 1 close, 2 conflict".
pub fn Candidate.tally(self) -> List<(Verdict, Text)> {
  var parts = List<(Verdict, Text)>()
  (agreements, near, conflicts) = (@count(:agrees), @count(:close), @count(:conflicts))
  if agreements > 0 {
    parts.push((:agrees, agreements.with_noun("agreement", "agreements")))
  }

  if near > 0 { parts.push((:close, "{near} close")) }
  if conflicts > 0 {
    parts.push((:conflicts, conflicts.with_noun("conflict", "conflicts")))
  }

  parts
}

pub fn Candidate.voyage_text(self) -> Text {
  "{@voyage.port.label} to Port Louis, arrived {@voyage.day} {@voyage.year}"
}

pub fn Candidate.title(self) -> Text { "Candidate {@letter}: the {@voyage.ship}" }

pub fn Member.rivals_text(self) -> Text? {
  if @rivals.is_empty() { return none }
  listed = @rivals.first_items(rivals_listed).map(number_text).join(", ")
  more = if @rivals.size > rivals_listed { " and {@rivals.size - rivals_listed} more" } else { "" }
  "Fitting just as well on this voyage: {listed}{more}."
}
