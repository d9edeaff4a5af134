// The few best groups, with all that the page shows about each.
import ../rules/clues { could_be_relatives, group_clues, is_open_to, whole_score }
import ../rules/evidence { Field, Judge, Person, Verdict }
import ../rules/family { Scores }
import ../rules/group { Group }
import ../rules/query { Query }
import ../rules/register { Entry, Relation, Voyage, number_text, read_number }
import ../rules/search { search }
import ../rules/story { Story, Who, ancestor_role }
import ../rules/tables { are_scores, scores_are_clues }
import ./findings {
  Finding, Observation, finding, pair_observations, tells_of_pair, tells_of_ties, tells_of_voyage,
  tie_observations, voyage_observations,
}

part captions, specs, proofs/report

const letters: List<Text> = ["A", "B", "C", "D"]

// Groups this near the best are too near to choose between. It's half of what a name is worth.
pub const close_call = 4

// One traveler in a candidate. `rivals` has the numbers of unused entries that fit about as well. A
// head `is_passed_over` if he's missing for the others' sake, though an unused entry could be his.
// One who `is_numbered` has their entry because the story gives its number.
pub type Member {
  pub readonly role: Text,
  pub readonly who: Who,
  pub readonly entry: Entry?,
  pub readonly findings: List<Finding> = [],
  pub readonly ties: List<Observation> = [],
  pub readonly rivals: List<Int> = [],
  pub readonly is_passed_over: Bool = false,
  pub readonly is_numbered: Bool = false,
}
  // What's shown under a traveler is every field of their own entry, as it was written.
  claim if @entry is some(entry) {
    @findings.size == Field.all.size and every place, shown in @findings {
      shown.field == Field.all[place] and shown.copies(entry)
    }
  } else {
    @findings.is_empty()
  }

// `number` is the ancestor's entry's, and no two candidates share it.
pub type Candidate {
  pub readonly key number: Int,
  pub readonly letter: Text,
  pub readonly voyage: Frozen<Voyage>,
  pub readonly points: Int,
  pub readonly observations: List<Observation>,
  pub readonly members: List<Member>,
}
  // Everyone is on the one voyage.
  claim every member in @members {
    if member.entry is some(entry) { @voyage.entries.has(entry) }
  }
  // One entry never stands for two of them.
  claim every i, one in @members {
    every j, other in @members {
      if i != j and one.entry is some(own) and other.entry is some(theirs) {
        own.number != theirs.number
      }
    }
  }
  // An entry that's suggested in someone's place is on that voyage too, and nobody else has it.
  claim every member in @members {
    every number in member.rivals {
      (any entry in @voyage.entries { entry.number == number })
        and every other in @members { other.entry?.number != number }
    }
  }

// `contenders` counts the best group and any that are a close call with it, shown or not.
pub type Report {
  pub readonly candidates: List<Candidate>,
  pub readonly group_count: Int,
  pub readonly contenders: Int,
}
  claim @candidates.is_empty() == (@contenders == 0) and 0 <= @contenders <= @group_count

pub fn report(voyages: [Frozen<Voyage>], story: Story, judge: Judge) -> Report {
  claim every shown in result.candidates { voyages.has(shown.voyage) }

  // The candidates are the search's first four groups, in its order, or all of them if it has
  // fewer.
  spec asked = story.query(voyages)
  spec found = search(voyages, asked, judge)
  claim result.group_count == found.size and result.candidates.size == min(found.size, 4)
  claim every place, shown in result.candidates { shown.shows(found[place], story, asked, judge) }

  // A traveler whose number was typed has that entry in every candidate, and no other fits as well.
  claim every shown in result.candidates {
    shown.members[0].keeps_to(read_number(story.ancestor.number, voyages))
      and every index, relative in story.relatives {
        shown.members[1 + index].keeps_to(read_number(relative.traveler.number, voyages))
      }
  }

  // Every group that's a close call with the best is counted, so A never looks surer than it is.
  claim result.contenders == close_calls(found)

  query = story.query(voyages)
  groups = search(voyages, query, judge)
  candidates = List.filled_by(min(groups.size, letters.size), place => {
    candidate(letters[place], groups[place], story, query, judge)
  })

  contenders = groups.count(group => group.points >= groups[0].points - close_call)
  Report { candidates, group_count: groups.size, contenders }
}

fn candidate(letter: Str, group: Group, story: Story, query: Query, judge: Judge) -> Candidate {
  require group.relative_lines.size == query.relatives.size == story.relatives.size
  proved require group.is_plausible(query, judge)
    and group.scores_its_clues(query, judge)
    and group.is_best(query, judge)

  // What's shown is the group's own entries, so it keeps the group's rules.
  claim result.shows(group, story, query, judge)
  claim result.members[0].keeps_to(query.ancestor.number)
  claim every index, kin in query.relatives {
    result.members[1 + index].keeps_to(kin.person.number)
  }

  entry = group.ancestor()
  findings = findings_for(judge, query.ancestor, entry, group.voyage)
  is_numbered = query.ancestor.is_numbered()
  var members: List<Member> = [
    Member { role: ancestor_role, who: :ancestor, entry, findings, is_numbered },
  ]
  spec first = members[0]
  scores = group.scores(query, judge)
  for index in 0..story.relatives.size {
    invariant members.size == 1 + index and members[0] == first
    invariant every done in 0..index {
      member = members[1 + done]
      member.shows(done, group, story, query, judge)
        and member.entry == group.relative(done)
        and are_free(member.rivals, group)
        and member.keeps_to(query.relatives[done].person.number)
    }

    members.push(relative(index, group, scores, story, query, judge))
  }

  observations = voyage_observations(judge, query, group.voyage)
  Candidate {
    number: entry.number,
    letter,
    voyage: group.voyage,
    points: group.points,
    observations,
    members,
  }
}

fn relative(
  index: Size,
  group: Group,
  scores: Scores,
  story: Story,
  query: Query,
  judge: Judge,
) -> Member {
  proved require group.is_plausible(query, judge)
    and group.scores_its_clues(query, judge)
    and group.is_best(query, judge)
  proved require index < query.relatives.size
    and are_scores(scores, group.voyage, group.ancestor_line, query, judge)
  proved require story.relatives.size == query.relatives.size
  claim result.shows(index, group, story, query, judge) and result.entry == group.relative(index)
  claim are_free(result.rivals, group) and result.keeps_to(query.relatives[index].person.number)

  (role, who) = (story.role(index), Who.relative(story.relatives[index].id))
  proof scores_are_clues(scores, group.voyage, group.ancestor_line, query, judge)
  losses = scores.losses(index, group.relative_lines)
  proof losses_are_clues(losses, index, scores, group, query, judge)
  prove scores.numbered[index] is none or every loss in losses { loss is none }
  rivals = rivals_among(losses, group)
  line = group.relative_lines[index] else return Member {
    role,
    who,
    entry: none,
    rivals,
    is_passed_over: losses.any(loss => loss is not none),
  }

  (kin, entry) = (query.relatives[index], group.voyage.entries[line])
  findings = findings_for(judge, kin.person, entry, group.voyage)
  ties = ties_for(index, entry, group, query, judge)
  Member { role, who, entry, findings, ties, rivals, is_numbered: kin.person.is_numbered() }
}

// The ties with the ancestor, and then those with the father or the husband.
fn ties_for(
  who: Size,
  entry: Entry,
  group: Group,
  query: Query,
  judge: Judge,
) -> List<Observation> {
  proved require who < query.relatives.size == group.relative_lines.size
  claim are_ties(result, who, entry, group, query, judge)

  (relation, register) = (query.relatives[who].relation, group.voyage.entries)
  ties = tie_observations(judge, relation, entry, group.ancestor(), register)
  head = query.head_for(who) else return ties
  his = group.relative(head) else return ties
  ties + pair_observations(judge, relation, entry, query.relatives[head].relation, his, register)
}

fn rivals_among(losses: [Int?], group: Group) -> List<Int> {
  proved require losses.size == group.voyage.entries.size and losses[group.ancestor_line] is none
  proved require every line, loss in losses { loss is none or not group.relative_lines.has(line) }
  claim every line, entry in group.voyage.entries {
    result.has(entry.number) == (losses[line] is some(points) and points <= 4)
  }

  claim are_free(result, group)
  claim result.is_empty() or any loss in losses { loss is not none }

  var lines = List<Size>()
  for line, loss in losses {
    invariant every other in 0..losses.size {
      lines.has(other) == (other < line and losses[other] is some(points) and points <= close_call)
    }

    if loss is some(points) and points <= close_call { lines.push(line) }
  }

  // Only the first few are listed, so the best go first.
  lines.sort_by(line => losses[line] else panic("a rival's line was offered"))
  lines.map(line => Int(group.voyage.entries[line].number))
}

fn findings_for(judge: Judge, person: Person, entry: Entry, voyage: Voyage) -> List<Finding> {
  Field.all.map(field => finding(judge, field, person, entry, voyage.year))
}
