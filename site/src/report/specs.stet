// What a report ought to show. report.stet is proved to agree with this, so it has to stay apart
// from the code that builds one.
part of report

pub spec fn Member.keeps_to(self, number: Int?) -> Bool {
  @is_numbered == (number is not none)
    and if number is some(own) {
      @entry is some(entry) and entry.number == own and @rivals.is_empty()
    }
}

// The margin is written out, so that narrowing `close_call` can't go unnoticed.
pub spec fn close_calls(groups: [Group]) -> Int {
  best = groups.first() else return 0
  groups.count(group => best.points - group.points <= 4)
}

// Whether the travelers, in the story's order, each have the entry that the group gave them,
// with every agreement and conflict that it has.
pub spec fn Candidate.shows(self, group: Group, story: Story, query: Query, judge: Judge) -> Bool {
  @voyage == group.voyage
    and @points == group.points
    and @number == group.ancestor().number
    and story.relatives.size
      == query.relatives.size
      == group.relative_lines.size
      == @members.size - 1
    and tells_of_voyage(@observations, judge, query, @voyage)
    and @members[0].who == :ancestor
    and @members[0].role == "Ancestor"
    and @members[0].entry == group.ancestor()
    and @members[0].is_compared_with(query.ancestor, @voyage, judge)
    and every index in 0..query.relatives.size {
      @members[1 + index].shows(index, group, story, query, judge)
    }
}

pub spec fn Member.shows(
  self,
  index: Size,
  group: Group,
  story: Story,
  query: Query,
  judge: Judge,
) -> Bool {
  opaque

  require index < story.relatives.size
    and story.relatives.size == query.relatives.size == group.relative_lines.size

  @who == :relative(story.relatives[index].id)
    and @role == story.role(index)
    and @entry == group.relative(index)
    and @is_compared_with(query.relatives[index].person, group.voyage, judge)
    and are_rivals(@rivals, index, group, query, judge)
    and if @entry is some(entry) { are_ties(@ties, index, entry, group, query, judge) }
}

// Whether they have the verdict on each of the relative's clues with the ancestor, the father and
// the husband.
pub spec fn are_ties(
  shown: [Observation],
  who: Size,
  entry: Entry,
  group: Group,
  query: Query,
  judge: Judge,
) -> Bool {
  require who < query.relatives.size == group.relative_lines.size

  (relation, register) = (query.relatives[who].relation, group.voyage.entries)
  tells_of_ties(shown, judge, relation, entry, group.ancestor(), register)
    and every head in [Relation.father, Relation.husband] {
      tells_of_pair(
        shown,
        judge,
        relation,
        entry,
        head,
        paired_entry(who, head, group, query),
        register,
      )
    }
}

// The entry of the father, or of the husband, if this relative is compared with him.
pub spec fn paired_entry(who: Size, relation: Relation, group: Group, query: Query) -> Entry? {
  require who < query.relatives.size == group.relative_lines.size

  head = try query.head_for(who)
  if query.relatives[head].relation == relation {
    group.voyage.entries[try group.relative_lines[head]]
  } else {
    none
  }
}

pub spec fn Member.is_compared_with(self, person: Person, voyage: Voyage, judge: Judge) -> Bool {
  if @entry is some(entry) {
    every shown in @findings {
      shown.verdict == judge.field(shown.field, person, entry, voyage.year)
    }
  }
}

// Whether these are just the free entries that could take the relative's place, and cost the group
// 4 points at most.
pub spec fn are_rivals(
  numbers: [Int],
  who: Size,
  group: Group,
  query: Query,
  judge: Judge,
) -> Bool {
  every line, entry in group.voyage.entries {
    numbers.has(entry.number)
      == (not group.relative_lines.has(line) and is_near(line, who, group, query, judge))
  }
}

// Another head may bring other relatives, even if he's missing. For anyone else, the rest of the
// group stays as it is.
pub spec fn is_near(line: Size, who: Size, group: Group, query: Query, judge: Judge) -> Bool {
  opaque

  (voyage, ancestor, seats) =
    (group.voyage, group.voyage.entries[group.ancestor_line], group.relative_lines)
  if query.is_head(who) {
    return any others: List<Size?> {
      could_be_relatives(voyage, group.ancestor_line, others, query, judge)
        and others[who] == line
        and group.points - group_clues(judge, query, voyage, ancestor, others) <= 4
    }
  }

  is_open_to(who, line, seats, voyage, group.ancestor_line, query, judge)
    and seats[who] is not none
    and whole_score(judge, query, voyage, ancestor, seats, who, seats[who])
        - whole_score(judge, query, voyage, ancestor, seats, who, line)
      <= 4
}

spec fn are_free(numbers: [Int], group: Group) -> Bool {
  every number in numbers {
    any free in 0..group.voyage.entries.size {
      group.voyage.entries[free].number == number
        and free != group.ancestor_line
        and not group.relative_lines.has(free)
    }
  }
}
