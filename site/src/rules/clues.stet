// What a group ought to score, clue by clue. The search is proved to agree with this, so it has to
// stay apart from the code that adds the points up.
import ./evidence {
  Field, Judge, Person, Tie, Verdict, arrival_weight, is_filled, judge_port, port_weight,
}
import ./query { Kin, Query }
import ./register { Entry, Relation, Voyage, Year }

// A field counts only where both the family and the clerk gave it.
pub spec fn field_clues(judge: Judge, person: Person, entry: Entry, year: Year) -> Int {
  Field.all.sum(field => if person.knows(field) and is_filled(entry, field) {
    field.weight.points(judge.field(field, person, entry, year))
  } else {
    0
  })
}

pub spec fn tie_clues(
  judge: Judge,
  relation: Relation,
  relative: Entry,
  ancestor: Entry,
  register: [Entry],
) -> Int {
  Tie.all.sum(tie => tie.weight.points(judge.tie(tie, relation, relative, ancestor, register)))
}

pub spec fn voyage_clues(judge: Judge, query: Query, voyage: Voyage) -> Int {
  arrival = arrival_weight.points(judge.arrival(query.arrival, voyage))
  port = port_weight.points(judge_port(query.port, voyage))
  (if query.arrival is none { 0 } else { arrival }) + if query.port is none { 0 } else { port }
}

// A relative's own fields, and their ties with the ancestor. One who isn't found scores nothing.
pub spec fn relative_clues(
  judge: Judge,
  kin: Kin,
  voyage: Voyage,
  ancestor: Entry,
  seat: Size?,
) -> Int {
  line = seat else return 0
  entry = voyage.entries.get(line) else return 0
  field_clues(judge, kin.person, entry, voyage.year)
    + tie_clues(judge, kin.relation, entry, ancestor, voyage.entries)
}

// Whether one relative is compared with the other, who has to be the story's only father or
// husband.
pub spec fn is_paired_with(query: Query, who: Size, head: Size) -> Bool {
  (some(kin), some(he)) = (query.relatives.get(who), query.relatives.get(head)) else return false
  ((kin.relation is :mother | :brother | :sister and he.relation == :father)
      or (kin.relation is :son | :daughter and he.relation == :husband))
    and every other, second in query.relatives { other == head or second.relation != he.relation }
}

// The verdict that a pair would get if the relative were the ancestor, and the head her husband or
// their father.
pub spec fn pair_verdict(
  judge: Judge,
  tie: Tie,
  relation: Relation,
  relative: Entry,
  head: Entry,
  register: [Entry],
) -> Verdict {
  if tie is not :fathers | :generation | :remark { return :unknown }
  judge.tie(tie, if relation == :mother { :husband } else { :father }, head, relative, register)
}

pub spec fn pair_clues(
  judge: Judge,
  relation: Relation,
  relative: Entry,
  head: Entry,
  register: [Entry],
) -> Int {
  Tie.all.sum(
    tie => tie.weight.points(pair_verdict(judge, tie, relation, relative, head, register))
  )
}

// A relative's whole score for a seat, when the others have `seats`. Nobody is compared with a head
// who's missing.
pub spec fn whole_score(
  judge: Judge,
  query: Query,
  voyage: Voyage,
  ancestor: Entry,
  seats: [Size?],
  who: Size,
  seat: Size?,
) -> Int {
  require who < query.relatives.size == seats.size

  kin = query.relatives[who]
  relative_clues(judge, kin, voyage, ancestor, seat)
    + if query.head_for(who) is some(head)
        and seats[head] is some(his)
        and his < voyage.entries.size
        and seat is some(line)
        and line < voyage.entries.size {
          pair_clues(judge, kin.relation, voyage.entries[line], voyage.entries[his], voyage.entries)
        } else {
          0
        }
}

pub spec fn group_clues(
  judge: Judge,
  query: Query,
  voyage: Voyage,
  ancestor: Entry,
  seats: [Size?],
) -> Int {
  require seats.size == query.relatives.size

  voyage_clues(judge, query, voyage)
    + field_clues(judge, query.ancestor, ancestor, voyage.year)
    + range_list(0, seats.size)
      .sum(who => whole_score(judge, query, voyage, ancestor, seats, who, seats[who]))
}

// Whether the entry isn't ruled out for the person, and has their number if they have one.
pub spec fn may_have(person: Person, entry: Entry) -> Bool {
  not person.ruled_out.has(entry.number)
    and (person.number is none or person.number == entry.number)
}

// Whether a line isn't the ancestor's, and the relative may have it.
pub spec fn is_left_for(kin: Kin, line: Size, voyage: Voyage, ancestor_line: Size) -> Bool {
  line < voyage.entries.size
    and ancestor_line < voyage.entries.size
    and line != ancestor_line
    and may_have(kin.person, voyage.entries[line])
}

// Whether a line could be this relative's, when the others have `seats`.
pub spec fn is_open_to(
  who: Size,
  line: Size,
  seats: [Size?],
  voyage: Voyage,
  ancestor_line: Size,
  query: Query,
  judge: Judge,
) -> Bool {
  who < query.relatives.size == seats.size
    and is_left_for(query.relatives[who], line, voyage, ancestor_line)
    and (query.relatives[who].person.number is not none
      or whole_score(judge, query, voyage, voyage.entries[ancestor_line], seats, who, line) >= 0)
}

// Whether the relatives could be these lines: all different, and none ruled out. Those who have a
// number have its line, and no other has more against it than for it.
pub spec fn could_be_relatives(
  voyage: Voyage,
  ancestor_line: Size,
  seats: [Size?],
  query: Query,
  judge: Judge,
) -> Bool {
  seats.size == query.relatives.size and every who, seat in seats {
    if seat is some(line) {
      is_open_to(who, line, seats, voyage, ancestor_line, query, judge)
        and every other in 0..seats.size { other == who or seats[other] != line }
    } else {
      query.relatives[who].person.number is none
    }
  }
}

// Whether the entry is under another name, and has more against it than for it.
pub spec fn is_a_stranger(judge: Judge, person: Person, entry: Entry, year: Year) -> Bool {
  judge.field(:name, person, entry, year) == :conflicts
    and field_clues(judge, person, entry, year) < 0
}

// Whether the line has the relative's name, could be theirs, and is written as the ancestor's
// family. Its score leaves out any father or husband.
pub spec fn vouches(
  kin: Kin,
  line: Size,
  voyage: Voyage,
  ancestor_line: Size,
  judge: Judge,
) -> Bool {
  if not is_left_for(kin, line, voyage, ancestor_line) { return false }
  (entry, ancestor) = (voyage.entries[line], voyage.entries[ancestor_line])
  relative_clues(judge, kin, voyage, ancestor, line) >= 0
    and judge.field(:name, kin.person, entry, voyage.year) == :agrees
    and (judge.tie(:fathers, kin.relation, entry, ancestor, voyage.entries) == :agrees
      or judge.tie(:remark, kin.relation, entry, ancestor, voyage.entries) == :agrees)
}

// An entry that has one relative's number can't vouch as another.
pub spec fn someone_vouches(
  voyage: Voyage,
  ancestor_line: Size,
  query: Query,
  judge: Judge,
) -> Bool {
  any kin in query.relatives {
    any line in 0..voyage.entries.size {
      vouches(kin, line, voyage, ancestor_line, judge)
        and (kin.person.number is not none
          or every other in query.relatives { other.person.number != voyage.entries[line].number })
    }
  }
}

// Whether no field of the entry conflicts but its name, and a relative's entry vouches for it.
pub spec fn is_vouched_for(
  voyage: Voyage,
  ancestor_line: Size,
  query: Query,
  judge: Judge,
) -> Bool {
  entry = voyage.entries.get(ancestor_line) else return false
  (every field: Field {
    field == :name or judge.field(field, query.ancestor, entry, voyage.year) != :conflicts
  }) and someone_vouches(voyage, ancestor_line, query, judge)
}

// Whether the travelers could be these lines.
pub spec fn could_be(
  voyage: Voyage,
  ancestor_line: Size,
  seats: [Size?],
  query: Query,
  judge: Judge,
) -> Bool {
  ancestor_line < voyage.entries.size
    and may_have(query.ancestor, voyage.entries[ancestor_line])
    and (query.ancestor.number is not none
      or not is_a_stranger(judge, query.ancestor, voyage.entries[ancestor_line], voyage.year)
      or is_vouched_for(voyage, ancestor_line, query, judge))
    and could_be_relatives(voyage, ancestor_line, seats, query, judge)
}

// Whether no group with this ancestor scores more than `points`.
pub spec fn none_beats(
  points: Int,
  voyage: Voyage,
  line: Size,
  query: Query,
  judge: Judge,
) -> Bool {
  every seats: List<Size?> {
    if could_be(voyage, line, seats, query, judge) {
      group_clues(judge, query, voyage, voyage.entries[line], seats) <= points
    }
  }
}

// Whether the story allows any group with this ancestor.
pub spec fn has_group(voyage: Voyage, line: Size, query: Query, judge: Judge) -> Bool {
  any seats: List<Size?> { could_be(voyage, line, seats, query, judge) }
}
