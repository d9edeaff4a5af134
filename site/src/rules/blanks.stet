// A blank field never counts against a candidate. These proofs say so by rubbing a field out of
// any entry, and comparing what's made of it before and after.
import ./clues { could_be, could_be_relatives, group_clues, may_have }
import ./evidence { Field, Judge, Person, Tie, judge_port }
import ./query { Query }
import ./register { Entry, Relation, Voyage, Year }
import ./search { search }

fn erased(entry: Entry, field: Field) -> Entry {
  match field {
    :name => Entry { ..entry, name: none }
    :father => Entry { ..entry, father: none }
    :sex => Entry { ..entry, sex: none }
    :age => Entry { ..entry, age: none }
    :district => Entry { ..entry, district: none }
  }
}

fn forgotten(person: Person, field: Field) -> Person {
  match field {
    :name => Person { ..person, name: none }
    :father => Person { ..person, father: none }
    :sex => Person { ..person, sex: none }
    :age => Person { ..person, age: none }
    :district => Person { ..person, district: none }
  }
}

// Whichever side leaves a field blank, the entry scores just what its other fields give it.
pub proof fn a_blank_costs_nothing(
  judge: Judge,
  person: Person,
  entry: Entry,
  year: Year,
  field: Field,
) {
  spec others = judge.fit(person, entry, year) - judge.points(field, person, entry, year)
  claim judge.fit(person, erased(entry, field), year) == others
  claim judge.fit(forgotten(person, field), entry, year) == others
  claim judge.fit(person, Entry { ..entry, remark: none }, year) == judge.fit(person, entry, year)
}

// Two entries can only conflict over something that's written in them.
pub proof fn a_blank_parts_no_family(
  judge: Judge,
  tie: Tie,
  relation: Relation,
  relative: Entry,
  ancestor: Entry,
  register: [Entry],
  field: Field,
) {
  require judge.tie(tie, relation, relative, ancestor, register) != :conflicts
  claim judge.tie(tie, relation, erased(relative, field), ancestor, register) != :conflicts
  claim judge.tie(tie, relation, relative, erased(ancestor, field), register) != :conflicts
  claim judge.tie(tie, relation, Entry { ..relative, remark: none }, ancestor, register)
    != :conflicts
  claim judge.tie(tie, relation, relative, Entry { ..ancestor, remark: none }, register)
    != :conflicts
}

// The same goes for a relative and the father or the husband.
pub proof fn a_blank_parts_no_pair(
  judge: Judge,
  tie: Tie,
  relation: Relation,
  relative: Entry,
  head: Entry,
  register: [Entry],
  field: Field,
) {
  require judge.pair_tie(tie, relation, relative, head, register) != :conflicts
  claim every own in [erased(relative, field), Entry { ..relative, remark: none }] {
    judge.pair_tie(tie, relation, own, head, register) != :conflicts
  }

  claim every his in [erased(head, field), Entry { ..head, remark: none }] {
    judge.pair_tie(tie, relation, relative, his, register) != :conflicts
  }
}

// Nor does a blank in a third entry part them, or take anything from their tie.
pub proof fn a_blank_elsewhere_parts_no_family(
  judge: Judge,
  tie: Tie,
  relation: Relation,
  relative: Entry,
  ancestor: Entry,
  register: [Entry],
  line: Size,
  field: Field,
) {
  require line < register.size

  spec before = judge.tie(tie, relation, relative, ancestor, register)
  claim every third in [erased(register[line], field), Entry { ..register[line], remark: none }] {
    before == :conflicts
      or judge.tie(tie, relation, relative, ancestor, register.with_item_at(line, third)) == before
  }
}

// Which fields of the relative's entry each tie is about.
table is_about_relative(tie: Tie, relation: Relation, field: Field) -> Bool {
  :fathers    | :brother or :sister or :son or :daughter | :father   => true
  :fathers    | :father                                  | :name     => true
  :generation | :father or :mother or :son or :daughter  | :age      => true
  :districts  | _                                        | :district => true
  _           | _                                        | _         => false
}

table is_about_ancestor(tie: Tie, relation: Relation, field: Field) -> Bool {
  :fathers    | :brother or :sister or :father          | :father   => true
  :fathers    | :son or :daughter                       | :name     => true
  :generation | :father or :mother or :son or :daughter | :age      => true
  :districts  | _                                       | :district => true
  _           | _                                       | _         => false
}

// A tie scores nothing if it's about a blank, and a blank anywhere else takes nothing from it.
pub proof fn a_blank_costs_no_other_tie(
  judge: Judge,
  tie: Tie,
  relation: Relation,
  relative: Entry,
  ancestor: Entry,
  register: [Entry],
  field: Field,
) {
  spec before = tie.weight.points(judge.tie(tie, relation, relative, ancestor, register))
  spec without_own =
    tie.weight.points(judge.tie(tie, relation, erased(relative, field), ancestor, register))
  spec without_other =
    tie.weight.points(judge.tie(tie, relation, relative, erased(ancestor, field), register))
  claim if is_about_relative(tie, relation, field) {
    without_own == 0
  } else {
    without_own >= before
  }

  claim if is_about_ancestor(tie, relation, field) {
    without_other == 0
  } else {
    without_other >= before
  }
}

// A remark that's missing takes nothing from the other ties, or from a remark in the other entry.
pub proof fn a_missing_remark_costs_no_other_tie(
  judge: Judge,
  tie: Tie,
  relation: Relation,
  relative: Entry,
  ancestor: Entry,
  register: [Entry],
) {
  spec before = judge.tie(tie, relation, relative, ancestor, register)
  spec without_own =
    judge.tie(tie, relation, Entry { ..relative, remark: none }, ancestor, register)
  spec without_other =
    judge.tie(tie, relation, relative, Entry { ..ancestor, remark: none }, register)
  claim if tie != :remark { without_own == before and without_other == before }
  claim if tie == :remark and before != :conflicts {
    without_own == before or without_other == before
  }
}

// Only a conflict can take an entry below 0, and the search passes over none that scores more.
pub proof fn only_conflicts_count_against(
  judge: Judge,
  person: Person,
  relation: Relation,
  entry: Entry,
  ancestor: Entry,
  register: [Entry],
  year: Year,
) {
  claim judge.fit(person, entry, year) >= 0
    or any field: Field { judge.field(field, person, entry, year) == :conflicts }
  claim judge.kinship(relation, entry, ancestor, register) >= 0 or any tie: Tie {
    judge.tie(tie, relation, entry, ancestor, register) == :conflicts
  }

  claim every head: Entry {
    judge.pairing(relation, entry, head, register) >= 0 or any tie: Tie {
      judge.pair_tie(tie, relation, entry, head, register) == :conflicts
    }
  }
}

// However much is blank, one agreement gets an entry onto the list if nothing conflicts with it.
// A relative's number could bring conflicts of its own, or be on another ship.
pub proof fn one_agreement_is_enough(
  voyages: [Frozen<Voyage>],
  voyage: Frozen<Voyage>,
  line: Size,
  query: Query,
  judge: Judge,
) {
  require voyages.has(voyage) and line < voyage.entries.size

  spec entry = voyage.entries[line]

  require may_have(query.ancestor, entry)
  require every kin in query.relatives { kin.person.number is none }
  require any field: Field {
    judge.field(field, query.ancestor, entry, voyage.year) == :agrees
  }

  require every field: Field {
    judge.field(field, query.ancestor, entry, voyage.year) != :conflicts
  }

  require judge.arrival(query.arrival, voyage) != :conflicts
    and judge_port(query.port, voyage) != :conflicts

  claim if search(voyages, query, judge) returns groups {
    any group in groups { group.voyage == voyage and group.ancestor_line == line }
  }

  spec alone: List<Size?> = List.filled(query.relatives.size, none)

  // The entry scores above 0 even with no relative found, so its best group does too.
  prove group_clues(judge, query, voyage, entry, alone) > 0
}

// A family isn't lost for want of the ancestor's name, whichever side left it blank. If its points
// add up, it's listed, or a group with the same ancestor that scores as much or more is.
pub proof fn a_blank_name_hides_no_family(
  voyages: [Frozen<Voyage>],
  voyage: Frozen<Voyage>,
  line: Size,
  seats: List<Size?>,
  query: Query,
  judge: Judge,
) {
  require voyages.has(voyage) and line < voyage.entries.size

  spec entry = voyage.entries[line]

  require entry.name is none or query.ancestor.name is none
  require may_have(query.ancestor, entry)
  require could_be_relatives(voyage, line, seats, query, judge)

  spec points = group_clues(judge, query, voyage, entry, seats)
  claim if points > 0 and search(voyages, query, judge) returns groups {
    any group in groups {
      group.voyage == voyage and group.ancestor_line == line and group.points >= points
    }
  }
}
