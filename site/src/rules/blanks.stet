// A blank field never counts against a candidate. These proofs say so by rubbing a field out of
// any entry, and comparing what's made of it before and after.
import ./evidence { Field, Judge, Person, Tie }
import ./register { Entry, Relation, Year }

fn erased(entry: Entry, field: Field) -> Entry {
  match field {
    :name => Entry { ..entry, name: none }
    :father => Entry { ..entry, father: none }
    :sex => Entry { ..entry, sex: none }
    :age => Entry { ..entry, age: none }
    :district => Entry { ..entry, district: none }
  }
}

fn forgotten(person: Person, field: Field) -> Person {
  match field {
    :name => Person { ..person, name: none }
    :father => Person { ..person, father: none }
    :sex => Person { ..person, sex: none }
    :age => Person { ..person, age: none }
    :district => Person { ..person, district: none }
  }
}

// Whichever side leaves a field blank, the entry scores just what its other fields give it.
pub proof fn a_blank_costs_nothing(
  judge: Judge,
  person: Person,
  entry: Entry,
  year: Year,
  field: Field,
) {
  spec others = judge.fit(person, entry, year) - judge.points(field, person, entry, year)
  claim judge.fit(person, erased(entry, field), year) == others
  claim judge.fit(forgotten(person, field), entry, year) == others
}

// Two entries can only conflict over something that's written in them.
pub proof fn a_blank_parts_no_family(
  judge: Judge,
  tie: Tie,
  relation: Relation,
  relative: Entry,
  ancestor: Entry,
  field: Field,
) {
  require judge.tie(tie, relation, relative, ancestor) != :conflicts
  claim judge.tie(tie, relation, erased(relative, field), ancestor) != :conflicts
  claim judge.tie(tie, relation, relative, erased(ancestor, field)) != :conflicts
  claim judge.tie(tie, relation, Entry { ..relative, remark: none }, ancestor) != :conflicts
  claim judge.tie(tie, relation, relative, Entry { ..ancestor, remark: none }) != :conflicts
}

// Only a conflict can take an entry below 0, which is where the search passes it over.
pub proof fn only_conflicts_count_against(
  judge: Judge,
  person: Person,
  relation: Relation,
  entry: Entry,
  ancestor: Entry,
  year: Year,
) {
  claim judge.fit(person, entry, year) >= 0
    or any field: Field { judge.field(field, person, entry, year) == :conflicts }
  claim judge.kinship(relation, entry, ancestor) >= 0
    or any tie: Tie { judge.tie(tie, relation, entry, ancestor) == :conflicts }
}
