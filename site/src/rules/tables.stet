// What each line of a register is worth to each relative, which family.stet then chooses by.
import ./clues {
  could_be_relatives, field_clues, is_left_for, is_open_to, may_have, pair_clues, relative_clues,
  tie_clues, whole_score,
}
import ./evidence { Field, Judge, Person, Verdict, head_to }
import ./family { Pair, PairPoints, Scores }
import ./numbers { are_numbered_lines }
import ./query { Query }
import ./register { Entry, Relation, Voyage }
import ./seating { Offers }

part proofs/tables

// What's the same whoever the ancestor is, and so is worked out once for a voyage. Each list has a
// row for each relative.
pub data Tables { fits: List<Fits>, pairs: List<Pair?> }

// `offers` has what each line's own fields score as one person. `names` has the verdict on each
// line's name, and is kept just for `has_voucher`, which would otherwise compare them all again for
// each ancestor.
pub data Fits { offers: Offers, names: List<Verdict> }

pub fn Tables.new(voyage: Voyage, query: Query, judge: Judge) -> Tables {
  claim result.are_for(voyage, query, judge)

  fits = query.relatives.map(kin => own_fits(kin.person, voyage, judge))
  Tables { fits, pairs: pairs_on(voyage, query, judge) }
}

// What each line is worth to each relative, when the ancestor has `line`.
pub fn Tables.scores(
  self,
  voyage: Voyage,
  line: Size,
  query: Query,
  take numbered: List<Size?>,
  judge: Judge,
) -> Scores {
  proved require line < voyage.entries.size and @are_for(voyage, query, judge)
  proved require numbered.size == query.relatives.size
    and are_numbered_lines(numbered, voyage, line, query)
  claim are_scores(result, voyage, line, query, judge)

  alone = List.filled_by(
    @fits.size,
    who => offers_to(query.relatives[who].relation, @fits[who].offers, voyage, line, judge),
  )
  Scores { alone, pairs: @pairs, numbered, line_count: voyage.entries.size }
}

fn own_fits(person: Person, voyage: Voyage, judge: Judge) -> Fits {
  claim are_own_fits(result, person, voyage, judge)

  names = voyage.entries.map(entry => judge.field(:name, person, entry, voyage.year))
  offers: Offers = List.filled_by(names.size, line => {
    entry = voyage.entries[line]
    if person.excludes(entry) { return none }
    Field.name.weight.points(names[line]) + judge.fit_apart_from_name(person, entry, voyage.year)
  })

  Fits { offers, names }
}

// What each line scores as a relative, by its own fields and its ties with the ancestor.
fn offers_to(
  relation: Relation,
  fits: Offers,
  voyage: Voyage,
  ancestor_line: Size,
  judge: Judge,
) -> Offers {
  require fits.size == voyage.entries.size and ancestor_line < fits.size
  claim result.size == fits.size
  claim every line, offer in result {
    if line != ancestor_line and fits[line] is some(fit) {
      points = fit + tie_clues(
        judge,
        relation,
        voyage.entries[line],
        voyage.entries[ancestor_line],
        voyage.entries,
      )
      offer is some(offered) and offered == points
    } else {
      offer is none
    }
  }

  ancestor = voyage.entries[ancestor_line]
  List.filled_by(fits.size, line => {
    points =
      (try fits[line]) + judge.kinship(relation, voyage.entries[line], ancestor, voyage.entries)
    if line != ancestor_line { points } else { none }
  })
}

// What any two lines would score as each relative and their head.
fn pairs_on(voyage: Voyage, query: Query, judge: Judge) -> List<Pair?> {
  claim are_pairs(result, voyage, query, judge)

  // Comparing names is slow, and any child has the same ties with a father, so they share a table.
  var by_head = Map<Relation, PairPoints>(), pairs = List<Pair?>()
  for who, kin in query.relatives {
    invariant pairs.size == who
      and every done, pair in pairs { is_pair(pair, done, voyage, query, judge) }
    invariant every his_relation, points in by_head {
      theirs: Relation = if his_relation == :husband { :mother } else { :son }
      are_pair_points(points, theirs, voyage.entries, judge)
    }

    head = query.head_for(who) else {
      pairs.push(none)
      continue
    }

    his_relation = head_to(kin.relation)
    points = by_head.get(his_relation) else pair_points(kin.relation, voyage.entries, judge)
    by_head[his_relation] = points
    pairs.push(Pair { head, points })
  }

  pairs
}

fn pair_points(relation: Relation, register: [Entry], judge: Judge) -> PairPoints {
  claim are_pair_points(result, relation, register, judge)

  Frozen.of(
    register.map(his => register.map(entry => judge.pairing(relation, entry, his, register)))
  )
}
