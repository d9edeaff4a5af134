part of tables

// Whether each line has its name's verdict, and is on offer for just what its fields score, unless
// the person may not have it.
spec fn are_own_fits(fits: Fits, person: Person, voyage: Voyage, judge: Judge) -> Bool {
  fits.offers.size == fits.names.size == voyage.entries.size
    and every line, entry in voyage.entries {
      fits.names[line] == judge.field(:name, person, entry, voyage.year)
        and if fits.offers[line] is some(points) {
          may_have(person, entry) and points == field_clues(judge, person, entry, voyage.year)
        } else {
          not may_have(person, entry)
        }
    }
}

spec fn are_pair_points(
  points: PairPoints,
  relation: Relation,
  register: [Entry],
  judge: Judge,
) -> Bool {
  points.size == register.size and every his, row in points {
    row.size == register.size and every line in 0..register.size {
      row[line] == pair_clues(judge, relation, register[line], register[his], register)
    }
  }
}

spec fn is_pair(pair: Pair?, who: Size, voyage: Voyage, query: Query, judge: Judge) -> Bool {
  who < query.relatives.size
    and pair?.head == query.head_for(who)
    and if pair is some(it) {
      are_pair_points(it.points, query.relatives[who].relation, voyage.entries, judge)
    }
}

spec fn are_pairs(pairs: [Pair?], voyage: Voyage, query: Query, judge: Judge) -> Bool {
  pairs.size == query.relatives.size
    and every who, pair in pairs { is_pair(pair, who, voyage, query, judge) }
}

pub spec fn Tables.are_for(self, voyage: Voyage, query: Query, judge: Judge) -> Bool {
  @fits.size == query.relatives.size
    and (every who, row in @fits {
      are_own_fits(row, query.relatives[who].person, voyage, judge)
    })
    and are_pairs(@pairs, voyage, query, judge)
}

// Whether each line that's left for a relative has just the points of its clues.
pub spec fn are_scores(
  scores: Scores,
  voyage: Voyage,
  line: Size,
  query: Query,
  judge: Judge,
) -> Bool {
  line < voyage.entries.size == scores.line_count
    and are_pairs(scores.pairs, voyage, query, judge)
    and are_numbered_lines(scores.numbered, voyage, line, query)
    and every who, kin in query.relatives {
      every other, offer in scores.alone[who] {
        (offer is not none) == is_left_for(kin, other, voyage, line)
          and if offer is some(points) {
            points == relative_clues(judge, kin, voyage, voyage.entries[line], other)
          }
      }
    }
}

// Turns what's known of a family's scores into what's claimed of a group's clues.
pub proof fn scores_are_clues(
  scores: Scores,
  voyage: Voyage,
  line: Size,
  query: Query,
  judge: Judge,
) {
  require are_scores(scores, voyage, line, query, judge)

  spec ancestor = voyage.entries[line]
  claim every who in 0..query.relatives.size { scores.is_head(who) == query.is_head(who) }
  claim every seats: List<Size?> {
    every who in 0..query.relatives.size {
      every other in 0..voyage.entries.size {
        if seats.size == query.relatives.size {
          scores.is_open(who, other, seats)
              == is_open_to(who, other, seats, voyage, line, query, judge)
            and if scores.is_open(who, other, seats) {
              scores.score(who, other, seats)
                == whole_score(judge, query, voyage, ancestor, seats, who, other)
            }
        }
      }
    }
  }

  claim every seats: List<Size?> {
    scores.allows(seats) == could_be_relatives(voyage, line, seats, query, judge)
  }

  claim every seats: List<Size?> {
    if scores.allows(seats) {
      scores.total(seats) == range_list(0, seats.size)
        .sum(who => whole_score(judge, query, voyage, ancestor, seats, who, seats[who]))
    }
  }
}
