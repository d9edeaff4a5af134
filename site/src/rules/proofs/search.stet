part of search

// Turns what's known of a seating's offers into what's claimed of a group's clues.
proof fn offers_are_clues(
  offers: [Offers],
  voyage: Voyage,
  line: Size,
  query: Query,
  judge: Judge,
) {
  require line < voyage.entries.size and offers.size == query.relatives.size

  spec ancestor = voyage.entries[line]

  require every who, kin in query.relatives {
    offers[who].size == voyage.entries.size and every other, offer in offers[who] {
      (offer is not none) == is_open_to(kin, other, voyage, line, judge)
        and if offer is some(points) {
          points == relative_clues(judge, kin, voyage, ancestor, other)
        }
    }
  }

  claim every seats: List<Size?> {
    if could_be(voyage, line, seats, query, judge) {
      is_possible(offers, seats, voyage.entries.size)
    }
  }

  claim every seats: List<Size?> {
    if is_possible(offers, seats, voyage.entries.size) {
      total_points(offers, seats) == range_list(0, seats.size)
        .sum(who => relative_clues(judge, query.relatives[who], voyage, ancestor, seats[who]))
    }
  }
}
