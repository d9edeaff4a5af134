part of seating

spec fn is_in(party: Int, who: Size) -> Bool { party & (1 << who) != 0 }

spec fn are_within(seats: [Size?], party: Int) -> Bool {
  every who, seat in seats { seat is none or is_in(party, who) }
}

// Only the parties from `first` on may have been given `line`.
spec fn is_offered_from(best: [Seating], offers: [Offers], line: Int, first: Int) -> Bool {
  best.size == 1 << offers.size and every party, seating in best {
    seating.keeps_to(offers, if party < first { line } else { line + 1 })
      and are_within(seating.lines, party)
  }
}

// Whether the party can't do better with the lines before `end`.
spec fn Seating.is_best(self, offers: [Offers], party: Int, end: Int) -> Bool {
  every seats: List<Size?> {
    if is_possible(offers, seats, end) and are_within(seats, party) {
      @is_as_good_as(seats, offers)
    }
  }
}

// The same, when `line` is open too, but only to the first `tried` relatives.
spec fn Seating.is_best_so_far(
  self,
  offers: [Offers],
  party: Int,
  line: Size,
  tried: Size,
) -> Bool {
  every seats: List<Size?> {
    if is_possible(offers, seats, line + 1)
        and are_within(seats, party)
        and every who in tried..seats.size { seats[who] != line } {
      @is_as_good_as(seats, offers)
    }
  }
}

proof fn leaving(party: Int, who: Size) {
  require 0 <= party < 1 << max_relatives and who < max_relatives and is_in(party, who)
  claim 0 <= party - (1 << who) < party
  claim every other in 0..max_relatives {
    is_in(party - (1 << who), other) == (other != who and is_in(party, other))
  }
}

proof fn everyone_is_in_the_last_party(size: Size) {
  require size <= max_relatives
  claim every who in 0..size { is_in((1 << size) - 1, who) }
}

proof fn seating_one(offers: [Offers], seats: [Size?], who: Size, line: Size) {
  require who < seats.size == offers.size and seats[who] is none
  claim total_points(offers, seats.with_item_at(who, line))
    == total_points(offers, seats) + seat_points(offers[who], line)
  claim seated_count(seats.with_item_at(who, line)) == seated_count(seats) + 1
}

proof fn nobody_is_best_at_first(nobody: Seating, offers: [Offers]) {
  require nobody.points == 0
  claim every seats: List<Size?> {
    if is_possible(offers, seats, 0) { nobody.is_as_good_as(seats, offers) }
  }
}

// A seating that gives `line` to `who` is one for the rest of the party, with that line added.
proof fn no_seating_beats(rest: Seating, offers: [Offers], party: Int, who: Size, line: Size) {
  require who < offers.size <= max_relatives
    and 0 <= party < 1 << max_relatives
    and is_in(party, who)
  require rest.is_best(offers, party - (1 << who), line)
  claim every seats: List<Size?> {
    if is_possible(offers, seats, line + 1) and are_within(seats, party) and seats[who] == line {
      most = rest.points + seat_points(offers[who], line)
      most > total_points(offers, seats)
        or (most == total_points(offers, seats) and rest.seated + 1 >= seated_count(seats))
    }
  } by {
    spec others = seats.with_item_at(who, none)
    prove rest.is_as_good_as(others, offers)
    seating_one(offers, others, who, line)
  }
}

proof fn the_best_leaves_no_line_free(best: Seating, offers: [Offers], end: Size) {
  require best.keeps_to(offers, end)
  require every seats: List<Size?> {
    if is_possible(offers, seats, end) { best.is_as_good_as(seats, offers) }
  }

  claim every who, seat in best.lines {
    every line in 0..end {
      if seat is none and offers[who].get(line) is some(some(points)) and points >= 0 {
        best.lines.has(line)
      }
    }
  } by {
    // If the line were free, this seating would be possible, and better.
    prove best.lines.has(line) or is_possible(offers, best.lines.with_item_at(who, line), end)
  }
}
