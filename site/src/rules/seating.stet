// Gives each relative a line of one register, so that the family as a whole fits best. Letting each
// take their favorite in turn wouldn't do, since the first might take the only line that suits the
// second.

part proofs/seating

// The work doubles with each relative.
pub const max_relatives = 5

// What each line is worth to one relative, or none if it can't be theirs.
pub type Offers = List<Int?>

// Each relative's line, or none if they have none.
pub type Seating { pub readonly lines: List<Size?>, pub readonly points: Int, seated: Int }
  claim @seated == seated_count(@lines)
  // One line never stands for two relatives.
  claim every one in 0..@lines.size {
    every other in 0..@lines.size {
      one == other or @lines[one] is none or @lines[one] != @lines[other]
    }
  }

pub fn Seating.new(take lines: List<Size?>, points: Int) -> Seating {
  proved require every one, seat in lines {
    every other in 0..lines.size { one == other or seat is none or lines[other] != seat }
  }

  Seating { lines, points, seated: lines.count(seat => seat is not none) }
}

// The greater this is, the better.
pub fn Seating.merit(self) -> (Int, Int) { (@points, @seated) }

// Whether every relative has either no line, or one that was offered and comes before `end`, and
// the points are just those that were offered.
pub spec fn Seating.keeps_to(self, offers: [Offers], end: Int) -> Bool {
  @lines.size == offers.size
    and @points == total_points(offers, @lines)
    and every who in 0..offers.size {
      if @lines[who] is some(line) { line < end and offers[who].get(line) is some(some(_)) }
    }
}

// What one relative's seat is worth. Having none is worth nothing.
pub spec fn seat_points(offers: Offers, seat: Size?) -> Int {
  if seat is some(line) and offers.get(line) is some(some(points)) { points } else { 0 }
}

pub spec fn total_points(offers: [Offers], seats: [Size?]) -> Int {
  require seats.size == offers.size

  range_list(0, offers.size).sum(who => seat_points(offers[who], seats[who]))
}

pub spec fn seated_count(seats: [Size?]) -> Int { seats.count(seat => seat is not none) }

// Whether the relatives could have these lines, all of which come before `end`.
pub spec fn is_possible(offers: [Offers], seats: [Size?], end: Int) -> Bool {
  seats.size == offers.size and every who, seat in seats {
    if seat is some(line) {
      line < end
        and offers[who].get(line) is some(some(_))
        and every other in 0..seats.size { other == who or seats[other] != line }
    }
  }
}

// More points are better, and of two seatings that tie, the one that finds more relatives is.
pub spec fn Seating.is_as_good_as(self, seats: [Size?], offers: [Offers]) -> Bool {
  require seats.size == offers.size

  points = total_points(offers, seats)
  @points > points or (@points == points and seated_count(@lines) >= seated_count(seats))
}

pub fn best_seating(offers: [Offers], line_count: Size) -> Seating {
  require offers.size <= max_relatives
  claim result.keeps_to(offers, line_count)
  claim every seats: List<Size?> {
    if is_possible(offers, seats, line_count) { result.is_as_good_as(seats, offers) }
  }

  // Nobody goes without while a line that was offered to them is free, even if it's worth nothing.
  claim every who, seat in result.lines {
    every line in 0..line_count {
      if seat is none and offers[who].get(line) is some(some(points)) and points >= 0 {
        result.lines.has(line)
      }
    }
  }

  // A party is a set of relatives, with a bit for each. `best` has the best seating so far for each
  // party, in which the other relatives have no line.
  nobody = Seating { lines: List.filled(offers.size, none), points: 0, seated: 0 }
  var best = List.filled(1 << offers.size, nobody)
  proof nobody_is_best_at_first(nobody, offers)
  for line in 0..line_count {
    // Most lines suit none of the relatives.
    if offers.any(row => row[line] is not none) { offer_line(edit best, offers, line) }
  }

  proof everyone_is_in_the_last_party(offers.size)
  proof the_best_leaves_no_line_free(best[best.size - 1], offers, line_count)
  best[best.size - 1]
}

fn offer_line(edit best: List<Seating>, offers: [Offers], line: Size) {
  require offers.size <= max_relatives
  proved require is_offered_from(best, offers, line, best.size)
  proved require every party, seating in best { seating.is_best(offers, party, line) }
  claim is_offered_from(best, offers, line, 0)
  claim every party, seating in best { seating.is_best(offers, party, line + 1) }

  // Larger parties go first, so each builds on a smaller one that hasn't been given this line.
  for party in reverse 0..best.size {
    invariant every smaller in 0..party { best[smaller].is_best(offers, smaller, line) }

    for who in 0..offers.size {
      invariant is_offered_from(best, offers, line, party)

      invariant best[party].is_best_so_far(offers, party, line, who)

      points = offers[who][line] else continue
      if party & (1 << who) == 0 { continue }
      rest = best[party - (1 << who)]
      proof leaving(party, who)
      proof seating_one(offers, rest.lines, who, line)
      proof no_seating_beats(rest, offers, party, who, line)

      // A line that's worth nothing is still taken, so that blanks don't leave a relative unfound.
      if (rest.points + points, rest.seated + 1) > (best[party].points, best[party].seated) {
        best[party] = rest.with_line(who, line, points)
      }
    }
  }
}

fn Seating.with_line(self, who: Size, line: Size, points: Int) -> Seating {
  proved require not @lines.has(line) and who < @lines.size and @lines[who] is none
  claim result.lines == @lines.with_item_at(who, line) and result.points == @points + points
  claim result.seated == @seated + 1

  var lines = @lines
  lines[who] = line
  Seating { lines, points: @points + points, seated: @seated + 1 }
}
