// Gives each relative a line of one register, so that the family as a whole fits best. Letting each
// take their favorite in turn wouldn't do, since the first might take the only line that suits the
// second.

// The work doubles with each relative.
pub const max_relatives = 5

// What each line is worth to one relative, or none if it can't be theirs.
pub type Offers = List<Int?>

// Each relative's line, or none if they have none.
pub type Seating { pub readonly lines: List<Size?>, pub readonly points: Int, seated: Int }
  // One line never stands for two relatives.
  claim every one in 0..@lines.size {
    every other in 0..@lines.size {
      one == other or @lines[one] is none or @lines[one] != @lines[other]
    }
  }

// Whether every relative has either no line, or one that was offered and comes before `end`, and
// the points are just those that were offered.
pub spec fn Seating.keeps_to(self, offers: [Offers], end: Int) -> Bool {
  @lines.size == offers.size
    and @points == total_points(offers, @lines)
    and every who in 0..offers.size {
      if @lines[who] is some(line) { line < end and offers[who].get(line) is some(some(_)) }
    }
}

// What one relative's seat is worth. Having none is worth nothing.
pub spec fn seat_points(offers: Offers, seat: Size?) -> Int {
  if seat is some(line) and offers.get(line) is some(some(points)) { points } else { 0 }
}

pub spec fn total_points(offers: [Offers], seats: [Size?]) -> Int {
  require seats.size == offers.size

  range_list(0, offers.size).sum(who => seat_points(offers[who], seats[who]))
}

pub fn best_seating(offers: [Offers], line_count: Size) -> Seating {
  require offers.size <= max_relatives
  claim result.keeps_to(offers, line_count)

  // A party is a set of relatives, with a bit for each. `best` has the best seating so far for each
  // party, in which the other relatives have no line.
  nobody = Seating { lines: List.filled(offers.size, none), points: 0, seated: 0 }
  var best = List.filled(1 << offers.size, nobody)
  for line in 0..line_count { offer_line(edit best, offers, line) }

  best[best.size - 1]
}

fn offer_line(edit best: List<Seating>, offers: [Offers], line: Size) {
  require offers.size <= max_relatives
  proved require is_offered_from(best, offers, line, best.size)
  claim is_offered_from(best, offers, line, 0)

  // Larger parties go first, so each builds on a smaller one that hasn't been given this line.
  for party in reverse 0..best.size {
    invariant is_offered_from(best, offers, line, party)

    for who in 0..offers.size {
      invariant is_offered_from(best, offers, line, party)

      points = offers[who][line] else continue
      if party & (1 << who) == 0 { continue }
      rest = best[party - (1 << who)]
      proof leaving(party, who)
      prove rest.lines[who] is none
      proof seating_one(offers, rest.lines, who, line)

      // A line that's worth nothing is still taken, so that blanks don't leave a relative unfound.
      if (rest.points + points, rest.seated + 1) > (best[party].points, best[party].seated) {
        best[party] = rest.with_line(who, line, points)
      }
    }
  }
}

// Only the parties from `first` on may have been given `line`.
spec fn is_offered_from(best: [Seating], offers: [Offers], line: Int, first: Int) -> Bool {
  best.size == 1 << offers.size and every party, seating in best {
    seating.keeps_to(offers, if party < first { line } else { line + 1 })
      and every who, seat in seating.lines { seat is none or is_in(party, who) }
  }
}

spec fn is_in(party: Int, who: Size) -> Bool { party & (1 << who) != 0 }

fn Seating.with_line(self, who: Size, line: Size, points: Int) -> Seating {
  proved require not @lines.has(line)
  claim result.lines == @lines.with_item_at(who, line) and result.points == @points + points
  claim result.seated == @seated + 1

  var lines = @lines
  lines[who] = line
  Seating { lines, points: @points + points, seated: @seated + 1 }
}

proof fn leaving(party: Int, who: Size) {
  require 0 <= party < 1 << max_relatives and who < max_relatives and is_in(party, who)
  claim 0 <= party - (1 << who) < party
  claim every other in 0..max_relatives {
    is_in(party - (1 << who), other) == (other != who and is_in(party, other))
  }
}

proof fn seating_one(offers: [Offers], seats: [Size?], who: Size, line: Size) {
  require who < seats.size == offers.size and seats[who] is none
  claim total_points(offers, seats.with_item_at(who, line))
    == total_points(offers, seats) + seat_points(offers[who], line)
}
