part of family

// Whether this is an allowed seating in which only anchors have lines.
spec fn Scores.are_anchors(self, anchors: [Size?]) -> Bool {
  @allows(anchors) and every who, seat in anchors { seat is none or @is_anchor(who) }
}

// Whether the anchors who have a line keep it, and those before `settled` who have none stay
// without.
spec fn Scores.keeps(self, seats: [Size?], anchors: [Size?], settled: Size) -> Bool {
  seats.size == anchors.size == @alone.size and every who in 0..anchors.size {
    if @is_anchor(who) and (who < settled or anchors[who] is not none) {
      seats[who] == anchors[who]
    }
  }
}

spec fn Scores.is_best(self, best: Seating, anchors: [Size?], settled: Size) -> Bool {
  every seats: List<Size?> {
    if @allows(seats) and @keeps(seats, anchors, settled) { @is_no_better(seats, best) }
  }
}

// Whether the best so far is unchanged, or is now a fair seating that's no worse.
spec fn Scores.improves(
  self,
  best: Seating?,
  before: Seating?,
  anchors: [Size?],
  settled: Size,
) -> Bool {
  best == before
    or (best is some(found)
      and @is_fair(found)
      and @keeps(found.lines, anchors, settled)
      and if before is some(earlier) {
        found.points > earlier.points
          or (found.points == earlier.points
            and seated_count(found.lines) >= seated_count(earlier.lines))
      })
}

// Whether no line before `end` offers the relative more than `most`, or anything if that's none.
spec fn Scores.is_most(self, most: Int?, who: Size, head_line: Size?, end: Size) -> Bool {
  require who < @alone.size
    and end <= @line_count
    and if head_line is some(his) { his < @line_count }

  (if most is some(points) { points >= 0 }) and every line in 0..end {
    if @alone[who][line] is some(own) {
      points = own
        + if @pairs[who] is some(pair) and head_line is some(his) {
          pair.points[his][line]
        } else {
          0
        }

      points < 0 or (most is some(limit) and points <= limit)
    }
  }
}

spec fn Scores.is_ceiling(self, ceiling: Ceiling, who: Size) -> Bool {
  require who < @alone.size

  @is_most(ceiling.alone, who, none, @line_count)
    and if @pairs[who] is some(pair) {
      ceiling.beside.size == @line_count and every his in 0..@line_count {
        if @alone[pair.head][his] is some(points)
            and (points >= 0 or @numbered[pair.head] is not none) {
          @is_most(ceiling.beside[his], who, his, @line_count)
        }
      }
    }
}

spec fn Scores.are_ceilings(self, ceilings: [Ceiling]) -> Bool {
  ceilings.size == @alone.size and every who, ceiling in ceilings { @is_ceiling(ceiling, who) }
}

spec fn Scores.are_offers_around(self, offers: [Offers], anchors: [Size?]) -> Bool {
  offers.size == anchors.size == @alone.size and every who, row in offers {
    row.size == @line_count and every line, offer in row {
      (offer is not none)
          == (not @is_anchor(who) and @is_open(who, line, anchors) and not anchors.has(line))
        and if offer is some(points) { points == @score(who, line, anchors) }
    }
  }
}

spec fn Scores.without_anchors(self, seats: [Size?]) -> [Size?] {
  require seats.size == @alone.size

  range_list(0, seats.size).map(who => @seat_unless_anchor(who, seats))
}

spec fn Scores.seat_unless_anchor(self, who: Size, seats: [Size?]) -> Size? {
  require who < seats.size == @alone.size

  if @is_anchor(who) { none } else { seats[who] }
}

// A score depends on nobody else's line but a head's.
proof fn only_the_heads_matter(scores: Scores, anchors: [Size?], seats: [Size?]) {
  require scores.are_anchors(anchors) and scores.keeps(seats, anchors, anchors.size)
  claim every who in 0..anchors.size {
    every seat: Size? {
      scores.score(who, seat, seats) == scores.score(who, seat, anchors)
    }
  }
}

proof fn counts_add_up(seats: [Size?], anchors: [Size?], rest: [Size?]) {
  require seats.size == anchors.size == rest.size
  require every who, seat in seats {
    (seat == anchors[who] and rest[who] is none) or (seat == rest[who] and anchors[who] is none)
  }

  claim seated_count(seats) == seated_count(anchors) + seated_count(rest)

  last = seats.size - 1
  if last >= 0 { counts_add_up(seats[..last], anchors[..last], rest[..last]) }
}

// Once the anchors are seated, the offers allow the rest the same seats as the scores do, for the
// same points.
proof fn offers_are_scores(scores: Scores, anchors: [Size?], offers: [Offers]) {
  require scores.are_anchors(anchors) and scores.are_offers_around(offers, anchors)
  claim every seats: List<Size?> {
    if scores.keeps(seats, anchors, anchors.size) {
      scores.allows(seats) == is_possible(offers, scores.without_anchors(seats), scores.line_count)
    }
  }

  claim every seats: List<Size?> {
    if scores.keeps(seats, anchors, anchors.size) and scores.allows(seats) {
      rest = scores.without_anchors(seats)
      scores.total(seats) == scores.total(anchors) + total_points(offers, rest)
        and seated_count(seats) == seated_count(anchors) + seated_count(rest)
    }
  } by {
    only_the_heads_matter(scores, anchors, seats)
    counts_add_up(seats, anchors, scores.without_anchors(seats))
  }
}
