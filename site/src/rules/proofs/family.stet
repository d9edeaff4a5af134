part of family

// Whether the given lines are seated, and otherwise only men, each on a different line that could
// be his.
spec fn Scores.are_men(self, men: [Size?]) -> Bool {
  men.size == @alone.size and every who, seat in men {
    if @numbered[who] is not none {
      seat == @numbered[who]
    } else if seat is some(line) {
      @is_head(who)
        and line < @line_count
        and @alone[who][line] is some(points)
        and points >= 0
        and every other in 0..men.size { other == who or men[other] != line }
    }
  }
}

// Whether the men who have a line keep it, and those before `settled` who have none stay without.
spec fn Scores.keeps(self, seats: [Size?], men: [Size?], settled: Size) -> Bool {
  seats.size == men.size and every who in 0..men.size {
    if @is_head(who) and (who < settled or men[who] is not none) { seats[who] == men[who] }
  }
}

spec fn Scores.is_best(self, best: Seating, men: [Size?], settled: Size) -> Bool {
  every seats: List<Size?> {
    if @allows(seats) and @keeps(seats, men, settled) { @is_no_better(seats, best) }
  }
}

// Whether the best so far is unchanged, or is now a fair seating that's no worse.
spec fn Scores.improves(
  self,
  best: Seating?,
  before: Seating?,
  men: [Size?],
  settled: Size,
) -> Bool {
  best == before
    or (best is some(found)
      and @is_fair(found)
      and @keeps(found.lines, men, settled)
      and if before is some(earlier) {
        found.points > earlier.points
          or (found.points == earlier.points
            and seated_count(found.lines) >= seated_count(earlier.lines))
      })
}

// Whether no line before `end` offers the relative more than `most`, or anything if that's none.
spec fn Scores.is_most(self, most: Int?, who: Size, head_line: Size?, end: Size) -> Bool {
  require who < @alone.size
    and end <= @line_count
    and if head_line is some(his) { his < @line_count }

  (if most is some(points) { points >= 0 }) and every line in 0..end {
    if @alone[who][line] is some(own) {
      points = own
        + if @pairs[who] is some(pair) and head_line is some(his) {
          pair.points[his][line]
        } else {
          0
        }

      points < 0 or (most is some(limit) and points <= limit)
    }
  }
}

spec fn Scores.is_ceiling(self, ceiling: Ceiling, who: Size) -> Bool {
  require who < @alone.size

  @is_most(ceiling.alone, who, none, @line_count)
    and if @pairs[who] is some(pair) {
      ceiling.beside.size == @line_count and every his in 0..@line_count {
        if @alone[pair.head][his] is some(points)
            and (points >= 0 or @numbered[pair.head] is not none) {
          @is_most(ceiling.beside[his], who, his, @line_count)
        }
      }
    }
}

spec fn Scores.are_ceilings(self, ceilings: [Ceiling]) -> Bool {
  ceilings.size == @alone.size and every who, ceiling in ceilings { @is_ceiling(ceiling, who) }
}

spec fn Scores.are_offers_around(self, offers: [Offers], men: [Size?]) -> Bool {
  offers.size == men.size == @alone.size and every who, row in offers {
    row.size == @line_count and every line, offer in row {
      (offer is not none)
          == (@is_open(who, line, men)
            and if @is_head(who) or @numbered[who] is not none {
              men[who] == line
            } else {
              not men.has(line)
            })
        and if offer is some(points) {
          points == if @numbered[who] is none { @score(who, line, men) } else { 0 }
        }
    }
  }
}

// A score depends on nobody else's line but a head's.
proof fn only_the_men_matter(scores: Scores, men: [Size?], seats: [Size?]) {
  require scores.are_men(men) and scores.keeps(seats, men, men.size)
  claim every who in 0..men.size {
    every seat: Size? {
      scores.score(who, seat, seats) == scores.score(who, seat, men)
    }
  }
}

// Once the men are seated, the offers allow the same seats as the scores, for the same points but
// those of the given lines.
proof fn offers_are_scores(scores: Scores, men: [Size?], offers: [Offers]) {
  require scores.are_men(men) and scores.are_offers_around(offers, men)
  claim every seats: List<Size?> {
    if scores.keeps(seats, men, men.size) {
      scores.allows(seats)
        == (is_possible(offers, seats, scores.line_count)
          and every who, seat in seats { seat is not none or scores.numbered[who] is none })
    }
  }

  claim every seats: List<Size?> {
    if scores.keeps(seats, men, men.size) and scores.allows(seats) {
      scores.total(seats)
        == total_points(offers, seats)
          + range_list(0, men.size).sum(who => scores.score(who, scores.numbered[who], men))
    }
  } by {
    only_the_men_matter(scores, men, seats)
  }
}
