// Seats a family on one register. `best_seating` can't do that alone, since a relative's points may
// depend on which line their head has, and a numbered relative has their line whatever it scores.
// So the heads and the numbered relatives are seated first, and are called the anchors. This tries
// each way to seat those, and has `best_seating` seat the rest around them.
import ./seating {
  Offers, Seating, best_seating, is_possible, max_relatives, seat_points, seated_count,
  total_points,
}

part proofs/family

// What a relative gains or loses beside a head, by his line and then by theirs.
pub type PairPoints = Frozen<List<List<Int>>>

// `head` is the father or the husband whom a relative is compared with.
pub data Pair { head: Size, points: PairPoints }

// `alone` has what each line is worth to each relative, apart from their pair. That may be below 0.
// `numbered` has the line of each relative whose entry number was given. That's their only offer,
// and they have it whatever it scores.
pub data Scores { alone: List<Offers>, pairs: List<Pair?>, numbered: List<Size?>, line_count: Size }
  where alone.size == pairs.size <= max_relatives
    and numbered.size == alone.size
    and (every offers in alone { offers.size == line_count })
    and (every who, seat in numbered {
      if seat is some(own) {
        own < line_count
          and (every line, offer in alone[who] { (offer is not none) == (line == own) })
          and every other in 0..numbered.size { other == who or numbered[other] != own }
      }
    })
    and every pair in pairs {
      if pair is some(it) {
        pairs.get(it.head) is some(none)
          and it.points.size == line_count
          and every row in it.points { row.size == line_count }
      }
    }

// Whether anyone is compared with this relative.
pub fn Scores.is_head(self, who: Size) -> Bool { @pairs.any(pair => pair?.head == who) }

fn Scores.is_numbered(self, who: Size) -> Bool { @numbered[who] is not none }

fn Scores.is_anchor(self, who: Size) -> Bool { @is_numbered(who) or @is_head(who) }

// A relative's whole score for a seat, when the others have `seats`. Having none is worth nothing.
pub spec fn Scores.score(self, who: Size, seat: Size?, seats: [Size?]) -> Int {
  require who < @alone.size == seats.size

  seat_points(@alone[who], seat)
    + if seat is some(line)
        and line < @line_count
        and @pairs[who] is some(pair)
        and seats[pair.head] is some(his)
        and his < @line_count {
          pair.points[his][line]
        } else {
          0
        }
}

pub spec fn Scores.total(self, seats: [Size?]) -> Int {
  require seats.size == @alone.size

  range_list(0, seats.size).sum(who => @score(who, seats[who], seats))
}

pub spec fn Scores.is_open(self, who: Size, line: Size, seats: [Size?]) -> Bool {
  who < @alone.size == seats.size
    and line < @line_count
    and @alone[who][line] is not none
    and (@score(who, line, seats) >= 0 or @numbered[who] is not none)
}

// Whether the relatives could have these lines: all different, with each numbered relative on
// their own, and no other scoring below 0.
pub spec fn Scores.allows(self, seats: [Size?]) -> Bool {
  seats.size == @alone.size and every who, seat in seats {
    if seat is some(line) {
      @is_open(who, line, seats)
        and every other in 0..seats.size { other == who or seats[other] != line }
    } else {
      @numbered[who] is none
    }
  }
}

// Whether the seating is allowed and has just its scores, and only a head goes without a free line
// that could be his.
pub spec fn Scores.is_fair(self, seating: Seating) -> Bool {
  @allows(seating.lines)
    and seating.points == @total(seating.lines)
    and every who, seat in seating.lines {
      every line in 0..@line_count {
        if seat is none and not @is_head(who) and @is_open(who, line, seating.lines) {
          seating.lines.has(line)
        }
      }
    }
}

// Whether the seats have fewer points than `best`, or as many with no more relatives found.
pub spec fn Scores.is_no_better(self, seats: [Size?], best: Seating) -> Bool {
  require seats.size == @alone.size

  best.points > @total(seats)
    or (best.points == @total(seats) and seated_count(best.lines) >= seated_count(seats))
}

// The line of this relative's head, if they have a head and he has a line.
fn Scores.head_line(self, who: Size, seats: [Size?]) -> Size? { seats[(try @pairs[who]).head] }

// A relative's whole score for a line, unless there's more against it than for it and they aren't
// numbered.
fn Scores.offer(self, who: Size, line: Size, head_line: Size?) -> Int? {
  var points = try @alone[who][line]
  if @pairs[who] is some(pair) and head_line is some(his) { points += pair.points[his][line] }
  if points >= 0 or @is_numbered(who) { points } else { none }
}

// How many points it would cost to give the relative each line that's free, and that could be
// theirs. Another head may bring other relatives, so for him they're all chosen afresh.
pub fn Scores.losses(self, who: Size, seats: [Size?]) -> List<Int?> {
  proved require who < seats.size and @allows(seats)
  proved require every others: List<Size?> {
    if @allows(others) { @total(others) <= @total(seats) }
  }

  claim @are_losses(result, who, seats)

  (is_head, head_line) = (@is_head(who), @head_line(who, seats))
  most = @best().points
  List.filled_by(@line_count, line => {
    if seats.has(line) { return none }
    points = try @offer(who, line, head_line)
    if is_head { return most - @best_with(who, line).points }
    (try @offer(who, try seats[who], head_line)) - points
  })
}

pub spec fn Scores.are_losses(self, losses: [Int?], who: Size, seats: [Size?]) -> Bool {
  require who < seats.size == @alone.size

  losses.size == @line_count and every line, loss in losses {
    if seats.has(line) or not @is_open(who, line, seats) {
      loss is none
    } else if @is_head(who) {
      loss is some(points) and @is_least_loss(points, who, line, seats)
    } else if loss is some(points) {
      seats[who] is not none and points == @score(who, seats[who], seats) - @score(who, line, seats)
    } else {
      seats[who] is none
    }
  }
}

// Whether the best seating that gives the head this line has `loss` points fewer than `seats`.
pub spec fn Scores.is_least_loss(self, loss: Int, head: Size, line: Size, seats: [Size?]) -> Bool {
  require head < seats.size == @alone.size

  (any others: List<Size?> {
    @allows(others) and others[head] == line and @total(seats) - @total(others) == loss
  })
    and every others: List<Size?> {
      if @allows(others) and others[head] == line { @total(seats) - @total(others) >= loss }
    }
}

pub fn Scores.best(self) -> Seating {
  claim @is_fair(result)
  claim every seats: List<Size?> {
    if @allows(seats) { @is_no_better(seats, result) }
  }

  @best_around(@numbered)
}

// The best seating of those that give the line to this head.
fn Scores.best_with(self, head: Size, line: Size) -> Seating {
  proved require head < @alone.size
    and line < @line_count
    and @is_head(head)
    and @offer(head, line, none) is not none
    and not @numbered.has(line)
  claim @is_fair(result) and result.lines[head] == line
  claim every seats: List<Size?> {
    if @allows(seats) and seats[head] == line { @is_no_better(seats, result) }
  }

  var anchors = @numbered
  anchors[head] = line
  @best_around(anchors)
}

// The best seating in which whoever has a line in `anchors` keeps it.
fn Scores.best_around(self, anchors: [Size?]) -> Seating {
  proved require @are_anchors(anchors)
  claim @is_fair(result) and @keeps(result.lines, anchors, 0)
  claim @is_best(result, anchors, 0)

  var best: Seating? = none
  @try_heads(edit best, anchors, 0, List.filled_by(anchors.size, who => @ceiling(who)))
  best else panic("the first way to seat the anchors is never passed over")
}

// Tries each line for each head from `who` on who hasn't one yet. Having none comes last, so that
// it loses a tie.
fn Scores.try_heads(self, edit best: Seating?, anchors: [Size?], who: Size, ceilings: [Ceiling]) {
  proved require @are_anchors(anchors) and who <= anchors.size and @are_ceilings(ceilings)
  claim @improves(best, old best, anchors, who)
  claim best is some(found) and @is_best(found, anchors, who)

  if who == anchors.size {
    if best is some(found) and not @could_beat(found, anchors, ceilings) { return }
    seating = @seat_the_rest(anchors)
    if best is some(found) and seating.merit() <= found.merit() { return }
    best = seating
    return
  }

  if anchors[who] is none and @is_head(who) {
    var tried = anchors.list()
    for line in 0..@line_count {
      invariant every seats: List<Size?> {
        if @allows(seats)
            and @keeps(seats, anchors, who)
            and seats[who] is some(his)
            and his < line {
          best is some(found) and @is_no_better(seats, found)
        }
      }

      if @offer(who, line, none) is none or anchors.has(line) { continue }
      tried[who] = line
      @try_heads(edit best, tried, who + 1, ceilings)
    }
  }

  @try_heads(edit best, anchors, who + 1, ceilings)
}

fn Scores.seat_the_rest(self, anchors: [Size?]) -> Seating {
  proved require @are_anchors(anchors)
  claim @is_fair(result) and @keeps(result.lines, anchors, anchors.size)
  claim @is_best(result, anchors, anchors.size)

  offers = @offers_around(anchors)
  rest = best_seating(offers, @line_count)
  lines = List.filled_by(anchors.size, who => if @is_anchor(who) {
    anchors[who]
  } else {
    rest.lines[who]
  })

  prove is_possible(offers, rest.lines, @line_count)
  prove @keeps(lines, anchors, anchors.size) and @without_anchors(lines) == rest.lines
  proof offers_are_scores(self, anchors, offers)
  proof only_the_heads_matter(self, anchors, lines)
  prove @allows(lines)
  prove every line in 0..@line_count {
    lines.has(line) or not (anchors.has(line) or rest.lines.has(line))
  }

  Seating(lines, @points_of(anchors) + rest.points)
}

fn Scores.points_of(self, seats: [Size?]) -> Int {
  proved require @allows(seats)
  claim result == @total(seats)

  var points = 0
  for who, seat in seats {
    line = seat else continue
    points += @offer(who, line, @head_line(who, seats)) else panic("an allowed line is on offer")
  }

  points
}

// What the lines that the anchors leave are worth to the rest. An anchor is offered nothing.
fn Scores.offers_around(self, anchors: [Size?]) -> List<Offers> {
  proved require @are_anchors(anchors)
  claim @are_offers_around(result, anchors)

  List.filled_by(anchors.size, who => {
    if @is_anchor(who) { return List.filled(@line_count, none) }
    head_line = @head_line(who, anchors)
    List.filled_by(@line_count, line => {
      points = try @offer(who, line, head_line)
      if anchors.has(line) { none } else { points }
    })
  })
}

// The most that a relative could score without their head, and beside each line that he could have.
data Ceiling { alone: Int?, beside: List<Int?> }

fn Scores.ceiling(self, who: Size) -> Ceiling {
  proved require who < @alone.size
  claim @is_ceiling(result, who)

  alone = @best_offer(who, none)
  pair = @pairs[who] else return Ceiling { alone, beside: [] }
  beside = List.filled_by(@line_count, his => {
    if @offer(pair.head, his, none) is none { none } else { @best_offer(who, his) }
  })

  Ceiling { alone, beside }
}

fn Scores.best_offer(self, who: Size, head_line: Size?) -> Int? {
  proved require who < @alone.size and if head_line is some(his) { his < @line_count }
  claim @is_most(result, who, head_line, @line_count)

  var best: Int? = none
  for line in 0..@line_count {
    points = @offer(who, line, head_line) else continue
    best = max(points, best else 0)
  }

  best
}

// Most ways to seat the anchors would lose even if everyone else had their favorite line.
fn Scores.could_beat(self, best: Seating, anchors: [Size?], ceilings: [Ceiling]) -> Bool {
  proved require @are_anchors(anchors) and @are_ceilings(ceilings)
  claim result or @is_best(best, anchors, anchors.size)

  var points = 0, seated = 0
  for who, ceiling in ceilings {
    invariant every seats: List<Size?> {
      if @allows(seats) and @keeps(seats, anchors, anchors.size) {
        range_list(0, who).sum(other => @score(other, seats[other], seats)) <= points
          and seated_count(seats[..who]) <= seated
      }
    }

    points += @most_for(who, anchors, ceiling) else continue
    seated += 1
  }

  (points, seated) > best.merit()
}

fn Scores.most_for(self, who: Size, anchors: [Size?], ceiling: Ceiling) -> Int? {
  proved require @are_anchors(anchors) and who < anchors.size and @is_ceiling(ceiling, who)
  claim every seats: List<Size?> {
    if @allows(seats) and @keeps(seats, anchors, anchors.size) {
      if result is some(most) { @score(who, seats[who], seats) <= most } else { seats[who] is none }
    }
  }

  if @is_anchor(who) {
    return @offer(who, try anchors[who], @head_line(who, anchors))
  }

  if @head_line(who, anchors) is some(his) { ceiling.beside[his] } else { ceiling.alone }
}
