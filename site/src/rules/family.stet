// Seats a family in which some relatives' points depend on which line the father or the husband
// has. Once those men are seated, everyone else's points are fixed, which is what `best_seating`
// needs. So this tries each way to seat the men. A relative whose line was given is seated with
// them, and never moves.
import ./seating {
  Offers, Seating, best_seating, is_possible, max_relatives, seat_points, seated_count,
  total_points,
}

part proofs/family

// What a relative gains or loses beside a head, by his line and then by theirs.
pub type PairPoints = Frozen<List<List<Int>>>

// `head` is the father or the husband whom a relative is compared with.
pub data Pair { head: Size, points: PairPoints }

// `alone` has what each line is worth to each relative, apart from their pair. That may be below 0.
// `numbered` has the line of each relative whose entry number was given. That's their only offer,
// and they have it whatever it scores.
pub data Scores { alone: List<Offers>, pairs: List<Pair?>, numbered: List<Size?>, line_count: Size }
  where alone.size == pairs.size <= max_relatives
    and numbered.size == alone.size
    and (every offers in alone { offers.size == line_count })
    and (every who, seat in numbered {
      if seat is some(own) {
        own < line_count
          and (every line, offer in alone[who] { (offer is not none) == (line == own) })
          and every other in 0..numbered.size { other == who or numbered[other] != own }
      }
    })
    and every pair in pairs {
      if pair is some(it) {
        pairs.get(it.head) is some(none)
          and it.points.size == line_count
          and every row in it.points { row.size == line_count }
      }
    }

// Whether anyone is compared with this relative.
pub fn Scores.is_head(self, who: Size) -> Bool { @pairs.any(pair => pair?.head == who) }

// A relative's whole score for a seat, when the others have `seats`. Having none is worth nothing.
pub spec fn Scores.score(self, who: Size, seat: Size?, seats: [Size?]) -> Int {
  require who < @alone.size == seats.size

  seat_points(@alone[who], seat)
    + if seat is some(line)
        and line < @line_count
        and @pairs[who] is some(pair)
        and seats[pair.head] is some(his)
        and his < @line_count {
          pair.points[his][line]
        } else {
          0
        }
}

pub spec fn Scores.total(self, seats: [Size?]) -> Int {
  require seats.size == @alone.size

  range_list(0, seats.size).sum(who => @score(who, seats[who], seats))
}

pub spec fn Scores.is_open(self, who: Size, line: Size, seats: [Size?]) -> Bool {
  who < @alone.size == seats.size
    and line < @line_count
    and @alone[who][line] is not none
    and (@score(who, line, seats) >= 0 or @numbered[who] is not none)
}

// Whether the relatives could have these lines: all different, with every line that was given, and
// no other scoring below 0.
pub spec fn Scores.allows(self, seats: [Size?]) -> Bool {
  seats.size == @alone.size and every who, seat in seats {
    if seat is some(line) {
      @is_open(who, line, seats)
        and every other in 0..seats.size { other == who or seats[other] != line }
    } else {
      @numbered[who] is none
    }
  }
}

// Whether the seating is allowed and has just its scores, and only a head goes without a free line
// that could be his.
pub spec fn Scores.is_fair(self, seating: Seating) -> Bool {
  @allows(seating.lines)
    and seating.points == @total(seating.lines)
    and every who, seat in seating.lines {
      every line in 0..@line_count {
        if seat is none and not @is_head(who) and @is_open(who, line, seating.lines) {
          seating.lines.has(line)
        }
      }
    }
}

// Whether the seats have fewer points than `best`, or as many with no more relatives found.
pub spec fn Scores.is_no_better(self, seats: [Size?], best: Seating) -> Bool {
  require seats.size == @alone.size

  best.points > @total(seats)
    or (best.points == @total(seats) and seated_count(best.lines) >= seated_count(seats))
}

// The line of the head whom this relative is compared with, if there's such a head and he has one.
fn Scores.head_line(self, who: Size, seats: [Size?]) -> Size? { seats[(try @pairs[who]).head] }

// A relative's whole score for a line, unless there's more against it than for it and it wasn't
// given.
fn Scores.offer(self, who: Size, line: Size, head_line: Size?) -> Int? {
  var points = try @alone[who][line]
  if @pairs[who] is some(pair) and head_line is some(his) { points += pair.points[his][line] }
  if points >= 0 or @numbered[who] is not none { points } else { none }
}

// How many points it would cost to give the relative each line that's free, and that could be
// theirs. Another head may bring other relatives, so for him they're all chosen afresh.
pub fn Scores.losses(self, who: Size, seats: [Size?]) -> List<Int?> {
  proved require who < seats.size and @allows(seats)
  proved require every others: List<Size?> {
    if @allows(others) { @total(others) <= @total(seats) }
  }

  claim @are_losses(result, who, seats)

  (is_head, head_line) = (@is_head(who), @head_line(who, seats))
  most = @best().points
  List.filled_by(@line_count, line => {
    if seats.has(line) { return none }
    points = try @offer(who, line, head_line)
    if is_head { return most - @best_with(who, line).points }
    (try @offer(who, try seats[who], head_line)) - points
  })
}

pub spec fn Scores.are_losses(self, losses: [Int?], who: Size, seats: [Size?]) -> Bool {
  require who < seats.size == @alone.size

  losses.size == @line_count and every line, loss in losses {
    if seats.has(line) or not @is_open(who, line, seats) {
      loss is none
    } else if @is_head(who) {
      loss is some(points) and @is_least_loss(points, who, line, seats)
    } else if loss is some(points) {
      seats[who] is not none and points == @score(who, seats[who], seats) - @score(who, line, seats)
    } else {
      seats[who] is none
    }
  }
}

// Whether the best seating that gives the head this line has `loss` points fewer than `seats`.
pub spec fn Scores.is_least_loss(self, loss: Int, head: Size, line: Size, seats: [Size?]) -> Bool {
  require head < seats.size == @alone.size

  (any others: List<Size?> {
    @allows(others) and others[head] == line and @total(seats) - @total(others) == loss
  })
    and every others: List<Size?> {
      if @allows(others) and others[head] == line { @total(seats) - @total(others) >= loss }
    }
}

pub fn Scores.best(self) -> Seating {
  claim @is_fair(result)
  claim every seats: List<Size?> {
    if @allows(seats) { @is_no_better(seats, result) }
  }

  @best_around(@numbered)
}

// The best seating of those that give the line to this head.
fn Scores.best_with(self, head: Size, line: Size) -> Seating {
  proved require head < @alone.size
    and line < @line_count
    and @is_head(head)
    and @offer(head, line, none) is not none
    and not @numbered.has(line)
  claim @is_fair(result) and result.lines[head] == line
  claim every seats: List<Size?> {
    if @allows(seats) and seats[head] == line { @is_no_better(seats, result) }
  }

  var men = @numbered
  men[head] = line
  @best_around(men)
}

// Whoever has a line in `men` keeps it. That starts with the lines that were given.
fn Scores.best_around(self, men: [Size?]) -> Seating {
  proved require @are_men(men)
  claim @is_fair(result) and @keeps(result.lines, men, 0)
  claim @is_best(result, men, 0)

  var best: Seating? = none
  @try_men(edit best, men, 0, List.filled_by(men.size, who => @ceiling(who)))
  best else panic("the first way to seat the men is never passed over")
}

// Tries each line for each head from `who` on. Having none comes last, so that it loses a tie.
fn Scores.try_men(self, edit best: Seating?, men: [Size?], who: Size, ceilings: [Ceiling]) {
  proved require @are_men(men) and who <= men.size and @are_ceilings(ceilings)
  claim @improves(best, old best, men, who)
  claim best is some(found) and @is_best(found, men, who)

  if who == men.size {
    if best is some(found) and not @could_beat(found, men, ceilings) { return }
    seating = @seat_the_rest(men)
    if best is some(found) and seating.merit() <= found.merit() { return }
    best = seating
    return
  }

  if men[who] is none and @is_head(who) {
    var tried = men.list()
    for line in 0..@line_count {
      invariant every seats: List<Size?> {
        if @allows(seats) and @keeps(seats, men, who) and seats[who] is some(his) and his < line {
          best is some(found) and @is_no_better(seats, found)
        }
      }

      if @offer(who, line, none) is none or men.has(line) { continue }
      tried[who] = line
      @try_men(edit best, tried, who + 1, ceilings)
    }
  }

  @try_men(edit best, men, who + 1, ceilings)
}

fn Scores.seat_the_rest(self, men: [Size?]) -> Seating {
  proved require @are_men(men)
  claim @is_fair(result) and @keeps(result.lines, men, men.size)
  claim @is_best(result, men, men.size)

  offers = @offers_around(men)
  seating = best_seating(offers, @line_count)
  proof offers_are_scores(self, men, offers)
  prove is_possible(offers, seating.lines, @line_count)
  prove @keeps(seating.lines, men, men.size)
  prove every who, seat in @numbered {
    if seat is some(own) { seating.lines[who] == own }
  } by {
    prove if seat is some(own) { offers[who][own] == 0 and seating.lines.has(own) }
  }

  prove @allows(seating.lines)
  seating.plus(@given_points(men))
}

fn Scores.given_points(self, men: [Size?]) -> Int {
  proved require @are_men(men)
  claim result == range_list(0, men.size).sum(who => @score(who, @numbered[who], men))

  var points = 0
  for who, seat in @numbered {
    line = seat else continue
    points += @offer(who, line, @head_line(who, men)) else panic("a given line is always on offer")
  }

  points
}

// Each head is offered just his own line, and nobody else is offered that. The same goes for a line
// that was given. That's offered for 0, since `best_seating` would turn down less, and its points
// are added afterwards.
fn Scores.offers_around(self, men: [Size?]) -> List<Offers> {
  proved require @are_men(men)
  claim @are_offers_around(result, men)

  List.filled_by(men.size, who => {
    (is_head, head_line) = (@is_head(who), @head_line(who, men))
    if @numbered[who] is some(own) {
      return List.filled_by(@line_count, line => if line == own { 0 } else { none })
    }

    List.filled_by(@line_count, line => {
      if is_head and men[who] != line { return none }
      points = try @offer(who, line, head_line)
      if is_head or not men.has(line) { points } else { none }
    })
  })
}

// The most that a relative could score without their head, and beside each line that he could have.
data Ceiling { alone: Int?, beside: List<Int?> }

fn Scores.ceiling(self, who: Size) -> Ceiling {
  proved require who < @alone.size
  claim @is_ceiling(result, who)

  alone = @best_offer(who, none)
  pair = @pairs[who] else return Ceiling { alone, beside: [] }
  beside = List.filled_by(@line_count, his => {
    if @offer(pair.head, his, none) is none { none } else { @best_offer(who, his) }
  })

  Ceiling { alone, beside }
}

fn Scores.best_offer(self, who: Size, head_line: Size?) -> Int? {
  proved require who < @alone.size and if head_line is some(his) { his < @line_count }
  claim @is_most(result, who, head_line, @line_count)

  var best: Int? = none
  for line in 0..@line_count {
    points = @offer(who, line, head_line) else continue
    best = max(points, best else 0)
  }

  best
}

// Most ways to seat the men would lose even if everyone else had their favorite line.
fn Scores.could_beat(self, best: Seating, men: [Size?], ceilings: [Ceiling]) -> Bool {
  proved require @are_men(men) and @are_ceilings(ceilings)
  claim result or @is_best(best, men, men.size)

  var points = 0, seated = 0
  for who, ceiling in ceilings {
    invariant every seats: List<Size?> {
      if @allows(seats) and @keeps(seats, men, men.size) {
        range_list(0, who).sum(other => @score(other, seats[other], seats)) <= points
          and seated_count(seats[..who]) <= seated
      }
    }

    points += @most_for(who, men, ceiling) else continue
    seated += 1
  }

  (points, seated) > best.merit()
}

fn Scores.most_for(self, who: Size, men: [Size?], ceiling: Ceiling) -> Int? {
  proved require @are_men(men) and who < men.size and @is_ceiling(ceiling, who)
  claim every seats: List<Size?> {
    if @allows(seats) and @keeps(seats, men, men.size) {
      if result is some(most) { @score(who, seats[who], seats) <= most } else { seats[who] is none }
    }
  }

  if @is_head(who) or @numbered[who] is not none {
    return @offer(who, try men[who], @head_line(who, men))
  }

  if @head_line(who, men) is some(his) { ceiling.beside[his] } else { ceiling.alone }
}
