// Seats a family in which some relatives' points depend on which line the father or the husband
// has. Once those men are seated, everyone else's points are fixed, which is what `best_seating`
// needs. So this tries each way to seat the men.
import ./seating {
  Offers, Seating, best_seating, is_possible, max_relatives, seat_points, seated_count,
}

// What a relative gains or loses beside a man, by his line and then by theirs.
pub type PairPoints = Frozen<List<List<Int>>>

// `man` is the relative whom another is compared with.
pub data Pair { man: Size, points: PairPoints }

// `alone` has what each line is worth to each relative, apart from their pair. That may be below 0.
pub data Scores { alone: List<Offers>, pairs: List<Pair?>, line_count: Size }
  where alone.size == pairs.size <= max_relatives
    and (every offers in alone { offers.size == line_count })
    and every pair in pairs {
      if pair is some(it) {
        pairs.get(it.man) is some(none)
          and it.points.size == line_count
          and every row in it.points { row.size == line_count }
      }
    }

// Whether anyone is compared with this relative.
fn Scores.is_man(self, who: Size) -> Bool { @pairs.any(pair => pair?.man == who) }

// The line of the man whom this relative is compared with, if there's such a man and he has one.
fn Scores.man_line(self, who: Size, seats: [Size?]) -> Size? { seats[(try @pairs[who]).man] }

// A relative's whole score for a line, unless there's more against it than for it.
fn Scores.offer(self, who: Size, line: Size, man_line: Size?) -> Int? {
  var points = try @alone[who][line]
  if @pairs[who] is some(pair) and man_line is some(his) { points += pair.points[his][line] }
  if points >= 0 { points } else { none }
}

// How many points it would cost to give the relative each line that's free, and that could be
// theirs. Another man may bring other relatives, so for him they're all chosen afresh.
pub fn Scores.losses(self, who: Size, seats: [Size?]) -> List<Int?> {
  (is_man, man_line) = (@is_man(who), @man_line(who, seats))
  most = @best().points
  List.filled_by(@line_count, line => {
    if seats.has(line) { return none }
    points = try @offer(who, line, man_line)
    if is_man { return most - @best_with(who, line).points }
    (try @offer(who, try seats[who], man_line)) - points
  })
}

pub fn Scores.best(self) -> Seating { @best_around(List.filled(@alone.size, none)) }

// The best seating of those that give the line to this man.
fn Scores.best_with(self, man: Size, line: Size) -> Seating {
  require @is_man(man) and @offer(man, line, none) is not none

  var men: List<Size?> = List.filled(@alone.size, none)
  men[man] = line
  @best_around(men)
}

// The men who have a line in `men` keep it.
fn Scores.best_around(self, men: [Size?]) -> Seating {
  var best: Seating? = none
  @try_men(edit best, men, 0, List.filled_by(men.size, who => @ceiling(who)))
  best else panic("the first way to seat the men is never passed over")
}

// Tries each line for each man from `who` on. Having none comes last, so that it loses a tie.
fn Scores.try_men(self, edit best: Seating?, men: [Size?], who: Size, ceilings: [Ceiling]) {
  if who == men.size {
    if best is some(found) and not @could_beat(found, men, ceilings) { return }
    seating = best_seating(@offers_around(men), @line_count)
    if best is some(found) and seating.merit() <= found.merit() { return }
    best = seating
    return
  }

  if men[who] is none and @is_man(who) {
    var tried = men.list()
    for line in 0..@line_count {
      if @offer(who, line, none) is none or men.has(line) { continue }
      tried[who] = line
      @try_men(edit best, tried, who + 1, ceilings)
    }
  }

  @try_men(edit best, men, who + 1, ceilings)
}

// Each man is offered just his own line, and nobody else is offered that.
fn Scores.offers_around(self, men: [Size?]) -> List<Offers> {
  List.filled_by(men.size, who => {
    (is_man, man_line) = (@is_man(who), @man_line(who, men))
    List.filled_by(@line_count, line => {
      if is_man and men[who] != line { return none }
      points = try @offer(who, line, man_line)
      if is_man or not men.has(line) { points } else { none }
    })
  })
}

// The most that a relative could score without their man, and beside each line that he could have.
data Ceiling { alone: Int?, beside: List<Int?> }

fn Scores.ceiling(self, who: Size) -> Ceiling {
  alone = @best_offer(who, none)
  pair = @pairs[who] else return Ceiling { alone, beside: [] }
  beside = List.filled_by(@line_count, his => {
    if @offer(pair.man, his, none) is none { none } else { @best_offer(who, his) }
  })

  Ceiling { alone, beside }
}

fn Scores.best_offer(self, who: Size, man_line: Size?) -> Int? {
  var best: Int? = none
  for line in 0..@line_count {
    points = @offer(who, line, man_line) else continue
    best = max(points, best else 0)
  }

  best
}

// Most ways to seat the men would lose even if everyone else had their favorite line.
fn Scores.could_beat(self, best: Seating, men: [Size?], ceilings: [Ceiling]) -> Bool {
  var points = 0, seated = 0
  for who, ceiling in ceilings {
    most = if @is_man(who) {
      @offer(who, men[who] else continue, none)
    } else if @man_line(who, men) is some(his) {
      ceiling.beside[his]
    } else {
      ceiling.alone
    }

    points += most else continue
    seated += 1
  }

  (points, seated) > best.merit()
}
