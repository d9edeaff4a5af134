// Each relative may be compared with one of the first two, who then are compared with nobody.
type Head = Int where 0 <= it <= 1
type Points = Int where -4 <= it <= 4
data Row { alone: [Points?; 4], head: Head?, pair: [[Points; 4]; 4] }
type Rows = List<Row> where it.size <= max_relatives
type Line = Int where 0 <= it <= 3

fn pair(head: Size, points: List<List<Int>>) -> Pair { Pair { head, points: Frozen.of(points) } }

test "a head gives up his favorite line for one that suits his child" {
  pairs: List<Pair?> = [none, pair(0, [[0, 0, -1], [0, 0, 5], [0, 0, 0]])]
  scores = Scores {
    alone: [[4, 1, none], [none, none, 2]],
    pairs,
    numbered: [none, none],
    line_count: 3,
  }

  expect scores.best().lines == [1, 2] and scores.best().points == 1 + 2 + 5
  expect scores.best_with(0, 0).lines == [0, 2] and scores.best_with(0, 0).points == 4 + 2 - 1
}

test "a pair can lift a relative to 0, but not the head" {
  pairs: List<Pair?> = [none, pair(0, [[0, 9], [0, 0]])]
  expect Scores {
    alone: [[0, none], [none, -9]],
    pairs,
    numbered: [none, none],
    line_count: 2,
  }.best().lines == [0, 1]

  expect Scores {
    alone: [[-1, none], [none, 0]],
    pairs,
    numbered: [none, none],
    line_count: 2,
  }.best().lines == [none, 1]
}

test "a head is left missing if he'd lower the points, but not if he'd only take another's place" {
  pairs: List<Pair?> = [none, pair(0, [[0, -4], [0, 0]])]
  expect Scores {
    alone: [[2, none], [none, 3]],
    pairs,
    numbered: [none, none],
    line_count: 2,
  }.best().lines == [none, 1]

  expect Scores {
    alone: [[3, none], [none, 3]],
    pairs,
    numbered: [none, none],
    line_count: 2,
  }.best().lines == [0, none]
}

test "a numbered relative keeps their line whatever it scores, and however well it would suit another" {
  scores = Scores {
    alone: [[9, 1], [-5, none]],
    pairs: [none, none],
    numbered: [none, 0],
    line_count: 2,
  }

  expect scores.best().lines == [1, 0] and scores.best().points == 1 - 5
}

test "a head can't push out a numbered relative, so he goes missing instead" {
  pairs: List<Pair?> = [none, pair(0, [[0, -4], [0, 0]])]
  scores = Scores { alone: [[3, none], [none, 1]], pairs, numbered: [none, 1], line_count: 2 }
  expect scores.best().lines == [none, 1] and scores.losses(0, [none, 1]) == [1, none]
}

// The points and the number found, unless the rules don't allow these seats.
fn slow_merit(scores: Scores, seats: [Size?]) -> (Int, Int)? {
  var total = 0, found = 0
  for who, seat in seats {
    if scores.numbered[who] is not none and seat != scores.numbered[who] { return none }
    line = seat else continue
    var points = try scores.alone[who][line]
    if scores.pairs[who] is some(it) and seats[it.head] is some(his) {
      points += it.points[his][line]
    }

    if (points < 0 and scores.numbered[who] is none) or seats[..who].has(seat) { return none }
    total += points
    found += 1
  }

  (total, found)
}

fn every_seating(size: Size) -> List<List<Size?>> {
  if size == 0 { return [[]] }
  seats: List<Size?> = [none, 0, 1, 2, 3]
  every_seating(size - 1).flat_map(
    rest => seats.filter(seat => seat is none or not rest.has(seat)).map(seat => rest + [seat])
  )
}

test "no seating beats the one that's found, with or without a line for one head" (
  rows: Rows,
  shift: u8,
  wanted: [(Line, Points)?; 5],
) {
  // The heads may stand anywhere in the story.
  size = rows.size
  pairs: List<Pair?> = List.filled_by(size, who => {
    row = (who + Int(shift)) % size
    if row < 2 { return none }
    pair(
      ((try rows[row].head) - Int(shift)).floor_mod(size),
      rows[row].pair.map(it => it.map(points => Int(points))),
    )
  })

  var alone: List<Offers> =
    rows.map(row => row.alone.map(offer => offer.map(points => Int(points))))
  var numbered: List<Size?> = List.filled(size, none)
  expect_best(Scores { alone, pairs, numbered, line_count: 4 })

  // The same again, as one relative after another is numbered.
  for who in 0..size {
    (own, points) = wanted[who] else continue
    if numbered.has(own) { continue }
    numbered[who] = own
    alone[who] = List.filled_by(4, line => if line == own { Int(points) } else { none })
    expect_best(Scores { alone, pairs, numbered, line_count: 4 })
  }
}

fn expect_best(scores: Scores) {
  size = scores.alone.size
  seatings = every_seating(size)
  best = scores.best()
  expect slow_merit(scores, best.lines) == best.merit()
  expect seatings.filter_map(seats => slow_merit(scores, seats)).max() == best.merit()
  for head in 0..size {
    losses = scores.losses(head, best.lines)
    for line in 0..4 {
      if not scores.is_head(head) or scores.offer(head, line, none) is none { continue }
      if scores.numbered.has(line) {
        expect losses[line] is none
        continue
      }

      his = scores.best_with(head, line)
      expect his.lines[head] == line and slow_merit(scores, his.lines) == his.merit()
      expect seatings
          .filter(seats => seats[head] == line)
          .filter_map(seats => slow_merit(scores, seats))
          .max()
        == his.merit()
      expect losses[line] == if best.lines.has(line) { none } else { best.points - his.points }
    }
  }
}
