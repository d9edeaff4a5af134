test "a relative gives up their favorite line when another needs it more" {
  seating = best_seating([[9, 8], [7, none]], 2)
  expect seating.lines == [1, 0] and seating.points == 15
}

test "with one line for two relatives, the better fit has it" {
  expect best_seating([[3], [4]], 1).lines == [none, 0]
}

test "a line that's worth nothing is better than none" {
  expect best_seating([[none, 0]], 2).lines == [1]
}

expect best_seating([], 3).lines.is_empty()
expect best_seating([[]], 0).lines == [none]

type Points = Int where 0 <= it <= 6
type Rows = List<[Points?; 4]> where it.size <= max_relatives

// Tries every seating, and gives the most points, and then the most relatives seated.
fn slow_best(offers: [Offers], taken: List<Int>) -> (Int, Int) {
  row = offers.first() else return (0, 0)
  var best = slow_best(offers[1..], taken)
  for line, offer in row {
    if offer is some(points) and not taken.has(line) {
      (rest, seated) = slow_best(offers[1..], taken + [line])
      if (rest + points, seated + 1) > best { best = (rest + points, seated + 1) }
    }
  }

  best
}

test "no seating is better than the one that's found" (rows: Rows) {
  offers: List<Offers> = rows.map(row => row.map(offer => offer.map(points => Int(points))))
  seating = best_seating(offers, 4)
  var points = 0
  for who, seat in seating.lines {
    if seat is some(line) { points += offers[who][line] else panic("it wasn't offered") }
  }

  expect seating.points == points
  expect (points, seating.lines.count(seat => seat is not none)) == slow_best(offers, [])
}
