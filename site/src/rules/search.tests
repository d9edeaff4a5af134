import ./evidence { Field, Person, Tie }
import ./fixtures { judge, test_ship }
import ./names { Name }
import ./query { Kin }
import ./register { Entry, Relation, Remark, Sex }
import ./search_helpers { brother, entry, named, numbered, numbers_found }
import ./years { Span }

test "a brother on another ship is no brother, however well he fits" {
  voyages = [test_ship([entry(10, "Sukhia", :female)]), test_ship([entry(11, "Ramdin", :male)])]
  expect numbers_found(voyages, Query { ancestor: named("Sukhia"), relatives: [brother("Ramdin")] })
    == [[10, 0]]
}

test "a pair on one ship comes before a lone namesake" {
  voyages = [
    test_ship([entry(10, "Sukhia", :female)]),
    test_ship([entry(20, "Ramdeen", :male), entry(30, "Dookhia", :female)]),
  ]
  expect numbers_found(voyages, Query { ancestor: named("Sukhia"), relatives: [brother("Ramdin")] })
    == [[30, 20], [10, 0]]
}

test "three brothers with one name need three entries" {
  voyages = [test_ship([entry(10, "Ramdin", :male), entry(20, "Ramdeen", :male)])]
  query = Query { ancestor: named("Ramdin"), relatives: [brother("Ramdin"), brother("Ramdin")] }
  expect numbers_found(voyages, query) == [[10, 20, 0], [20, 10, 0]]
}

test "an entry that's all blank can still be the brother, where a conflicting one can't" {
  voyages = [
    test_ship([entry(10, "Sukhia", :female), entry(20, "Gopal", :male), entry(30, "", none)]),
  ]
  expect numbers_found(voyages, Query { ancestor: named("Sukhia"), relatives: [brother("Ramdin")] })
    == [[10, 30]]
}

test "an entry that's ruled out for one traveler is still open to another" {
  voyages = [test_ship([entry(10, "Ramdin", :male), entry(20, "Ramdeen", :male)])]
  query = Query {
    ancestor: Person { ..named("Ramdin"), ruled_out: [10] },
    relatives: [brother("Ramdin")],
  }

  expect numbers_found(voyages, query) == [[20, 10]]
}

test "the remembered voyage adds to a group's points, or takes from them" {
  voyages = [test_ship([entry(10, "Sukhia", :female)])]
  right = Query {
    ancestor: named("Sukhia"),
    arrival: Span { low: 1870, high: 1879 },
    port: :madras,
  }

  expect search(voyages, right, judge()).map(group => group.points) == [8 + 2 + 1]
  expect search(voyages, Query { ..right, port: :bombay }, judge()).map(group => group.points)
    == [8 + 2 - 4]
}

test "a story with nothing in it finds nobody" {
  expect numbers_found([test_ship([entry(10, "Sukhia", :female)])], Query { ancestor: Person {} })
    .is_empty()
}

// With only two names, generated people are often confused with one another.
type Called = sukhia | ramdin
data Sketch { name: Called?, father: Called?, sex: Sex? }
type Passengers = List<Sketch> where it.size <= 5
type Relatives = List<(Relation, Sketch)> where it.size <= 3

fn name_of(called: Called?) -> Name? { Name.read((try called).name) }

fn Sketch.person(self) -> Person {
  Person { name: name_of(@name), father: name_of(@father), sex: @sex }
}

fn has_conflict(person: Person, entry: Entry) -> Bool {
  Field.all.any(field => judge().field(field, person, entry, 1872) == :conflicts)
}

// Whether the entry, as this relative, would conflict with one who's found and is paired with them.
fn conflicts_in_a_pair(who: Size, entry: Entry, group: Group, query: Query) -> Bool {
  for other, kin in query.relatives {
    found = group.voyage.entries[group.relative_lines[other] else continue]
    (relation, relative, head) = if query.head_for(who) == other {
      (query.relatives[who].relation, entry, found)
    } else if query.head_for(other) == who {
      (kin.relation, found, entry)
    } else {
      continue
    }

    if Tie.all.any(
      tie => judge().pair_tie(tie, relation, relative, head, group.voyage.entries) == :conflicts
    ) {
      return true
    }
  }

  false
}

test "nobody is passed over without a conflict" (
  passengers: Passengers,
  ancestor: Sketch,
  relatives: Relatives,
) {
  var entries = List<Entry>()
  for line, it in passengers {
    entries.push(Entry {
      number: line * 10,
      name: name_of(it.name),
      father: name_of(it.father),
      sex: it.sex,
    })
  }

  // The port agrees, so that every group has something for it.
  kin = relatives.map(((relation, sketch)) => Kin { relation, person: sketch.person() })
  query = Query { ancestor: ancestor.person(), relatives: kin, port: :madras }
  groups = search([test_ship(entries)], query, judge())
  for line, entry in entries {
    expect has_conflict(query.ancestor, entry)
      or groups.count(group => group.ancestor_line == line) == 1
  }

  for group in groups {
    for who, missing in kin {
      if group.relative(who) is not none { continue }
      for line, entry in entries {
        expect line == group.ancestor_line
          or group.relative_lines.has(line)
          or has_conflict(missing.person, entry)
          or Tie.all.any(
            tie => judge().tie(tie, missing.relation, entry, group.ancestor(), entries)
              == :conflicts
          )
          or conflicts_in_a_pair(who, entry, group, query)
      }
    }
  }
}

// Few ages, districts and numbers, so that every clue often agrees and often conflicts.
type Near = Int where 0 <= it <= 4
data Traveler { sketch: Sketch, decades: Near?, district: Called?, remark: (Relation, Near)? }
type Aboard = List<Traveler> where 2 <= it.size <= 5

fn Traveler.entry(self, number: Size) -> Entry {
  Entry {
    number,
    name: name_of(@sketch.name),
    father: name_of(@sketch.father),
    sex: @sketch.sex,
    age: @decades.map(decades => 12 * decades),
    district: name_of(@district),
    remark: @remark.map(((relation, other)) => Remark { relation, number: other }),
  }
}

// The points of these relatives and how many are found, unless one of them lacks the entry with
// their number, has one that's ruled out, or has no number and scores below 0.
fn slow_merit(kin: [Kin], seats: [Size?], ancestor: Entry, entries: [Entry]) -> (Int, Int)? {
  var total = 0
  for who, seat in seats {
    number = kin[who].person.number
    if number is not none and seat.map(line => Int(entries[line].number)) != number { return none }
    (relation, entry) = (kin[who].relation, entries[seat else continue])
    if kin[who].person.ruled_out.has(entry.number) { return none }
    var score = judge().fit(kin[who].person, entry, 1872)
      + judge().kinship(relation, entry, ancestor, entries)
    for head, his in seats {
      is_pair = match kin[head].relation {
        :father => relation is :mother | :brother | :sister
        :husband => relation is :son | :daughter
        else => false
      }

      if is_pair and his is some(line) and kin.count(it => it.relation == kin[head].relation) == 1 {
        he = if relation == :mother { Relation.husband } else { Relation.father }
        score += [Tie.fathers, Tie.generation, Tie.remark].sum(
          tie => tie.weight.points(judge().tie(tie, he, entries[line], entry, entries))
        )
      }
    }

    if score < 0 and number is none { return none }
    total += score
  }

  (total, seats.count(seat => seat is not none))
}

fn every_seating(size: Size, free: [Size]) -> List<List<Size?>> {
  if size == 0 { return [[]] }
  every_seating(size - 1, free).flat_map(rest => {
    seats: List<Size?> = [none] + free.filter(line => not rest.has(line)).map(line => some(line))
    seats.map(seat => rest + [seat])
  })
}

test "no other sharing of a ship's entries scores more, in whatever order the relatives come" (
  aboard: Aboard,
  relatives: Relatives,
  turn: u8,
) {
  set_time_limit(120s)
  entries = List.filled_by(aboard.size, line => aboard[line].entry(line))
  kin = [
    Kin { relation: :father, person: Person {} },
    Kin { relation: :husband, person: Person {} },
  ] + relatives.map(((relation, sketch)) => Kin { relation, person: sketch.person() })
  turned = List.filled_by(kin.size, who => kin[(who + Int(turn)) % kin.size])
  var points = Set<List<(Size, Int)>>()
  for order in [kin, turned, turned.reversed()] {
    // The port agrees, so that every ancestor is listed.
    query = Query { ancestor: Person {}, relatives: order, port: :madras }
    groups = search([test_ship(entries)], query, judge())
    points.add(groups.map(group => (group.ancestor_line, group.points)))
    expect groups.size == entries.size
    for group in groups {
      merit = (group.points - 1, group.relative_lines.count(seat => seat is not none))
      expect slow_merit(order, group.relative_lines, group.ancestor(), entries) == merit
      if order != kin { continue }
      free =
        List.filled_by(entries.size, line => Size(line)).filter(line => line != group.ancestor_line)
      expect every_seating(kin.size, free)
          .filter_map(seats => slow_merit(kin, seats, group.ancestor(), entries))
          .max()
        == merit
    }
  }

  expect points.size == 1
}

test "each ancestor gets the best group that keeps to the numbers, or none if there's no such group" (
  aboard: Aboard,
  ancestor: Sketch,
  relatives: Relatives,
  numbers: [Near?; 5],
  ruled_out: Near?,
) {
  set_time_limit(120s)
  entries = List.filled_by(aboard.size, line => aboard[line].entry(line))
  var kin = [
    Kin { relation: :father, person: Person {} },
    Kin { relation: :husband, person: Person {} },
  ] + relatives.map(((relation, sketch)) => Kin { relation, person: sketch.person() })
  if ruled_out is some(number) { kin[0].person.ruled_out.push(number) }

  // Many numbers at once seldom leave any group, so they're given one by one, from the last.
  for who in reverse 0..kin.size {
    kin[who] = numbered(kin[who], numbers[who] else continue)
    unnamed = search([test_ship(entries)], Query { ancestor: Person {}, relatives: kin }, judge())
    for line, entry in entries {
      free = List.filled_by(entries.size, other => Size(other)).filter(other => other != line)
      best = every_seating(kin.size, free)
        .filter_map(seats => slow_merit(kin, seats, entry, entries))
        .max()
      expect unnamed.first_where(it => it.ancestor_line == line)?.points
        == if best is some((points, _)) and points > 0 { points } else { none }

      person = Person { ..ancestor.person(), number: line }
      groups = search([test_ship(entries)], Query { ancestor: person, relatives: kin }, judge())
      expect groups.size == if best is none { 0 } else { 1 }
      for group in groups {
        expect group.ancestor_line == line
        expect slow_merit(kin, group.relative_lines, entry, entries) == best
        expect group.points - judge().fit(person, entry, 1872) == best?.0
      }
    }
  }
}
