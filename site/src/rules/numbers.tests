import ./evidence { Person }
import ./fixtures { test_ship }
import ./query { Kin }
import ./search_helpers { brother, entry, named, numbered, numbers_found }

test "no group fits if the numbers are one entry's, or on two ships, or ruled out" {
  voyages = [
    test_ship([entry(10, "Sukhia", :female), entry(11, "Ramdin", :male)]),
    test_ship([entry(20, "Sukhia", :female), entry(21, "Ramdin", :male)]),
  ]
  (sukhia, ramdin) = (Person { ..named("Sukhia"), number: 10 }, brother("Ramdin"))
  expect numbers_found(voyages, Query { ancestor: sukhia, relatives: [numbered(ramdin, 11)] })
    == [[10, 11]]

  unwanted = Kin { relation: :brother, person: Person { number: 11, ruled_out: [11] } }
  expect numbers_found(
    voyages,
    each(
      Query { ancestor: sukhia, relatives: [numbered(ramdin, 10)] },
      Query { ancestor: sukhia, relatives: [numbered(ramdin, 21)] },
      Query { ancestor: named("Sukhia"), relatives: [numbered(ramdin, 11), numbered(ramdin, 11)] },
      Query { ancestor: named("Sukhia"), relatives: [numbered(ramdin, 11), numbered(ramdin, 21)] },
      Query { ancestor: named("Sukhia"), relatives: [unwanted] },
      Query { ancestor: Person { ..sukhia, ruled_out: [10] } },
    ),
  ).is_empty()
}

test "a relative's number doesn't list a group that scores 0, where the ancestor's does" {
  voyages = [test_ship([entry(10, "", none), entry(20, "", none)])]
  relatives = [numbered(brother(""), 20)]
  expect numbers_found(voyages, Query { ancestor: Person {}, relatives }).is_empty()
  expect numbers_found(voyages, Query { ancestor: Person { number: 10 }, relatives }) == [[10, 20]]
}
