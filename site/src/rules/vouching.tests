import ./evidence { Person }
import ./fixtures { test_ship }
import ./names { Name }
import ./query { Kin }
import ./register { Entry, Remark }
import ./search_helpers { brother, entry, named, numbered, numbers_found }

// Whether Lakhia is found as the woman, with a brother Ramdin who came from Gaya.
fn finds_lakhia(woman: Entry, man: Entry) -> Bool {
  ramdin = Person { ..brother("Ramdin").person, district: Name.read("Gaya") }
  query = Query {
    ancestor: Person { ..named("Lakhia"), sex: :female, district: Name.read("Gaya") },
    relatives: [Kin { relation: :brother, person: ramdin }, brother("Hari")],
  }

  // Hari vouches for nobody, but keeps the group above 0 whenever it's tried.
  numbers_found([test_ship([woman, man, entry(12, "Hari", :male)])], query)
    .any(numbers => numbers[0] == 10)
}

test "an ancestor under another name needs a relative's name, a written tie and no other conflict" {
  woman = Entry { ..entry(10, "Sookhia", :female), father: Name.read("Gopal") }
  man = Entry { ..entry(11, "Ramdeen", :male), father: Name.read("Gopaul") }
  remark = Remark { relation: :brother, number: 10 }
  expect finds_lakhia(woman, man) and finds_lakhia(woman, Entry { ..man, father: none, remark })
  expect not finds_lakhia(Entry { ..woman, district: Name.read("Patna") }, man)
  for name in ["Ramdil", ""] {
    expect not finds_lakhia(woman, Entry { ..man, name: Name.read(name) })
  }

  for name in ["Gopat", ""] {
    expect not finds_lakhia(woman, Entry { ..man, father: Name.read(name) })
  }

  // A shared district doesn't vouch.
  (home, away) = (Name.read("Gaya"), Name.read("Patna"))
  expect not finds_lakhia(
    Entry { ..woman, district: home },
    Entry { ..man, father: none, district: home },
  )

  // His name, a wrong sex and the family line come to 8 - 12 + 4, so he has no points to spare.
  expect finds_lakhia(woman, Entry { ..man, sex: :female, number: 20 })
  expect not finds_lakhia(woman, Entry { ..man, sex: :female, district: away })
}

test "a father doesn't make up for a voucher who scores below 0" {
  woman = Entry {
    ..entry(10, "Sookhia", :female),
    father: Name.read("Gopal"),
    district: Name.read("Gaya"),
  }

  man = Entry {
    ..entry(20, "Ramdeen", :female),
    father: Name.read("Gopal"),
    remark: Remark { relation: :son, number: 30 },
  }

  query = Query {
    ancestor: named("Lakhia"),
    relatives: [brother("Ramdin"), Kin { relation: :father, person: Person {} }],
  }

  // He has 8 - 12 + 4 before the district, and 12 more with the father.
  for (district, is_found) in [("", true), ("Patna", false)] {
    ship =
      test_ship([woman, Entry { ..man, district: Name.read(district) }, entry(30, "Gopal", :male)])
    expect numbers_found([ship], query).has([10, 20, 30]) == is_found
  }
}

test "an entry with one relative's number vouches as them, and not as another" {
  woman = Entry { ..entry(10, "Sookhia", :female), father: Name.read("Gopal") }
  man = Entry { ..entry(11, "Ramdeen", :male), father: Name.read("Gopaul") }
  voyages = [test_ship([woman, man, entry(12, "Hari", :male)])]
  (ancestor, ramdin, other) = (named("Lakhia"), brother("Ramdin"), brother(""))
  expect numbers_found(voyages, Query { ancestor, relatives: [numbered(ramdin, 11), other] })
    .has([10, 11, 12])

  // With Hari as well, the group would score above 0 if it were tried.
  relatives = [ramdin, numbered(other, 11), brother("Hari")]
  expect numbers_found(voyages, Query { ancestor, relatives }).is_empty()
}
