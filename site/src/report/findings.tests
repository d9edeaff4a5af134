import ../rules/fixtures { judge, test_ship }
import ../rules/register { Remark }
import ../rules/years { read_age, read_years }

test "each field is set beside what was remembered" {
  person = Person {
    name: Name.read("Kalu"),
    father: Name.read("Hari"),
    sex: :male,
    age: read_age("1845-49"),
  }

  entry = Entry {
    number: 1,
    name: Name.read("KALLOO "),
    sex: :female,
    age: 20,
    district: Name.read("Gya"),
  }

  rows = Field.all.map(field => finding(judge(), field, person, entry, 1872))
  expect rows.map(row => "{row.remembered}|{row.written}|{row.verdict.name}|{row.note}") == [
    "Kalu|KALLOO |agrees|Same sound: doubled “l”, “u = oo”.",
    "Hari||unknown|The clerk left it blank.",
    "Male|F|conflicts|",
    "Born 1845–1849|20|close|So born 1851–1852: 2 years outside the range.",
    "|Gya|unknown|",
  ]
}

test "the ties between a father and a son are told from either side" {
  father = Entry { number: 10, name: Name.read("Boodhoo"), sex: :male, age: 40 }
  son = Entry {
    number: 12,
    father: Name.read("Budhu"),
    age: 9,
    remark: Remark { relation: :son, number: 10 },
  }

  expect tie_observations(judge(), :father, father, son, []).map(it => it.note) == [
    "This man is “Boodhoo”, and the ancestor’s father is “Budhu”.",
    "Aged 40 when the ancestor was 9. A parent is taken to be 14 or more years older.",
    "The clerk wrote “Son of X10”.",
    "Written 2 lines apart.",
  ]
  expect tie_observations(judge(), :son, son, father, [])[0].note
    == "The father here is “Budhu”, and the ancestor is “Boodhoo”."
  expect tie_observations(judge(), :son, Entry { number: 20 }, father, []).is_empty()
}

test "a voyage is compared only with what's remembered of it" {
  voyage = test_ship([], year: 1869)
  query = Query { ancestor: Person {}, arrival: read_years("1870s"), port: :bombay }
  expect voyage_observations(judge(), query, voyage).map(it => "{it.verdict.name}: {it.note}") == [
    "close: 1869 is 1 year outside the remembered range, 1870–1879.",
    "conflicts: Sailed from Madras, and not Bombay.",
  ]
  expect voyage_observations(judge(), Query { ancestor: Person {} }, voyage).is_empty()
}

test "an equivalence that's used twice is named once" {
  (person, entry) =
    (Person { name: Name.read("Ganpat") }, Entry { number: 1, name: Name.read("Gunput") })
  expect finding(judge(), :name, person, entry, 1860).note == "Same sound: “a = u”."
}

test "a couple's conflict quotes each remark that counts, and no other" {
  wife = Entry { number: 20, remark: Remark { relation: :wife, number: 19 } }
  notes = [(Relation.husband, 9), (Relation.husband, 20), (Relation.son, 9)].flat_map(
    ((relation, number)) => {
      man = Entry { number: 10, remark: Remark { relation, number } }
      tie_observations(judge(), :husband, man, wife, []).map(it => "{it.verdict.name}: {it.note}")
    }
  )

  expect notes == [
    "conflicts: The clerk wrote “Husband of X9” and “Wife of X19”.",
    "conflicts: The clerk wrote “Husband of X20” and “Wife of X19”.",
    "conflicts: The clerk wrote “Wife of X19”.",
  ]
}

test "a shared district quotes both, and a wife's other district isn't shown" {
  (home, away) = (
    Entry { number: 10, district: Name.read("Tannah") },
    Entry { number: 20, district: Name.read(" MAL wan") },
  )
  expect tie_observations(judge(), :mother, away, home, []) == [
    Observation {
      label: "Shared district",
      verdict: :conflicts,
      note: "Their districts are written “Tannah” and “ MAL wan”.",
    },
  ]
  expect tie_observations(judge(), :wife, away, home, []).is_empty()
}

test "another man's child conflicts once, and the father's own parentage isn't quoted" {
  grandfather = Entry { number: 9, sex: :male }
  remark = Remark { relation: :son, number: 9 }
  (man, boy) = (Entry { number: 10, sex: :male, remark }, Entry { number: 20, remark })
  for (relation, relative, ancestor) in [(Relation.father, man, boy), (Relation.son, boy, man)] {
    expect tie_observations(judge(), relation, relative, ancestor, [grandfather, man, boy]) == [
      Observation {
        label: "Clerk’s remark",
        verdict: :conflicts,
        note: "The clerk wrote “Son of X9”.",
      },
    ]
  }
}
