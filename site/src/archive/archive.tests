import ../rules/likeness { Matcher }
import ../rules/spellings { Spellings }
import ./households { Passenger }
import ./pools { pool_of }

test "no two entries in the archive have the same number" {
  numbers = invent_voyages().flat_map(voyage => voyage.entries.map(entry => entry.number))
  expect numbers.size > 900 and Set.of(numbers).size == numbers.size
}

test "a remark is about an earlier line of the same register" {
  for voyage in invent_voyages() {
    for line, entry in voyage.entries {
      remark = entry.remark else continue
      expect voyage.entries[..line].any(other => other.number == remark.number)
    }
  }
}

test "a register has each spelling just as the clerk gave it" {
  spellings = Set.of(
    Port.all.map(pool_of).flat_map(
      pool => "{pool.men} {pool.women} {pool.districts}".replace("/", " ")
        .words()
        .list()
        .map(word => Text(word))
    )
  )
  for spelling in spellings.keys() + [" Ram  Dhin", "gó-pal "] {
    passenger = Passenger {
      name: spelling,
      father: "{spelling} a",
      sex: none,
      age: none,
      district: "{spelling} b",
    }

    [entry] = write_register([[passenger]], 1) else panic("there's one passenger")
    expect [entry.name, entry.father, entry.district].map(name => name?.written else "")
      == [passenger.name, passenger.father, passenger.district]
  }
}

test "every ship's name shows that it's invented" {
  expect invent_voyages().all(voyage => voyage.ship.starts_with("Paper "))
}

test "the usual equivalences bring each clerk's spelling within a letter of the modern one" {
  matcher = Matcher(Spellings.usual())
  var missed = List<Text>()
  for pool in Port.all.map(pool_of) {
    for group in "{pool.men} {pool.women} {pool.districts}".words() {
      names = group.split('/').list().filter_map(Name.read)
      for name in names {
        if matcher.compare(names[0], name) == :different { missed.push(name.written) }
      }
    }
  }

  expect missed == []
}
