import ../rules/fixtures { judge }
import ../rules/likeness { Matcher }
import ../rules/search { search }
import ../rules/spellings { Spellings }
import ../rules/story { Story, Traveler }
import ./households { Passenger }
import ./pools { pool_of }
import ./samples { Sample, sample_story }

test "no two entries in the archive have the same number" {
  numbers = invent_voyages().flat_map(voyage => voyage.entries.map(entry => entry.number))
  expect numbers.size > 900 and Set.of(numbers).size == numbers.size
}

test "a remark is about an earlier line of the same register" {
  for voyage in invent_voyages() {
    for line, entry in voyage.entries {
      remark = entry.remark else continue
      expect voyage.entries[..line].any(other => other.number == remark.number)
    }
  }
}

test "a register has each spelling just as the clerk gave it" {
  spellings = Set.of(
    Port.all.map(pool_of).flat_map(
      pool => "{pool.men} {pool.women} {pool.districts}".replace("/", " ")
        .words()
        .list()
        .map(word => Text(word))
    )
  )
  for spelling in spellings.keys() + [" Ram  Dhin", "gó-pal "] {
    passenger = Passenger {
      name: spelling,
      father: "{spelling} a",
      sex: none,
      age: none,
      district: "{spelling} b",
    }

    [entry] = write_register([[passenger]], 1) else panic("there's one passenger")
    expect [entry.name, entry.father, entry.district].map(name => name?.written else "")
      == [passenger.name, passenger.father, passenger.district]
  }
}

test "every ship's name shows that it's invented" {
  expect invent_voyages().all(voyage => voyage.ship.starts_with("Paper "))
}

test "the usual equivalences bring each clerk's spelling within a letter of the modern one" {
  matcher = Matcher(Spellings.usual())
  var missed = List<Text>()
  for pool in Port.all.map(pool_of) {
    for group in "{pool.men} {pool.women} {pool.districts}".words() {
      names = group.split('/').list().filter_map(Name.read)
      for name in names {
        if matcher.compare(names[0], name) == :different { missed.push(name.written) }
      }
    }
  }

  expect missed == []
}

fn leading(sample: Sample) -> List<Text> {
  search(invent_voyages(), sample_story(sample).query(invent_voyages()), judge())
    .first_items(2)
    .map(group => {
      relatives = List.filled_by(
        group.relative_lines.size,
        who => group.relative(who)?.name?.written else "-",
      )
      "{group.voyage.ship} {group.points}: {group.ancestor().name?.written else "-"}, {relatives.join(", ")}"
    })
}

test "each sample story leads to the household that was planted for it, and has a rival" {
  expect leading(:sister)
    == ["Paper Heron 36: Sookhia, Ramdeen", "Paper Lotus 32: Soukia, Ram Dhin"]
  expect leading(:boy)[0] == "Paper Peacock 51: Mooroogen, Ramasamy, Valiamah"
  expect leading(:brothers)[0] == "Paper Tiger 45: Gunput, Vittoo, -"
}

test "a wife whose name was left blank has all the points of her other clues" {
  var story = Story { ancestor: Traveler { name: "Bhagwan", father: "Kishan" } }
  _ = story.add(:wife, Traveler { name: "Janki", father: "Fakir", age: "30" })
  best = search(invent_voyages(), story.query(invent_voyages()), judge())[0]
  wife = best.relative(0) else panic("she should be found")
  expect (best.ancestor().number, wife.number) == (2908, 2909) and wife.name is none

  // His name and father; her father, sex and age; and the remark, her place and their district.
  expect best.points == (8 + 6) + (6 + 1 + 3) + (8 + 1 + 2)
}

test "a woman whom the clerk calls a sister isn't offered as the brother" {
  var story = Story { ancestor: Traveler { name: "Bisesar", father: "Mohan", district: "Chapra" } }
  _ = story.add(:brother, Traveler { father: "Mohan" })
  group = search(invent_voyages(), story.query(invent_voyages()), judge())
      .first_where(it => it.ancestor().number == 1006)
    else panic("he should be found")
  sister = group.voyage.entries[group.ancestor_line + 1]
  expect sister.remark?.text() == "Sister of X1006"
  expect judge().tie(:remark, :brother, sister, group.ancestor(), group.voyage.entries)
    == :conflicts
  expect group.relative(0)?.number != sister.number
}

// She was 19, and nothing but the clerk's remark and their father ties her to the story.
test "leaving the ancestor's name blank doesn't hide the family that fits best" {
  var story = Story { ancestor: Traveler { name: each("Sukhia", ""), sex: :female, age: "30" } }
  _ = story.add(:brother, Traveler { name: "Ramdin", father: "Budhu", age: "25" })
  best = search(invent_voyages(), story.query(invent_voyages()), judge())[0]
  expect best.ancestor().number == 2534 and best.relative(0)?.number == 2535
}

test "nor does a clerk's leaving it blank" {
  var story = Story { ancestor: Traveler { name: "Gopal", sex: :male, age: "40" } }
  _ = story.add(:wife, Traveler { name: "Sukhia", age: "27" })
  groups = search(invent_voyages(), story.query(invent_voyages()), judge())
  found = groups.first_where(it => it.ancestor().number == 2820) else panic("he's left out")
  expect found.ancestor().name is none and found.relative(0)?.number == 2821

  // His sex and age; her name, sex and age; and the remark, her place and their district.
  expect found.points == (1 - 4) + (8 + 1 + 3) + (8 + 1 + 2)
}
