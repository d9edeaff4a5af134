import ../archive/archive { invent_voyages }
import ../archive/samples { sample_story }
import ../rules/evidence { Judge, Leeway }
import ../rules/fixtures { judge, test_ship }
import ../rules/names { Name }
import ../rules/register { Entry, Relation, Remark, Voyage }
import ../rules/story { Traveler, Typed }
import ./outlook { question_to_ask }
import ./report { report }
import ./wording { allowed_words, unapproved }

fn notes_of(voyages: [Frozen<Voyage>], story: Story) -> Text {
  notes(report(voyages, story, judge()), story, Spellings.usual())
}

test "the opening story's notes keep the space in Ram Dhin" {
  lines = notes_of(invent_voyages(), sample_story(:sister)).lines()
  at = lines.find("Brother: entry X2818") else panic("he's in candidate B")
  expect lines[at + 1] == "  Name: written “Ram Dhin”, remembered “Ramdin”. Agrees."
}

// These spellings would each be changed by trimming, by a change of case, or by dropping an accent.
test "the notes quote odd spellings unchanged, wherever they quote one" {
  entries: List<Entry> = [
    Entry {
      number: 1,
      name: Name.read(" KAL-loo"),
      father: Name.read("Bood  hoo "),
      sex: :male,
      age: 30,
    },
    Entry {
      number: 2,
      name: Name.read("Húrry"),
      father: Name.read("kal  Lóo"),
      age: 9,
      remark: Remark { relation: :son, number: 1 },
    },
    Entry { number: 3, name: Name.read("bud’Hu"), age: 50, district: Name.read("GÁ ya ") },
    Entry { number: 9, name: Name.read("go Paul"), father: Name.read(" BÚDHU") },
    Entry { number: 20, name: Name.read("Gopal"), father: Name.read("Budhu") },
  ]
  voyage = test_ship(entries)
  var story = Story { ancestor: Traveler { name: "ká Lu" }, arrival: "1870", port: :bombay }
  _ = story.add(:son, Traveler { name: "Hari" })
  _ = story.add(:father, Traveler { name: "Budhu", district: "Patna" })
  _ = story.add(:brother, Traveler { name: "Gopal" })
  _ = story.add(:wife, Traveler { name: "Janki" })

  // The two Gopals have one father, so each vouches for the other as the ancestor.
  expect report([voyage], story, judge()).candidates.map(it => it.number) == [1, 9, 20]
  story.ancestor.ruled_out = [9, 20]
  expect notes_of([voyage], story) == """
    Searching for an Arrival
    Every ship, name and number in these registers is invented.
    A and other groups that have the same ancestor fit about equally well.
    A has no entry for the wife.
    Ruled out as the ancestor: X9, X20.

    Candidate A: the Test
    Madras to Port Louis, arrived 1 May 1872
    This is a possibility, not a proof. Many people shared these names, and the right family may be missing from the registers.
      Arrival: 1872 is 2 years outside the remembered range, 1870. Close.
      Port: Sailed from Madras, and not Bombay. Conflicts.

    Ancestor: entry X1
      Name: written “ KAL-loo”, remembered “ká Lu”. Agrees.
      Father’s name: written “Bood  hoo ”. Not counted.
      Sex: written “M”. Not counted.
      Age: written “30”. Not counted.
      District: blank. Not counted.

    Son: entry X2
      Name: written “Húrry”, remembered “Hari”. Agrees.
      Father’s name: written “kal  Lóo”. Not counted.
      Sex: blank, remembered “Male”. Not counted.
      Age: written “9”. Not counted.
      District: blank. Not counted.
      Remark: written “Son of X1”.
      Family line: The father here is “kal  Lóo”, and the ancestor is “ KAL-loo”. Agrees.
      Age gap: Aged 9 when the ancestor was 30. A parent is taken to be 14 or more years older. Agrees.
      Clerk’s remark: The clerk wrote “Son of X1”. Agrees.
      Place in line: Written on neighboring lines. Agrees.

    Father: entry X3
      Name: written “bud’Hu”, remembered “Budhu”. Agrees.
      Father’s name: blank. Not counted.
      Sex: blank, remembered “Male”. Not counted.
      Age: written “50”. Not counted.
      District: written “GÁ ya ”, remembered “Patna”. Conflicts.
      Family line: This man is “bud’Hu”, and the ancestor’s father is “Bood  hoo ”. Agrees.
      Age gap: Aged 50 when the ancestor was 30. A parent is taken to be 14 or more years older. Agrees.
      Place in line: Written 2 lines apart. Agrees.

    Brother: entry X9
      Name: written “go Paul”, remembered “Gopal”. Agrees.
      Father’s name: written “ BÚDHU”. Not counted.
      Sex: blank, remembered “Male”. Not counted.
      Age: blank. Not counted.
      District: blank. Not counted.
      Family line: Their fathers are written “Bood  hoo ” and “ BÚDHU”. Agrees.
      Family line, with the father: The father here is “ BÚDHU”, and the father’s own entry has “bud’Hu”. Agrees.
      Fitting about as well on this voyage: X20.

    Wife: no entry found on this voyage

    """
}

// What a family would type if it remembered the entry perfectly.
fn remembering(entry: Entry) -> Traveler {
  Traveler {
    name: entry.name?.written else "",
    father: entry.father?.written else "",
    sex: entry.sex,
    age: entry.age.map(age => "{age}") else "",
    district: entry.district?.written else "",
  }
}

// A story with nothing wrong in it is the likeliest to be called proven.
test "everyone who's remembered perfectly is found, quoted exactly, and never called proven" {
  set_time_limit(120s)
  allowed = allowed_words()
  for voyage in invent_voyages() {
    for entry in voyage.entries {
      var story = Story {
        ancestor: remembering(entry),
        arrival: "{voyage.year}",
        port: voyage.port,
      }

      for other in voyage.entries {
        if other.remark is some(remark) and remark.number == entry.number {
          _ = story.add(remark.relation, remembering(other))
        }
      }

      found = report([voyage], story, judge())
      lines = notes(found, story, Spellings.usual()).lines()
      expect unapproved(lines.join(" "), allowed) == []
      expect lines[2].contains("fit about equally well")
        or lines[2].ends_with("could still be another family.")

      // Apart from its findings, a candidate has just three lines, and a heading for each traveler.
      expect lines.count(line => line != "" and not line.starts_with("  "))
        == 3 + found.candidates.size * (3 + 1 + story.relatives.size)
      at = lines.find("Ancestor: entry X{entry.number}") else panic("X{entry.number} is left out")
      for (below, name) in [(1, entry.name), (2, entry.father), (5, entry.district)] {
        expect lines[at + below].contains(
          name.map(it => ": written “{it.written}”,") else ": blank."
        )
      }
    }
  }
}

// Each field is left blank, given as some entry of the ship has it, or given as any text at all.
type Memory = blank | of_line(u8) | typed(Text)

data Sketch {
  name: Memory,
  father: Memory,
  age: Memory,
  district: Memory,
  number: Memory,
  ruled_out: u8?,
}

type Relatives = List<(Relation, Sketch)> where it.size <= 5

fn Sketch.traveler(self, entries: [Entry]) -> Traveler {
  var traveler = Traveler {}
  for (field, memory) in [
    (Typed.name, @name),
    (Typed.father, @father),
    (Typed.age, @age),
    (Typed.district, @district),
    (Typed.number, @number),
  ] {
    match memory {
      :blank => {}
      :typed(text) => traveler.set(field, text.first_bytes(60))
      :of_line(line) => {
        entry = entries[Int(line) % entries.size]
        known = remembering(entry)
        traveler.set(field, match field {
          :name => known.name
          :father => known.father
          :age => known.age
          :district => known.district
          :number => number_text(entry.number)
        })
      }
    }
  }

  if @ruled_out is some(line) {
    traveler.ruled_out.push(entries[Int(line) % entries.size].number)
  }

  traveler
}

// The proofs are about calls that return, so this looks for one that doesn't.
test "any story gets its candidates, its question and its notes" (
  ship: u8,
  ancestor: Sketch,
  relatives: Relatives,
  leeway: Leeway,
) {
  set_time_limit(120s)
  voyages = invent_voyages()
  whole = voyages[Int(ship) % voyages.size]
  voyage = Frozen.of(Voyage {
    ship: whole.ship,
    port: whole.port,
    day: whole.day,
    year: whole.year,
    entries: whole.entries.first_items(12),
  })

  var story = Story { ancestor: ancestor.traveler(voyage.entries), port: voyage.port }
  for (relation, sketch) in relatives { _ = story.add(relation, sketch.traveler(voyage.entries)) }
  lenient = Judge { ..judge(), leeway }

  // Many numbers at once seldom leave any group, so it's tried again as each is rubbed out.
  for rubbed in 0..=story.relatives.size + 1 {
    found = report([voyage], story, lenient)
    _ = question_to_ask(found, story, lenient)
    expect notes(found, story, Spellings.usual()).lines().count(line => line == caution)
      == found.candidates.size
    if rubbed < story.relatives.size {
      story.relatives[rubbed].traveler.number = ""
    } else {
      story.ancestor.number = ""
    }
  }
}
