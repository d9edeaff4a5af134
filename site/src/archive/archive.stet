// The registers. Every ship, person and number in them is invented, from a fixed seed, so they're
// the same for everyone.
import random
import ../rules/names { Name }
import ../rules/register { Entry, Port, Remark, Voyage, Year }
import ./households { Household, invent_household }
import ./planted { planted_on }

// Saved stories name the entries that they rule out by number. Changing the seed, the sailings or
// the pools would give those numbers to other people.
const seed = 1834

const sailings: List<(Text, Port, Text, Year)> = [
  ("Paper Lantern", :calcutta, "9 March", 1851),
  ("Paper Jasmine", :madras, "22 June", 1853),
  ("Paper Comet", :calcutta, "4 November", 1855),
  ("Paper Falcon", :bombay, "17 January", 1856),
  ("Paper Banyan", :calcutta, "30 August", 1858),
  ("Paper Pearl", :madras, "12 April", 1859),
  ("Paper Tiger", :bombay, "3 December", 1860),
  ("Paper Moon", :calcutta, "26 May", 1861),
  ("Paper Peacock", :madras, "8 October", 1863),
  ("Paper Compass", :bombay, "19 February", 1864),
  ("Paper Swallow", :calcutta, "2 July", 1865),
  ("Paper Conch", :madras, "15 September", 1867),
  ("Paper Monsoon", :calcutta, "28 November", 1868),
  ("Paper Marigold", :calcutta, "6 January", 1870),
  ("Paper Anchor", :madras, "21 March", 1871),
  ("Paper Heron", :calcutta, "14 August", 1872),
  ("Paper Crown", :calcutta, "1 December", 1874),
  ("Paper Tamarind", :madras, "10 May", 1875),
  ("Paper Lotus", :calcutta, "23 October", 1877),
  ("Paper Kite", :calcutta, "5 February", 1879),
  ("Paper Coral", :madras, "18 July", 1881),
  ("Paper Star", :calcutta, "27 September", 1883),
  ("Paper Parrot", :madras, "11 November", 1886),
  ("Paper River", :calcutta, "7 April", 1889),
]

pub fn invent_voyages() -> List<Frozen<Voyage>> {
  var voyages = List<Frozen<Voyage>>()
  for index, (ship, port, day, year) in sailings {
    var rng = random.stream(seed, index)
    var households = List.filled_by(rng.between(20, 27), _ => invent_household(edit rng, port))
    households.insert(rng.below(households.size), planted_on(ship))
    entries = write_register(households, 1001 + 100 * index)
    voyages.push(Frozen.of(Voyage { ship, port, day, year, entries }))
  }

  voyages
}

fn write_register(households: [Household], first_number: Size) -> List<Entry> {
  claim every line, entry in result { entry.number == first_number + line }

  var entries = List<Entry>()
  for household in households {
    head = first_number + entries.size
    for passenger in household {
      entries.push(Entry {
        number: first_number + entries.size,
        name: Name.read(passenger.name),
        father: Name.read(passenger.father),
        sex: passenger.sex,
        age: passenger.age,
        district: Name.read(passenger.district),
        remark: passenger.noted_as.map(relation => Remark { relation, number: head }),
      })
    }
  }

  entries
}
