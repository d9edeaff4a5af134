// For tests that search a few entries of their own.
import ./evidence { Person }
import ./fixtures { judge }
import ./names { Name }
import ./query { Kin, Query }
import ./register { Entry, Sex, Voyage }
import ./search { search }

pub fn entry(number: Size, name: Str, sex: Sex?) -> Entry {
  Entry { number, name: Name.read(name), sex }
}

pub fn named(name: Str) -> Person { Person { name: Name.read(name) } }

pub fn brother(name: Str) -> Kin {
  Kin { relation: :brother, person: Person { ..named(name), sex: :male } }
}

pub fn numbered(kin: Kin, number: Int) -> Kin {
  Kin { ..kin, person: Person { ..kin.person, number } }
}

// Each group's entry numbers, with 0 for a relative who wasn't found.
pub fn numbers_found(voyages: [Frozen<Voyage>], query: Query) -> List<List<Int>> {
  search(voyages, query, judge()).map(group => {
    var numbers: List<Int> = [group.ancestor().number]
    for who in 0..query.relatives.size { numbers.push(group.relative(who)?.number else 0) }
    numbers
  })
}
