// A family's story, just as it was typed. It's saved in this form, and read into a Query for each
// search, so that a half-typed year is never lost or mistaken for a whole one.
import json { Json }
import ./evidence { Person }
import ./names { Name }
import ./query { Kin, Query }
import ./register { Port, Relation, Sex, Voyage, read_number }
import ./seating { max_relatives }
import ./years { read_age, read_years }

pub const ancestor_role = "Ancestor"

const ordinals: List<Text> = ["First", "Second", "Third", "Fourth", "Fifth"]

pub data Traveler is Json {
  name: Text = "",
  father: Text = "",
  sex: Sex? = none,
  age: Text = "",
  district: Text = "",
  ruled_out: List<Int> = [],
  number: Text = "",
}

// The fields of a traveler that are typed in.
pub type Typed = name | father | age | district | number

pub fn Traveler.set(edit self, field: Typed, text: Str) {
  match field {
    :name => @name = text
    :father => @father = text
    :age => @age = text
    :district => @district = text
    :number => @number = text
  }
}

pub data Relative is Json { key id: Int, relation: Relation, traveler: Traveler = Traveler {} }

pub data Story is Json {
  ancestor: Traveler = Traveler {},
  relatives: List<Relative> = [],
  arrival: Text = "",
  port: Port? = none,
} where relatives.size <= max_relatives

pub type Who = ancestor | relative(id: Int)

// The `voyages` say only which numbers an entry has.
pub fn Story.query(self, voyages: [Frozen<Voyage>]) -> Query {
  // Everyone in the story is searched for, in the same order.
  claim result.relatives.map(kin => kin.relation) == @relatives.map(relative => relative.relation)

  // Each is searched for by what was typed about them, and by nothing else.
  claim @ancestor.is_read_as(result.ancestor, voyages) and result.ancestor.sex == @ancestor.sex
  claim every index, relative in @relatives {
    person = result.relatives[index].person
    relative.traveler.is_read_as(person, voyages)
      and person.sex
        == if relative.relation == :companion {
          relative.traveler.sex
        } else {
          relative.relation.sex
        }
  }

  claim result.port == @port and result.arrival == read_years(@arrival)

  Query {
    ancestor: @ancestor.person(@ancestor.sex, voyages),
    relatives: @relatives.map(relative => relative.kin(voyages)),
    arrival: read_years(@arrival),
    port: @port,
  }
}

pub spec fn Traveler.is_read_as(self, person: Person, voyages: [Frozen<Voyage>]) -> Bool {
  person.name == Name.read(@name)
    and person.father == Name.read(@father)
    and person.district == Name.read(@district)
    and person.age == read_age(@age)
    and person.ruled_out == @ruled_out
    and person.number == read_number(@number, voyages)
}

// Most relations say which sex someone was, and then the form doesn't ask.
fn Relative.kin(self, voyages: [Frozen<Voyage>]) -> Kin {
  sex = if @relation.sex is none { @traveler.sex } else { @relation.sex }
  Kin { relation: @relation, person: @traveler.person(sex, voyages) }
}

fn Traveler.person(self, sex: Sex?, voyages: [Frozen<Voyage>]) -> Person {
  Person {
    name: Name.read(@name),
    father: Name.read(@father),
    sex,
    age: read_age(@age),
    district: Name.read(@district),
    ruled_out: @ruled_out,
    number: read_number(@number, voyages),
  }
}

pub fn Story.has_room(self) -> Bool { @relatives.size < max_relatives }

// Adds the relative under an id that nobody else has, and returns that, unless the story is full.
pub fn Story.add(edit self, relation: Relation, traveler: Traveler = Traveler {}) -> Int? {
  if not @has_room() { return none }
  id = (@relatives.map(relative => relative.id).max() else 0) + 1
  @relatives.push(Relative { id, relation, traveler })
  id
}

// Returns false if the story no longer has them as they were shown. Ids are used again, so one
// alone may be someone else's by now.
pub fn Story.remove(edit self, shown: Relative) -> Bool {
  // Only what the person was shown is lost, whatever another tab has done since.
  claim @relatives == (old @relatives).filter(relative => relative != shown)
  claim result == (old @relatives).has(shown)

  was_there = @relatives.has(shown)
  @relatives.retain(relative => relative != shown)
  was_there
}

pub fn Story.set_relation(edit self, id: Int, relation: Relation) {
  if edit @relatives.first_where(it => it.id == id) is some(relative) {
    relative.relation = relation
  }
}

// Gives none for a relative who has gone, as they may have in another tab.
pub fn Story.traveler(self, who: Who) -> edit Traveler? {
  match who {
    :ancestor => @ancestor
    :relative(id) => (try @relatives.first_where(it => it.id == id)).traveler
  }
}

// What the page calls a relative. Two of a kind are "First brother" and "Second brother".
pub fn Story.role(self, index: Size) -> Text {
  relation = @relatives[index].relation
  if @relatives.count(it => it.relation == relation) == 1 { return relation.label }
  "{ordinals[@relatives[..index].count(it => it.relation == relation)]} {relation.name}"
}

// A role as a sentence has it, such as "the second brother".
pub fn mention(role: Str) -> Text { "the {role.lower_ascii()}" }

// Everyone in the story, in its order, with what the page calls them.
pub fn Story.travelers(self) -> List<(Text, Traveler)> {
  relatives = List.filled_by(@relatives.size, index => (@role(index), @relatives[index].traveler))
  [(Text(ancestor_role), @ancestor)] + relatives
}
