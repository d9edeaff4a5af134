// What the clerks wrote down. A field that they left blank is none.
import json { Json }
import unicode
import ./names { Name }
import ./years { Span }

pub table Sex | label: Str | letter: Str {
  female      | "Female"   | "F"
  male        | "Male"     | "M"
}

pub Sex is Json

pub table Port | label: Str {
  calcutta     | "Calcutta"
  madras       | "Madras"
  bombay       | "Bombay"
}

pub Port is Json

pub type Bond = sibling | spouse | parent | child

// The same bond, as the other person would name it.
table mirror(bond: Bond) -> Bond {
  :parent  => :child
  :child   => :parent
  :sibling => :sibling
  :spouse  => :spouse
}

pub table Relation | label: Str  | sex: Sex? | bond: Bond? {
  brother          | "Brother"   | :male     | :sibling
  sister           | "Sister"    | :female   | :sibling
  husband          | "Husband"   | :male     | :spouse
  wife             | "Wife"      | :female   | :spouse
  father           | "Father"    | :male     | :parent
  mother           | "Mother"    | :female   | :parent
  son              | "Son"       | :male     | :child
  daughter         | "Daughter"  | :female   | :child
  companion        | "Companion" | none      | none
}

pub Relation is Json

// Whether two people could be this and `other` to each other, as a wife and a husband are.
pub fn Relation.is_returned_by(self, other: Relation) -> Bool {
  @bond.map(mirror) == other.bond and not (@bond == Bond.spouse and self == other)
}

// A clerk's note that this person is related to the one with another number.
pub data Remark { relation: Relation, number: Int }

pub fn Remark.text(self) -> Text { "{@relation.label} of {number_text(@number)}" }

// The X keeps an invented number from being taken for a real immigrant's.
pub fn number_text(number: Int) -> Text { "X{number}" }

pub type StatedAge = Int where 0 <= it <= 110
pub type Year = Int where 1834 <= it <= 1910

pub data Entry {
  key number: Size,
  name: Name? = none,
  father: Name? = none,
  sex: Sex? = none,
  age: StatedAge? = none,
  district: Name? = none,
  remark: Remark? = none,
}

// An entry is known by its number, so no two lines of a register have the same one.
pub data Voyage { ship: Text, port: Port, day: Text, year: Year, entries: List<Entry> }
  where every later, entry in entries {
    every other in entries[..later] { other.number != entry.number }
  }

// Reads "X2818", "x2818" or "2818", with any spaces around it, if some entry has that number.
pub fn read_number(text: Str, voyages: [Frozen<Voyage>]) -> Int? {
  spec typed = unicode.trim(text)
  claim every number: Size {
    (result == number)
      == (is_registered(number, voyages)
        and (typed == "X{number}" or typed == "x{number}" or typed == "{number}"))
  }

  claim if result is some(number) { is_registered(number, voyages) }

  trimmed = unicode.trim(text)
  digits = trimmed.strip_prefix("X") else trimmed.strip_prefix("x") else trimmed
  number = try digits.to_int()
  if digits != "{number}" { return none }
  if voyages.any(voyage => voyage.entries.any(entry => entry.number == number)) {
    number
  } else {
    none
  }
}

pub spec fn is_registered(number: Int, voyages: [Frozen<Voyage>]) -> Bool {
  any voyage in voyages {
    any entry in voyage.entries { entry.number == number }
  }
}

// Someone who was 20 in 1872 was born in 1852, or in 1851 if their birthday was still to come.
pub fn birth_years(age: StatedAge, year: Year) -> Span {
  Span { low: year - age - 1, high: year - age }
}
