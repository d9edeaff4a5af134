// Compares what a family remembers with what a register says, one clue at a time.
import ./likeness { Likeness, Matcher }
import ./names { Name }
import ./register { Bond, Entry, Port, Relation, Remark, Sex, Voyage, Year, birth_years }
import ./years { Age, Span }

// What's remembered of one traveler. `ruled_out` has the numbers of entries that aren't them, and
// one who's numbered has to have the entry with their `number`.
pub data Person {
  name: Name? = none,
  father: Name? = none,
  sex: Sex? = none,
  age: Age? = none,
  district: Name? = none,
  ruled_out: List<Int> = [],
  number: Int? = none,
}

pub type Verdict = agrees | close | conflicts | unknown

// Points only put candidates in order. They're a judgment, and not a probability.
pub data Weight { agrees: u8, close: u8, conflicts: u8 }

fn weight(agrees: u8, close: u8, conflicts: u8) -> Weight { Weight { agrees, close, conflicts } }

pub fn Weight.points(self, verdict: Verdict) -> Int {
  claim if verdict == :unknown { result == 0 }
  claim if result < 0 { verdict == :conflicts }

  // A clue is worth what "How it works" says that it is.
  claim if verdict == :agrees { result == @agrees }
  claim if verdict == :close { result == @close }
  claim if verdict == :conflicts { result + @conflicts == 0 }

  match verdict {
    :agrees => @agrees
    :close => @close
    :conflicts => -Int(@conflicts)
    :unknown => 0
  }
}

// The clues in one entry.
pub table Field | label: Str      | weight: Weight {
  name          | "Name"          | weight(8, 4, 8)
  father        | "Father’s name" | weight(6, 3, 5)
  sex           | "Sex"           | weight(1, 0, 12)
  age           | "Age"           | weight(3, 1, 4)
  district      | "District"      | weight(3, 1, 3)
}

// The clues that join a relative's entry to the ancestor's.
pub table Tie | label: Str        | weight: Weight {
  fathers     | "Family line"     | weight(4, 2, 4)
  generation  | "Age gap"         | weight(1, 0, 6)
  remark      | "Clerk’s remark"  | weight(8, 4, 8)
  neighbors   | "Place in line"   | weight(1, 0, 0)
  districts   | "Shared district" | weight(2, 1, 2)
}

pub const arrival_weight = weight(2, 1, 4)
pub const port_weight = weight(1, 0, 4)

pub const least_parent_age = 14

// Families tended to reach the clerk's desk together.
pub const neighbor_reach = 3

// How many years an age or a date may be out by, and still be close.
pub type Leeway = Int where 0 <= it <= 10

pub data Judge { matcher: Matcher, leeway: Leeway }

pub fn Judge.field(self, field: Field, person: Person, entry: Entry, year: Year) -> Verdict {
  claim (result == :unknown) == not (person.knows(field) and is_filled(entry, field))

  match field {
    :name => @names(person.name, entry.name)
    :father => @names(person.father, entry.father)
    :district => @names(person.district, entry.district)
    :sex => {
      (some(remembered), some(written)) = (person.sex, entry.sex) else return :unknown
      if remembered == written { :agrees } else { :conflicts }
    }
    :age => {
      (some(remembered), some(age)) = (person.age, entry.age) else return :unknown
      match remembered {
        :aged(span) => @years_out(span.gap(Span { low: age, high: age }))
        :born(span) => @years_out(span.gap(birth_years(age, year)))
      }
    }
  }
}

pub fn Person.knows(self, field: Field) -> Bool {
  match field {
    :name => @name is not none
    :father => @father is not none
    :sex => @sex is not none
    :age => @age is not none
    :district => @district is not none
  }
}

pub fn Person.is_numbered(self) -> Bool { @number is not none }

// Whether the entry can't be theirs, however well it fits.
pub fn Person.excludes(self, entry: Entry) -> Bool {
  @ruled_out.has(entry.number) or (@number is some(own) and own != entry.number)
}

pub fn is_filled(entry: Entry, field: Field) -> Bool {
  match field {
    :name => entry.name is not none
    :father => entry.father is not none
    :sex => entry.sex is not none
    :age => entry.age is not none
    :district => entry.district is not none
  }
}

// How well an entry fits a person, leaving aside who else is on the ship.
pub fn Judge.fit(self, person: Person, entry: Entry, year: Year) -> Int {
  @points(:name, person, entry, year) + @fit_apart_from_name(person, entry, year)
}

pub fn Judge.fit_apart_from_name(self, person: Person, entry: Entry, year: Year) -> Int {
  @points(:father, person, entry, year)
    + @points(:sex, person, entry, year)
    + @points(:age, person, entry, year)
    + @points(:district, person, entry, year)
}

pub fn Judge.points(self, field: Field, person: Person, entry: Entry, year: Year) -> Int {
  field.weight.points(@field(field, person, entry, year))
}

// Whether `relative` could be the ancestor's `relation`, going by the two entries. Their `register`
// only says whether a third entry, which one of them names, is a man's.
pub fn Judge.tie(
  self,
  tie: Tie,
  relation: Relation,
  relative: Entry,
  ancestor: Entry,
  register: [Entry],
) -> Verdict {
  match (tie, relation.bond) {
    (:fathers, some(:sibling)) => @names(relative.father, ancestor.father)
    (:fathers, some(:parent)) if relation == :father => @names(relative.name, ancestor.father)
    (:fathers, some(:child)) => @fatherhood(ancestor, relative)
    (:generation, some(:parent)) => @generation(relative, ancestor)
    (:generation, some(:child)) => @generation(ancestor, relative)
    (:remark, _) => remarks(relation, relative, ancestor, register)
    (:neighbors, _) if (relative.number - ancestor.number).abs() <= neighbor_reach => :agrees
    (:districts, _) => @districts(relation, relative, ancestor)
    else => :unknown
  }
}

pub fn Judge.kinship(
  self,
  relation: Relation,
  relative: Entry,
  ancestor: Entry,
  register: [Entry],
) -> Int {
  Tie.all.sum(tie => tie.weight.points(@tie(tie, relation, relative, ancestor, register)))
}

// A head is a father or a husband whom other relatives are compared with, as well as with the
// ancestor. This says which of the two, if either, is a relative's head.
pub table head_of(relation: Relation) -> Relation? {
  :mother or :brother or :sister => :father
  :son or :daughter              => :husband
  _                              => none
}

// What their head is to the relative.
pub fn head_to(relation: Relation) -> Relation {
  if relation == :mother { :husband } else { :father }
}

// The verdict that the two would get if the relative were the ancestor, on the ties that a pair
// has.
pub fn Judge.pair_tie(
  self,
  tie: Tie,
  relation: Relation,
  relative: Entry,
  head: Entry,
  register: [Entry],
) -> Verdict {
  if tie is :neighbors | :districts { return :unknown }
  @tie(tie, head_to(relation), head, relative, register)
}

pub fn Judge.pairing(
  self,
  relation: Relation,
  relative: Entry,
  head: Entry,
  register: [Entry],
) -> Int {
  Tie.all.sum(tie => tie.weight.points(@pair_tie(tie, relation, relative, head, register)))
}

pub fn Judge.arrival(self, remembered: Span?, voyage: Voyage) -> Verdict {
  span = remembered else return :unknown
  @years_out(span.gap(Span { low: voyage.year, high: voyage.year }))
}

pub fn judge_port(remembered: Port?, voyage: Voyage) -> Verdict {
  port = remembered else return :unknown
  if port == voyage.port { :agrees } else { :conflicts }
}

fn Judge.names(self, first: Name?, second: Name?) -> Verdict {
  likeness_verdict(@matcher.compare(first else return :unknown, second else return :unknown))
}

pub fn likeness_verdict(likeness: Likeness) -> Verdict {
  match likeness {
    :same_letters | :same_sound(_) => :agrees
    :one_letter_apart | :shares_a_word | :shares_words => :close
    :different => :conflicts
  }
}

fn Judge.years_out(self, years: Int) -> Verdict {
  if years <= 0 { :agrees } else if years <= @leeway { :close } else { :conflicts }
}

// A child's entry names only the father. Where the parent's sex is blank, a likeness still counts,
// but a difference doesn't, since this may be the mother.
fn Judge.fatherhood(self, parent: Entry, child: Entry) -> Verdict {
  if parent.sex == Sex.female { return :unknown }
  verdict = @names(child.father, parent.name)
  if verdict == :conflicts and parent.sex is none { :unknown } else { verdict }
}

fn Judge.generation(self, parent: Entry, child: Entry) -> Verdict {
  (some(older), some(younger)) = (parent.age, child.age) else return :unknown
  @years_out(least_parent_age - (older - younger))
}

// A husband, a wife or a companion may come from anywhere, so only a likeness counts for them.
fn Judge.districts(self, relation: Relation, relative: Entry, ancestor: Entry) -> Verdict {
  claim if relation is :husband | :wife | :companion { result != :conflicts }

  verdict = @names(relative.district, ancestor.district)
  if verdict == :conflicts and relation.bond is none | some(:spouse) { :unknown } else { verdict }
}

// The entry's remark, if that's about the other one.
fn remark_about(entry: Entry, other: Entry) -> Remark? {
  remark = try entry.remark
  if remark.number == other.number { remark } else { none }
}

// Whether the story has the two as a couple, and the clerk married this one to a third entry.
fn has_other_spouse(relation: Relation, entry: Entry, other: Entry) -> Bool {
  remark = entry.remark else return false
  relation.bond == Bond.spouse
    and remark.relation.bond == Bond.spouse
    and remark.number != entry.number
    and remark.number != other.number
}

// Whether the clerk wrote the child as another man's. A third entry that isn't written as male may
// be the mother's.
fn has_other_father(child: Entry, father: Entry, register: [Entry]) -> Bool {
  remark = child.remark else return false
  remark.relation.bond == Bond.child
    and remark.number != child.number
    and remark.number != father.number
    and register.any(third => third.number == remark.number and third.sex == Sex.male)
}

// Whether the relative's remark gives the ancestor's place to someone else.
fn displaces_ancestor(
  relation: Relation,
  relative: Entry,
  ancestor: Entry,
  register: [Entry],
) -> Bool {
  has_other_spouse(relation, relative, ancestor)
    or (relation.bond == Bond.child
      and ancestor.sex == Sex.male
      and has_other_father(relative, ancestor, register))
}

// Whether the ancestor's remark gives the relative's place to someone else.
fn displaces_relative(
  relation: Relation,
  relative: Entry,
  ancestor: Entry,
  register: [Entry],
) -> Bool {
  has_other_spouse(relation, ancestor, relative)
    or (relation == :father and has_other_father(ancestor, relative, register))
}

// The remarks that are evidence about the two. Most remarks about a third person aren't.
pub fn relevant_remarks(
  relation: Relation,
  relative: Entry,
  ancestor: Entry,
  register: [Entry],
) -> List<Remark> {
  own = if displaces_ancestor(relation, relative, ancestor, register) {
    relative.remark
  } else {
    remark_about(relative, ancestor)
  }

  other = if displaces_relative(relation, relative, ancestor, register) {
    ancestor.remark
  } else {
    remark_about(ancestor, relative)
  }

  [own, other].filter_map(remark => remark)
}

// What one person may be to another who is their `relation`.
spec fn is_converse(own: Relation, relation: Relation) -> Bool {
  match relation {
    :brother | :sister => own is :brother | :sister
    :husband => own == :wife
    :wife => own == :husband
    :father | :mother => own is :son | :daughter
    :son | :daughter => own is :father | :mother
    :companion => true
  }
}

// Whether it says "Son of" or "Daughter of" an entry that's written as male, and is neither of
// theirs.
spec fn is_another_mans(child: Entry, father: Entry, register: [Entry]) -> Bool {
  any man in register {
    man.sex == Sex.male
      and man.number != child.number
      and man.number != father.number
      and (child.remark == Remark { relation: :son, number: man.number }
        or child.remark == Remark { relation: :daughter, number: man.number })
  }
}

fn remarks(relation: Relation, relative: Entry, ancestor: Entry, register: [Entry]) -> Verdict {
  // The clerk's word for each of them has to be one that the story allows. "Companion" says
  // nothing.
  spec own = remark_about(relative, ancestor)?.relation else :companion
  spec other = remark_about(ancestor, relative)?.relation else :companion
  spec is_contradicted = (own != :companion and own != relation)
    or (other != :companion and not is_converse(other, relation))
  spec is_married_elsewhere = relation is :husband | :wife and any entry in [relative, ancestor] {
    entry.remark is some(remark)
      and remark.relation is :husband | :wife
      and remark.number != relative.number
      and remark.number != ancestor.number
  }

  spec is_fathered_elsewhere = (relation == :father
      and is_another_mans(ancestor, relative, register))
    or (relation is :son | :daughter
      and ancestor.sex == Sex.male
      and is_another_mans(relative, ancestor, register))
  spec belongs_elsewhere = is_married_elsewhere or is_fathered_elsewhere

  claim (result == :conflicts)
    == (belongs_elsewhere or (relation != :companion and is_contradicted))
  claim (result == :unknown)
    == (own == :companion and other == :companion and not belongs_elsewhere)

  if displaces_ancestor(relation, relative, ancestor, register)
      or displaces_relative(relation, relative, ancestor, register) {
    return :conflicts
  }

  forward = remark_about(relative, ancestor)?.relation else :companion
  backward = remark_about(ancestor, relative)?.relation else :companion
  if forward == :companion and backward == :companion { return :unknown }

  // A companion may have been any kind of relative.
  if relation == :companion { return :close }
  fits_forward = forward == :companion or forward == relation
  fits_backward = backward == :companion or backward.is_returned_by(relation)
  if fits_forward and fits_backward { :agrees } else { :conflicts }
}

// Two entries never pass for a couple if the clerk married either of them to someone else.
pub proof fn a_couple_has_no_other_spouse(
  judge: Judge,
  relation: Relation,
  relative: Entry,
  ancestor: Entry,
  register: [Entry],
) {
  require relation is :husband | :wife
  require judge.tie(:remark, relation, relative, ancestor, register) != :conflicts
  claim every entry in [relative, ancestor] {
    if entry.remark is some(remark) and remark.relation is :husband | :wife {
      remark.number == relative.number or remark.number == ancestor.number
    }
  }
}
