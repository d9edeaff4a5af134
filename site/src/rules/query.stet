// A story as the search takes it, once its text has been read.
import ./clues { is_paired_with }
import ./evidence { Field, Person, head_of }
import ./register { Port, Relation }
import ./seating { max_relatives }
import ./years { Span }

pub data Kin { relation: Relation, person: Person }

// An ancestor, and the relatives who are said to have traveled with them.
pub data Query {
  ancestor: Person,
  relatives: List<Kin> = [],
  arrival: Span? = none,
  port: Port? = none,
} where relatives.size <= max_relatives

pub fn Query.is_blank(self) -> Bool {
  @relatives.is_empty()
    and @arrival is none
    and @port is none
    and not @ancestor.is_numbered()
    and not Field.all.any(field => @ancestor.knows(field))
}

// Which of the relatives is this one's head, if any. Neither of two fathers or two husbands is.
pub fn Query.head_for(self, who: Size) -> Size? {
  require who < @relatives.size
  claim every head: Size { (result == head) == is_paired_with(self, who, head) }

  wanted = try head_of(@relatives[who].relation)
  if @relatives.count(kin => kin.relation == wanted) > 1 { return none }
  @relatives.find_where(kin => kin.relation == wanted)
}

// Whether anyone is compared with this relative.
pub spec fn Query.is_head(self, head: Size) -> Bool {
  any who in 0..@relatives.size { is_paired_with(self, who, head) }
}
