// Finds the lines of the relatives whose entry numbers were given.
import ./clues { could_be_relatives, is_left_for }
import ./evidence { Judge }
import ./query { Query }
import ./register { Voyage }

// The line of each relative who has a number. Gives none if one of them can't have theirs.
pub fn numbered_lines(voyage: Voyage, ancestor_line: Size, query: Query) -> List<Size?>? {
  proved require ancestor_line < voyage.entries.size
  claim if result is some(numbered) {
    numbered.size == query.relatives.size
      and are_numbered_lines(numbered, voyage, ancestor_line, query)
  } else {
    every seats: List<Size?> {
      every judge: Judge {
        not could_be_relatives(voyage, ancestor_line, seats, query, judge)
      }
    }
  }

  var numbered = List<Size?>()
  for who, kin in query.relatives {
    invariant numbered.size == who and are_numbered_lines(numbered, voyage, ancestor_line, query)

    number = kin.person.number else {
      numbered.push(none)
      continue
    }

    line = try voyage.entries.find_where(entry => entry.number == number)
    if line == ancestor_line or numbered.has(line) or kin.person.ruled_out.has(number) {
      return none
    }

    numbered.push(line)
  }

  numbered
}

// Whether, of the first relatives, just those who have a number have a line, each a different one
// that's left for them.
pub spec fn are_numbered_lines(
  numbered: [Size?],
  voyage: Voyage,
  ancestor_line: Size,
  query: Query,
) -> Bool {
  numbered.size <= query.relatives.size and every who, seat in numbered {
    (seat is none) == (query.relatives[who].person.number is none)
      and if seat is some(line) {
        is_left_for(query.relatives[who], line, voyage, ancestor_line)
          and every other in 0..numbered.size { other == who or numbered[other] != line }
      }
  }
}
