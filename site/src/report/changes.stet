// What a person did to steer the search, which a reader of the notes couldn't otherwise tell.
import ../rules/spellings { Spellings }
import ../rules/story { Story }

// Whether the lines name every entry that's ruled out, and every equivalence of the person's own
// that's in use.
pub spec fn tells_of_changes(lines: [Text], story: Story, spellings: Spellings) -> Bool {
  tells_of_ruled_out(lines, "Ancestor", story.ancestor.ruled_out)
    and (every index, relative in story.relatives {
      tells_of_ruled_out(lines, story.role(index), relative.traveler.ruled_out)
    })
    and every equivalence in spellings.equivalences {
      if equivalence.is_on and equivalence.pieces().size >= 2 and not equivalence.is_usual() {
        any line in lines { names_spellings(line, equivalence.spellings) }
      }
    }
}

pub spec fn tells_of_ruled_out(lines: [Text], role: Str, numbers: [Int]) -> Bool {
  numbers.is_empty() or any line in lines { names_entries(line, role, numbers) }
}

pub spec fn names_entries(line: Str, role: Str, numbers: [Int]) -> Bool {
  "Ruled out as the {role.lower_ascii()}: ".is_prefix_of(line)
    and every number in numbers { line.contains("X{number}") }
}

pub spec fn names_spellings(line: Str, spellings: [Text]) -> Bool {
  line.starts_with("Treated as the same: ")
    and every spelling in spellings { line.contains("“{spelling}”") }
}
