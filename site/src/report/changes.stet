// What a person did to steer the search, which a reader of the notes couldn't otherwise tell.
import ../rules/register { number_text }
import ../rules/spellings { Equivalence, Spellings }
import ../rules/story { Story, mention }

pub fn change_lines(story: Story, spellings: Spellings) -> List<Text> {
  claim tells_of_changes(result, story, spellings)

  ruled_out =
    story.travelers().filter_map(((role, traveler)) => ruled_out_line(role, traveler.ruled_out))
  own = spellings.equivalences.filter(it => it.is_on and it.is_usable() and not it.is_usual())
  ruled_out + own.map(equivalence_line)
}

// Whether the lines name every entry that's ruled out, and every equivalence of the person's own
// that's in use.
pub spec fn tells_of_changes(lines: [Text], story: Story, spellings: Spellings) -> Bool {
  tells_of_ruled_out(lines, "Ancestor", story.ancestor.ruled_out)
    and (every index, relative in story.relatives {
      tells_of_ruled_out(lines, story.role(index), relative.traveler.ruled_out)
    })
    and every equivalence in spellings.equivalences {
      if equivalence.is_on and equivalence.pieces().size >= 2 and not equivalence.is_usual() {
        any line in lines { names_spellings(line, equivalence.spellings) }
      }
    }
}

pub spec fn tells_of_ruled_out(lines: [Text], role: Str, numbers: [Int]) -> Bool {
  numbers.is_empty() or any line in lines { names_entries(line, role, numbers) }
}

pub spec fn names_entries(line: Str, role: Str, numbers: [Int]) -> Bool {
  "Ruled out as the {role.lower_ascii()}: ".is_prefix_of(line)
    and every number in numbers { line.contains("X{number}") }
}

pub spec fn names_spellings(line: Str, spellings: [Text]) -> Bool {
  line.starts_with("Treated as the same: ")
    and every spelling in spellings { line.contains("“{spelling}”") }
}

fn ruled_out_line(role: Str, numbers: [Int]) -> Text? {
  claim if result is some(line) { names_entries(line, role, numbers) } else { numbers.is_empty() }

  if numbers.is_empty() { return none }
  "Ruled out as {mention(role)}: {numbers.sorted().map(number_text).join(", ")}."
}

fn equivalence_line(equivalence: Equivalence) -> Text {
  claim names_spellings(result, equivalence.spellings)

  "Treated as the same: {equivalence.spellings.map(spelling => "“{spelling}”").join(", ")}."
}
