// What a field of the story says about the text that's typed in it.
import ../rules/names { Name, has_unsearched_letters, letters_of, says_blank }
import ../rules/register { Voyage, read_number }
import ../rules/story { Typed }
import ../rules/years { read_age, read_years }
import ./findings { age_text }

// Only text that's `unsearched` is marked as a mistake.
pub type Hint = nothing | read_as(Text) | partly_searched(Text) | unsearched(Text)

pub fn traveler_hint(field: Typed, text: Str, voyages: [Frozen<Voyage>]) -> Hint {
  if text.is_blank() { return :nothing }
  match field {
    :age => age_hint(text)
    _ if says_blank(letters_of(text)) => :read_as("Taken as a blank.")
    :name | :father | :district => name_hint(text)
    :number => number_hint(text, voyages)
  }
}

pub fn arrival_hint(text: Str) -> Hint {
  if text.is_blank() { return :nothing }
  span = read_years(text) else return :unsearched("Not searched. Try “1870s” or “before 1880”.")
  :read_as(span.text())
}

fn age_hint(text: Str) -> Hint {
  age = read_age(text) else return :unsearched("Not searched. Try “about 20” or “1850–55”.")
  :read_as(age_text(age))
}

fn name_hint(text: Str) -> Hint {
  if Name.read(text) is none {
    return :unsearched("Not searched. Give a name in the letters A to Z.")
  }

  if has_unsearched_letters(text) {
    return :partly_searched("Only the letters A to Z are searched.")
  }

  :nothing
}

fn number_hint(text: Str, voyages: [Frozen<Voyage>]) -> Hint {
  if read_number(text, voyages) is none {
    return :unsearched("Not searched. No entry has that number.")
  }

  :nothing
}
