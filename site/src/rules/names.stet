// A name is kept as it was written. Comparing uses a plain copy of its letters.
import text_search
import unicode

// Lower-case letters from a to z, with no accents, spaces or punctuation.
pub type Letters = List<u8>

pub type Name {
  pub readonly written: Text,
  pub readonly letters: Letters,
  pub readonly words: List<Letters>,
}
  claim @letters.size == @words.sum(word => word.size)

// People type these for a name that they don't have, and that mustn't conflict with every entry.
const ways_to_say_blank: List<Text> = [
  "unknown", "notknown", "dontknow", "none", "na", "notsure", "unsure", "noidea", "inconnu",
  "inconnue", "jenesaispas", "pakone",
]

// Gives none for a blank, which includes "?" and anything else with no letters to compare.
pub fn Name.read(written: Str) -> Name? {
  claim if result is some(name) { name.written == written }

  // Unicode doesn't count the zero-width space as white space.
  spaced = written.replace("\u{200b}", " ")
  words = unicode.words(spaced).map(letters_of).filter(word => not word.is_empty())
  letters = words.flat_map(word => word)
  if letters.is_empty() or says_blank(letters) { return none }
  Name { written, letters, words }
}

pub fn says_blank(letters: Letters) -> Bool { ways_to_say_blank.has(letters.utf8_lossy()) }

pub fn letters_of(text: Str) -> Letters {
  text_search.fold(text).bytes.filter(byte => byte is 'a'..='z')
}

// Whether `letters_of` leaves out a letter. Unicode counts some accents, such as ˆ, as letters too.
pub fn has_unsearched_letters(text: Str) -> Bool {
  for char in text_search.fold(text).chars {
    is_letter = unicode.is_letter(char) and unicode.category(char) != :modifier_letter
    if is_letter and char is not 'a'..='z' { return true }
  }

  false
}
