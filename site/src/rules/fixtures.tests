// What the tests of every folder are built from.
import ./evidence { Judge }
import ./likeness { Matcher }
import ./register { Entry, Port, Voyage, Year }
import ./spellings { Spellings }

// The spellings and the leeway that the page starts with.
pub fn judge() -> Judge { Judge { matcher: Matcher(Spellings.usual()), leeway: 3 } }

pub fn test_ship(
  entries: List<Entry>,
  name: Str = "Test",
  port: Port = :madras,
  year: Year = 1872,
) -> Frozen<Voyage> {
  Frozen.of(Voyage { ship: name, port, day: "1 May", year, entries })
}

// These are written out apart from `ways_to_say_blank`, so that a slip in that list is caught.
pub const blank_phrases: List<Text> = [
  "unknown", "not known", "don't know", "none", "n/a", "not sure", "unsure", "no idea", "inconnu",
  "inconnue", "je ne sais pas", "pa kone",
]

// Pieces of a name, in several scripts.
pub table Scrap | text: Str  | is_unsearched_letter: Bool {
  plain         | "Ram"      | false
  accented      | "Ṣí"       | false
  combining     | "i\u{301}" | false
  ligature      | "œß"       | false
  devanagari    | "सु"        | true
  tamil         | "வ"        | true
  urdu          | "ر"        | true
  chinese       | "陈"       | true
  cyrillic      | "Ж"        | true
  thorn         | "þ"        | true
  digits        | "2२"       | false
  punctuation   | "-’ʼ।…"    | false
  lone_accents  | "´ˆˇ"      | false
  spaces        | " \u{a0}"  | false
}
