// Ages and years as people remember them, such as "young", "about 1850" or "the 1870s".

pub data Span { low: Int, high: Int } where 0 <= low <= high <= 9999

// A register gives an age on arrival, but a family may know that or a year of birth.
pub type Age = aged(Span) | born(Span)

const ages = Span { low: 0, high: 110 }
const years = Span { low: 1700, high: 1999 }

// How far "about" reaches on each side.
const vagueness = 2

const idle_words: List<Text> = [
  "a", "an", "age", "aged", "and", "between", "born", "from", "in", "man", "old", "or", "the", "to",
  "woman", "year", "years",
]

// The number of years between two spans, which is 0 if they overlap.
pub fn Span.gap(self, other: Span) -> Int {
  claim result >= 0
  claim (result == 0) == (@low <= other.high and other.low <= @high)

  max(0, max(@low - other.high, other.low - @high))
}

pub fn Span.text(self) -> Text {
  if @low == @high { return "{@low}" }
  if @low == years.low { return "{@high} or earlier" }
  if @high == years.high { return "{@low} or later" }
  if @high == ages.high { return "{@low} or more" }
  "{@low}–{@high}"
}

pub fn read_years(text: Str) -> Span? { read_span(words_of(text), years) }

pub fn read_age(text: Str) -> Age? {
  words = words_of(text)
  if stage_of_life(words.join(" ")) is some(span) { return Age.aged(span) }
  if read_span(words, ages) is some(span) { return Age.aged(span) }
  Age.born(try read_span(words, years))
}

table stage_of_life(words: Str) -> Span? {
  "baby" or "infant"       => Span { low: 0, high: 2 }
  "child" or "young child" => Span { low: 2, high: 12 }
  "young"                  => Span { low: 15, high: 25 }
  else                     => none
}

fn words_of(text: Str) -> List<Text> {
  var spaced = text.lower_ascii().replace("~", " about ").replace("'", "").replace("’", "")
  for mark in ["-", "–", "—", ".", ",", "?"] { spaced = spaced.replace(mark, " ") }
  spaced.words().list().map(word => Text(word)).filter(word => not idle_words.has(word))
}

// A word that isn't known gives none, so that "not 20" is never taken for 20.
fn read_span(words: [Text], limits: Span) -> Span? {
  (low, high) = match words {
    [word] => try read_one(word, limits)
    ["about" | "around" | "circa" | "ca" | "c", word] => {
      (first, last) = try read_one(word, limits)
      (first - vagueness, last + vagueness)
    }
    ["before" | "under", word] => (limits.low, (try read_one(word, limits)).0 - 1)
    ["after" | "over", word] => ((try read_one(word, limits)).1 + 1, limits.high)
    [from, to] => ((try read_one(from, limits)).0, (try read_one(in_full(to, from), limits)).1)
    else => return none
  }

  if low > high { return none }
  Span { low: max(low, limits.low), high: min(high, limits.high) }
}

// Reads a number, or a decade such as "1870s".
fn read_one(word: Str, limits: Span) -> (Int, Int)? {
  number = try (word.strip_suffix("s") else word).to_int()
  if not limits.low <= number <= limits.high { return none }
  if not word.ends_with("s") { return (number, number) }
  if number % 10 == 0 { (number, number + 9) } else { none }
}

// In "1850-55", the second year borrows its century from the first.
fn in_full(year: Str, earlier: Str) -> Text {
  if year.size == 2 and earlier.size == 4 { earlier.first_bytes(2) + year } else { year }
}
