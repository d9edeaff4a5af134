// Ages and years as people remember them, such as "young", "about 1850" or "the 1870s".
import unicode

pub data Span { low: Int, high: Int } where 0 <= low <= high <= 9999

// A register gives an age on arrival, but a family may know that or a year of birth.
pub type Age = aged(Span) | born(Span)

const ages = Span { low: 0, high: 110 }
const years = Span { low: 1700, high: 1999 }

// How far "about" reaches on each side.
const vagueness = 2

const idle_words: List<Text> = [
  "a", "an", "age", "aged", "and", "between", "born", "from", "in", "man", "old", "or", "the", "to",
  "woman", "year", "years", "-",
]

// The number of years between two spans, which is 0 if they overlap.
pub fn Span.gap(self, other: Span) -> Int {
  claim result >= 0
  claim (result == 0) == (@low <= other.high and other.low <= @high)

  max(0, max(@low - other.high, other.low - @high))
}

pub fn Span.text(self) -> Text {
  if @low == @high { return "{@low}" }
  if @low == years.low { return "{@high} or earlier" }
  if @high == years.high { return "{@low} or later" }
  if @high == ages.high { return "{@low} or more" }
  "{@low}–{@high}"
}

pub fn read_years(text: Str) -> Span? {
  if has_decimal_mark(text) or may_be_year_and_age(text) { return none }
  read_span(words_of(text), years)
}

pub fn read_age(text: Str) -> Age? {
  if has_decimal_mark(text) or may_be_year_and_age(text) { return none }
  words = words_of(text)
  if stage_of_life(without_idle(words).join(" ")) is some(span) { return Age.aged(span) }

  // In "born 52", the number is the end of a year.
  if not words.has("born") and read_span(words, ages) is some(span) { return Age.aged(span) }
  Age.born(try read_span(words, years))
}

// "1.5" and "1,5" would otherwise be read as two numbers, and so as 1 to 5.
fn has_decimal_mark(text: Str) -> Bool {
  for at in 1..text.size - 1 {
    if text[at] is '.' | ',' and text[at - 1].is_digit() and text[at + 1].is_digit() { return true }
  }

  false
}

// "1820–30" is a range, but in "born 1820, aged 30" or "1820 - 30 years old" the 30 is no year.
fn may_be_year_and_age(text: Str) -> Bool {
  numbers = unicode.split_where(text, char => not char.is_digit()).filter(it => it != "")
  [year, number] = numbers else return false
  if year.size != 4 or number.size != 2 { return false }
  rest = text.cut_text(year).1 else panic("the year came from the text")
  (between, some(after)) = rest.cut_text(number) else panic("the number came after it")
  is_joined = between.trim().lower_ascii() is "-" | "–" | "—" | "to" | "or" | "and"
  not is_joined or after.lower_ascii().bytes.any(byte => byte is 'a'..='z')
}

table stage_of_life(words: Str) -> Span? {
  "baby" or "infant"       => Span { low: 0, high: 2 }
  "child" or "young child" => Span { low: 2, high: 12 }
  "young"                  => Span { low: 15, high: 25 }
  else                     => none
}

// An apostrophe is dropped from "1870's", but not from "'52", which is no age either.
fn words_of(text: Str) -> List<Text> {
  var spaced = text.lower_ascii().replace("~", " about ").replace("'s", "s").replace("’s", "s")
  for dash in ["–", "—"] { spaced = spaced.replace(dash, "-") }

  // The dash means "to" in "born -1850", but not in "born - 1850".
  spaced = spaced.replace(" - ", "-").replace(" -", " to ").replace("-", " - ")
  for mark in [".", ",", "?"] { spaced = spaced.replace(mark, " ") }
  spaced.words().list().map(word => Text(word))
}

fn without_idle(words: [Text]) -> List<Text> { words.filter(word => not idle_words.has(word)) }

// A word that isn't known gives none, so that "not 20" is never taken for 20.
fn read_span(words: [Text], limits: Span) -> Span? {
  (low, high) = match without_idle(words) {
    [word] => opened(try read_one(word, limits), words, limits)
    ["about" | "around" | "circa" | "ca" | "c", word] => {
      (first, last) = try read_one(word, limits)
      opened((first - vagueness, last + vagueness), words, limits)
    }
    ["before" | "under", word] => {
      (first, last) = try read_one(word, limits)
      (limits.low, if is_included(word, words) { last } else { first - 1 })
    }
    ["after" | "over", word] => {
      (first, last) = try read_one(word, limits)
      (if is_included(word, words) { first } else { last + 1 }, limits.high)
    }
    [from, to] => ((try read_one(from, limits)).0, (try read_one(in_full(to, from), limits)).1)
    else => return none
  }

  if low > high { return none }
  Span { low: max(low, limits.low), high: min(high, limits.high) }
}

// "In or after 1877" and "from and after 1877" include it, but "in the years after 1877" doesn't.
fn is_included(number: Str, words: [Text]) -> Bool {
  lead = words.split_where(word => word == number)[0]
  lead.any(word => word is "in" | "from") and lead.any(word => word is "or" | "and")
}

// With only one number, "from", "to" or a dash leaves the range open, as in "1870–" or "to 1880".
fn opened(range: (Int, Int), words: [Text], limits: Span) -> (Int, Int) {
  if words.has("from") or words[words.size - 1] is "to" | "-" { return (range.0, limits.high) }
  if words.has("to") or words[0] == "-" { (limits.low, range.1) } else { range }
}

// Reads a number, a decade such as "1870s", or a century such as "1800s".
fn read_one(word: Str, limits: Span) -> (Int, Int)? {
  number = try (word.strip_suffix("s") else word).to_int()
  if not limits.low <= number <= limits.high { return none }
  if not word.ends_with("s") { return (number, number) }
  if number >= years.low and number % 100 == 0 { return (number, number + 99) }
  if number % 10 == 0 { (number, number + 9) } else { none }
}

// In "1850-55", the second year borrows its century from the first.
fn in_full(year: Str, earlier: Str) -> Text {
  if year.size == 2 and earlier.size == 4 { earlier.first_bytes(2) + year } else { year }
}
