// Sorts the words of an age or a year, as it was typed, into terms and what the small words around
// them say. This is the only code that looks at that text, and years.stet makes a span of it.

// The small words and the marks. Any other word is a term.
pub table Link | spellings: List<Text> {
  born         | ["born"]
  from         | ["from"]
  to           | ["to"]
  within       | ["in"]
  either       | ["or", "and"]
  filler       | ["a", "an", "age", "aged", "between", "man", "old", "the", "woman", "year", "years"]
  dash         | ["-"]
  dash_for_to  | ["–"]
  stop         | ["."]
}

type Word = term(Text) | link(Link)

// Where a range with only one number is left open.
pub type Opening = closed | above | below

pub data Account {
  // The numbers, and words such as "about" or "young", in order.
  terms: List<Text>,
  is_of_a_birth: Bool,
  opening: Opening,
  is_inclusive: Bool,
  is_bare_range: Bool,
}

pub fn Account.read(text: Str) -> Account {
  words = words_of(text)
  Account {
    terms: words.filter_map(word => if word is :term(term) { term } else { none }),
    is_of_a_birth: words.has(:link(:born)),
    opening: opening(words),
    is_inclusive: is_inclusive(words),
    is_bare_range: is_bare_range(words),
  }
}

// "From 1870" and "1870–" are open above, and "to 1880" and "–1880" are open below.
fn opening(words: [Word]) -> Opening {
  said = words.filter(word => word != :link(:stop))
  if said.has(:link(:from)) or said is [.., :link(:to | :dash | :dash_for_to)] { return :above }
  is_up_to = said.any(word => word is :link(:to | :dash_for_to)) or said is [:link(:dash), ..]
  if is_up_to { :below } else { :closed }
}

// "In or after 1877" and "from and after 1877" include it, but "in the years after 1877" doesn't.
fn is_inclusive(words: [Word]) -> Bool {
  lead = words[..words.find_last_where(word => word is :term(_)) else return false]
  lead.any(word => word is :link(:within | :from)) and lead.has(:link(:either))
}

// Whether just a dash, "to", "or" or "and" comes between two numbers, and no word follows. The "s"
// of a decade is more than that.
fn is_bare_range(words: [Word]) -> Bool {
  start = words.find_where(word => word is :term(_)) else return false
  [:term(first), :link(joint), :term(second), ..] = words[start..] else return false
  joint is :dash | :dash_for_to | :to | :either
    and not first.ends_with("s")
    and second.bytes.all(byte => byte.is_digit())
    and words[start + 3..].all(word => word is :link(:dash | :dash_for_to | :stop))
}

// An apostrophe is dropped from "1870's", but not from "'52", which is no age either.
fn words_of(text: Str) -> List<Word> {
  plain = text.lower_ascii().replace("~", " about ").replace("'s", "s").replace("’s", "s")
  with_stops_apart(with_dashes_apart(plain)).words().list().map(word => {
    link = Link.all.first_where(it => it.spellings.has(word)) else return Word.term(word)
    Word.link(link)
  })
}

// A dash means "to" in "born -1850", but not in "born - 1850". That one comes out as "–", and any
// other as "-".
fn with_dashes_apart(text: Str) -> Text {
  hyphened = text.replace("–", "-").replace("—", "-")
  hyphened.replace(" - ", "-").replace(" -", " – ").replace("-", " - ")
}

// A point, a comma or a question mark comes out as ".". But "1.5" and "1,5" are each left as one
// term, which is no number, since they'd otherwise be read as 1 to 5.
fn with_stops_apart(text: Str) -> Text {
  var spaced = List<u8>()
  for at, byte in text.bytes {
    is_in_a_number = 0 < at < text.size - 1 and text[at - 1].is_digit() and text[at + 1].is_digit()
    is_stop = byte == '?' or (byte is '.' | ',' and not is_in_a_number)
    if is_stop { spaced.extend(" . ") } else { spaced.push(byte) }
  }

  spaced.utf8_lossy()
}
