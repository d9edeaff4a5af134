// Ages and years as people remember them, such as "young", "about 1850" or "the 1870s".
import ./account { Account, Opening }

pub data Span { low: Int, high: Int } where 0 <= low <= high <= 9999

// A register gives an age on arrival, but a family may know that or a year of birth.
pub type Age = aged(Span) | born(Span)

const ages = Span { low: 0, high: 110 }
const years = Span { low: 1700, high: 1999 }

// How far "about" reaches on each side.
const vagueness = 2

// The number of years between two spans, which is 0 if they overlap.
pub fn Span.gap(self, other: Span) -> Int {
  claim result >= 0
  claim (result == 0) == (@low <= other.high and other.low <= @high)

  max(0, max(@low - other.high, other.low - @high))
}

pub fn Span.text(self) -> Text {
  if @low == @high { return "{@low}" }
  if @low == years.low { return "{@high} or earlier" }
  if @high == years.high { return "{@low} or later" }
  if @high == ages.high { return "{@low} or more" }
  "{@low}–{@high}"
}

// A year of arrival is written just as a year of birth is.
pub fn read_years(text: Str) -> Span? {
  if read_age(text) is some(:born(span)) { span } else { none }
}

// Every form that's understood is listed here. A term that isn't known gives none, so that "not 20"
// is never taken for 20.
pub fn read_age(text: Str) -> Age? {
  account = Account.read(text)
  period = match account.terms {
    ["baby" | "infant"] => return Age.aged(Span { low: 0, high: 2 })
    ["child"] | ["young", "child"] => return Age.aged(Span { low: 2, high: 12 })
    ["young"] => return Age.aged(Span { low: 15, high: 25 })
    [number] => (try Period.read(number)).opened(account.opening)
    ["about" | "around" | "circa" | "ca" | "c", number] =>
      (try Period.read(number)).widened().opened(account.opening)
    ["before" | "under", number] => (try Period.read(number)).before(account.is_inclusive)
    ["after" | "over", number] => (try Period.read(number)).after(account.is_inclusive)
    [from, to] if account.is_bare_range or not may_be_year_and_age(from, to) =>
      try (try Period.read(from)).until(try Period.read(in_full(to, from)))
    else => return none
  }

  span = try period.span()
  if period.limits == years { return Age.born(span) }

  // In "born 52", the number is the end of a year.
  if account.is_of_a_birth { none } else { Age.aged(span) }
}

// "1820–30" is a range, but in "born 1820, aged 30" or "1820 - 30 years old" the 30 is no year.
fn may_be_year_and_age(first: Str, second: Str) -> Bool {
  digit_count(first) == 4 and digit_count(second) == 2
}

fn digit_count(term: Str) -> Int { term.bytes.count(byte => byte.is_digit()) }

// In "1850-55", the second year borrows its century from the first.
fn in_full(year: Str, earlier: Str) -> Text {
  if year.size == 2 and earlier.size == 4 { earlier.first_bytes(2) + year } else { year }
}

// A span that's being worked out, so it may be empty or reach past its `limits`. Those are either
// `ages` or `years`.
data Period { low: Int, high: Int, limits: Span }

// Reads a number, a decade such as "1870s", or a century such as "1800s".
fn Period.read(term: Str) -> Period? {
  number = try (term.strip_suffix("s") else term).to_int()
  limits = try [ages, years].first_where(it => it.low <= number <= it.high)
  length = if not term.ends_with("s") {
    1
  } else if limits == years and number % 100 == 0 {
    100
  } else {
    10
  }

  if number % length == 0 {
    Period { low: number, high: number + length - 1, limits }
  } else {
    none
  }
}

fn Period.widened(self) -> Period {
  Period { ..self, low: @low - vagueness, high: @high + vagueness }
}

fn Period.opened(self, opening: Opening) -> Period {
  match opening {
    :closed => self
    :above => Period { ..self, high: @limits.high }
    :below => Period { ..self, low: @limits.low }
  }
}

fn Period.before(self, is_inclusive: Bool) -> Period {
  Period { ..self, low: @limits.low, high: if is_inclusive { @high } else { @low - 1 } }
}

fn Period.after(self, is_inclusive: Bool) -> Period {
  Period { ..self, low: if is_inclusive { @low } else { @high + 1 }, high: @limits.high }
}

// An age and a year make no range.
fn Period.until(self, end: Period) -> Period? {
  if end.limits == @limits { Period { ..self, high: end.high } } else { none }
}

fn Period.span(self) -> Span? {
  if @low > @high { return none }
  Span { low: max(@low, @limits.low), high: min(@high, @limits.high) }
}
