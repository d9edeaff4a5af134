import ./account { Link }

fn span(low: Int, high: Int) -> Span { Span { low, high } }

expect read_age("20") == Age.aged(span(20, 20))
expect read_age("About 20 years old") == Age.aged(span(18, 22))
expect read_age("~1") == Age.aged(span(0, 3))
expect read_age("between 18 and 25") == Age.aged(span(18, 25))
expect read_age("20s") == Age.aged(span(20, 29))
expect read_age("under 12") == Age.aged(span(0, 11))
expect read_age("a young woman") == Age.aged(span(15, 25))
expect read_age("born c. 1850") == Age.born(span(1848, 1852))
expect read_age("1850–55") == Age.born(span(1850, 1855))
expect read_years("the 1870's") == span(1870, 1879)
expect read_years("after 1870s")?.text() == "1880 or later"
expect read_years("before 1880")?.text() == "1879 or earlier"
expect read_age("born - 1850") == Age.born(span(1850, 1850))
expect read_age("a 20-year-old") == Age.aged(span(20, 20))
expect read_years("1850 - 55") == span(1850, 1855)
expect read_years("20") is none
expect read_age("18, 19") == Age.aged(span(18, 19))
expect read_age("20.") == Age.aged(span(20, 20))
expect read_age("c.1850") == Age.born(span(1848, 1852))

test "a century isn't its first ten years" { expect read_years("the 1800s") == span(1800, 1899) }

test "a range that's open at one end isn't a single year" {
  expect read_years(each("from 1870", "1870–")) == span(1870, 1999)
  expect read_years(each("to 1880", "-1880")) == span(1700, 1880)
}

test "“in or after” and “in or before” include the year or the decade that they name" {
  expect read_years("in or after 1877")?.text() == "1877 or later"
  expect read_years("in or before 1872")?.text() == "1872 or earlier"
  expect read_years("in or after the 1870s")?.text() == "1870 or later"
  expect read_years("in or before the 1870s")?.text() == "1879 or earlier"
  expect read_age("born in or before 1850") == Age.born(span(1700, 1850))
}

test "“after” and “over” alone leave out the number that they name" {
  expect read_years(each("after 1877", "in the years after 1877", "after 1877 or"))?.text()
    == "1878 or later"
  expect read_age("a woman and over 20") == Age.aged(span(21, 110))
}

test "a year of birth with an age isn't a range of years" {
  expect read_age(
    each(
      "born 1820, aged 30",
      "born 1820 and aged 30",
      "1832, 40",
      "1832, 40 years old",
      "1832 - 40 years old",
    )
  ) is none
}

test "two years are still a range" {
  expect read_age(each("1820–30", "between 1820 and 30")) == Age.born(span(1820, 1830))
  expect read_age(each("1850 or 51", "1850, 1851")) == Age.born(span(1850, 1851))
}

test "a short year of birth isn't an age" {
  expect read_age(each("born in the 50s", "born 52", "’52")) is none
}

test "what can't be read is never guessed at" {
  expect read_age(
    each("", "old", "not 20", "<12", "6 months", "25-18", "185", "under 0", "20-1850", "1875s")
  ) is none
}

test "no typing makes the reader panic" (text: Text, number: Int) {
  _ = read_age(text)
  _ = read_age("{each("about", "before", "after", "1850", "")} {number}{each("", "s")}")
}

expect span(1850, 1855).gap(span(1855, 1860)) == 0
expect span(1850, 1855).gap(span(1858, 1859)) == 3
expect span(1858, 1859).gap(span(1850, 1855)) == 3

type TrueYear = Int where 1800 <= it <= 1910
type TrueAge = Int where 10 <= it <= 90
type Slack = Int where 0 <= it <= 9

// The ways in which someone might truthfully give a number, when they're out by this much.
fn true_phrases(truth: Int, below: Int, above: Int) -> List<Text> {
  (low, high, decade) = (truth - below, truth + above, truth / 10 * 10)
  [
    "{truth}", "about {truth + min(above, 2)}", "{decade}s", "the {decade}’s", "{low}–{high}",
    "between {low} and {high}", "from {low} to {high}", "{low} or {high}", "before {high + 1}",
    "after {low - 1}", "from {low}", "from about {low}", "{low}-", "{low} to", "to {high}",
    "to about {high}", "–{high}", "from the {low / 10 * 10}s", "in or after {low}",
    "in or before {high}", "in or after the {low / 10 * 10}s", "in or before the {high / 10 * 10}s",
    "from and after {low}",
  ]
}

test "a true account of a year is read as years that include it" (
  year: TrueYear,
  below: Slack,
  above: Slack,
) {
  for phrase in true_phrases(year, below, above) + ["the {year / 100 * 100}s"] {
    read = read_years(phrase) else panic("{phrase} wasn't read")
    expect read.low <= year <= read.high
    expect read_age(phrase) == Age.born(read) and read_age("born {phrase}") == Age.born(read)
  }
}

test "a true account of an age is read as ages that include it" (
  age: TrueAge,
  below: Slack,
  above: Slack,
) {
  for phrase in true_phrases(age, below, above) + ["a {age}-year-old", "age - {age}"] {
    some(:aged(read)) = read_age(phrase) else panic("{phrase} wasn't read as an age")
    expect read.low <= age <= read.high

    // The same digits might be the end of a year, and then the century isn't guessed.
    expect read_age("born {phrase}") is none
  }

  expect read_age("{each("'", "’", "‘")}{age}") is none
}

test "no phrase is read with a point or a comma between two digits" (
  year: TrueYear,
  age: TrueAge,
  more: Slack,
) {
  for mark in [".", ","] {
    for number in [Int(year), Int(age)] {
      for phrase in true_phrases(number, 0, 0).filter(it => it.contains("{number}")) {
        for after in [Int(more), number + more, (number + more) % 100] {
          text = phrase.replace("{number}", "{number}{mark}{after}")
          expect read_age(text) is none and read_years(text) is none
        }
      }

      // With a space after it, the mark only parts two numbers.
      expect read_age("{number}{mark} {number + more}") == read_age("{number}–{number + more}")
    }
  }
}

// Text that isn't read is marked "Not searched", so it misleads nobody.
fn expect_includes_or_unread(account: Str, year: Int) {
  if read_years(account) is some(read) and not read.low <= year <= read.high {
    panic("“{account}” is true of {year}, but is read as {read.text()}")
  }

  expect read_age("born {account}") == read_years(account).map(read => Age.born(read))
}

test "an account that offers two things is read so as to include both, or isn't read" (
  year: TrueYear,
  away: Slack,
) {
  decade = year / 10 * 10
  for (named, first, last) in [
    ("{year}", Int(year), Int(year)),
    ("the {decade}s", decade, decade + if decade % 100 == 0 { 99 } else { 9 }),
  ] {
    (earlier, later) = (first - 1 - away, last + 1 + away)
    for (side, beyond) in [
      ("before", earlier),
      ("to", earlier),
      ("by", earlier),
      ("after", later),
      ("from", later),
      ("since", later),
    ] {
      for within in ["in", "In", "on", "during", "about"] {
        for joint in [" or ", " and ", ", or ", "-or-", "/"] {
          for account in [
            "{within}{joint}{side} {named}",
            "{side}{joint}{within} {named}",
            "{within}{joint}in the years {side} {named}",
          ] {
            expect_includes_or_unread(account, year)

            // No year after the 1900s can be searched for.
            if beyond <= 1999 { expect_includes_or_unread(account, beyond) }
          }
        }
      }
    }
  }
}

const range_joints: List<Text> = [
  "-", "–", "—", " - ", " –", "— ", " to ", "  TO ", " or ", " and ",
]

// Each of the small words is tried, so one that's added later is too.
test "a year and a two-digit number are a range just when nothing else is between or after them" (
  year: TrueYear,
  number: TrueAge,
) {
  end = year / 100 * 100 + number
  range = if end >= year { span(year, end) } else { none }
  words = Link.all.filter(it => it is not :dash | :dash_for_to | :stop).flat_map(it => it.spellings)
  other_joints = words.flat_map(word => [" {word} ", ", {word} ", " and {word} ", " - {word} "])
  for joint in range_joints + other_joints + [" ", ", ", ". ", "? "] {
    text = "{year}{joint}{number}"
    expected = if range_joints.has(joint) { range } else { none }
    for whole in [text, "born {text}", "between {text}.", "{text}?"] {
      expect (whole, read_years(whole)) == (whole, expected)
      expect read_age(whole) == expected.map(read => Age.born(read))
    }
  }

  for joint in range_joints {
    for ending in words.flat_map(word => [" {word}", ", {word}", "-{word}"]) {
      text = "{year}{joint}{number}{ending}"
      expect read_years(text) is none and read_age(text) is none
    }
  }
}
