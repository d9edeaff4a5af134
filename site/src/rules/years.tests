fn span(low: Int, high: Int) -> Span { Span { low, high } }

expect read_age("20") == Age.aged(span(20, 20))
expect read_age("About 20 years old") == Age.aged(span(18, 22))
expect read_age("~1") == Age.aged(span(0, 3))
expect read_age("between 18 and 25") == Age.aged(span(18, 25))
expect read_age("20s") == Age.aged(span(20, 29))
expect read_age("under 12") == Age.aged(span(0, 11))
expect read_age("a young woman") == Age.aged(span(15, 25))
expect read_age("born c. 1850") == Age.born(span(1848, 1852))
expect read_age("1850–55") == Age.born(span(1850, 1855))
expect read_years("the 1870's") == span(1870, 1879)
expect read_years("after 1870s")?.text() == "1880 or later"
expect read_years("before 1880")?.text() == "1879 or earlier"
expect read_years("20") is none

test "a century isn't its first ten years" { expect read_years("the 1800s") == span(1800, 1899) }

test "a range that's open at one end isn't a single year" {
  expect read_years(each("from 1870", "1870–")) == span(1870, 1999)
  expect read_years(each("to 1880", "-1880")) == span(1700, 1880)
}

test "a short year of birth isn't an age" {
  expect read_age(each("born in the 50s", "born 52", "’52")) is none
}

test "what can't be read is never guessed at" {
  expect read_age(
    each("", "old", "not 20", "<12", "6 months", "25-18", "185", "under 0", "20-1850", "1875s")
  ) is none
}

test "no typing makes the reader panic" (text: Text, number: Int) {
  _ = read_age(text)
  _ = read_age("{each("about", "before", "after", "1850", "")} {number}{each("", "s")}")
}

expect span(1850, 1855).gap(span(1855, 1860)) == 0
expect span(1850, 1855).gap(span(1858, 1859)) == 3
expect span(1858, 1859).gap(span(1850, 1855)) == 3
