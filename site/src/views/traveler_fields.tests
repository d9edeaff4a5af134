import test_tabs { BrowserTab, css, open_tab }
import ../rules/fixtures { Scrap, blank_phrases }
import ./page_helpers { ancestors }

with test_tabs

// What's said under the field once the text is typed, and whether it's marked as a mistake.
fn hint_for(tab: BrowserTab, field: Str, text: Str) -> (Text, Bool) {
  tab.type(field, text)
  input = "input[aria-label='{field}']"
  (tab.texts(css("{input} ~ small")).join(" "), tab.count(css("{input}[aria-invalid=true]")) == 1)
}

test "text that can't be read stays in its field, is flagged, and counts for nothing" {
  tab = open_tab("/")
  expect tab.is_visible("Aged 14–18")
  tab.type("Brother: Age then, or birth year", "185")
  tab.type("Ancestor: Father’s name", "बुधु")
  expect tab.value("Brother: Age then, or birth year") == "185"
  expect tab.count(css(".story small.warning")) == 2
  expect tab.texts(css("[aria-selected=true] .tally .verdict")) == ["11 agreements"]
}

test "an age of one and a half is flagged, and counts as a blank" {
  tab = open_tab("/")
  tab.type("Brother: Age then, or birth year", each("1.5", "1,5"))
  expect tab.texts(css(".story .warning")) == ["Not searched. Try “about 20” or “1850–55”."]
  expect tab.texts(css("[aria-selected=true] .tally .verdict")) == ["11 agreements"]
}

test "a field says how its years were read, and a year of birth with an age is flagged" {
  tab = open_tab("/")
  tab.type("Voyage: Year of arrival", "in or after 1877")
  tab.type("Ancestor: Age then, or birth year", "born in or before 1850")
  tab.type("Brother: Age then, or birth year", "born 1820, aged 30")
  expect tab.texts(css(".story small"))
    == ["Born 1850 or earlier", "Not searched. Try “about 20” or “1850–55”.", "1877 or later"]
  expect tab.count(css("input[aria-invalid=true]")) == 1
}

test "an age field says which ages or years of birth it read, or that it read none" {
  (tab, field) = (open_tab("/"), "Ancestor: Age then, or birth year")
  tab.click("Start blank")
  for (text, reading) in [
    ("baby", "Aged 0–2"),
    ("an infant", "Aged 0–2"),
    ("a young child", "Aged 2–12"),
    ("over 60", "Aged 61 or more"),
    ("around 30", "Aged 28–32"),
    ("110", "Aged 110"),
    ("circa 1850", "Born 1848–1852"),
    ("1850s–1860s", "Born 1850–1869"),
    ("1850-?", "Born 1850 or later"),
    ("born ?-1850", "Born 1850"),
  ] {
    expect hint_for(tab, field, text) == (reading, false)
  }

  for text in ["111", "1850s–60s", "born 1820, aged 5", "aged 20 in 1872", "20 or over"] {
    expect hint_for(tab, field, text) == ("Not searched. Try “about 20” or “1850–55”.", true)
  }
}

test "the year of arrival says which years it read, or that it read none" {
  (tab, field) = (open_tab("/"), "Voyage: Year of arrival")
  tab.click("Start blank")
  for (text, reading) in [
    ("ca. 1872", "1870–1874"),
    ("from about 1870", "1868 or later"),
    ("after or in 1877", "1877 or later"),
    ("1700", "1700"),
    ("1999", "1999"),
  ] {
    expect hint_for(tab, field, text) == (reading, false)
  }

  for text in ["1699", "2000", "before 1700", "after 1999", "young"] {
    expect hint_for(tab, field, text) == ("Not searched. Try “1870s” or “before 1880”.", true)
  }
}

test "a name with a no-break space is found, and stays as it was pasted" {
  tab = open_tab("/")
  tab.click("Start blank")
  tab.paste("Ancestor: Name", "Sukhia\u{a0}Devi")
  expect ancestors(tab) == ["X1438", "X1731", "X1736", "X1738"]
  expect tab.value("Ancestor: Name") == "Sukhia\u{a0}Devi"
}

test "a name in two scripts is searched by its letters A to Z, and says so" {
  field = "{each("Ancestor", "Brother")}: {each("Name", "Father’s name", "Home district")}"
  tab = open_tab("/")
  tab.type(field, "Devi")
  cards = tab.texts(css(".candidate-tabs [role=tab]"))
  tab.type(field, "सुखिया Devi")
  warnings = css("input[aria-label='{field}'] ~ .warning")
  expect tab.texts(warnings) == ["Only the letters A to Z are searched."]
  expect not cards.is_empty() and tab.texts(css(".candidate-tabs [role=tab]")) == cards
  tab.type(field, "Ram-Dín")
  expect tab.texts(warnings) == []
  tab.type(field, "सुखिया")
  expect tab.texts(warnings) == ["Not searched. Give a name in the letters A to Z."]
}

type Scraps = List<Scrap> where it.size <= 4

test "a name is flagged just when it has letters that are left out" (scraps: Scraps) {
  set_time_limit(120s)
  tab = open_tab("/")
  tab.click("Start blank")
  tab.type("Ancestor: Name", scraps.map(it => Text(it.text)).join("") + "Devi")
  is_partial = scraps.any(it => it.is_unsearched_letter)
  expect tab.is_visible("Only the letters A to Z are searched.") == is_partial
}

test "each way of saying blank is taken as one, and isn't marked as a mistake" {
  set_time_limit(120s)
  field = "Brother: {each("Name", "Father’s name", "Home district")}"
  (hint, warning) =
    (css("input[aria-label='{field}'] ~ small"), css("input[aria-label='{field}'] ~ .warning"))
  tab = open_tab("/")
  tab.type(field, "")
  cards = tab.texts(css(".candidate-tabs [role=tab]"))
  expect tab.texts(hint) == [] and cards.size == 4
  for phrase in blank_phrases + ["Pa Koné?", "सुखिया not sure"] {
    tab.type(field, phrase)
    expect tab.texts(hint) == ["Taken as a blank."] and tab.count(warning) == 0
    expect tab.count(css("input[aria-invalid=true]")) == 0
    expect tab.texts(css(".candidate-tabs [role=tab]")) == cards
  }

  for unread in ["सुखिया", "?"] {
    tab.type(field, unread)
    expect tab.texts(warning) == ["Not searched. Give a name in the letters A to Z."]
    expect tab.count(css("input[aria-invalid=true]")) == 1
  }

  tab.type(field, "not sure, Ramdin")
  expect tab.texts(hint) == []
}

test "digits are no part of a name, or of a way of saying blank" {
  tab = open_tab("/")
  expect hint_for(tab, "Ancestor: Entry number", "2818, not sure") == ("Taken as a blank.", false)
  for name in ["  ", "Sukhia 2"] { expect hint_for(tab, "Ancestor: Name", name) == ("", false) }
  expect hint_for(tab, "Ancestor: Name", "123")
    == ("Not searched. Give a name in the letters A to Z.", true)
}

test "an entry number is searched however it's written, and outlasts a reload" {
  typed = each("X2817", " x2817 ", "2817")
  tab = open_tab("/")
  tab.type("Ancestor: Entry number", typed)
  for _ in 0..2 {
    expect tab.value("Ancestor: Entry number") == typed
    expect tab.texts(css(".summary-names small")) == ["X2817", "X2818"]
    expect tab.count(css("input[aria-label='Ancestor: Entry number'] ~ small")) == 0
    tab.reload()
  }
}

fn expect_unsearched(tab: BrowserTab, field: Str, text: Str, hints: List<Text>, mistakes: Int) {
  tab.type(field, text)
  expect tab.texts(css("input[aria-label='{field}'] ~ small")) == hints
  expect tab.count(css("input[aria-invalid=true]")) == mistakes == tab.count(css(".story .warning"))
  expect ancestors(tab) == ["X2534", "X2817", "X2212", "X2821"]
}

test "a number that no entry has is flagged, a way of saying blank isn't, and neither is searched" {
  set_time_limit(120s)
  field = "{each("Ancestor", "Brother")}: Entry number"
  tab = open_tab("/")
  for text in ["X9999", "2817a", "?"] {
    expect_unsearched(tab, field, text, ["Not searched. No entry has that number."], 1)
  }

  for phrase in blank_phrases {
    expect_unsearched(tab, field, phrase, ["Taken as a blank."], 0)
  }

  expect_unsearched(tab, field, " ", [], 0)
}
