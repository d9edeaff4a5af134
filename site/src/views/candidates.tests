import test_tabs { css, open_tab }
import ../archive/archive { invent_voyages }

with test_tabs

test "each candidate's card has its ship, its year, its entries and its tally" {
  tab = open_tab("/")
  expect tab.texts(css(".ship"))
    == ["Paper Heron 1872", "Paper Lotus 1877", "Paper Monsoon 1868", "Paper Lotus 1877"]
  expect tab.texts(css(".summary-names .written"))
    == ["Sookhia", "Ramdeen", "Soukia", "Ram Dhin", "Sukhiya", "Ramdhun", "Sookhia", "Ram Dhin"]
  expect tab.texts(css(".summary-names small"))
    == ["X2534", "X2535", "X2817", "X2818", "X2212", "X2213", "X2821", "X2818"]

  // In C the year, her age and his name are each a little out.
  tab.click(css(".letter", text: "C"))
  expect tab.texts(css("[aria-selected=true] .tally .verdict")) == ["7 agreements", "3 close"]
  expect tab.is_visible("Calcutta to Port Louis, arrived 28 November 1868")
  expect tab.is_visible("1868 is 2 years outside the remembered range, 1870–1879.")
}

test "what's remembered is shown beside each field, with the reason for its finding" {
  tab = open_tab("/")
  expect tab.texts(css("[aria-label=Brother] td:nth-child(2)"))
    == ["Ramdin", "not known", "Male", "Aged 14–18", "not known"]
  expect tab.is_visible("So born 1846–1847: 7 years outside the range.")
  expect tab.texts(css(".question")) == [
    "Does anyone remember the ancestor’s father’s name? It’s “Boodhoo” in A, and “Gopaul” in B.",
  ]
}

test "the father's name isn't asked for when he's a named traveler" {
  tab = open_tab("/")
  tab.type("Sample story", "A boy with his parents")
  expect tab.count(css(".question")) == 1
    and not tab.has_text(css(".question"), "ancestor’s father’s name")
}

test "each card and each table has the spellings of the entry whose number it shows" {
  tab = open_tab("/")
  tab.type(
    "Sample story",
    each("A young woman and her brother", "A boy with his parents", "Three brothers from Bombay"),
  )
  voyages = invent_voyages()
  for letter in ["A", "B", "C", "D"] {
    tab.click(css(".letter", text: letter))
    [title] = tab.texts(css(".candidate h3")) else panic("one candidate is open")
    voyage = voyages.first_where(it => title == "Candidate {letter}: the {it.ship}")
      else panic("no such ship")
    numbers = tab.texts(css("[aria-selected=true] .summary-names small"))
    expect numbers.size >= 1 and Set.of(numbers).size == numbers.size
    expect tab.texts(css(".entry-number")) == numbers.map(number => "Entry {number}")

    entries = numbers.map(
      number => voyage.entries.first_where(it => "X{it.number}" == number)
        else panic("{number} isn't aboard")
    )
    expect tab.texts(css("[aria-selected=true] .summary-names > span:has(small) > span"))
      == entries.map(it => Text(it.name?.written else "blank"))
    expect tab.texts(css(".member .on-paper")) == entries.flat_map(it => [
      Text(it.name?.written else "blank"),
      Text(it.father?.written else "blank"),
      Text(it.sex?.letter else "blank"),
      it.age.map(age => "{age}") else "blank",
      Text(it.district?.written else "blank"),
    ])
  }
}

test "a browser that translates the page is told to leave every clerk's spelling alone" {
  tab = open_tab("/")
  expect tab.texts(css(".member .on-paper [translate=no]"))[..2] == ["Sookhia", "Boodhoo"]
  expect tab.count(css(".written:not([translate=no])")) == 0
  expect tab.texts(css(".question [translate=no]")) == ["“Boodhoo”", "“Gopaul”"]
  expect tab.texts(css(".observations [translate=no]"))
    == ["“Boodhoo”", "“Budhoo”", "“Brother of X2534”"]
}
