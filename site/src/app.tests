import test_tabs { BrowserTab, css, open_tab }

with test_tabs

const styles: [u8] = embed "../style.css"

test "the page opens on a sample story, with each entry beside it" {
  tab = open_tab("/")
  expect tab.is_visible("Every ship, name and number in these registers is invented.")
  expect tab.texts(css(".outlook [role=status]")) == ["A and B fit about equally well."]
  expect tab.texts(css(".member .on-paper"))
    == ["Sookhia", "Boodhoo", "F", "19", "Ghazeepore", "Ramdeen", "Budhoo", "M", "25", "blank"]
  expect tab.texts(css(".finding .verdict")) == [
    "Agrees", "Not counted", "Agrees", "Agrees", "Agrees", "Agrees", "Not counted", "Agrees",
    "Conflicts", "Not counted",
  ]
  expect tab.texts(css(".observations .topic"))
    == ["Arrival", "Port", "Family line", "Clerk’s remark", "Place in line"]
  expect tab.texts(css("[aria-selected=true] .tally .verdict")) == ["11 agreements", "1 conflict"]
}

test "the search in README.md gives what it shows" {
  tab = open_tab("/")
  tab.click("Start blank")
  tab.type("Ancestor: Name", "Sukhia")
  tab.type("Ancestor: Age then, or birth year", "young")
  tab.click("Add someone who traveled with them")
  tab.type("Companion: Relation", "brother")
  tab.type("Brother: Name", "Ramdin")
  tab.type("Brother: Age then, or birth year", "about 16")
  tab.type("Voyage: Year of arrival", "1870s")
  expect tab.texts(css(".outlook p")) == [
    "A and B fit about equally well.",
    "Does anyone remember the ancestor’s father’s name? It’s “Boodhoo” in A, and “Gopaul” in B.",
  ]
  expect tab.texts(css(".candidate-tabs [role=tab]")) == [
    "A Paper Heron 1872 Sookhia X2534 Ramdeen X2535 8 agreements 1 conflict",
    "B Paper Lotus 1877 Soukia X2817 Ram Dhin X2818 8 agreements",
    "C Paper Lotus 1877 Sookhia X2821 Ram Dhin X2818 6 agreements 1 close 1 conflict",
    "D Paper Monsoon 1868 Sukhiya X2212 Ramdhun X2213 4 agreements 3 close",
  ]
  expect tab.texts(css("[aria-label=Brother] tr:has(.is-conflicts) .on-paper")) == ["25"]

  tab.type("Ancestor: Father’s name", "Gopal")
  expect tab.texts(css(".summary-names .written"))[0] == "Soukia"
  expect tab.is_visible("A fits better than the others, but it could still be another family.")
}

test "each candidate opens, and none is called proven" {
  tab = open_tab("/")
  for letter in ["D", "C", "B", "A"] {
    tab.click(css(".letter", text: letter))
    expect tab.texts(css(".candidate h3"))[0].starts_with("Candidate {letter}")
    expect tab.texts(css(".caution"))[0].starts_with("This is a possibility, not a proof.")
  }
}

test "the method lists the points that each clue is worth" {
  tab = open_tab("/")
  tab.click("How it works")
  expect tab.count(css(".weights tbody tr")) == 12
  expect tab.texts(css(".weights tbody tr:nth-child(10) td"))
    == ["Shared district", "+2", "+1", "−2"]
  expect tab.texts(css(".weights tbody tr:nth-child(2) td")) == ["Father’s name", "+6", "+3", "−5"]
  expect tab.texts(css(".weights tbody tr:last-child td")) == ["Port", "+1", "0", "−4"]
}

test "every part fits a phone" {
  tab = open_tab("/")
  tab.resize(360, 800)
  for part in [
    "Spellings and ages", "How it works", "The registers", "The family’s story", "Candidates",
  ] {
    tab.click(part)
    expect not tab.overflows_horizontally(css("html"))
  }

  expect not tab.overflows_horizontally(css("[aria-label=Ancestor] .comparison"))
}

test "random use never breaks the page" {
  set_time_limit(120s)
  open_tab("/").run_random_steps(120)
}

test "a damaged save gives way to the sample story" {
  tab = open_tab("/")
  tab.store(:local, "arrival.story", `{"relatives": 7}`)
  tab.store(:local, "arrival.leeway", "99")
  tab.reload()
  expect tab.value("Ancestor: Name") == "Sukhia"
    and tab.is_visible("A and B fit about equally well.")
}

// A tab reads text before it's styled, so no other test would see this.
test "no style changes a spelling's case, or cuts it short" {
  expect styles.contains(".written")
  expect not styles.contains(
    each("text-transform", "small-caps", "text-overflow", "line-clamp", "hyphens")
  )
}

const own_story = """
  \{"ancestor": \{"name": "Ownname"}, "arrival": "Ownyear",
  "relatives": [\{"id": 1, "relation": "son", "traveler": \{"name": "Ownson"}}]}
  """

const own_spellings =
  `{"equivalences": [{"id": 0, "title": "Mine", "spellings": ["Ownx", "Ownz"]}]}`

fn open_own_work(tab: BrowserTab, form: Str) {
  tab.store(:local, "arrival.story", own_story)
  tab.store(:local, "arrival.spellings", own_spellings)
  tab.reload()
  tab.click(form)
}

// The buttons are found by tabbing, so one that's added later is tried too. A chip's × is left out,
// since it edits a field as Backspace does.
test "no button in the forms loses what was typed, without asking or offering Undo" {
  set_time_limit(120s)
  form = each("The family’s story", "Spellings and ages")
  tab = open_tab("/")
  open_own_work(tab, form)
  var buttons = List<Text>()
  while tab.count(css(".forms :focus")) == 1 {
    if tab.count(css("button:focus:not([role=tab], .chip *)")) == 1 {
      buttons.push(tab.name_of(css(":focus")))
    }

    tab.press("tab")
  }

  expect buttons.size >= 3
  for button in buttons {
    open_own_work(tab, form)
    tab.click(button)
    for way_back in ["Cancel", "Undo"] {
      if tab.is_visible(way_back) { tab.click(way_back) }
    }

    saved =
      ["arrival.story", "arrival.spellings"].filter_map(key => tab.stored(:local, key)).join("")
    lost = ["Ownname", "Ownyear", "Ownson", "Ownx", "Ownz"].filter(it => not saved.contains(it))
    expect (button, lost) == (button, [])
  }
}

// Wherever one of the names shows, in either case, it has to be marked. A label can't be marked.
fn expect_untranslated(tab: BrowserTab, names: [Str]) {
  screen = tab.texts(css("body")).join(" ").lower_ascii()
  marked = tab.texts(css("[translate=no]")).join(" ").lower_ascii()
  for name in names {
    shown = screen.split_text(name).size - 1
    expect shown > 0
    expect "{name}: {shown}" == "{name}: {marked.split_text(name).size - 1}"
    expect tab.count(css("[aria-label*='{name}' i]:not(.chip *), [data-tip*='{name}' i]")) == 0
  }
}

test "no part of the page leaves a spelling open to translation" {
  names = ["ramdhun", "ramdin", "sukhiya", "gazipoor"]
  tab = open_tab("/")
  tab.click(css(".ship", showing: "Paper Monsoon"))
  expect_untranslated(tab, names)
  tab.click(css("[aria-label=Brother] .finding button"))
  expect_untranslated(tab, names)
  tab.click("Spellings and ages")
  tab.type("One spelling", "Ramdin")
  tab.type("Another spelling", "Ramdhun")
  expect_untranslated(tab, names)
  tab.click("See in the register")
  expect_untranslated(tab, names)
}
