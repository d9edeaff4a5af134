import test_tabs { BrowserTab, css, open_tab }

with test_tabs

fn entries(tab: BrowserTab) -> List<Text> { tab.texts(css(".entry-number")) }

test "ruling out the ancestor brings the next group forward, until it's undone" {
  tab = open_tab("/")
  tab.click("Rule out X2534 as the ancestor")
  expect entries(tab) == ["Entry X2817", "Entry X2818"]
  tab.click("Undo")
  expect entries(tab) == ["Entry X2534", "Entry X2535"]
}

test "an entry stays ruled out after a reload, and can be put back from the story" {
  tab = open_tab("/")
  tab.click("Rule out X2535 as the brother")
  tab.reload()
  expect not tab.texts(css(".summary-names small")).has("X2535")
  tab.click("Brother: Put back X2535")
  expect tab.texts(css(".summary-names small")).has("X2535")
  expect tab.count(css(".ruled-out")) == 0
}

test "a double click rules out just one entry" {
  tab = open_tab("/")
  tab.double_click("Rule out X2534 as the ancestor")
  expect tab.texts(css(".ruled-out button")) == ["X2534"]
}

test "two relatives who are described alike are never shown one entry" {
  tab = open_tab("/")
  tab.type("Sample story", "Three brothers from Bombay")
  tab.type("Second brother: Name", "Vithu")
  for letter in ["A", "B", "C", "D"] {
    tab.click(css(".letter", text: letter))
    shown = entries(tab)
    expect shown.size >= 2 and Set.of(shown).size == shown.size

    // Each voyage has its own hundred of numbers.
    expect shown.all(entry => entry.starts_with(shown[0].first_bytes("Entry X25".size)))
  }
}

test "a relative whom several entries fit is said to have rivals" {
  tab = open_tab("/")
  expect tab.count(css(".rivals")) == 0
  tab.type("Brother: Relation", "companion")
  tab.type("Companion: Name", "")
  tab.type("Companion: Age then, or birth year", "")
  tab.click(css(".ship", showing: "Paper Monsoon"))

  // With nothing else to go on, X2213 is both near X2212 and from her district. The four others
  // from there are a point behind, and then come her other neighbors and the rest of the ship.
  expect entries(tab) == ["Entry X2212", "Entry X2213"]
  expect tab.texts(css(".rivals"))
    == ["Fitting about as well on this voyage: X2224, X2237, X2238, X2240, X2209 and 33 more."]
}
