import test_tabs { BrowserTab, css, open_tab }

with test_tabs

fn open_allowances() -> BrowserTab {
  tab = open_tab("/")
  tab.click(css(".ship", showing: "Paper Heron"))
  tab.click("Spellings and ages")
  tab
}

fn trial(tab: BrowserTab) -> List<Text> { tab.texts(css(".trial > *")) }

test "switching an equivalence off changes the finding, and never the entry" {
  tab = open_allowances()
  expect tab.texts(css(".finding .verdict"))[0] == "Agrees"
  tab.click("The u in “put”")
  expect tab.texts(css(".finding .verdict"))[0] == "Close"
  expect tab.texts(css(".member .on-paper"))[0] == "Sookhia"
}

test "the leeway decides whether an age that's 7 years out is close" {
  tab = open_allowances()
  tab.type("Leeway in years", "6")
  expect tab.texts(css(".finding .verdict"))[8] == "Conflicts"
  tab.type("Leeway in years", "7")
  tab.reload()
  expect tab.texts(css(".finding .verdict"))[8] == "Close"
}

test "an equivalence of one's own works once it has two spellings, and until it's removed" {
  tab = open_allowances()
  tab.type("One spelling", "Laxmi")
  expect trial(tab) == ["Conflicts", "No equivalence joins these."]
  tab.click("Add an equivalence")
  expect tab.is_focused("Spellings of Your own 1")
  for spelling in ["x", "X", "tch"] {
    expect tab.is_visible("It needs two spellings, in the letters A to Z.")
    tab.type("Spellings of Your own 1", spelling)
    tab.press("enter")
  }

  expect not tab.is_visible("It needs two spellings, in the letters A to Z.")
  expect trial(tab) == ["Agrees", "Same sound: “a = u”, “x = tch”, “i = ee”."]
  tab.click("Remove Your own 1")
  expect trial(tab)[0] == "Conflicts"
}

test "a name is close to a longer one that has its words, either way round" {
  (one, other) = each(("Ram Dhin Singh", "Ram Dhin"), ("Ram Dhin", "Ram Dhin Singh"))
  tab = open_allowances()
  tab.type("One spelling", one)
  tab.type("Another spelling", other)
  expect trial(tab) == ["Close", "One is several neighboring words of the other."]
}

test "a way of saying blank is no name to try" {
  tab = open_allowances()
  tab.type(each("One spelling", "Another spelling"), "unknown")
  expect trial(tab) == ["Type a name in each box."]
}

test "doubled letters can be made to count, and everything can be restored" {
  tab = open_allowances()
  tab.type("One spelling", "Kalu")
  tab.type("Another spelling", "Kallu")
  expect trial(tab)[0] == "Agrees" and tab.is_disabled("Restore the usual allowances")
  tab.click("A doubled letter counts as one")
  tab.type("Leeway in years", "0")
  expect trial(tab)[0] == "Close"
  tab.click("Restore the usual allowances")
  tab.click("Restore")
  expect trial(tab)[0] == "Agrees" and tab.value("Leeway in years") == "3"
}

test "two whole names can be joined from a finding" {
  tab = open_tab("/")
  tab.click(css(".ship", showing: "Paper Monsoon"))
  tab.click("Brother: Name: Treat as the same")
  expect tab.texts(css(".finding .verdict"))[5] == "Agrees"
  expect tab.texts(css(".member .on-paper"))[5] == "Ramdhun"
  tab.click("Spellings and ages")
  expect tab.is_checked("Your own 1")
}

test "an equivalence that's removed by mistake can be brought back" {
  tab = open_allowances()
  tab.click("Add an equivalence")
  tab.type("Spellings of Your own 1", "x, tch")
  tab.press("enter")
  tab.type("One spelling", "Laxmi")
  tab.click("Remove Your own 1")
  expect trial(tab)[0] == "Conflicts"
  tab.click("Undo")
  expect trial(tab) == ["Agrees", "Same sound: “a = u”, “x = tch”, “i = ee”."]
}

test "Undo puts a row back in its place, even if a new one has its id" {
  tab = open_allowances()
  tab.click("Remove The short a")
  tab.click("Undo")
  expect tab.is_disabled("Restore the usual allowances")

  tab.click("Remove A woman’s name ending")
  tab.click("Add an equivalence")
  tab.click("Undo")
  tab.click("Your own 1")
  expect tab.is_checked("A woman’s name ending") and not tab.is_checked("Your own 1")
}

test "a browser is told not to translate two spellings that are joined" {
  tab = open_tab("/")
  tab.click(css(".ship", showing: "Paper Monsoon"))
  tab.click(css("[aria-label=Brother] .finding button"))
  expect tab.count(css(".toast")) == 1 and not tab.has_text(css(".toast"), "Ramdhun")
  tab.click("Spellings and ages")
  expect tab.texts(css(".equivalences > :first-child [translate=no]")) == ["Ramdin", "Ramdhun"]
}
