// What the page says when no group fits.
import test_tabs { BrowserTab, css, open_tab }
import ../rules/story { Story, Traveler }
import ./page_helpers { open_story }

with test_tabs

const usual_advice = "That doesn’t make the story wrong. Try clearing the detail that you’re least sure of, allowing more spellings, or putting back an entry that you ruled out."

fn expect_no_group(tab: BrowserTab, sentences: List<Text>) {
  expect tab.texts(css(".nothing h2")) == ["No group in these registers fits."]
  expect tab.texts(css(".nothing p")) == sentences
}

test "finding nobody isn't presented as a proof either" {
  tab = open_tab("/")
  tab.click("Start blank")
  tab.type("Ancestor: Name", "Wilhelmina")
  expect tab.texts(css(".nothing > *")) == ["No group in these registers fits.", usual_advice]
}

test "when two numbers leave no group, the page says whose they are, and why" {
  tab = open_tab("/")
  tab.type("Ancestor: Entry number", "X2818")
  tab.type("Brother: Entry number", "2818")
  expect_no_group(tab, [
    "The ancestor and the brother both have X2818, but one entry can’t stand for two travelers. Change or clear one of those numbers.",
  ])
  tab.type("Ancestor: Entry number", "2534")
  expect_no_group(tab, [
    "The ancestor’s X2534 is on the Paper Heron, and the brother’s X2818 is on the Paper Lotus, but a group has to share one ship. Change or clear one of those numbers.",
  ])
}

test "when a number's entry is ruled out, the page says that it can be put back" {
  tab = open_tab("/")
  tab.click("Rule out X2534 as the ancestor")
  tab.type("Ancestor: Entry number", "X2534")
  expect_no_group(tab, [
    "X2534 is ruled out as the ancestor, though it’s the number that you gave. It can be put back in the family’s story, or you can clear the number.",
  ])
}

test "when no group fits, clearing a number is suggested just if one was searched" {
  tab = open_tab("/")
  tab.type("Brother: Entry number", "1307")
  expect_no_group(tab, [usual_advice, "You could also try clearing the brother’s number (X1307)."])

  for number in ["", "X9999"] {
    expect_no_group(open_story(Story { ancestor: Traveler { name: "Ram Singh Dhin", number } }), [
      usual_advice,
    ])
  }
}
