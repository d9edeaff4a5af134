// What the page and its notes show of a traveler whose entry number is given.
import test_tabs { css, open_tab }
import ../report/helpers { by_number }
import ../rules/story { Story, Traveler }
import ./page_helpers { expect_caution, expect_outlook, open_story, saved_lines, section }

with test_tabs

const chosen = "Chosen by the number that you gave."

test "an entry that's chosen by its number says so, and can't be ruled out" {
  tab = open_tab("/")
  tab.type("Ancestor: Entry number", "X2817")
  expect_outlook(tab, [by_number])
  expect_caution(tab, by_number)
  expect tab.texts(css(".member > :is(header, p)"))
    == ["Ancestor Entry X2817", chosen, "Brother Entry X2818 Rule out"]
  (lines, title) = (saved_lines(tab), "Candidate A: the Paper Lotus")
  expect section(lines, title, "Ancestor: entry X2817")[0] == "  {chosen}"
  expect lines.count(line => line.contains(chosen)) == 1

  tab.type("Ancestor: Entry number", "")
  tab.type("Brother: Entry number", "X2818")
  expect tab.texts(css(".member > :is(header, p)"))
    == ["Ancestor Entry X2817 Rule out", "Brother Entry X2818", chosen]
  expect section(saved_lines(tab), title, "Brother: entry X2818")[0] == "  {chosen}"
}

test "no group fits while the entry with a traveler's number is ruled out for them" {
  (role, number) = each(("Ancestor", "X2534"), ("Brother", "X2535"))
  tab = open_tab("/")
  tab.click("Rule out {number} as the {role.lower_ascii()}")
  tab.type("{role}: Entry number", number)
  expect tab.is_visible("No group in these registers fits.")
  tab.click("{role}: Put back {number}")
  expect tab.texts(css(".entry-number")) == ["Entry X2534", "Entry X2535"]
  expect tab.texts(css(".candidate h3")) == ["Candidate A: the Paper Heron"]
}

test "a story with nothing but a number that's ruled out isn't taken for a blank one" {
  tab = open_story(Story { ancestor: Traveler { number: "1307", ruled_out: [1307] } })
  expect tab.is_visible("No group in these registers fits.")
}
