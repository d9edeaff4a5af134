// The file that "Save notes" downloads.
import test_tabs { css, open_tab }
import ../report/helpers { by_number }
import ./page_helpers { expect_caution, saved_lines, saved_opening }

with test_tabs

test "the saved notes have each candidate's entries, and each carries the caution" {
  tab = open_tab("/")
  tab.click("Save notes")
  [file] = tab.downloads() else panic("there should be one download")
  text = file.body.utf8_lossy()
  expect text.lines().count(line => line.starts_with("This is a possibility, not a proof.")) == 4
  expect text.lines()[1] == "Every ship, name and number in these registers is invented."
  expect text.contains("""
    Brother: entry X2535
      Name: written “Ramdeen”, remembered “Ramdin”. Agrees.
      Father’s name: written “Budhoo”. Not counted.
      Sex: written “M”, remembered “Male”. Agrees.
      Age: written “25”, remembered “Aged 14–18”. Conflicts.
      District: blank. Not counted.
      Remark: written “Brother of X2534”.
      Family line: Their fathers are written “Boodhoo” and “Budhoo”. Agrees.
    """)
}

test "the notes name the entries that are ruled out, until they're put back" {
  tab = open_tab("/")
  before = saved_lines(tab)
  tab.click("Rule out X2534 as the ancestor")
  tab.click(css(".ship", showing: "Paper Monsoon"))
  tab.click("Rule out X2212 as the ancestor")
  tab.click("Rule out X2818 as the brother")
  expect tab.texts(css(".summary-names small"))[..2] == ["X2817", "X2814"]
  expect saved_opening(tab) == [
    "A, B and C fit about equally well.",
    "Ruled out as the ancestor: X2212, X2534.",
    "Ruled out as the brother: X2818.",
  ]
  expect_caution(tab, "A, B and C fit about equally well.")

  tab.click("Ancestor: Put back X2534")
  tab.click("Ancestor: Put back X2212")
  tab.click("Brother: Put back X2818")
  expect saved_lines(tab) == before
}

test "an entry stays ruled out for a relative whose role changes, and is open to another" {
  tab = open_tab("/")
  tab.click("Rule out X2535 as the brother")
  tab.click("Add someone who traveled with them")
  tab.type("Brother: Relation", "companion")
  expect saved_lines(tab)[3] == "Ruled out as the first companion: X2535."
  tab.click(css(".letter", text: "D"))
  expect tab.texts(css(".member h4")) == ["Ancestor", "First companion", "Second companion"]
  expect tab.texts(css(".entry-number")) == ["Entry X2534", "Entry X2501", "Entry X2535"]
}

test "the notes name two spellings that are treated as the same, in any story, while that's on" {
  treated = "Treated as the same: “Lakhia”, “Sookhia”."
  tab = open_tab("/")
  tab.type("Ancestor: Name", "Lakhia")
  tab.type("Ancestor: Entry number", "X2534")
  tab.click("Ancestor: Name: Treat as the same")
  expect saved_opening(tab) == [by_number, treated]
  expect_caution(tab, by_number, typed: "Lakhia")

  tab.type("Sample story", "A boy with his parents")
  tab.click("Replace")
  expect saved_opening(tab)[1..] == [treated]

  tab.click("Spellings and ages")
  tab.click("Your own 1")
  expect saved_opening(tab).size == 1
}

test "the notes name a usual equivalence that's changed, and not one with a single spelling" {
  tab = open_tab("/")
  tab.click("Spellings and ages")
  tab.type("Spellings of V and w", "b")
  tab.press("enter")
  tab.click("Add an equivalence")
  tab.type("Spellings of Your own 1", "x")
  tab.press("enter")
  expect saved_opening(tab)[1..] == ["Treated as the same: “v”, “w”, “b”."]
}
