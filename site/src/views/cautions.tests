// Nothing on the page or in its notes presents a match as proven.
import test_tabs { css, open_tab }
import ./page_helpers { expect_caution }

with test_tabs

test "even a story that agrees in everything isn't called a proven match" {
  tab = open_tab("/")
  tab.type("Ancestor: Father’s name", "Boodhoo")
  tab.type("Brother: Father’s name", "Budhoo")
  tab.type("Brother: Age then, or birth year", "25")
  expect tab.texts(css("[aria-selected=true] .tally .verdict")) == ["14 agreements"]
  expect tab.is_visible("A fits better than the others, but it could still be another family.")
  expect tab.count(css(".caution")) == 1
  for word in ["proven", "confirmed", "certain", "match", "%"] {
    expect not tab.screen().lower_ascii().contains(word)
  }

  // Approved words could still be made into a bold sentence, so nothing else may be said here.
  expect tab.texts(
    css(
      ".outlook > *, .candidate > :not(.member, .observations), .member > :not(:has(table), .observations)"
    )
  )
    == [
      "A fits better than the others, but it could still be another family.",
      "Candidate A: the Paper Heron Calcutta to Port Louis, arrived 14 August 1872 Save notes See in the register",
      "This is a possibility, not a proof. Many people shared these names, and the right family may be missing from the registers.",
      "Ancestor Entry X2534 Rule out",
      "Brother Entry X2535 Brother of X2534 Rule out",
    ]
}

test "whatever the outlook, the page and its notes use only approved words" {
  tab = open_tab("/")
  expect_caution(tab, "A and B fit about equally well.")

  tab.type("Ancestor: Father’s name", "Boodhoo")
  tab.type("Brother: Father’s name", "Budhoo")
  tab.type("Brother: Age then, or birth year", "25")
  expect_caution(tab, "A fits better than the others, but it could still be another family.")

  tab.click("Start blank")
  tab.click("Replace")
  tab.type("Ancestor: Sex", "Female")
  expect_caution(
    tab,
    "325 groups fit about equally well, and these are only 4 of them. Add anything else that’s remembered.",
  )

  tab.type("Ancestor: Sex", "Not known")
  tab.type("Ancestor: Name", "Nursoo")
  expect_caution(tab, "Only A fits, but it could still be another family.")
}

test "the other samples, with parents and a missing brother, use only approved words" {
  tab = open_tab("/")
  tab.type("Sample story", "Three brothers from Bombay")
  outlook = "A fits better than the others, but it could still be another family."
  expect_caution(tab, outlook, typed: "Narsu")

  // Two more women on the boy's ship have his mother's name, but neither is his father's wife.
  tab.type("Sample story", "A boy with his parents")
  expect tab.texts(css(".rivals")) == []
  expect_caution(tab, outlook)
}

test "A isn't singled out when several people on its ship could be the companion" {
  tab = open_tab("/")
  tab.click("Start blank")
  tab.type("Ancestor: Name", "Nursoo")
  tab.type("Ancestor: Father’s name", "Dhondu")
  tab.type("Ancestor: Age then, or birth year", "22")
  tab.click("Add someone who traveled with them")
  expect tab.count(css(".rivals")) == 1
  expect_caution(
    tab,
    "A and other groups that have the same ancestor fit about equally well.",
    typed: "Dhondu",
  )
}
