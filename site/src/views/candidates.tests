import test_tabs { css, open_tab }

with test_tabs

test "the saved notes have each candidate's entries, and each carries the caution" {
  tab = open_tab("/")
  tab.click("Save notes")
  [file] = tab.downloads() else panic("there should be one download")
  text = file.body.utf8_lossy()
  expect text.lines().count(line => line.starts_with("This is a possibility, not a proof.")) == 4
  expect text.lines()[1] == "Every ship, name and number in these registers is invented."
  expect text.contains("""
    Brother: entry X2535
      Name: written “Ramdeen”, remembered “Ramdin”. Agrees.
      Father’s name: written “Budhoo”. Not counted.
      Sex: written “M”, remembered “Male”. Agrees.
      Age: written “25”, remembered “Aged 14–18”. Conflicts.
      District: blank. Not counted.
      Remark: written “Brother of X2534”.
      Family line: Their fathers are written “Boodhoo” and “Budhoo”. Agrees.
    """)
}

test "even a story that agrees in everything isn't called a proven match" {
  tab = open_tab("/")
  tab.type("Ancestor: Father’s name", "Boodhoo")
  tab.type("Brother: Father’s name", "Budhoo")
  tab.type("Brother: Age then, or birth year", "25")
  expect tab.texts(css("[aria-selected=true] .tally .verdict")) == ["14 agreements"]
  expect tab.is_visible("A fits better than the others, but it could still be another family.")
  expect tab.count(css(".caution")) == 1
  for word in ["proven", "confirmed", "certain", "match", "%"] {
    expect not tab.screen().lower_ascii().contains(word)
  }
}
