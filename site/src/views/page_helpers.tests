// For tests that open a story on the page, and read its results and its saved notes.
import json
import test_tabs { BrowserTab, css, open_tab }
import ../report/outlook { caution }
import ../report/wording { allowed_words, unapproved }
import ../rules/story { Story }

pub fn open_story(story: Story) -> BrowserTab {
  tab = open_tab("/")
  tab.store(:local, "arrival.story", json.encode(story))
  tab.reload()
  tab
}

pub fn saved_lines(tab: BrowserTab) -> List<Text> {
  tab.click("Save notes")
  saved = (tab.downloads().last() else panic("nothing was saved")).body.utf8_lossy()
  saved.lines().map(line => Text(line))
}

// The saved lines from the outlook to the first candidate.
pub fn saved_opening(tab: BrowserTab) -> List<Text> {
  lines = saved_lines(tab)
  lines[2..lines.find("") else panic("the notes have no candidate")].list()
}

// The saved lines under a heading of one candidate, as far as the next empty line.
pub fn section(lines: [Text], title: Str, heading: Str) -> List<Text> {
  start = lines.find(title) else panic("the notes have no {title}")
  rest = lines[start + (lines[start..].find(heading) else panic("there's no {heading}")) + 1..]
  rest.first_items(rest.find("") else rest.size).list()
}

// The page and the notes both open with just these sentences, and the notes go on with the
// `changes`.
pub fn expect_outlook(tab: BrowserTab, sentences: List<Text>, changes: List<Text> = []) {
  expect tab.texts(css(".outlook p:not(.question)")) == sentences
  expect saved_opening(tab) == sentences + changes
}

// Opens each candidate and saves the notes, and expects nothing but cautious words in either.
pub fn expect_caution(tab: BrowserTab, outlook: Str, typed: Str = "") {
  allowed = allowed_words(typed)
  expect tab.texts(css(".outlook [role=status] > :first-child")) == [outlook]
  letters = tab.texts(css(".letter"))
  for letter in letters {
    tab.click(css(".letter", text: letter))
    expect tab.is_visible(caution) and caution.starts_with("This is a possibility, not a proof.")
    expect unapproved(tab.texts(css("section.results")).join(" "), allowed) == []
  }

  saved = saved_lines(tab)
  expect saved[2] == outlook
  expect saved.count(line => line == caution) == letters.size
  expect unapproved(saved.join(" "), allowed) == []
}

// The number of each candidate's ancestor.
pub fn ancestors(tab: BrowserTab) -> List<Text> {
  tab.texts(css(".summary-names > :first-child small"))
}
