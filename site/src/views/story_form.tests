import test_tabs { BrowserTab, css, open_tab }
import ./page_helpers { ancestors }

with test_tabs

fn heading(tab: BrowserTab) -> Text { tab.texts(css(".candidate h3")).join("") }

test "a story typed from nothing finds the pair, and outlasts a reload" {
  tab = open_tab("/")
  tab.click("Start blank")
  expect tab.is_visible("Begin with whatever you know.")
  tab.type("Ancestor: Name", "Sukia")
  tab.type("Ancestor: Sex", "Female")
  tab.click("Add someone who traveled with them")
  expect tab.is_focused("Companion: Relation")
  tab.type("Companion: Relation", "brother")
  tab.type("Brother: Name", "Ramdin")
  tab.type("Brother: Father’s name", "Gopal")
  tab.type("Brother: Home district", "Ara")
  tab.type("Voyage: Year of arrival", "1877")
  tab.type("Voyage: Sailed from", "Calcutta")
  tab.reload()
  expect heading(tab) == "Candidate A: the Paper Lotus"
  expect tab.texts(css(".member .on-paper"))
    == ["Soukia", "Gopaul", "F", "22", "blank", "Ram Dhin", "Gopal", "M", "16", "Arrah"]
  expect tab.texts(css("[aria-selected=true] .tally .verdict")) == ["10 agreements"]
}

test "the open candidate stays open as an answer moves it up" {
  tab = open_tab("/")
  tab.click(css(".letter", text: "B"))
  tab.type("Ancestor: Father’s name", "Gopal")
  expect heading(tab) == "Candidate A: the Paper Lotus"
}

test "a story that was saved before there were entry numbers opens as it did" {
  tab = open_tab("/")
  tab.store(
    :local,
    "arrival.story",
    """
      \{"ancestor": \{"name": "Sukhia", "father": "", "sex": "female", "age": "young",
      "district": "Ghazipur", "ruled_out": [2534]}, "arrival": "1870s", "port": "calcutta",
      "relatives": [\{"id": 1, "relation": "brother", "traveler": \{"name": "Ramdin", "father": "",
      "sex": null, "age": "about 16", "district": "", "ruled_out": []}}]}
      """,
  )
  tab.reload()
  expect tab.value("Ancestor: Entry number") == "" and tab.value("Brother: Entry number") == ""
  expect ancestors(tab)[..3] == ["X2817", "X2212", "X2821"]
}

test "a name that nobody has finds nobody but those whose names are blank" {
  tab = open_tab("/")
  tab.click("Start blank")
  tab.type("Ancestor: Name", "Wilhelmina")
  expect tab.is_visible("No group in these registers fits.")
  tab.type("Ancestor: Sex", "Female")
  expect tab.texts(css(".summary-names .blank")) == ["blank", "blank", "blank", "blank"]
}

test "a brother who came on another ship is shown as not found" {
  tab = open_tab("/")
  tab.type("Sample story", "Three brothers from Bombay")
  expect heading(tab) == "Candidate A: the Paper Tiger"
  expect tab.texts(css(".member h4")) == ["Ancestor", "First brother", "Second brother"]
  expect tab.count(css("[aria-label='Second brother'] .absent")) == 1
}

test "a person's own story is replaced only when they agree" {
  tab = open_tab("/")
  tab.type("Ancestor: Name", "Janki")
  tab.type("Sample story", "A boy with his parents")
  tab.click("Cancel")
  expect tab.value("Ancestor: Name") == "Janki" and tab.value("Sample story") == ""
  tab.type("Sample story", "A boy with his parents")
  tab.click("Replace")
  expect tab.value("Ancestor: Name") == "Murugan" and tab.value("Father: Name") == "Ramaswami"
}

test "removing one relative leaves the other's details with them" {
  tab = open_tab("/")
  tab.type("Sample story", "Three brothers from Bombay")
  tab.click("Remove First brother")
  tab.click("Remove")
  expect tab.value("Brother: Name") == "Narsu"
  expect tab.texts(css(".member h4")) == ["Ancestor", "Brother"]
}

test "a story holds five relatives" {
  tab = open_tab("/")
  for _ in 0..4 { tab.click("Add someone who traveled with them") }
  expect tab.is_disabled("Five relatives is the most")
  tab.click("Remove Fourth companion")
  expect not tab.is_disabled("Add someone who traveled with them")
}

test "two tabs edit one story without losing each other's changes" {
  (one, other) = (open_tab("/"), open_tab("/"))
  one.click("Remove Brother")
  other.type("Ancestor: Father’s name", "Budhu")
  other.click("Remove Brother")
  other.click("Remove")
  one.click("Remove")
  one.type("Ancestor: Name", "Sukia")
  expect one.value("Ancestor: Father’s name") == "Budhu"
    and other.value("Ancestor: Name") == "Sukia"
  expect one.texts(css(".member h4")) == ["Ancestor"]
}

test "agreeing to remove the brother doesn't remove someone whom another tab has put there" {
  (one, other) = (open_tab("/"), open_tab("/"))
  one.click("Remove Brother")
  other.click("Remove Brother")
  other.click("Remove")
  other.click("Add someone who traveled with them")
  other.type("Companion: Relation", "mother")
  other.type("Mother: Name", "Janki")
  one.click("Remove")
  expect one.texts(css(".member h4")) == ["Ancestor", "Mother"]
  expect other.value("Mother: Name") == "Janki"
  expect one.is_visible("The story was changed in another tab, so nobody was removed.")
}

// Every entry has to be tried as the ancestor here, with five relatives for each.
test "the heaviest story is searched" {
  set_time_limit(120s)
  tab = open_tab("/")
  tab.click("Start blank")
  for (relation, role) in [
    ("brother", "Brother"), ("sister", "Sister"), ("father", "Father"), ("son", "Son"),
    ("daughter", "Daughter"),
  ] {
    tab.click("Add someone who traveled with them")
    tab.type("Companion: Relation", relation)
    tab.type("{role}: Home district", "Gaya")
  }

  expect tab.count(css(".member")) == 6
}
