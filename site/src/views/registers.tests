import test_tabs { css, open_tab }
import ../archive/archive { invent_voyages }

with test_tabs

test "a candidate's entries are marked in their own ship's register" {
  tab = open_tab("/")
  tab.click(css(".letter", text: "B"))
  tab.click("See in the register")
  expect tab.texts(css(".in-candidate")) == ["Ancestor in B?", "Brother in B?"]
  expect tab.texts(css("tr:has(.in-candidate) .written"))
    == ["Soukia", "Gopaul", "F", "22", "Ram Dhin", "Gopal", "M", "16", "Arrah"]
  expect tab.texts(css("tbody td:last-child")).all(ship => ship == "Paper Lotus, 1877")
  expect tab.is_focused(css("#entry-X2817"))
}

test "every entry in the archive is listed just as it was written" {
  tab = open_tab("/")
  tab.click("The registers")
  for entries in invent_voyages().flat_map(voyage => voyage.entries).chunks(100) {
    expect tab.texts(css("tbody td:nth-child(2)"))
      == entries.map(it => Text(it.name?.written else "blank"))
    expect tab.texts(css("tbody td:nth-child(3)"))
      == entries.map(it => Text(it.father?.written else "blank"))
    expect tab.texts(css("tbody td:nth-child(6)"))
      == entries.map(it => Text(it.district?.written else "blank"))
    expect tab.texts(css("tbody td:nth-child(1) .entry-anchor"))
      == entries.map(it => "X{it.number}")
    expect tab.texts(css("tbody td:nth-child(4)"))
      == entries.map(it => Text(it.sex?.letter else "blank"))
    expect tab.texts(css("tbody td:nth-child(5)"))
      == entries.map(it => it.age.map(age => "{age}") else "blank")
    expect tab.texts(css("tbody td:nth-child(7)")) == entries.map(
      it => it.remark.map(remark => "{remark.relation.label} of X{remark.number}") else ""
    )
    if not tab.is_disabled("Next page") { tab.click("Next page") }
  }
}
