import test_tabs { css, open_tab }

with test_tabs

test "each candidate's letter is on its own ship" {
  tab = open_tab("/")
  expect tab.count(css(".boat")) == 24
  expect tab.texts(css(".has-candidate")) == ["C", "A", "B D"]
  expect tab.attribute(css(".boat[aria-current=true]"), "aria-label")
    == "Register of the Paper Heron, 1872"
}

test "the remembered years are shaded, over the ships of those years alone" {
  tab = open_tab("/")
  tab.resize(1400, 900)
  band = tab.bounding_box(css(".remembered"))
  is_shaded = ["Monsoon, 1868", "Marigold, 1870", "Kite, 1879", "Coral, 1881"].map(ship => {
    box = tab.bounding_box("Register of the Paper {ship}")
    band.x < box.x + box.width / 2.0 < band.x + band.width
  })

  expect is_shaded == [false, true, true, false]
  tab.type("Voyage: Year of arrival", "1920")
  expect tab.count(css(".remembered")) == 0
}

test "a ship opens its register" {
  tab = open_tab("/")
  tab.click("Register of the Paper Tiger, 1860")
  ships = tab.texts(css("tbody td:last-child"))
  expect not ships.is_empty() and ships.all(ship => ship == "Paper Tiger, 1860")
  expect tab.attribute(css(".boat[aria-current=true]"), "aria-label")
    == "Register of the Paper Tiger, 1860"
}
