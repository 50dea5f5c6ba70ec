import test_tabs { css, open_tab }
import ./helpers {
  ask_about, commentary, dig, dig_to_1300, drawn_on, hard_norchester, lay, open_phone, settle_1880,
  square, tally, tray_tile,
}

with test_tabs

test "the modern town is drawn, with its street names" {
  tab = open_tab("/")
  expect tab.count(css(".tile")) == 48
  expect tab.texts(css(".street-name"))
    == ["High Street", "Station Road", "Ferry Lane", "Nine Maidens"]
  expect drawn_on(tab, "C4") == "paving" and drawn_on(tab, "C3") == "church"
}

test "the example in README.md goes as it's shown" {
  tab = open_tab("/")
  expect tab.texts(css(".calendar")) == ["Norchester Today"] and tally(tab) == "0 of 6 explained"

  tab.click("Dig down to 1880")
  expect tab.texts(css("#case-2 :is(.question, .evidence)")) == [
    "Why does the High Street curve around nothing?",
    "In 1700 a carter was fined for letting his horses drink in the middle of the road.",
  ]

  lay(tab, "Bog", ["C3"])
  expect commentary(tab) == "The bog can't turn into the church at C3."

  tab.click(square("C4"))
  expect commentary(tab) == "The bog was drained to make an empty square."

  lay(tab, "Station", ["D5"])
  expect commentary(tab) == "Explained! The railway came, and Station Road was laid out to meet it."
  expect tally(tab) == "1 of 6 explained"

  tab.click("Dig down to 1700")
  lay(tab, "Pond", ["C4"])
  expect commentary(tab)
    == "Explained! A pond was dug for the horses, and the High Street stepped round it."
  expect tally(tab) == "2 of 6 explained"

  ask_about(tab, "3")
  expect commentary(tab) == "The archives show a river at F1 in 1700."
}

test "a tile is laid beneath something that it could have turned into" {
  tab = open_tab("/")
  dig(tab)
  expect drawn_on(tab, "C4") == "green"
  tab.click("Bog, 1 left")
  expect commentary(tab)
    == "Bog can turn into: park, car park, empty square, green. It can come from: hollow, river, pond, holy well."
  expect tab.name_of(square("C4")) == "C4: Green (fits)"
    and tab.name_of(square("C3")) == "C3: Church"

  tab.click(square("C4"))
  expect drawn_on(tab, "C4") == "bog" and tab.is_disabled("Bog, 0 left")
  expect commentary(tab) == "The bog was drained to make an empty square."
}

test "a tile that doesn't fit is refused, and stays in the hand" {
  tab = open_tab("/")
  dig(tab)
  lay(tab, "Bog", ["C3"])
  expect commentary(tab) == "The bog can't turn into the church at C3."
  expect drawn_on(tab, "C3") == "church"
  tab.click(square("C4"))
  expect drawn_on(tab, "C4") == "bog"
}

test "a misplaced tile can be lifted, and isn't then in the hand" {
  tab = open_tab("/")
  dig(tab)
  lay(tab, "Bog", ["C1"])
  tab.click("Lift the bog")
  expect drawn_on(tab, "C1") == "park" and tab.attribute("Bog, 1 left", "aria-pressed") == "false"
}

test "the calendar waits until every trail holds" {
  tab = open_tab("/")
  dig(tab)
  lay(tab, "Station", ["D5"])
  lay(tab, "Bog", ["C1"])
  expect tab.is_disabled("Dig down to 1700")
  tab.click("Lift the bog")
  lay(tab, "Bog", ["C4"])
  expect tab.is_enabled("Dig down to 1700")
}

test "the map can be played with the keyboard" {
  tab = open_tab("/")
  dig(tab)
  tab.click(tray_tile("Bog"))
  tab.focus(square("A1"))
  for key in ["up", "left", "right", "right", "down", "down", "down", "enter"] { tab.press(key) }
  expect tab.is_focused(square("C4")) and drawn_on(tab, "C4") == "bog"
  tab.press("delete")
  expect drawn_on(tab, "C4") == "green"
}

test "a city fits a phone, and can be played by tapping" {
  tab = open_phone(360, 760)
  tab.visit("/?town=city-77")
  tab.tap(css(".dig"))
  tab.tap(tray_tile("Gasworks"))
  tab.tap(square("B2"))
  expect drawn_on(tab, "B2") == "gasworks" and tab.texts(css(".tally")) == ["1 of 11 explained"]
  expect not tab.overflows_horizontally(css("html"))
}

test "no sequence of clicks breaks the page" {
  set_time_limit(2m)
  tab = open_tab("/")
  settle_1880(tab)
  tab.run_random_steps(80)
}

test "nor does any break a hard game" {
  set_time_limit(2m)
  tab = open_tab(hard_norchester)
  dig_to_1300(tab)
  tab.run_random_steps(80)
}
