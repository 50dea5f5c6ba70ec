import test_tabs { css, open_tab }
import ../helpers { dig, era_shown, lay, read_tray, river_course, settle_1880 }

with test_tabs

test "every era's tray can be read from the start, which opens no layer and saves nothing" {
  tab = open_tab("/?town=village-2")
  expect ["1880", "1700", "1300", "AD 900", "AD 200", "1500 BC"].map(date => read_tray(tab, date))
    == [
      ["Bog 1 tile", "Station 1 tile"],
      ["River 7 tiles", "Pond 1 tile"],
      ["Ferry 1 tile"],
      ["Ruin 1 tile"],
      ["Heath 1 tile", "Fort 1 tile"],
      ["Stone circle 1 tile"],
    ]

  expect era_shown(tab) == "Today" and tab.is_disabled("1700") and tab.stored_keys(:local) == []
}

test "a tray says what's left of it" {
  tab = open_tab("/")
  settle_1880(tab)
  dig(tab)
  lay(tab, "River", river_course[..2])
  expect read_tray(tab, "1880") == ["Bog 0 of 1 left", "Station 0 of 1 left"]
  expect read_tray(tab, "1700") == ["River 5 of 7 left", "Pond 1 tile"]
}

test "a key opens the trays, and they fit a phone" {
  tab = open_tab("/?town=city-4242")
  tab.resize(360, 760)
  tab.press_in("Today", "t")
  expect tab.count(css(".trays section")) == 6
  expect not tab.overflows_horizontally(css("dialog"))
}

test "a hard game's trays have their false tiles in among the others" {
  tab = open_tab("/?town=village-2-hard")
  expect tab.has_text(css(".calendar"), "Norchester") and tab.count(css(".case")) == 6
  expect read_tray(tab, "AD 200") == ["Heath 1 tile", "Mound 1 tile", "Fort 1 tile", "Villa 1 tile"]
  expect read_tray(tab, "AD 900") == ["Woodland 1 tile", "Ruin 1 tile", "Minster 1 tile"]
  expect read_tray(tab, "1880") == ["Meadow 1 tile", "Green 1 tile", "Bog 1 tile", "Station 1 tile"]
  expect tab.is_disabled("AD 200")
}
