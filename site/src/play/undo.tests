// Undo and Redo in an ordinary game.
import test_tabs { open_tab, wait }
import ../helpers {
  dig, drawn_on, era_shown, lay, lay_any_tile, lift, reach_the_beginning, settle_1700, settle_1880,
  start_again,
}

with test_tabs

test "undo and redo go to the era that they change" {
  tab = open_tab("/")
  expect tab.is_disabled("Undo") and tab.is_disabled("Redo")
  settle_1880(tab)
  dig(tab)
  tab.click("Undo")
  expect era_shown(tab) == "1880" and drawn_on(tab, "D5") == "field"
  tab.click("Today")
  tab.click("Redo")
  expect era_shown(tab) == "1880" and drawn_on(tab, "D5") == "station"
}

test "undo brings back the older tiles that a lift sent away" {
  tab = open_tab("/")
  settle_1880(tab)
  settle_1700(tab)
  tab.click("1880")
  tab.click("Lift the bog")
  tab.press("control+z")
  tab.press("d")
  expect era_shown(tab) == "1700" and drawn_on(tab, "C4") == "pond"
}

test "undo stops a history that's playing, and redo plays it again" {
  tab = open_tab("/")
  tab.set_frame_rate(4)
  reach_the_beginning(tab)
  lay(tab, "Stone circle", ["B2"])
  wait(6.5s)
  tab.click("Undo")
  wait(30s)
  expect era_shown(tab) == "1500 BC" and tab.is_enabled("Stone circle, 1 left")
  tab.click("Redo")
  wait(5.5s)
  expect era_shown(tab) == "AD 200"
}

test "starting again can be undone" {
  tab = open_tab("/")
  settle_1880(tab)
  start_again(tab)
  tab.click("Undo")
  expect drawn_on(tab, "C4") == "bog"
}

test "undo doesn't reach into another town, or over another tab's move" {
  (tab, other) = (open_tab("/"), open_tab("/"))
  dig(tab)
  lay(tab, "Bog", ["C4"])
  dig(other)
  lay(other, "Station", ["D5"])
  expect tab.is_disabled("Undo") and other.is_enabled("Undo")
  other.click("Towns")
  other.click("City")
  expect other.is_disabled("Undo")
}

test "tiles that were undone can be redone, though another town has been played meanwhile" {
  tab = open_tab("/")
  settle_1880(tab)
  tab.click("Undo")
  lay_any_tile(open_tab("/?town=city-5"))
  expect tab.is_enabled("Undo") and tab.is_enabled("Redo")
  tab.click("Redo")
  expect drawn_on(tab, "D5") == "station"
}

test "undoing a new start leaves no closed layer waiting to be jumped to" {
  tab = open_tab("/")
  settle_1880(tab)
  dig(tab)
  lay(tab, "River", ["F1"])
  tab.click("1880")
  for at in ["C4", "D5"] { lift(tab, at) }
  start_again(tab)

  // Only the river comes back, and its layer is closed.
  tab.click("Undo")
  expect era_shown(tab) == "1880"
  lay(tab, "Bog", ["C4"])
  lay(tab, "Station", ["D5"])
  expect era_shown(tab) == "1880" and tab.is_enabled("1700")
}
