import test_tabs { BrowserTab, css, open_tab, wait }
import ../helpers { dig, drawn_on, lay, river_course, settle_1880, square, tray_tile }

with test_tabs

fn move_to(tab: BrowserTab, target: Str) {
  box = tab.bounding_box(target)
  tab.point_at(target, box.width / 2.0, box.height / 2.0)
}

test "a tile can be dragged from the tray, and lands only where it's let go" {
  tab = open_tab("/")
  dig(tab)
  move_to(tab, tray_tile("Bog"))
  tab.pointer_down()
  move_to(tab, square("C6"))
  move_to(tab, square("C4"))
  tab.pointer_up()
  expect drawn_on(tab, "C4") == "bog" and drawn_on(tab, "C6") == "park"
}

test "a tile that's let go off the map isn't laid" {
  tab = open_tab("/")
  dig(tab)
  move_to(tab, tray_tile("Bog"))
  tab.pointer_down()
  move_to(tab, square("C4"))
  move_to(tab, css(".calendar"))
  tab.pointer_up()
  move_to(tab, square("C4"))
  expect drawn_on(tab, "C4") == "green" and tab.is_enabled("Bog, 1 left")
}

test "a river can be swept along its course, and stops when the button is let go" {
  tab = open_tab("/")
  settle_1880(tab)
  dig(tab)
  tab.click(tray_tile("River"))
  move_to(tab, square("F1"))
  tab.pointer_down()
  for at in river_course[1..5] { move_to(tab, square(at)) }
  tab.pointer_up()
  move_to(tab, square("G5"))
  expect river_course.filter(at => drawn_on(tab, at) == "river") == ["F1", "F2", "F3", "G3", "G4"]
  expect tab.is_enabled("River, 2 left")
}

test "Escape calls off a drag, so the tile isn't laid where it's let go" {
  tab = open_tab("/")
  dig(tab)
  move_to(tab, tray_tile("Bog"))
  tab.pointer_down()
  move_to(tab, square("C5"))
  wait(each(0s, 1s))
  tab.press("escape")
  move_to(tab, square("C4"))
  tab.pointer_up()
  expect drawn_on(tab, "C4") == "green"
}

test "so does every other key that empties the hand" {
  tab = open_tab("/")
  dig(tab)
  lay(tab, "Station", ["D5"])
  for keys in ["control+z", "control+shift+z", "u d"] {
    move_to(tab, tray_tile("Bog"))
    tab.pointer_down()
    move_to(tab, square("C5"))
    for key in keys.words() { tab.press(key) }
    move_to(tab, square("C4"))
    tab.pointer_up()
    expect drawn_on(tab, "C4") == "green"
  }
}
