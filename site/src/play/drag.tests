import test_tabs { BrowserTab, css, open_tab, wait }
import ../founding/atlas { Charter, TownNumber, found }
import ../helpers {
  dig, drawn_on, lay, open_with, river_course, settle_1880, square, tally, tray_tile,
}
import ../rules/era { Era }
import ../rules/game { placements }
import ./shelf { SavedGame }

with test_tabs

fn move_to(tab: BrowserTab, target: Str) {
  box = tab.bounding_box(target)
  tab.point_at(target, box.width / 2.0, box.height / 2.0)
}

test "a tile can be dragged from the tray, and lands only where it's let go" {
  tab = open_tab("/")
  dig(tab)
  move_to(tab, tray_tile("Bog"))
  tab.pointer_down()
  move_to(tab, square("C6"))
  move_to(tab, square("C4"))
  tab.pointer_up()
  expect drawn_on(tab, "C4") == "bog" and drawn_on(tab, "C6") == "park"
}

test "a tile that's let go off the map isn't laid" {
  tab = open_tab("/")
  dig(tab)
  move_to(tab, tray_tile("Bog"))
  tab.pointer_down()
  move_to(tab, square("C4"))
  move_to(tab, css(".calendar"))
  tab.pointer_up()
  move_to(tab, square("C4"))
  expect drawn_on(tab, "C4") == "green" and tab.is_enabled("Bog, 1 left")
}

test "a river can be swept along its course, and stops when the button is let go" {
  tab = open_tab("/")
  settle_1880(tab)
  dig(tab)
  tab.click(tray_tile("River"))
  move_to(tab, square("F1"))
  tab.pointer_down()
  for at in river_course[1..5] { move_to(tab, square(at)) }
  tab.pointer_up()
  move_to(tab, square("G5"))
  expect river_course.filter(at => drawn_on(tab, at) == "river") == ["F1", "F2", "F3", "G3", "G4"]
  expect tab.is_enabled("River, 2 left")
}

test "Escape calls off a drag, so the tile isn't laid where it's let go" {
  tab = open_tab("/")
  dig(tab)
  move_to(tab, tray_tile("Bog"))
  tab.pointer_down()
  move_to(tab, square("C5"))
  wait(each(0s, 1s))
  tab.press("escape")
  move_to(tab, square("C4"))
  tab.pointer_up()
  expect drawn_on(tab, "C4") == "green"
}

test "so does every other key that empties the hand" {
  tab = open_tab("/")
  dig(tab)
  lay(tab, "Station", ["D5"])
  for keys in ["control+z", "control+shift+z", "u d"] {
    move_to(tab, tray_tile("Bog"))
    tab.pointer_down()
    move_to(tab, square("C5"))
    for key in keys.words() { tab.press(key) }
    move_to(tab, square("C4"))
    tab.pointer_up()
    expect drawn_on(tab, "C4") == "green"
  }
}

fn sweep(tab: BrowserTab, references: [Str]) {
  tab.hover(square(references[0]))
  tab.pointer_down()
  for at in references[1..] { tab.hover(square(at)) }
  tab.pointer_up()
}

// A drag takes Chromium, where animation is slow.
fn open_still(game: SavedGame) -> BrowserTab {
  tab = open_with([game])
  tab.set_reduced_motion(true)
  tab
}

// Opens a market town with its own past laid as far down as an era.
fn open_dug_to(number: TownNumber, era: Era) -> BrowserTab {
  charter = Charter { scale: :town, number }
  moves = placements(found(charter).town.past).filter(move => not move.era.is_older_than(era))
  open_still(SavedGame { charter, moves })
}

// Ashchester's gatehouse stands in the line of its wall.
fn reach_the_gatehouse() -> BrowserTab {
  tab = open_dug_to(1, :stuart)
  lay(tab, "Gatehouse", ["B4"])
  tab
}

test "a wall can be swept, and passes over the gatehouse in its line" {
  tab = reach_the_gatehouse()
  course = ["C2", "B2", "B3", "B4", "B5", "B6", "C6"]
  tab.click(tray_tile("Town wall"))
  sweep(tab, course)
  expect course.map(at => drawn_on(tab, at))
    == ["wall", "wall", "wall", "gate", "wall", "wall", "wall"]
  expect tab.is_disabled("Town wall, 0 left") and tally(tab) == "5 of 9 explained"
}

test "a sweep that starts and ends on a laid tile leaves it, and a plain click replaces it" {
  tab = reach_the_gatehouse()
  tab.click(tray_tile("Town wall"))
  sweep(tab, ["B4", "B3", "B4"])
  expect drawn_on(tab, "B3") == "wall" and drawn_on(tab, "B4") == "gate"
  expect tab.is_enabled("Town wall, 5 left")

  tab.click(square("B4"))
  expect drawn_on(tab, "B4") == "wall" and tab.is_enabled("Gatehouse, 1 left")
}

test "a river that's swept over a trail leaves its older tiles in place" {
  tab = open_dug_to(24, :roman)
  tab.click("1700")
  for at in ["G3", "G4"] { tab.press_in(square(at), "delete") }
  tab.click(tray_tile("River"))
  sweep(tab, ["G5", "G4", "G3"])
  expect ["G5", "G4", "G3"].map(at => drawn_on(tab, at)) == ["bog", "river", "river"]
  expect tally(tab) == "8 of 9 explained"
  for (date, tile) in [("AD 900", "hollow"), ("AD 200", "arena")] {
    tab.click(date)
    expect drawn_on(tab, "G5") == tile
  }
}
