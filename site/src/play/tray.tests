import test_tabs { BrowserTab, css, open_tab }
import ../founding/atlas { Charter, found }
import ../helpers { counts, dig, era_shown, lay, open_with, own_past, tray_tile }
import ../rules/era { Era }
import ../rules/game { placements }
import ../rules/square { reference }
import ./shelf { SavedGame }

with test_tabs

// Picks each kind in turn, and expects one row of them, beneath a map that stays as it was.
fn expect_to_fit(tab: BrowserTab, map: test_tabs.BoundingBox) {
  boxes = tab.bounding_boxes(css(".tray-tile"))
  button = tab.bounding_box(css(".dig"))
  expect boxes.all(box => box.y == boxes[0].y and box.width >= 40.0 and not box.overlaps(button))
  for label in tab.texts(css(".tray-tile:enabled .label")) {
    tab.click(tray_tile(label))
    expect tab.texts(css(".tray-tile[aria-pressed=true] .label")) == [label]
    expect tab.bounding_box(css(".map")) == map
  }

  tab.press("escape")
}

test "at 1280 by 800, a hard city is won by its own past, and no tray shrinks the map" {
  set_time_limit(3m)
  town = found(Charter { scale: :city, number: 4242, is_hard: true }).town
  tab = open_tab("/?town=city-4242-hard")
  tab.resize(1280, 800)
  dig(tab)
  map = tab.bounding_box(css(".map"))
  for era in Era.all[1..] {
    expect era_shown(tab) == era.date and counts(tab) == "0 failed digs · 0 hints"
    if era == :medieval { expect tab.count(css(".tray-tile:enabled")) == 10 }
    expect_to_fit(tab, map)
    for tile in town.tray(era) {
      moves = placements(town.past).filter(move => move.era == era and move.tile == tile)
      references = moves.map(move => reference(move.square))
      if not moves.is_empty() { lay(tab, tile.label, references.map(at => at[..])) }
    }

    dig(tab)
  }

  expect tab.has_text(css(".finale"), "no hints and no failed digs.")
  expect tab.has_text(css(".chapter", showing: "1500 BC"), "A river already wound")
}

// A city's station and river need no tile in 1300, so that's nine kinds at most, and two false
// ones.
test "nor does the fullest tray that there can be" {
  set_time_limit(2m)
  charter = Charter { scale: :city, number: 22, is_hard: true }
  moves = own_past(charter).filter(move => move.era.year > 1300)
  tab = open_with([SavedGame { charter, moves, passed: 2 }])
  tab.resize(1280, 800)
  tab.click("Today")
  map = tab.bounding_box(css(".map"))
  tab.click("1300")
  expect tab.count(css(".tray-tile:enabled")) == 11
  expect_to_fit(tab, map)
}
