import test_tabs { css, open_tab, wait }
import ../helpers { era_shown }

with test_tabs

test "the book lists every change that the rules allow" {
  tab = open_tab("/")
  tab.click("Changes")

  // The table draws only the rows that are in view, and its count includes the header.
  changes = Tile.all.sum(tile => successors(tile).size)
  expect tab.attribute(css(".book [aria-rowcount]"), "aria-rowcount") == "{changes + 1}"
}

test "the book finds the ways into a tile and out of it" {
  tab = open_tab("/")
  tab.press("c")
  tab.type("Find a tile", "pond")
  wait(1s)
  expect tab.texts(css(".book em")) == ["was dug out as", "was dug up to make", "silted up into"]
  expect tab.texts(css(".book .tile-name b")) == ["Bog", "Pond", "Meadow", "Pond", "Pond", "Bog"]
}

test "keys that are pressed in a dialog don't play the game" {
  tab = open_tab("/")
  tab.click("How to play")
  tab.press("d")
  tab.press("escape")
  expect era_shown(tab) == "Today" and tab.count(css("dialog")) == 0
}
