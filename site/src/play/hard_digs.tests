// Digging in a hard game, and going back up.
import test_tabs { css, open_tab, wait }
import ../helpers {
  commentary, counts, dig, dig_to_1300, drawn_on, era_shown, eras_settled, hard_norchester, lay,
  lift, open_layers, reach_the_beginning, settle_1880, start_again, tally,
}

with test_tabs

test "a dig fails, is free to repeat, and opens the next layer once the tiles are right" {
  tab = open_tab(hard_norchester)
  expect open_layers(tab) == ["Today", "1880"] and counts(tab) == "0 failed digs · 0 hints"
  dig(tab)
  lay(tab, "Station", ["D5"])
  for _ in 0..2 {
    tab.click("Dig down to 1700")
    expect commentary(tab) == "The dig failed. Oddity 2 still needs a tile in 1880."
    expect counts(tab) == "1 failed dig · 0 hints" and era_shown(tab) == "1880"
  }

  lay(tab, "Bog", ["C4"])
  tab.press("d")
  expect open_layers(tab) == ["Today", "1880"] and eras_settled(tab) == "0"
  dig(tab)
  expect era_shown(tab) == "1700" and eras_settled(tab) == "1"
  expect tally(tab) == "1 of 6 explained" and counts(tab) == "1 failed dig · 0 hints"
}

test "a failed dig counts again once a tile has changed, even if it has changed back" {
  tab = open_tab(hard_norchester)
  for _ in 0..2 { dig(tab) }
  lay(tab, "Bog", ["C3"])
  tab.click("Today")
  for _ in 0..2 { dig(tab) }
  expect counts(tab) == "1 failed dig · 0 hints"
  lay(tab, "Bog", ["C1"])
  tab.click("Undo")
  dig(tab)
  expect counts(tab) == "2 failed digs · 0 hints"
}

test "a failed dig counts again after a reload, and after a visit to the town's other game" {
  tab = open_tab(hard_norchester)
  tab.click("1880")
  for _ in 0..2 { dig(tab) }
  expect counts(tab) == "1 failed dig · 0 hints"
  tab.reload()
  tab.click("1880")
  dig(tab)
  expect counts(tab) == "2 failed digs · 0 hints"
  for label in ["Towns", "Open its ordinary game"] { tab.click(label) }
  tab.back()
  tab.click("1880")
  dig(tab)
  expect counts(tab) == "3 failed digs · 0 hints"
}

test "only Finish plays the history, and the finale adds the failed digs" {
  tab = open_tab(hard_norchester)
  tab.set_frame_rate(4)
  dig_to_1300(tab)
  for (label, at) in [("Ferry", "F2"), ("Ruin", "C3")] {
    lay(tab, label, [at])
    dig(tab)
  }

  lay(tab, "Heath", ["B2"])
  lay(tab, "Villa", ["C3"])
  dig(tab)
  expect commentary(tab) == "The dig failed. Oddity 5 still needs a tile in AD 200."
  lay(tab, "Fort", ["C3"])
  dig(tab)
  lay(tab, "Stone circle", ["B2"])
  wait(10s)
  expect era_shown(tab) == "1500 BC" and eras_settled(tab) == "5" and tab.count(css(".finale")) == 0
  expect tally(tab) == "5 of 6 explained"

  tab.click("Finish")
  expect eras_settled(tab) == "6" and tab.is_visible("Pause")
  expect tab.has_text(
    css(".finale"),
    "You explained its 6 oddities with 15 tiles, no hints and 2 failed digs.",
  )
  wait(5.5s)
  expect era_shown(tab) == "AD 200"
}

test "Finish can fail too, and once it has passed, a reload keeps that" {
  tab = open_tab(hard_norchester)
  reach_the_beginning(tab)
  tab.click("Finish")
  expect commentary(tab) == "The dig failed. Oddity 6 still needs a tile in 1500 BC."
  lay(tab, "Stone circle", ["B2"])
  tab.reload()
  tab.click("Finish")
  tab.reload()
  expect tab.has_text(css(".finale"), "with 15 tiles, no hints and 1 failed dig.")
}

const to_1300: List<Text> = ["Today", "1880", "1700", "1300"]

test "moving among open layers is free, and closes none" {
  tab = open_tab(hard_norchester)
  dig_to_1300(tab)
  tab.click("Today")
  for _ in 0..3 { dig(tab) }
  expect era_shown(tab) == "1300" and open_layers(tab) == to_1300
  expect counts(tab) == "1 failed dig · 0 hints"
}

test "a change closes the layers beneath, rightly or wrongly, and Undo and Redo go back and forth" {
  tab = open_tab(hard_norchester)
  dig_to_1300(tab)
  expect tally(tab) == "3 of 6 explained"
  tab.click("1880")
  lift(tab, "D5")
  expect open_layers(tab) == ["Today", "1880"] and tally(tab) == "0 of 6 explained"
  lay(tab, "Station", ["D5"])
  expect open_layers(tab) == ["Today", "1880"]

  for _ in 0..2 { tab.click("Undo") }
  expect drawn_on(tab, "D5") == "station" and open_layers(tab) == to_1300
  expect tally(tab) == "3 of 6 explained" and counts(tab) == "1 failed dig · 0 hints"
  for _ in 0..2 { tab.click("Redo") }
  expect drawn_on(tab, "D5") == "station" and open_layers(tab) == ["Today", "1880"]
}

test "a tile that's lifted and laid again has to be dug past again, and that dig doesn't fail" {
  tab = open_tab(hard_norchester)
  reach_the_beginning(tab)
  expect tab.is_enabled("1500 BC") and tally(tab) == "5 of 6 explained"
  tab.click("AD 200")
  lift(tab, "C3")
  expect commentary(tab) == "You lifted the fort from C3. Oddity 5 is a mystery again."
  expect tab.is_disabled("1500 BC") and tally(tab) == "4 of 6 explained"
  lay(tab, "Fort", ["C3"])
  expect commentary(tab) == "The fort was abandoned, and fell into a ruin."
  expect tab.is_disabled("1500 BC") and tally(tab) == "4 of 6 explained"
  dig(tab)
  expect tab.is_enabled("1500 BC") and tally(tab) == "5 of 6 explained"
  expect counts(tab) == "0 failed digs · 0 hints"
}

test "Undo closes a layer that was dug since its move, and Redo opens it again" {
  tab = open_tab(hard_norchester)
  settle_1880(tab)
  dig(tab)
  tab.click("Undo")
  expect era_shown(tab) == "1880" and open_layers(tab) == ["Today", "1880"]
  tab.click("Redo")
  expect open_layers(tab) == ["Today", "1880", "1700"]
}

test "starting again closes all beneath 1880, can be undone, and lowers no count" {
  tab = open_tab(hard_norchester)
  dig_to_1300(tab)
  start_again(tab)
  expect open_layers(tab) == ["Today", "1880"] and counts(tab) == "1 failed dig · 0 hints"
  tab.click("Undo")
  expect open_layers(tab) == to_1300 and counts(tab) == "1 failed dig · 0 hints"
}
