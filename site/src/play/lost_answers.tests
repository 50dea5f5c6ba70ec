// What the line beneath the map says when a move undoes an answer.
import test_tabs { css, open_tab, wait }
import ../helpers {
  commentary, dig, drawn_on, lay, lift, reach_the_beginning, settle_1700, settle_1880, square,
  start_again, tally,
}

with test_tabs

const advice = "Pick a tile, and lay it beneath something that it could have turned into."

test "lifting a cause names its oddity, and lifting a tile that explained nothing names none" {
  tab = open_tab("/?town=village-2")
  settle_1880(tab)
  tab.click("Lift the station")
  expect commentary(tab) == "You lifted the station from D5. Oddity 1 is a mystery again."
  tab.click("1880")
  lift(tab, "C4")
  expect commentary(tab) == "You lifted the bog from C4."
}

test "an answer that goes back to the tray with an older tile is named" {
  tab = open_tab("/?town=village-2")
  settle_1880(tab)
  settle_1700(tab)
  tab.click("1880")
  lift(tab, "C4")
  expect commentary(tab)
    == "You lifted the bog from C4. That sent 1 older tile back to the tray. Oddity 2 is a mystery again."
  expect tally(tab) == "2 of 6 explained"
}

test "a refused tile loses nothing, and one that replaces a cause names its oddity" {
  tab = open_tab("/?town=village-2")
  settle_1880(tab)
  dig(tab)
  lay(tab, "Pond", ["C4"])
  lay(tab, "River", ["C3"])
  expect commentary(tab) == "The river can't turn into the church at C3."
  tab.click(square("C4"))
  expect commentary(tab) == "The river silted up into a bog. Oddity 2 is a mystery again."
}

test "Undo takes the sentence away, and after Redo it's the whole line" {
  tab = open_tab("/?town=village-2")
  settle_1880(tab)
  settle_1700(tab)
  dig(tab)
  lay(tab, "Ferry", ["F2"])
  tab.click("1700")
  lift(tab, "F2")
  expect commentary(tab)
    == "You lifted the river from F2. That sent 1 older tile back to the tray. Oddities 3 and 4 are a mystery again."
  tab.click("Undo")
  expect commentary(tab) == "F2: River. The river was buried in a pipe beneath terraces."
  expect tally(tab) == "4 of 6 explained"
  tab.click("Redo")
  expect commentary(tab) == "Oddities 3 and 4 are a mystery again."
}

test "starting again names no oddity, but redoing it does" {
  tab = open_tab("/?town=village-2")
  settle_1880(tab)
  settle_1700(tab)
  start_again(tab)
  expect commentary(tab) == "C4: Empty square."
  tab.click("Undo")
  expect tally(tab) == "3 of 6 explained"
  tab.click("Redo")
  expect commentary(tab) == "Oddities 1, 2 and 3 are a mystery again."
}

test "each Undo from a finished history names just what it loses" {
  tab = open_tab("/?town=village-2")
  tab.set_frame_rate(4)
  reach_the_beginning(tab)
  lay(tab, "Stone circle", ["B2"])
  wait(6.5s)
  expect tab.is_visible("Pause")
  tab.click("Undo")
  expect commentary(tab) == "Oddity 6 is a mystery again."

  // The playback would have wiped the line at its next era.
  wait(30s)
  expect commentary(tab) == "Oddity 6 is a mystery again."
  tab.click("Undo")
  expect commentary(tab) == "Oddity 5 is a mystery again."
  tab.click("Undo")
  expect commentary(tab) == advice and drawn_on(tab, "B2") != "heath"
}

test "the sentence goes away as any remark does" {
  tab = open_tab("/?town=village-2")
  settle_1880(tab)
  tab.click(each("Lift the station", "Undo"))
  expect commentary(tab).ends_with("Oddity 1 is a mystery again.")
  tab.click(each("Today", "Station, 1 left", square("A1")))
  expect not commentary(tab).contains("mystery") and tab.count(css(".remark-plain")) == 0
}

test "an answer that's lost in another tab isn't named in this one" {
  (tab, other) = (open_tab("/?town=village-2"), open_tab("/?town=village-2"))
  settle_1880(tab)
  said = commentary(tab)
  other.click("1880")
  lift(other, "D5")
  expect commentary(other).ends_with("Oddity 1 is a mystery again.")
  expect commentary(tab) == said and tally(tab) == "0 of 6 explained"
}
