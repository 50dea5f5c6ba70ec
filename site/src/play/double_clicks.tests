// The rest of a gesture that has already touched a square.
import json
import test_tabs { BrowserTab, open_blank_tab, open_tab, wait }
import ../founding/atlas { Charter, found }
import ../helpers { commentary, dig, lay, settle_1880, square, tray_tile }
import ../rules/game { placements }
import ./shelf { SavedGame, Shelf }

with test_tabs

test "a double click that replaces a tile leaves the word of what was lost" {
  tab = open_tab("/")
  settle_1880(tab)
  dig(tab)
  lay(tab, "Pond", ["C4"])
  tab.click(tray_tile("River"))
  tab.double_click(square("C4"))
  expect commentary(tab) == "The river silted up into a bog. Oddity 2 is a mystery again."
}

// Norchester, with the first few of its own 15 tiles laid.
fn norchester(laid: Size) -> Text {
  charter = Charter { scale: :village, number: 2 }
  moves = placements(found(charter).town.past)[..laid].list()
  json.encode(Shelf { games: [SavedGame { charter, moves }] })
}

fn open_in(browser: Str, laid: Size) -> BrowserTab {
  tab = open_blank_tab(browser: browser)
  tab.set_frame_rate(1)
  tab.store(:local, "towns", norchester(laid))
  tab.visit("/")
  tab
}

test "a double click on the last tile leaves the playback its lines" {
  set_time_limit(2m)
  (once, twice) = (open_in("once", 14), open_in("twice", 14))
  for tab in [once, twice] { tab.click(tray_tile("Stone circle")) }
  once.click(square("B2"))
  twice.double_click(square("B2"))
  expect commentary(twice)
    == "Explained! Nine stones were set in a circle. People would say that they had been dancers."

  var told = List.filled(2, List<Text>())
  for _ in 0..20 {
    for at, tab in [once, twice] { told[at].push_unique(commentary(tab)) }
    wait(2s)
  }

  expect told[1] == told[0] and told[0].size > 6
}
