// Work that the browser had no room for, while another tab goes on saving.
import test_tabs { BrowserTab, open_tab }
import ../helpers {
  changed_elsewhere, commentary, dig, drawn_on, lay, listed, river_course, settle_1880, tally,
}

with test_tabs

fn lay_an_unsaved_pond() -> BrowserTab {
  tab = open_tab("/?town=village-2")
  settle_1880(tab)
  dig(tab)
  tab.set_storage_full(true)
  lay(tab, "Pond", ["C4"])
  tab.set_storage_full(false)
  tab
}

fn play_in_ashchester() {
  other = open_tab("/?town=town-1")
  dig(other)
  lay(other, "Gasworks", ["E3"])
}

const ashchester = "Ashchester, market town no. 1 1 of 9 explained"

test "once there's room, a tab saves all of its work, and keeps another tab's" {
  tab = lay_an_unsaved_pond()
  play_in_ashchester()
  lay(tab, "River", river_course)
  dig(tab)
  lay(tab, "Ferry", ["F2"])
  tab.reload()
  expect tally(tab) == "4 of 6 explained"
  expect listed(tab) == ["Norchester, village no. 2 4 of 6 explained", ashchester]
}

test "another tab's save of the same game wins, and the line says so" {
  tab = lay_an_unsaved_pond()
  other = open_tab("/?town=village-2")
  lay(other, "River", ["F1"])
  lay(tab, "River", ["F2"])
  expect commentary(tab) == changed_elsewhere and tab.is_disabled("Undo")
  for _ in 0..2 {
    for each_tab in [tab, other] {
      expect ["F1", "C4"].map(at => drawn_on(each_tab, at)) == ["river", "bog"]
      expect each_tab.is_enabled("River, 6 left")
      each_tab.reload()
    }
  }
}
