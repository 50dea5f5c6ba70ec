// Starting a hard game, and coming back to one.
import test_tabs { css, open_tab }
import ../helpers { counts, dig, era_shown, lay, listed, settle_1880, tally }
import ./shelf

with test_tabs

test "Towns founds a hard game at each scale, and an ordinary one from there" {
  tab = open_tab("/")
  for (label, count) in [("Hard village", 6), ("Hard market town", 9), ("Hard city", 11)] {
    for target in ["Towns", label] { tab.click(target) }
    expect tab.address().ends_with("-hard") and tab.texts(css(".hard-mark")) == ["hard"]
    expect tally(tab) == "0 of {count} explained" and counts(tab) == "0 failed digs · 0 hints"
  }

  for target in ["Towns", "City"] { tab.click(target) }
  expect not tab.address().ends_with("-hard") and tab.count(css(".hard-mark, .counts")) == 0
}

test "a town's two games have their own saves and lines, and each leads to the other" {
  tab = open_tab("/?town=village-2")
  settle_1880(tab)
  for target in ["Towns", "Open its hard game"] { tab.click(target) }
  expect tab.address().ends_with("?town=village-2-hard") and tab.is_disabled("Undo")
  dig(tab)
  expect tab.count(css(".square.laid")) == 0
  lay(tab, "Bog", ["C4"])
  lay(tab, "Station", ["D5"])
  tab.reload()
  expect tab.is_disabled("1700")
  ordinary = "Norchester, village no. 2 1 of 6 explained"
  expect listed(tab) == ["Norchester, village no. 2, hard 0 of 6 explained", ordinary]

  dig(tab)
  tab.reload()
  expect era_shown(tab) == "1700"
  expect listed(tab) == ["Norchester, village no. 2, hard 1 of 6 explained", ordinary]
  expect open_tab("/").address().ends_with("?town=village-2-hard")

  tab.click("Towns")
  expect tab.attribute("This link", "href") == "?town=village-2-hard"
  tab.click("Open its ordinary game")
  expect tab.address().ends_with("?town=village-2") and tab.count(css("dialog")) == 0
}
