// Hints in a hard game.
import test_tabs { css, open_tab }
import ../helpers {
  ask_about, commentary, counts, dig, era_shown, hard_norchester, lay, settle_1880, start_again,
  tally,
}

with test_tabs

test "both kinds of hint count, and starting again or reloading lowers no count" {
  tab = open_tab(hard_norchester)
  dig(tab)
  for (number, said) in [
    ("3", "Trail 3 holds in 1880."),
    ("3", "Trail 3 holds in 1880."),
    ("4", "Trail 4 holds in 1880."),
    ("2", "The archives show a bog at C4 in 1880."),
  ] {
    ask_about(tab, number)
    expect commentary(tab) == said
  }

  expect counts(tab) == "0 failed digs · 3 hints"
  dig(tab)
  expect commentary(tab) == "The dig failed. Oddities 1 and 2 still need a tile in 1880."
  tab.press("escape")
  lay(tab, "Bog", ["C4"])
  start_again(tab)
  tab.reload()
  expect counts(tab) == "1 failed dig · 3 hints"
}

test "a hint goes by the deepest open layer, and not by the one on show or the tiles" {
  tab = open_tab(hard_norchester)
  settle_1880(tab)
  tab.click("Today")
  for number in ["1", "2", "5"] {
    ask_about(tab, number)
    expect commentary(tab) == "Trail {number} holds in 1880." and era_shown(tab) == "Today"
  }

  expect tally(tab) == "0 of 6 explained"
  for _ in 0..2 { dig(tab) }
  tab.click("Today")
  ask_about(tab, "5")
  expect commentary(tab) == "Trail 5 holds in 1700." and counts(tab) == "0 failed digs · 4 hints"
  ask_about(tab, "2")
  expect commentary(tab) == "The archives show a pond at C4 in 1700." and era_shown(tab) == "1700"
  tab.click(css("#case-1 > button"))
  expect not tab.is_visible("Ask for a hint")
}

test "a hint and a failed dig don't make each other's repeats count" {
  tab = open_tab(hard_norchester)
  dig(tab)
  for _ in 0..2 {
    ask_about(tab, "3")
    dig(tab)
  }

  expect counts(tab) == "1 failed dig · 1 hint"
  lay(tab, "Station", ["B3"])
  ask_about(tab, "3")
  expect counts(tab) == "1 failed dig · 2 hints"
}
