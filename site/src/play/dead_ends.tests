// A failed dig in a layer that no tiles could pass.
import test_tabs { open_tab }
import ../founding/atlas { Charter, found }
import ../helpers { ask_about, commentary, counts, dig, era_shown, hard_norchester, lay, open_with }
import ../rules/era { Era }
import ../rules/game { Game, placements }
import ../rules/plain_search { plain_way }
import ./shelf { SavedGame }

with test_tabs

test "a dig that no tiles could pass sends you up a layer, and so does its free repeat" {
  tab = open_tab("/?town=city-18-hard")
  dig(tab)
  lay(tab, "Gasworks", ["D5"])
  dig(tab)
  expect era_shown(tab) == "1700" and not commentary(tab).contains("No way")
  for _ in 0..2 {
    dig(tab)
    expect commentary(tab)
      == "The dig failed. Oddities 2, 3, 6, 7, 9, 10 and 11 still need a tile in 1700. No way of laying the tray for 1700 will pass. Try another trail in a layer above."
    expect counts(tab) == "1 failed dig · 0 hints"
  }

  tab.click("1880")
  lay(tab, "Ruin", ["A5"])
  for _ in 0..2 { dig(tab) }
  expect commentary(tab)
    == "The dig failed. Oddities 2, 3, 7, 9, 10 and 11 still need a tile in 1700."
  expect counts(tab) == "2 failed digs · 0 hints"
}

test "a hint in a dead end turns to the layer above, and doesn't call it one" {
  tab = open_tab("/?town=city-18-hard")
  dig(tab)
  lay(tab, "Gasworks", ["D5"])
  dig(tab)
  expect era_shown(tab) == "1700"
  ask_about(tab, "6")
  expect commentary(tab) == "The archives show a ruin at A5 in 1880."
  expect era_shown(tab) == "1880" and counts(tab) == "0 failed digs · 1 hint"
}

test "two trails that want one square are a dead end too" {
  tab = open_tab("/?town=town-83-hard")
  dig(tab)
  for (label, at) in [("Station", "E5"), ("Green", "G2"), ("Bog", "D3")] { lay(tab, label, [at]) }
  dig(tab)
  for (label, at) in [("Pond", "D3"), ("Gallows", "G2")] { lay(tab, label, [at]) }
  lay(tab, "River", ["F1", "F2", "F3", "F4", "G4", "G5", "G6"])
  for _ in 0..2 { dig(tab) }
  expect commentary(tab)
    == "The dig failed. Oddities 5, 6 and 7 still need a tile in 1300. No way of laying the tray for 1300 will pass. Try another trail in a layer above."

  tab.click("1700")
  lay(tab, "Farmland", ["C2"])
  for _ in 0..2 { dig(tab) }
  expect commentary(tab) == "The dig failed. Oddities 5, 6 and 7 still need a tile in 1300."
}

test "a tile that's only in the wrong place is no dead end" {
  tab = open_tab(hard_norchester)
  dig(tab)
  lay(tab, "Station", ["B3"])
  dig(tab)
  expect commentary(tab) == "The dig failed. Oddities 1 and 2 still need a tile in 1880."
}

test "a player who doesn't plan ahead is sent up from just the layers that nothing would pass" {
  set_time_limit(3m)
  var dead_ends = 0
  for number in 1..=8 {
    charter = Charter { scale: :city, number, is_hard: true }
    var game = Game(found(charter).town)
    for passed, era in Era.all[1..] {
      tab = open_with([SavedGame { charter, moves: placements(game.history), passed }])
      tab.click(era.date)
      dig(tab)
      way = plain_way(game, era)
      advice =
        "No way of laying the tray for {era.date} will pass. Try another trail in a layer above."
      expect commentary(tab).ends_with(" a tile in {era.date}. {advice}") == (way is none)
      tab.close()
      dead_ends += Int(way is none)
      game = way else break
    }
  }

  expect dead_ends > 1
}
