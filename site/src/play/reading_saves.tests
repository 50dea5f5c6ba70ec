// Saves that this build didn't write: an earlier version's, and those that are damaged.
import test_tabs { css, open_blank_tab, open_tab }
import ../helpers {
  commentary, dig, dig_to_1300, drawn_on, era_shown, hard_norchester, lay, lay_any_tile, listed,
  open_layers, river_course, settle_1880, store_games, stored_game, tally,
}
import ./shelf { SavedGame }

with test_tabs

// This is what the first version of the page saved for a market town, two layers down.
const published_save = `{"games":[{"charter":{"scale":"town","number":77},"moves":[`
  + `{"era":"victorian","square":5,"tile":"gasworks"},{"era":"victorian","square":8,"tile":"mill"},`
  + `{"era":"victorian","square":12,"tile":"field"},{"era":"victorian","square":29,"tile":"ruin"},`
  + `{"era":"stuart","square":8,"tile":"tenters"}],"hints":2}]}`

test "a game that an earlier version saved opens in the same town, with all its tiles" {
  tab = open_tab("/")
  tab.store(:local, "towns", published_save)
  tab.visit("/")
  expect tab.has_text(css(".calendar"), "Cranminster")
  expect tally(tab) == "2 of 9 explained" and era_shown(tab) == "1700"
  expect drawn_on(tab, "A2") == "tenters"
  expect tab.texts(css(".tray-tile .label")) == ["Mound", "Ruin", "River", "Tenter ground"]
  expect tab.texts(css(".tray-tile .count")) == ["1", "1", "8", "0"]
  tab.click("1880")
  expect ["F1", "A2", "E2", "F4"].map(at => drawn_on(tab, at))
    == ["gasworks", "mill", "field", "ruin"]
}

test "a saved game that was changed by hand can't break the rules" {
  tab = open_tab("/")
  settle_1880(tab)
  saved = tab.stored(:local, "towns") else ""
  tab.store(:local, "towns", saved.replace("bog", "castle"))
  tab.reload()
  expect drawn_on(tab, "C4") == "green" and drawn_on(tab, "D5") == "station"
}

test "a saved move that can't be read costs no other move, and no other town" {
  other = open_tab("/?town=city-5")
  lay_any_tile(other)
  tab = open_tab("/?town=village-2")
  settle_1880(tab)
  saved = tab.stored(:local, "towns") else ""
  tab.store(:local, "towns", saved.replace(`26,"tile":"bog"`, `26,"tile":"swamp"`))
  tab.reload()
  expect tally(tab) == "1 of 6 explained" and drawn_on(tab, "C4") == "green"

  lay(tab, "Bog", ["C4"])
  expect other.count(css(".square.laid")) == 1
  expect (tab.stored(:local, "towns.replaced") else "").contains("swamp")
}

// Each is put in just after the text that it's paired with.
const damage: List<(Text, Text)> = [
  (`"moves":[`, `{"era":"tudor","square":5,"tile":"mill"},`),
  (`"moves":[`, `{"era":"stuart","square":48,"tile":"pond"},`),
  (`"moves":[`, `{"era":"stuart"},null,`),
  (`"games":[`, `{"charter":{"scale":"hamlet","number":3}},`),
  (`"games":[`, `{"charter":{"scale":"city","number":0}},7,`),
  (`"hints":2}`, `,{"charter":{"scale":"city","number":3},"moves":"none"}`),
  (`"hints":`, `-`),
]

test "whichever part of a save is damaged, the moves that can be read are kept" {
  (place, bad) = each(damage)
  expect published_save.contains(place)
  tab = open_blank_tab()
  tab.store(:local, "towns", published_save.replace(place, place + bad))
  tab.visit("/")
  expect tally(tab) == "2 of 9 explained" and era_shown(tab) == "1700"
}

test "a save of which nothing can be read is owned up to, and set aside" {
  text = each(published_save.first_bytes(100), `{"games":7}`)
  tab = open_blank_tab()
  tab.store(:local, "towns", text)
  tab.visit("/")
  expect commentary(tab) == "The games that were saved in this browser couldn't be read."
  settle_1880(tab)
  expect tally(tab) == "1 of 6 explained" and tab.stored(:local, "towns.unread") == text
}

test "a hard game's save that has lost its station opens in 1880, and keeps what was laid beneath" {
  tab = open_tab(hard_norchester)
  dig_to_1300(tab)
  saved = stored_game(tab)
  damaged = SavedGame { ..saved, moves: saved.moves.filter(move => move.tile != :station) }
  store_games(tab, [damaged])
  tab.reload()
  expect era_shown(tab) == "1880" and tab.is_disabled("1700") and tally(tab) == "0 of 6 explained"
  expect listed(tab) == ["Norchester, village no. 2, hard 0 of 6 explained"]

  // Mending it gives no free verdict, though the save still said that 1300 was open.
  lay(tab, "Station", ["D5"])
  expect open_layers(tab) == ["Today", "1880"]
  dig(tab)
  expect open_layers(tab) == ["Today", "1880", "1700"] and drawn_on(tab, "C4") == "pond"
  expect river_course.all(at => drawn_on(tab, at) == "river")
}
