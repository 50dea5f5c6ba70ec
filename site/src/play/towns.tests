import test_tabs { css, open_blank_tab, open_tab, wait }
import ../helpers {
  commentary, dig, drawn_on, era_shown, lay, lay_any_tile, reach_the_beginning, settle_1880, square,
  start_again, tally, tray_tile,
}

with test_tabs

test "a game is picked up where it was left" {
  tab = open_tab("/")
  settle_1880(tab)
  tab.reload()
  expect tally(tab) == "1 of 6 explained" and era_shown(tab) == "1700"
  expect drawn_on(tab, "C4") == "bog"
}

test "each scale founds a town with as many oddities as it says, and Back returns to the old one" {
  tab = open_tab("/")
  settle_1880(tab)
  for (label, count) in [("Village", 6), ("Market town", 9), ("City", 11)] {
    tab.click("Towns")
    tab.click(label)
    expect tally(tab) == "0 of {count} explained" and era_shown(tab) == "Today"
    expect tab.count(css(".square.selected")) == 0
    tab.back()
    expect tally(tab) == "1 of 6 explained"
  }
}

test "Back returns to the first town, even after another has been played and reloaded" {
  tab = open_tab("/")
  settle_1880(tab)
  tab.click("Towns")
  tab.click("City")
  lay_any_tile(tab)
  tab.reload()
  tab.back()
  expect tally(tab) == "1 of 6 explained"
}

test "however a town was reached, its address leads back to it after another has been played" {
  set_time_limit(2m)
  lay_any_tile(open_tab(each("/", "/?town=town-77")))
  tab = open_tab(each("/", "/?town=", "/?town=atlantis", "/?from=a-friend", "/?town=village-11"))
  (address, questions) = (tab.address(), tab.texts(css(".question")))
  lay_any_tile(open_tab("/?town=city-5"))
  expect open_tab(address).texts(css(".question")) == questions
}

test "a town's link gives a friend the same town, unplayed" {
  tab = open_tab("/")
  settle_1880(tab)
  tab.click("Towns")
  expect tab.attribute("This link", "href") == "?town=village-2"
  friend = open_tab("/?town=village-2", browser: "friend")
  expect friend.texts(css(".calendar")) == ["Norchester Today"]
    and tally(friend) == "0 of 6 explained"
}

// This is what the first version of the page saved for a market town, two layers down.
const published_save = `{"games":[{"charter":{"scale":"town","number":77},"moves":[`
  + `{"era":"victorian","square":5,"tile":"gasworks"},{"era":"victorian","square":8,"tile":"mill"},`
  + `{"era":"victorian","square":12,"tile":"field"},{"era":"victorian","square":29,"tile":"ruin"},`
  + `{"era":"stuart","square":8,"tile":"tenters"}],"hints":2}]}`

test "a game that an earlier version saved opens in the same town, with all its tiles" {
  tab = open_tab("/")
  tab.store(:local, "towns", published_save)
  tab.visit("/")
  expect tab.has_text(css(".calendar"), "Cranminster")
  expect tally(tab) == "2 of 9 explained" and era_shown(tab) == "1700"
  expect drawn_on(tab, "A2") == "tenters"
  expect tab.texts(css(".tray-tile .label")) == ["Mound", "Ruin", "River", "Tenter ground"]
  expect tab.texts(css(".tray-tile .count")) == ["1", "1", "8", "0"]
  tab.click("1880")
  expect ["F1", "A2", "E2", "F4"].map(at => drawn_on(tab, at))
    == ["gasworks", "mill", "field", "ruin"]
}

test "the page opens at the town that was played last" {
  tab = open_tab("/?town=village-11")
  dig(tab)
  tab.click(tray_tile("Bog"))
  tab.click(css(".square.fits:nth-child(1 of .fits)"))
  expect open_tab("/").has_text(css(".calendar"), "Holford")
}

test "a damaged link says so, and opens a town anyway" {
  tab = open_tab("/?town=atlantis")
  expect commentary(tab) == "That link doesn't name a town, so here is Norchester."
}

test "starting again asks first" {
  tab = open_tab("/")
  settle_1880(tab)
  tab.click("Towns")
  tab.click("Start this town again")
  tab.click("Cancel")
  expect tally(tab) == "1 of 6 explained"
  start_again(tab)
  expect tally(tab) == "0 of 6 explained" and era_shown(tab) == "Today"
}

test "a question about one town isn't left open over another" {
  tab = open_tab("/")
  settle_1880(tab)
  tab.click("Towns")
  tab.click("Village")
  dig(tab)
  tab.click(css(".tray-tile:first-child"))
  tab.click(css(".square:nth-child(1 of .fits)"))
  tab.click("Towns")
  tab.click("Start this town again")
  expect tab.is_visible("Lift them all")
  tab.back()
  expect not tab.is_visible("Lift them all") and tally(tab) == "1 of 6 explained"
}

test "two tabs share one game, and one tray" {
  (first, second) = (open_tab("/"), open_tab("/"))
  dig(first)
  dig(second)
  second.click("Bog, 1 left")
  lay(first, "Bog", ["C4"])
  second.click(square("C1"))
  lay(second, "Station", ["D5"])
  for tab in [first, second] {
    expect ["C4", "C1", "D5"].map(at => drawn_on(tab, at)) == ["bog", "park", "station"]
  }
}

test "a saved game that was changed by hand can't break the rules" {
  tab = open_tab("/")
  settle_1880(tab)
  saved = tab.stored(:local, "towns") else ""
  tab.store(:local, "towns", saved.replace("bog", "castle"))
  tab.reload()
  expect drawn_on(tab, "C4") == "green" and drawn_on(tab, "D5") == "station"
}

test "a saved move that can't be read costs no other move, and no other town" {
  other = open_tab("/?town=city-5")
  lay_any_tile(other)
  tab = open_tab("/?town=village-2")
  settle_1880(tab)
  saved = tab.stored(:local, "towns") else ""
  tab.store(:local, "towns", saved.replace(`26,"tile":"bog"`, `26,"tile":"swamp"`))
  tab.reload()
  expect tally(tab) == "1 of 6 explained" and drawn_on(tab, "C4") == "green"

  lay(tab, "Bog", ["C4"])
  expect other.count(css(".square.laid")) == 1
  expect (tab.stored(:local, "towns.replaced") else "").contains("swamp")
}

// Each is put in just after the text that it's paired with.
const damage: List<(Text, Text)> = [
  (`"moves":[`, `{"era":"tudor","square":5,"tile":"mill"},`),
  (`"moves":[`, `{"era":"stuart","square":48,"tile":"pond"},`),
  (`"moves":[`, `{"era":"stuart"},null,`),
  (`"games":[`, `{"charter":{"scale":"hamlet","number":3}},`),
  (`"games":[`, `{"charter":{"scale":"city","number":0}},7,`),
  (`"hints":2}`, `,{"charter":{"scale":"city","number":3},"moves":"none"}`),
  (`"hints":`, `-`),
]

test "whichever part of a save is damaged, the moves that can be read are kept" {
  (place, bad) = each(damage)
  expect published_save.contains(place)
  tab = open_blank_tab()
  tab.store(:local, "towns", published_save.replace(place, place + bad))
  tab.visit("/")
  expect tally(tab) == "2 of 9 explained" and era_shown(tab) == "1700"
}

test "a save of which nothing can be read is owned up to, and set aside" {
  text = each(published_save.first_bytes(100), `{"games":7}`)
  tab = open_blank_tab()
  tab.store(:local, "towns", text)
  tab.visit("/")
  expect commentary(tab) == "The games that were saved in this browser couldn't be read."
  settle_1880(tab)
  expect tally(tab) == "1 of 6 explained" and tab.stored(:local, "towns.unread") == text
}

test "the game goes on when the browser won't save it" {
  tab = open_tab("/")
  tab.set_storage_full(true)
  settle_1880(tab)
  expect drawn_on(tab, "C4") == "bog" and drawn_on(tab, "D5") == "station"
  tab.click("Towns")
  expect tab.has_text(css("dialog"), "This browser couldn't save your latest tiles.")
}

test "Towns says that the tiles are saved exactly when a reload would bring them all back" {
  tab = open_tab("/")
  dig(tab)
  tab.set_storage_full(each(false, true))
  lay(tab, "Bog", ["C4"])
  tab.set_storage_full(each(false, true))
  lay(tab, "Station", ["D5"])
  tab.click("Towns")
  is_promised = tab.has_text(css("dialog"), "Your tiles are saved")

  tab.reload()
  tab.click("1880")
  expect is_promised == (tab.count(css(".square.laid")) == 2)
}

test "a history that's playing doesn't carry on in the next town" {
  tab = open_tab("/")
  reach_the_beginning(tab)
  lay(tab, "Stone circle", ["B2"])
  tab.click("Another town")
  tab.click("City")
  tab.back()
  wait(5s)
  expect era_shown(tab) == "Today" and tab.is_visible("Play")
}
