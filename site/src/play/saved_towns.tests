// The list of saved games in Towns.
import test_tabs { BrowserTab, css, open_blank_tab, open_tab }
import ../founding/atlas { Charter }
import ../helpers {
  ask_about, dig, drawn_on, era_shown, lay, lift, listed, miss_a_save, norchester, open_phone,
  open_with, played_to, river_course, settle_1880, square, start_again, store_games, tally,
}
import ./shelf { SavedGame }

with test_tabs

fn lines(tab: BrowserTab) -> List<Text> { tab.texts(css(".saved-towns a")) }

fn line_of(slug: Str) -> Text { css(".saved-towns a[href='?town={slug}']") }

fn choose(tab: BrowserTab, slug: Str) {
  tab.click("Towns")
  tab.click(line_of(slug))
}

const ashchester_line = "Ashchester, market town no. 1 1 of 9 explained"
const norchester_line = "Norchester, village no. 2 1 of 6 explained"

// Plays in Norchester and then in Ashchester, and leaves a city open with nothing laid.
fn play_two_towns() -> BrowserTab {
  tab = open_tab("/?town=village-2")
  settle_1880(tab)
  tab.visit("/?town=town-1")
  dig(tab)
  lay(tab, "Gasworks", ["E3"])
  tab.visit("/?town=city-4242")
  tab
}

test "there's no list until a tile is laid, and then it has the open town" {
  tab = open_tab("/")
  dig(tab)
  ask_about(tab, "1")
  tab.click("Towns")
  expect tab.count(css(".saved-towns")) == 0
  tab.click("Close")
  tab.click(square("D5"))
  expect listed(tab) == [norchester_line]
  tab.click("Towns")
  expect tab.is_visible("Only the last 200 games are kept.")
}

test "the latest game is first, and choosing one opens it and changes no save" {
  tab = play_two_towns()
  saved = tab.stored(:local, "towns")
  expect listed(tab) == [ashchester_line, norchester_line]
  choose(tab, "village-2")
  expect tab.count(css("dialog")) == 0 and tab.address().ends_with("?town=village-2")
  expect era_shown(tab) == "1700" and tally(tab) == "1 of 6 explained"
  expect listed(tab) == [ashchester_line, norchester_line] and tab.stored(:local, "towns") == saved
  tab.back()
  expect tally(tab) == "0 of 11 explained"
}

test "a finished town says so, leaves the list when it's started again, and is back after Undo" {
  tab = play_two_towns()
  choose(tab, "village-2")
  lay(tab, "River", river_course)
  lay(tab, "Pond", ["C4"])
  for (date, label, at) in [
    ("1300", "Ferry", "F2"), ("AD 900", "Ruin", "C3"), ("AD 200", "Heath", "B2"),
    ("AD 200", "Fort", "C3"), ("1500 BC", "Stone circle", "B2"),
  ] {
    tab.click(date)
    lay(tab, label, [at])
  }

  finished = "Norchester, village no. 2 Finished"
  expect listed(tab) == [finished, ashchester_line]
  start_again(tab)
  expect listed(tab) == [ashchester_line]
  tab.click("Undo")
  expect listed(tab) == [finished, ashchester_line]
}

test "choosing the open town closes the dialog, and costs no Undo" {
  tab = open_tab("/")
  settle_1880(tab)
  choose(tab, "village-2")
  expect tab.count(css("dialog")) == 0 and tab.address().ends_with("?town=village-2")
  tab.click("Undo")
  expect drawn_on(tab, "D5") == "field"
}

test "an open list follows another tab's moves" {
  tab = play_two_towns()
  tab.click("Towns")
  other = open_tab("/?town=village-2")
  lay(other, "Pond", ["C4"])
  expect lines(tab) == ["Norchester, village no. 2 2 of 6 explained", ashchester_line]
  other.visit("/?town=town-1")
  other.click("1880")
  lift(other, "E3")
  expect lines(tab) == ["Norchester, village no. 2 2 of 6 explained"]
}

test "an open list outlasts a save that can't be read, but not the clearing of them all" {
  tab = play_two_towns()
  tab.click("Towns")
  tab.store(:local, "towns", each("", `{"games":7}`))
  expect lines(tab) == [ashchester_line, norchester_line]
  tab.store(:local, "towns", none)
  expect lines(tab) == []
}

test "a tab that has missed another's moves lists them, and opens its games as they stand" {
  tab = open_tab("/?town=village-2")
  dig(tab)
  lay(tab, "Bog", ["C1"])
  miss_a_save(tab, [played_to(Charter { scale: :town, number: 1 }, 2), played_to(norchester, 2)])
  saved = tab.stored(:local, "towns")
  expect listed(tab) == [ashchester_line, norchester_line]

  (slug, expected) = each(("town-1", "1 of 9 explained"), ("village-2", "1 of 6 explained"))
  choose(tab, slug)
  expect tally(tab) == expected and tab.is_disabled("Undo")
  expect tab.stored(:local, "towns") == saved
}

test "a damaged game is listed as it opens" {
  (good, bad, expected) = each(
    (`"bog"`, `"swamp"`, "1 of 6 explained"),
    (`"bog"`, `"castle"`, "1 of 6 explained"),
    (`"station"`, `"gasworks"`, "0 of 6 explained"),
    (`"square":35`, `"square":48`, "0 of 6 explained"),
  )
  tab = play_two_towns()
  saved = tab.stored(:local, "towns") else ""
  expect saved.contains(good)
  damaged = saved.replace(good, bad)
  tab.store(:local, "towns", damaged)
  expect listed(tab) == [ashchester_line, "Norchester, village no. 2 {expected}"]
  choose(tab, "village-2")
  expect tally(tab) == expected and tab.stored(:local, "towns") == damaged
}

test "a save of which nothing can be read has no list, and looking leaves it as it is" {
  tab = open_blank_tab()
  tab.store(:local, "towns", `{"games":7}`)
  tab.visit("/")
  expect listed(tab) == []
  expect tab.stored_keys(:local) == ["towns"] and tab.stored(:local, "towns") == `{"games":7}`
}

test "tiles that the browser wouldn't save are listed, as they're still in play" {
  tab = open_tab("/")
  tab.set_storage_full(true)
  settle_1880(tab)
  tab.click("Towns")
  tab.click("City")
  expect listed(tab) == [norchester_line]
  choose(tab, "village-2")
  expect tally(tab) == "1 of 6 explained"
}

// Cities 1 to 200, each with the first few tiles of its own past.
fn full_shelf() -> List<SavedGame> {
  List.filled_by(200, at => played_to(Charter { scale: :city, number: at + 1 }, 3))
}

test "the keys reach the dialog's other controls first, and then any of 200 games" {
  set_time_limit(2m)
  tab = open_with(full_shelf())
  tab.press_in("Towns", "enter")
  expect lines(tab).size == 200
  for target in [
    "Village", "Market town", "City", "Hard village", "Hard market town", "Hard city", "This link",
    "Start this town again", "Open its hard game",
  ] {
    tab.press("tab")
    expect tab.is_focused(target)
  }

  for (key, number) in [
    ("tab", 1), ("up", 1), ("down", 2), ("tab", 3), ("end", 200), ("down", 200), ("home", 1),
    ("end", 200), ("up", 199),
  ] {
    tab.press(key)
    expect tab.is_focused(line_of("city-{number}"))
  }

  tab.press("enter")
  expect tab.address().ends_with("?town=city-199") and tab.count(css("dialog")) == 0
}

test "on a phone, 200 games leave the other controls on the screen, and the last can be tapped" {
  set_time_limit(2m)
  tab = open_phone(360, 760)
  store_games(tab, full_shelf())
  tab.visit("/")
  tab.tap("Towns")
  for target in [
    "Close",
    "Village",
    "City",
    "Hard city",
    "Start this town again",
    "Open its hard game",
    line_of("city-1"),
  ] {
    box = tab.bounding_box(target)
    expect box.y >= 0.0 and box.y + box.height <= 760.0
  }

  expect not tab.overflows_horizontally(css("dialog"))
  expect not tab.overflows_horizontally(css(".saved-towns ul"))
  tab.tap(line_of("city-200"))
  expect tab.address().ends_with("?town=city-200") and tab.count(css("dialog")) == 0
}
