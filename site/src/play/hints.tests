// Hints in an ordinary game. A hard game's are in hard_hints.tests.
import random
import test_tabs { BrowserTab, css, open_tab }
import ../founding/atlas { Charter }
import ../helpers {
  ask_about, changed_elsewhere, commentary, dig, drawn_on, era_shown, lay, lay_any_tile, lift,
  miss_a_save, norchester, open_with, own_past, played_to, reach_the_beginning, square, start_again,
  stored_game,
}
import ./shelf { SavedGame }

with test_tabs

test "a hint names a tile and a square, and leaves the move to the player" {
  tab = open_tab("/")
  dig(tab)
  ask_about(tab, "2")
  expect commentary(tab) == "The archives show a bog at C4 in 1880."
  expect drawn_on(tab, "C4") == "green"
  tab.click(css(".square.selected"))
  expect drawn_on(tab, "C4") == "bog"
}

test "a hint points out a misplaced tile" {
  tab = open_tab("/")
  dig(tab)
  lay(tab, "Bog", ["C1"])
  tab.click(square("A1"))
  ask_about(tab, "2")
  expect commentary(tab) == "The archives show no bog at C1 in 1880."
  tab.click("Lift the bog")
  expect drawn_on(tab, "C1") == "park"
}

test "a hint turns to the layer above, if that's where the town's own past was left" {
  charter = Charter { scale: :city, number: 2 }
  moves = own_past(charter).filter(move => move.era == :victorian and move.tile != :field)
  tab = open_with([SavedGame { charter, moves }])
  expect era_shown(tab) == "1700"
  ask_about(tab, "8")
  expect commentary(tab) == "The archives show farmland at E5 in 1880."
  expect pointers(tab) == ("1880", "square-E5", ["Farmland"])
}

test "a town can be finished on hints alone, which are counted" {
  tab = open_tab("/")
  while tab.count(css(".finale")) == 0 {
    if tab.texts(css(".cases-waiting .disc")).first() is some(number) {
      ask_about(tab, number)
      tab.click(css(".square.selected"))
    } else {
      dig(tab)
    }
  }

  expect tab.has_text(css(".finale"), "You explained its 6 oddities with 15 tiles and 15 hints.")
}

test "a hint that's asked for three times counts once, and starting again keeps the count" {
  tab = open_tab("/?town=village-2")
  dig(tab)
  for _ in 0..3 {
    ask_about(tab, "2")
    expect commentary(tab) == "The archives show a bog at C4 in 1880."
  }

  tab.click(square("C4"))
  expect drawn_on(tab, "C4") == "bog"
  start_again(tab)
  tab.reload()
  reach_the_beginning(tab)
  lay(tab, "Stone circle", ["B2"])
  expect tab.has_text(css(".finale"), "You explained its 6 oddities with 15 tiles and 1 hint.")
}

test "the same hint counts again after a reload, and after a visit to the town's other game" {
  tab = open_tab("/?town=village-2")
  tab.click("1880")
  ask_about(tab, "2")
  tab.reload()
  tab.click("1880")
  ask_about(tab, "2")
  for label in ["Towns", "Open its hard game"] { tab.click(label) }
  tab.back()
  tab.click("1880")
  ask_about(tab, "2")
  expect stored_game(tab).hints == 3
}

// Lays the station where it explains nothing, or lifts it from there.
fn move_the_station(tab: BrowserTab) {
  if drawn_on(tab, "B3") == "station" { return lift(tab, "B3") }
  tab.press("escape")
  lay(tab, "Station", ["B3"])
}

type Between =
  | nothing
  | look_around
  | refused_move
  | move
  | move_and_undo
  | other_tab
  | other_tab_twice

test "a hint is free exactly when it's the last one given, and no tile has changed since" {
  set_time_limit(2m)
  (tab, other) = (open_tab("/"), open_tab("/"))
  for opened in [tab, other] { dig(opened) }
  var rng = random.new(1), last: Text? = none, counted = 0
  for turn in 0..Between.all.size * 5 {
    ask_about(tab, if rng.chance(0.25) { "1" } else { "2" })
    hint = commentary(tab)
    if last != hint { counted += 1 }
    last = hint
    expect hint.starts_with("The archives show") and stored_game(tab).hints == counted

    between = Between.all[turn % Between.all.size]
    if between is not :nothing | :look_around | :refused_move { last = none }
    match between {
      :nothing => {}
      :look_around => for label in ["Today", "Towns", "Close", "1880"] { tab.click(label) }
      :refused_move => {
        tab.press("escape")
        lay(tab, "Bog", ["C3"])
      }
      :move => move_the_station(tab)
      :move_and_undo => {
        move_the_station(tab)
        tab.click("Undo")
      }
      :other_tab => move_the_station(other)
      :other_tab_twice => for _ in 0..2 { move_the_station(other) }
    }
  }
}

test "a hint that's shown again changes no save, and no order" {
  tab = open_tab("/")
  dig(tab)
  ask_about(tab, "2")
  lay_any_tile(open_tab("/?town=city-5"))
  before = tab.stored(:local, "towns")
  ask_about(tab, "2")
  expect commentary(tab) == "The archives show a bog at C4 in 1880."
  expect tab.stored(:local, "towns") == before
}

test "a tab that has missed a move says so, and gives no hint" {
  tab = open_tab("/?town=village-2")
  dig(tab)
  miss_a_save(tab, [played_to(norchester, 1)])
  ask_about(tab, "1")
  expect commentary(tab) == changed_elsewhere
  expect drawn_on(tab, "C4") == "bog" and stored_game(tab).hints == 0
  expect tab.count(css(".square.selected")) == 0
  expect tab.attribute("Station, 1 left", "aria-pressed") == "false"
}

// All the ways in which the page can point: the layer, the marked square and the tile in the hand.
fn pointers(tab: BrowserTab) -> (Text, Text?, List<Text>) {
  marked = css(".square.selected")
  square_id = if tab.count(marked) == 0 { none } else { tab.attribute(marked, "id") }
  (era_shown(tab), square_id, tab.texts(css(".tray-tile[aria-pressed=true] .label")))
}

test "a refused hint points at nothing, whether it's to lay or to lift, new or asked for again" {
  tab = open_tab("/")
  dig(tab)
  if each(false, true) { move_the_station(tab) }
  (number, asked_before) = (each("1", "2"), each(0, 1))
  for _ in 0..asked_before { ask_about(tab, number) }
  tab.press("escape")
  tab.click(square("A1"))
  before = pointers(tab)

  miss_a_save(tab, [SavedGame { ..played_to(norchester, 1), hints: asked_before }])
  ask_about(tab, number)
  expect commentary(tab) == changed_elsewhere and stored_game(tab).hints == asked_before
  expect pointers(tab) == before
}
