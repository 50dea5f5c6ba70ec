// Work that the browser had no room for, in one tab or while another goes on saving.
import random { Rng }
import test_tabs { BrowserTab, css, open_tab }
import ../founding/atlas { Charter, found }
import ../helpers {
  ask_about, changed_elsewhere, commentary, counts, dig, drawn_on, era_shown, hard_norchester, lay,
  lift, listed, open_with, own_past, river_course, settle_1880, square, stored_game, stored_shelf,
  tally,
}
import ../rules/game { Placement }
import ../rules/square as squares { reference }
import ./shelf { SavedGame, Shelf, slug }

with test_tabs

test "the game goes on when the browser won't save it" {
  tab = open_tab("/")
  tab.set_storage_full(true)
  settle_1880(tab)
  expect drawn_on(tab, "C4") == "bog" and drawn_on(tab, "D5") == "station"
  tab.click("Towns")
  expect tab.has_text(css("dialog"), "This browser couldn't save your latest tiles.")
}

test "Towns says that the tiles are saved exactly when a reload would bring them all back" {
  tab = open_tab("/")
  dig(tab)
  tab.set_storage_full(each(false, true))
  lay(tab, "Bog", ["C4"])
  tab.set_storage_full(each(false, true))
  lay(tab, "Station", ["D5"])
  tab.click("Towns")
  is_promised = tab.has_text(css("dialog"), "Your tiles are saved")

  tab.reload()
  tab.click("1880")
  expect is_promised == (tab.count(css(".square.laid")) == 2)
}

test "a failed dig and a hint that there was no room for are saved with the next move" {
  tab = open_tab(hard_norchester)
  tab.click("1880")
  tab.set_storage_full(true)
  dig(tab)
  ask_about(tab, "3")
  expect tab.stored(:local, "towns") is none
  tab.set_storage_full(false)
  lay(tab, "Station", ["D5"])
  tab.reload()
  expect era_shown(tab) == "1880" and drawn_on(tab, "D5") == "station"
  expect counts(tab) == "1 failed dig · 1 hint"
}

fn lay_an_unsaved_pond() -> BrowserTab {
  tab = open_tab("/?town=village-2")
  settle_1880(tab)
  dig(tab)
  tab.set_storage_full(true)
  lay(tab, "Pond", ["C4"])
  tab.set_storage_full(false)
  tab
}

fn play_in_ashchester() {
  other = open_tab("/?town=town-1")
  dig(other)
  lay(other, "Gasworks", ["E3"])
}

const ashchester = "Ashchester, market town no. 1 1 of 9 explained"

test "once there's room, a tab saves all of its work, and keeps another tab's" {
  tab = lay_an_unsaved_pond()
  play_in_ashchester()
  lay(tab, "River", river_course)
  dig(tab)
  lay(tab, "Ferry", ["F2"])
  tab.reload()
  expect tally(tab) == "4 of 6 explained"
  expect listed(tab) == ["Norchester, village no. 2 4 of 6 explained", ashchester]
}

test "another tab's save of the same game wins, and the line says so" {
  tab = lay_an_unsaved_pond()
  other = open_tab("/?town=village-2")
  lay(other, "River", ["F1"])
  lay(tab, "River", ["F2"])
  expect commentary(tab) == changed_elsewhere and tab.is_disabled("Undo")
  for _ in 0..2 {
    for each_tab in [tab, other] {
      expect ["F1", "C4"].map(at => drawn_on(each_tab, at)) == ["river", "bog"]
      expect each_tab.is_enabled("River, 6 left")
      each_tab.reload()
    }
  }
}

test "Towns lists unsaved work beside another tab's, and opens that tab's game as it stands" {
  tab = lay_an_unsaved_pond()
  play_in_ashchester()
  expect listed(tab) == ["Norchester, village no. 2 2 of 6 explained", ashchester]
  for target in ["Towns", css("#saved-town-1")] { tab.click(target) }
  expect tally(tab) == "1 of 9 explained"
}

test "saving late costs no Undo" {
  tab = lay_an_unsaved_pond()
  play_in_ashchester()
  lay(tab, "River", ["F1"])
  for _ in 0..2 { tab.click("Undo") }
  expect stored_game(tab).moves.map(move => move.tile) == [:bog, :station]
}

test "unsaved work is saved even if its game was cleared away to make room" {
  tab = lay_an_unsaved_pond()
  tab.store(:local, "towns", none)
  lay(tab, "River", ["F1"])
  expect stored_game(tab).moves.map(move => move.tile) == [:bog, :station, :river, :pond]
}

const work_is_gone =
  "Norchester was changed in another tab, so this tab's unsaved work on it is gone."

test "a move in one town tells of the unsaved work that has given way in another" {
  tab = lay_an_unsaved_pond()
  for label in ["Towns", "Open its hard game", "1880"] { tab.click(label) }
  lay(open_tab("/?town=village-2"), "River", ["F1"])
  lay(tab, "Station", ["D5"])
  expect commentary(tab)
    == "{work_is_gone} The station closed, and was pulled down for a supermarket."
  tab.click("Bog, 1 left")
  expect commentary(tab).starts_with("Bog can turn into")
}

test "the notice of lost work outlasts a change of layer or town, and is worded for the open one" {
  tab = lay_an_unsaved_pond()
  lay(open_tab("/?town=village-2"), "River", ["F1"])
  for label in ["Towns", "Open its hard game", "1880"] { tab.click(label) }
  expect commentary(tab).starts_with("{work_is_gone} Pick a tile")
  tab.back()
  expect commentary(tab).starts_with("{changed_elsewhere} Pick a tile")
  tab.click(square("A1"))
  expect not commentary(tab).contains("another tab")
}

test "an open list in Towns follows another tab, though the game with unsaved work doesn't" {
  tab = lay_an_unsaved_pond()
  tab.click("Towns")
  other = open_tab("/?town=village-2")
  lay(other, "River", ["F1"])
  expect tab.texts(css(".saved-towns a")) == ["Norchester, village no. 2 1 of 6 explained"]
  tab.click("Close")
  expect tally(tab) == "2 of 6 explained" and not commentary(tab).contains("another tab")
}

// The bog is laid in each, and stays, so that Towns always has a link to both.
const games: List<SavedGame> = [
  Charter { scale: :town, number: 1 },
  Charter { scale: :town, number: 83, is_hard: true },
].map(charter => SavedGame { charter, moves: own_tiles(charter).filter(move => move.tile == :bog) })

fn own_tiles(charter: Charter) -> List<Placement> {
  own_past(charter).filter(move => move.era == :victorian)
}

// A game as the browser held it when a save first failed, and as the tab has it now.
data Draft { base: SavedGame, own: SavedGame }

data Player { tab: BrowserTab, charter: Charter, drafts: Map<Charter, Draft> = Map() }

fn shows(tab: BrowserTab, game: SavedGame) -> Bool {
  own_tiles(game.charter)
    .all(move => (drawn_on(tab, reference(move.square)) == move.tile.name) == game.moves.has(move))
}

// Forgets the drafts of games that another tab has saved, and returns those whose work that loses.
fn Player.give_way(edit self, shelf: Shelf) -> List<Charter> {
  lost = @drafts.keys().filter(charter => {
    not [@drafts[charter].base, @drafts[charter].own].has(shelf.game_for(charter))
  })

  @drafts.retain((charter, draft) => shelf.game_for(charter) == draft.base)
  lost
}

fn expect_told_of(tab: BrowserTab, lost: [Charter]) {
  expect commentary(tab).split_text(" was changed in another tab").size == lost.size + 1
  for charter in lost {
    expect commentary(tab).contains("{found(charter).name} was changed in another tab")
  }
}

type Outcome = saved | unsaved | saved_late | refused | lost_elsewhere | lost_on_choosing

// Lays one of the town's own tiles, or lifts it if it's there.
fn Player.move(edit self, is_full: Bool, edit rng: Rng) -> Outcome {
  (tab, before) = (@tab, stored_shelf(@tab))
  for target in ["1880", square("A1")] { tab.click(target) }
  tiles = own_tiles(@charter)
  on_screen = tiles.filter(move => drawn_on(tab, reference(move.square)) == move.tile.name)
  move = rng.choice(tiles.filter(own => own.tile != :bog)) else panic("there's a second tile")
  if on_screen.has(move) {
    lift(tab, reference(move.square))
  } else {
    lay(tab, move.tile.label, [reference(move.square)])
  }

  var lost = @give_way(before)
  base = before.game_for(@charter)
  is_refused = (@drafts.get(@charter)?.own else base).moves != on_screen
  if is_refused {
    lost.push_unique(@charter)
    expect shows(tab, base)
  } else {
    own = SavedGame { ..base, moves: tiles.filter(laid => on_screen.has(laid) != (laid == move)) }
    @drafts[@charter] = Draft { base, own }
    @drafts.retain((_, draft) => draft.own != draft.base)
    expect shows(tab, own)
  }

  expect_told_of(tab, lost)
  tab.press("escape")

  // A full browser may still take a save that's no longer than the last.
  is_saved = not is_full or stored_shelf(tab) != before
  is_late = @drafts.any((charter, _) => charter != @charter)
  if is_saved {
    for SavedGame { charter, .. } in games {
      expect stored_shelf(tab).game_for(charter)
        == (@drafts.get(charter)?.own else before.game_for(charter))
    }

    @drafts.clear()
  }

  if is_refused { return :refused }
  if not lost.is_empty() { return :lost_elsewhere }
  if not is_saved { :unsaved } else if is_late { :saved_late } else { :saved }
}

// Goes to a game by its line in Towns. Returns whether that lost any work.
fn Player.choose(edit self, charter: Charter) -> Bool {
  (tab, before) = (@tab, stored_shelf(@tab))
  for target in ["Towns", css("#saved-{slug(charter)}"), "1880"] { tab.click(target) }
  @charter = charter
  lost = @give_way(before)
  expect shows(tab, @drafts.get(charter)?.own else before.game_for(charter))
  expect stored_shelf(tab) == before
  expect_told_of(tab, lost)
  tab.press("escape")
  not lost.is_empty()
}

test "whenever storage fills, a move with room saves all of its tab's work, and over no other's" {
  set_time_limit(3m)
  var rng = random.new(each(1, 2)), seen = Set<Outcome>()
  var players =
    [open_with(games), open_tab("/")].map(tab => Player { tab, charter: games[0].charter })

  // In each round, one tab finds the browser full twice. The other moves, and then it does again.
  round = [(0, 1.0), (0, 1.0), (1, 0.1), (0, 0.3)]
  for turn in 0..200 {
    if turn >= 40 and seen.size == Outcome.all.size { break }
    (mover, chance_of_full) = round[turn % round.size]
    edit player = players[mover]
    if rng.chance(0.6) and player.choose(games[rng.below(games.size)].charter) {
      seen.add(:lost_on_choosing)
    }

    is_full = rng.chance(chance_of_full)
    player.tab.set_storage_full(is_full)
    seen.add(player.move(is_full, edit rng))
    player.tab.set_storage_full(false)
  }

  expect seen.size == Outcome.all.size
}
