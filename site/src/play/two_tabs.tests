// Plays in two tabs at once, and compares what each of them shows with the rules.
import random
import test_tabs { BrowserTab, css, open_tab }
import ../founding/atlas { Charter, Scale, found }
import ../helpers {
  ask_about, changed_elsewhere, commentary, dig, drawn_on, era_shown, lay, lift, miss_a_hint,
  miss_a_save, named_as_lost, norchester, open_with, played_to, reach_the_beginning, settle_1880,
  square, start_again, store_games, stored_game, stored_shelf, tray_tile,
}
import ../rules/era { Era }
import ../rules/game { Game, Placement, placements }
import ../rules/square as squares { reference, square_count }
import ../rules/trail
import ./shelf { SavedGame }

with test_tabs

test "two tabs share one game, and one tray" {
  (first, second) = (open_tab("/"), open_tab("/"))
  dig(first)
  dig(second)
  second.click("Bog, 1 left")
  lay(first, "Bog", ["C4"])
  second.click(square("C1"))
  lay(second, "Station", ["D5"])
  for tab in [first, second] {
    expect ["C4", "C1", "D5"].map(at => drawn_on(tab, at)) == ["bog", "park", "station"]
  }
}

test "a layer that's closed from another tab isn't left on show" {
  (tab, other) = (open_tab("/"), open_tab("/"))
  reach_the_beginning(tab)
  expect era_shown(tab) == "1500 BC"
  other.click("1700")
  other.click(square("C4"))
  other.click("Lift the pond")
  expect era_shown(tab) == "1700" and drawn_on(tab, "C4") == "bog"
  other.click("1880")
  other.click(square("D5"))
  other.click("Lift the station")
  expect era_shown(tab) == "1880" and tab.is_enabled("Station, 1 left")
}

test "a tab that was sent up a layer stays there when the deeper ones open again" {
  (tab, other) = (open_tab("/"), open_tab("/"))
  reach_the_beginning(tab)
  other.click("1700")
  lift(other, "C4")
  lay(tab, "Pond", ["C4"])
  expect era_shown(tab) == "1700"
}

const nearly_finished = SavedGame { ..played_to(norchester, 14), hints: 3 }

test "a tab that missed another's moves catches up, and doesn't save over them" {
  tab = open_tab("/")
  dig(tab)
  miss_a_save(tab, [nearly_finished])
  lay(tab, "Bog", ["C1"])
  expect tab.texts(css(".tally")) == ["5 of 6 explained"]
  expect commentary(tab) == changed_elsewhere
  expect tab.is_disabled("Undo")
}

test "a move that's refused in a tab that missed a change names no oddity" {
  tab = open_tab("/")
  settle_1880(tab)
  miss_a_save(tab, [SavedGame { ..stored_game(tab), moves: [] }])
  tab.click(each("Lift the station", "Undo"))
  expect commentary(tab) == changed_elsewhere
}

test "the word that a change was refused goes with its layer, as any remark does" {
  tab = open_tab("/")
  settle_1880(tab)
  miss_a_hint(tab)
  tab.click("Undo")
  expect commentary(tab) == changed_elsewhere
  tab.click("Today")
  expect commentary(tab) == "D5: Supermarket."
}

test "a missed save of another town refuses no move, and costs no Undo" {
  tab = open_tab("/")
  settle_1880(tab)
  miss_a_save(tab, [played_to(Charter { scale: :town, number: 1 }, 1), stored_game(tab)])
  lift(tab, "C4")
  for laid in [2, 1, 0] {
    tab.click("Undo")
    expect stored_game(tab).moves.size == laid and stored_shelf(tab).games.size == 2
  }
}

type Saving = lay | lift | undo | redo | hint | start_again

fn try_saving(tab: BrowserTab, saving: Saving) {
  match saving {
    :lay => lay(tab, "Station", ["B3"])
    :lift => lift(tab, "C4")
    :undo => tab.click("Undo")
    :redo => tab.click("Redo")
    :hint => ask_about(tab, "1")
    :start_again => start_again(tab)
  }
}

test "nothing that's done in a tab which missed some moves loses them, or their hints" {
  tab = open_tab("/")
  settle_1880(tab)
  tab.click("Undo")
  miss_a_save(tab, [nearly_finished])
  before = stored_game(tab)

  try_saving(tab, each(Saving.all))
  expect stored_game(tab) == before
  expect_shown(tab, Game.replay(found(before.charter).town, before.moves))
  expect tab.is_disabled("Undo") and tab.is_disabled("Redo")
}

test "a Redo that's refused because of a missed hint can be tried again" {
  tab = open_tab("/")
  settle_1880(tab)
  tab.click("Undo")
  miss_a_hint(tab)
  tab.click("Redo")
  tab.press("control+shift+z")
  expect drawn_on(tab, "D5") == "station"
}

test "whatever save is refused, Undo and Redo still lead where they did" {
  tab = open_tab("/")
  settle_1880(tab)
  tab.click("Undo")
  miss_a_hint(tab)
  try_saving(tab, each(Saving.all))
  for (label, laid) in [("Redo", 2), ("Undo", 1), ("Undo", 0)] {
    tab.click(label)
    expect stored_game(tab).moves.size == laid
  }

  expect tab.is_disabled("Undo")
}

type Step = visit | lay | lift | undo | reload

const steps: List<Step> = [:visit, :visit, :lay, :lay, :lay, :lift, :lift, :undo, :undo, :reload]

fn era_in(tab: BrowserTab) -> Era {
  Era.all.first_where(era => era.date == era_shown(tab)) else panic("no era is on show")
}

fn open_eras(game: Game) -> List<Era> {
  Era.all.filter(era => not era.is_older_than(trail.first_unsettled(game) else :beginning))
}

fn allowed_moves(game: Game, era: Era) -> List<Placement> {
  game.town.tray(era)
    .filter(tile => game.left(era, tile) > 0)
    .flat_map(tile => List.filled_by(square_count, square => Placement { era, square, tile }))
    .filter(move => game.refusal(move) is none)
}

fn expect_shown(tab: BrowserTab, game: Game) {
  era = era_in(tab)
  expect open_eras(game).has(era)
  expect tab.texts(css(".stratum:enabled .date")) == open_eras(game).map(open => copy open.date)
  expect tab.attribute(css(".depth"), "aria-valuenow") == "{trail.progress(game)}"

  tiles = List.filled_by(square_count, at => {
    ".tile[data-square={reference(at)}][data-tile={game.at(era, at).name}]"
  })

  expect tab.count(css(tiles.join(","))) == square_count
  expect tab.texts(css(".tray-tile .count"))
    == game.town.tray(era).map(tile => "{game.left(era, tile)}")

  explained = game.town.oddities.count(oddity => oddity.is_explained(game.history))
  expect tab.texts(css(".tally")) == ["{explained} of {game.town.oddities.size} explained"]
}

fn lost_between(before: Game, after: Game) -> List<Int> {
  var numbers = List<Int>()
  for at, oddity in before.town.oddities {
    if oddity.is_explained(before.history) and not oddity.is_explained(after.history) {
      numbers.push(at + 1)
    }
  }

  numbers
}

// What a third tab might save without moving this town's tiles: a hint here, and another town.
fn save_something_else(tab: BrowserTab, charter: Charter) {
  var shelf = stored_shelf(tab)
  for town in [charter, Charter { ..charter, number: 5 }] {
    seen = shelf.game_for(town)
    expect shelf.update(seen, SavedGame { ..seen, hints: seen.hints + 1 })
  }

  store_games(tab, shelf.games)
}

// The page starts with all but the last few tiles laid, so that the deep layers are in play.
test "two tabs show what the rules say, whatever is done in them" {
  set_time_limit(2m)
  charter = Charter { scale: each(Scale.all), number: 77 }
  var rng = random.new(Int(charter.scale))
  town = found(charter).town
  solution = placements(town.past)
  moves = solution[..solution.size - 3].list()
  var game = Game.replay(town, moves)

  first = open_with([SavedGame { charter, moves }])
  tabs = [first, open_tab("/")]

  // Only the tab that moved last has anything to undo.
  var earlier = List<Game>(), mover = false
  var taken = Set<Step>(), losses = 0
  for turn in 0..50 {
    if turn % 3 == 0 { save_something_else(first, charter) }
    (is_second, step) = (rng.chance(0.3), steps[rng.below(steps.size)])
    tab = tabs[Int(is_second)]
    era = era_in(tab)
    before = copy game
    match step {
      :visit => tab.click(open_eras(game)[rng.below(open_eras(game).size)].date)
      :lay => {
        move = rng.choice(allowed_moves(game, era)) else continue
        game.lay(move)

        // Clicking a tile that's already in the hand would put it down.
        tile = tray_tile(move.tile.label)
        if tab.attribute(tile, "aria-pressed") == "false" { tab.click(tile) }
        tab.click(square(reference(move.square)))
      }
      :lift => {
        move = rng.choice(placements(game.history).filter(laid => laid.era == era)) else continue
        game.lift(era, move.square)
        lift(tab, reference(move.square))
      }
      :undo => {
        if mover == is_second { game = earlier.pop() else game }
        tab.press("control+z")
      }
      :reload => {
        if mover == is_second { earlier.clear() }
        tab.reload()
      }
    }

    if step is :lay | :lift {
      if mover != is_second { earlier.clear() }
      earlier.push(before)
      mover = is_second
    }

    expect named_as_lost(tab) == lost_between(before, game)
    losses += named_as_lost(tab).size
    taken.add(step)
    for each_tab in tabs { expect_shown(each_tab, game) }
  }

  expect taken.size == Step.all.size and losses > 0
}
