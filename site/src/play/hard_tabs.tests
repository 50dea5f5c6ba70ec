// A hard game in two tabs at once.
import random { Rng }
import test_tabs { BrowserTab, open_tab }
import ../founding/atlas { Charter, Scale, found }
import ../helpers {
  ask_about, changed_elsewhere, commentary, counts, dig, era_shown, eras_settled, hard_norchester,
  lay, lift, miss_a_save, named_as_lost, open_layers, open_with, settle_1880, start_again,
  stored_game, tally,
}
import ../rules/era { Era }
import ../rules/game { Game, Placement, placements }
import ../rules/plain_search { plain_way }
import ../rules/square as squares { reference, square_count }
import ../rules/trail { first_unsettled, next_era }
import ./shelf { SavedGame }

with test_tabs

test "a tab that has missed a change says so, and neither judges nor counts the dig" {
  tab = open_tab(hard_norchester)
  if each(false, true) {
    settle_1880(tab)
  } else {
    for _ in 0..2 { dig(tab) }
  }

  seen = stored_game(tab)
  missed = each(
    SavedGame { ..seen, failed_digs: seen.failed_digs + 1 },
    SavedGame { ..seen, hints: 1 },
    SavedGame { ..seen, moves: [Placement { era: :victorian, square: 2, tile: :bog }] },
  )
  miss_a_save(tab, [missed])

  dig(tab)
  expect commentary(tab) == changed_elsewhere
  expect stored_game(tab) == missed and open_layers(tab) == ["Today", "1880"]
}

test "a move, a hint or an Undo in a tab that has missed a failed dig doesn't lose it" {
  tab = open_tab(hard_norchester)
  dig(tab)
  lay(tab, "Bog", ["C4"])
  missed = SavedGame { ..stored_game(tab), failed_digs: 1 }
  miss_a_save(tab, [missed])
  step = each(Step.lay, :hint, :undo)

  // The first try is refused, and the second is saved.
  for is_saved in [false, true] {
    match step {
      :lay => {
        tab.press("escape")
        lay(tab, "Station", ["D5"])
      }
      :hint => ask_about(tab, "3")
      else => tab.press("control+z")
    }

    expect stored_game(tab).failed_digs == 1 and counts(tab).starts_with("1 failed dig ")
    expect (stored_game(tab) != missed) == is_saved
  }
}

type Step = lay | mend | lift | dig | hint | undo | redo | start_again | reload

// The model follows the hard game's rules as README.md words them, and uses none of the page's
// state. `deepest` is the deepest open layer.
data Board { game: Game, deepest: Era }

// What one tab remembers.
data Memory {
  undo: List<Board> = [],
  redo: List<Board> = [],
  hint: Text = "",
  has_failed: Bool = false,
}

data Model { board: Board, tabs: List<Memory>, failed_digs: Int = 0, hints: Int = 0 }

fn Model.change_to(edit self, board: Board, mover: Int, take memory: Memory) {
  @board = board
  @tabs = [Memory {}, Memory {}]
  @tabs[mover] = Memory { undo: memory.undo, redo: memory.redo }
}

fn Model.make_move(edit self, game: Game, era: Era, mover: Int) {
  @change_to(Board { game, deepest: era }, mover, Memory { undo: @tabs[mover].undo + [@board] })
}

fn Model.wanting(self) -> List<Int> {
  Board { game, deepest } = @board
  List
    .filled_by(game.town.oddities.size, at => at + 1)
    .filter(number => next_era(game, game.town.oddities[number - 1]) == deepest)
}

// The cards that were explained on an earlier board, and are now closed.
fn Model.lost_since(self, earlier: Board) -> List<Int> {
  oddities = @board.game.town.oddities
  List
    .filled_by(oddities.size, at => at + 1)
    .filter(number => earlier.deepest.year < oddities[number - 1].era.year <= @board.deepest.year)
}

fn choose_move(board: Board, step: Step, edit rng: Rng) -> Placement? {
  Board { game, deepest } = board
  era = if rng.chance(0.7) { deepest } else { Era.all[rng.between(1, deepest.depth())] }
  moves = match step {
    :lift => return rng.choice(placements(game.history).filter(move => move.era == era))
    :mend => placements(game.town.past).filter(move => move.era == era)
    else => game.town.tray(era)
      .flat_map(tile => List.filled_by(square_count, square => Placement { era, square, tile }))
  }

  rng.choice(moves.filter(move => game.refusal(move) is none and game.left(era, move.tile) > 0))
}

// Takes a step in a tab and in the model. Returns false if there was no such step to take.
fn take_step(tab: BrowserTab, mover: Int, step: Step, edit model: Model, edit rng: Rng) -> Bool {
  before = copy model.board
  var game = copy before.game, memory = copy model.tabs[mover]
  match step {
    :lay | :mend | :lift => {
      move = choose_move(before, step, edit rng) else return false
      tab.click(move.era.date)
      if step == :lift {
        lift(tab, reference(move.square))
        game.lift(move.era, move.square)
      } else {
        lay(tab, move.tile.label, [reference(move.square)])
        game.lay(move)
      }

      model.make_move(game, move.era, mover)
    }
    :dig => {
      next = before.deepest.older() else return false
      tab.click(before.deepest.date)
      dig(tab)
      passes = first_unsettled(game) != before.deepest
      if passes { model.board.deepest = next }
      if not passes and not memory.has_failed { model.failed_digs += 1 }
      model.tabs[mover].has_failed = not passes
      (verdict, advice) = commentary(tab).cut_text(" No way of laying the tray for ")
      named = verdict.replace(",", "").words().list().filter_map(word => word.to_int())
      expect named == if passes { [] } else { model.wanting() }
      expect (advice is none) == (plain_way(game, before.deepest) is not none)
    }
    :hint => {
      number = rng.between(game.town.oddities.size - 1, game.town.oddities.size)
      if before.deepest.is_older_than(game.town.oddities[number - 1].era) { return false }
      ask_about(tab, "{number}")
      said = commentary(tab)
      expect (said == "Trail {number} holds in {before.deepest.date}.")
        != model.wanting().has(number)
      if said != memory.hint { model.hints += 1 }
      model.tabs[mover].hint = said
    }
    :undo => {
      board = memory.undo.pop() else return false
      tab.click("Undo")
      memory.redo.push(before)
      model.change_to(board, mover, memory)
    }
    :redo => {
      board = memory.redo.pop() else return false
      tab.click("Redo")
      memory.undo.push(before)
      model.change_to(board, mover, memory)
    }
    :start_again => {
      if placements(game.history).is_empty() { return false }
      start_again(tab)
      model.make_move(Game(game.town), :victorian, mover)
    }
    :reload => {
      tab.reload()
      model.tabs[mover] = Memory {}
    }
  }

  expect named_as_lost(tab) == if step == :start_again { [] } else { model.lost_since(before) }
  true
}

fn expect_shown(tab: BrowserTab, model: Model) {
  Board { game, deepest } = model.board
  open = Era.all.filter(era => era.year >= deepest.year).map(era => copy era.date)
  expect open_layers(tab) == open and open.has(era_shown(tab))
  expect eras_settled(tab) == "{open.size - 2}"
  explained = game.town.oddities.count(oddity => oddity.era.year > deepest.year)
  expect tally(tab) == "{explained} of {game.town.oddities.size} explained"
  expect counts(tab).words().list().filter_map(word => word.to_int())
    == [model.failed_digs, model.hints]
}

const steps: List<Step> = [
  :lay, :mend, :mend, :lift, :lift, :dig, :dig, :dig, :dig, :dig, :hint, :hint, :undo, :undo, :redo,
  :reload,
]

// The town's own past is laid to begin with, but not dug, so that digs both pass and fail.
test "two tabs follow the hard game's rules, whatever is done in them" {
  set_time_limit(3m)
  charter = Charter { scale: each(Scale.all), number: 77, is_hard: true }
  var rng = random.new(Int(charter.scale))
  town = found(charter).town
  moves = placements(town.past)
  tabs = [open_with([SavedGame { charter, moves }]), open_tab("/")]
  var model = Model {
    board: Board { game: Game.replay(town, moves), deepest: :victorian },
    tabs: [Memory {}, Memory {}],
  }

  var taken = Set<Step>(), mover = 0
  plan = List.filled_by(50, _ => steps[rng.below(steps.size)])
    + [:start_again, :dig, :dig, :undo, :redo, :dig, :mend, :lay, :lift, :hint, :reload, :dig]
  for turn, step in plan {
    if turn < 50 and rng.chance(0.2) { mover = 1 - mover }
    if not take_step(tabs[mover], mover, step, edit model, edit rng) { continue }
    taken.add(step)
    expect stored_game(tabs[0]).moves == placements(model.board.game.history)
    for tab in tabs { expect_shown(tab, model) }
  }

  expect taken.size == Step.all.size and model.failed_digs > 1
}
