// The town that's open, the player's game in it, and the era that's showing.
import router
import extra/undo
import ../art/sheet { Sheet }
import ../founding/atlas { Charter, found }
import ../rules/answers
import ../rules/dead_end { is_dead_end }
import ../rules/digging { Passed, Reply }
import ../rules/era { Era }
import ../rules/game { Game, Placement, placements }
import ../rules/square { Square }
import ../rules/standing { Standing }
import ../rules/tile { Tile }
import ../rules/trail
import ./line
import ./playback
import ./remark { Remark }
import ./saves
import ./shelf { SavedGame, read_slug, slug }

// The first town that anyone sees has the pond and the ferry, and a tile to lay in every era.
const first_town = Charter { scale: :village, number: 2 }

live link = router.query("town")
pub live charter = read_slug(@link else "") else saves.last_played else first_town
pub live atlas = found(@charter)
pub live sheet = Sheet(@atlas)

// The game is always rebuilt from its moves, so nothing that's kept here can break a rule.
pub live saved = saves.game_for(@charter)
pub live game = Game.replay(@atlas.town, @saved.moves)

pub live is_hard = @charter.is_hard
pub live standing = Standing(@game, @is_hard, @saved.passed)
pub live is_complete = @standing.is_finished()
pub live deepest_open = @standing.deepest_open()

var chosen_era = Era.today
pub live era = trail.era_on_show(@chosen_era, @deepest_open)
pub live tiles = @game.history.map(column => column.at(@era))

// A layer can close under the player's choice, by a move here or in another tab. The choice then
// goes up too, or the page would jump back down when that layer opened again.
task leave_a_closed_layer {
  run while @chosen_era != @era

  @chosen_era = @era
}

// These are tried after every event in every page test.
tested claim @game.town == @atlas.town and @atlas.charter == @saved.charter
tested claim trail.first_unsettled(@game) is not some(open) or not @era.is_older_than(open)

// No deeper choice is left waiting, to change the layer by itself when it opens.
tested claim @chosen_era == @era

// What Undo brings back. The counts are left out, so that it can't lower them.
data Position { moves: List<Placement> = [], passed: Passed = 0 }

live position = Position { moves: @saved.moves, passed: @standing.passed }

var steps = undo.History<Position>.new()
pub live can_undo = @steps.can_undo()
pub live can_redo = @steps.can_redo()

// The moves that this tab last saved, which are where its steps lead back from.
var own_moves = List<Placement>()

// Undo mustn't reach over another tab's move.
task forget_overtaken_steps {
  restart on @saved.moves

  if @saved.moves != @own_moves { @steps.clear() }
}

// These can be repeated at no cost.
var last_hint: Reply? = none
var last_failed_dig: Era? = none

task forget_repeats {
  restart on @charter, @game.history

  @last_hint = none
  @last_failed_dig = none
}

task open_town {
  restart on @charter

  playback.pause()
  @steps.clear()
  show_era(if @saved.moves.is_empty() or @is_complete { :today } else { @deepest_open })
  if @link is some(text) and read_slug(text) is none {
    line.say(Remark {
      text: "That link doesn't name a town, so here is {@atlas.name}.",
      tone: :refused,
    })
  }

  if saves.is_unreadable {
    line.say(Remark {
      text: "The games that were saved in this browser couldn't be read.",
      tone: :refused,
    })
  }

  // Back and a reload find a game by its address, so that has to name the town.
  if read_slug(@link else "") is none { router.replace("?town={slug(@charter)}") }
}

pub fn turn_to(wanted: Era) {
  if not wanted.is_older_than(@deepest_open) { @chosen_era = wanted }
}

pub fn show_era(wanted: Era) {
  turn_to(wanted)
  line.forget_remark()
}

// Returns false if the move breaks a rule, or the town turns out to have changed in another tab.
pub fn lay(move: Placement) -> Bool {
  before = @game
  var after = copy before
  after.lay(move) catch refusal {
    line.say(remark.on_refusal(before, move, refusal))
    return false
  }

  keep(after, move.era, remark.on_laying(@atlas, before, after, move))
}

// The tile that the player could lift from a square. A finished history is left as it is.
pub fn liftable(square: Square) -> Tile? {
  if @is_complete { none } else { @game.history[square].laid(@era) }
}

pub fn lift(square: Square) {
  before = @game
  tile = liftable(square) else return
  var after = copy before
  after.lift(@era, square) catch _ { return }
  keep(after, @era, remark.on_lifting(before, after, Placement { era: @era, square, tile }))
}

fn keep(after: Game, changed: Era, said: Remark) -> ignorable Bool {
  next = Position {
    moves: placements(after.history),
    passed: digging.after_change(@standing.passed, changed),
  }

  had = @standing.answered()
  if not take_step(next) { return false }
  tell_of_move(said, had)
  true
}

// `had` is the answers that the player had just before the move.
fn tell_of_move(said: Remark?, had: [Bool]) {
  line.say(remark.with_losses(said, answers.lost(had, @standing.answered())))
}

// Changes the moves in a way that can be undone. The steps only change once a save is accepted.
fn take_step(next: Position) -> Bool {
  earlier = @position
  if not set_position(next) { return false }
  @steps.record(earlier)
  true
}

pub fn undo_move() {
  var next = copy @position, stepped = copy @steps
  if stepped.undo(edit next) and go_back_to(next) { @steps = stepped }
}

pub fn redo_move() {
  var next = copy @position, stepped = copy @steps
  if stepped.redo(edit next) and go_back_to(next) { @steps = stepped }
}

// Shows the newest era that differs, so that nothing is undone out of sight.
fn go_back_to(next: Position) -> Bool {
  changed = next.moves.filter(move => not @saved.moves.has(move))
    + @saved.moves.filter(move => not next.moves.has(move))
  @chosen_era = changed.min_by(move => move.era.depth())?.era else @era
  had = @standing.answered()
  if not set_position(next) { return false }
  tell_of_move(none, had)
  true
}

fn set_position(next: Position) -> Bool {
  if not saves.save(SavedGame { ..@saved, moves: next.moves, passed: next.passed }) { return false }
  @own_moves = next.moves
  if @is_complete { playback.start_over() } else { playback.pause() }
  true
}

// Even a hint that costs nothing is saved, since that's how a tab finds that it has missed a move.
// Then no hint is given, and this returns false.
pub fn count_hint(reply: Reply) -> Bool {
  cost = if @last_hint == reply { 0 } else { 1 }
  if not saves.save(SavedGame { ..@saved, hints: @saved.hints + cost }) { return false }
  @last_hint = reply
  line.say(remark.on_hint(reply))
  true
}

// Judges a hard game's deepest open layer, and returns whether it passed. The verdict is only given
// once the dig has been saved, even if it's free, so a tab that has missed a change gets none.
pub fn dig() -> Bool {
  (layer, before) = (@deepest_open, @standing.passed)
  if not saves.save(@saved.after_dig(@game, @last_failed_dig == layer)) { return false }
  if @standing.passed > before { return true }

  @last_failed_dig = layer
  line.say(remark.on_failed_dig(digging.wanting(@game, layer), layer, is_dead_end(@game, layer)))
  false
}

pub fn start_again() {
  if take_step(Position {}) { show_era(:today) }
}
