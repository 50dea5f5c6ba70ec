// The moves that change a game's tiles, and Undo and Redo.
import extra/undo
import ../rules/answers
import ../rules/digging { Passed }
import ../rules/era { Era }
import ../rules/game { Game, Placement, placements }
import ../rules/square { Square }
import ../rules/tile { Tile }
import ./line
import ./playback
import ./remark { Remark }
import ./saves
import ./session
import ./shelf { SavedGame }

// What Undo brings back. The counts are left out, so that it can't lower them.
data Position { moves: List<Placement> = [], passed: Passed = 0 }

live position = Position { moves: session.saved.moves, passed: session.standing.passed }

// The steps only change once a save has been accepted.
var steps = undo.History<Position>.new()
pub live can_undo = @steps.can_undo()
pub live can_redo = @steps.can_redo()

// The moves that this tab last saved, which are where its steps lead back from.
var own_moves = List<Placement>()

task forget_steps_for_a_new_town {
  restart on session.charter

  @steps.clear()
}

task forget_steps_after_another_tabs_move {
  restart on session.saved.moves

  if session.saved.moves != @own_moves { @steps.clear() }
}

pub type Outcome = made | against_the_rules | changed_elsewhere

pub fn lay(move: Placement) -> Outcome {
  before = session.game
  var after = copy before
  after.lay(move) catch refusal {
    line.say(remark.on_refusal(before, move, refusal))
    return :against_the_rules
  }

  change_layer(move.era, after, remark.on_laying(session.atlas, before, after, move))
}

// The tile that the player could lift from a square. A finished history is left as it is.
pub fn liftable(square: Square) -> Tile? {
  if session.is_complete { none } else { session.game.history[square].laid(session.era) }
}

pub fn lift(square: Square) {
  (before, era) = (session.game, session.era)
  tile = liftable(square) else return
  var after = copy before
  after.lift(era, square) catch _ { return }
  change_layer(era, after, remark.on_lifting(before, after, Placement { era, square, tile }))
}

// Ends a lay or a lift, which has changed a tile in `era` to make the game `after`.
fn change_layer(era: Era, after: Game, said: Remark) -> ignorable Outcome {
  (earlier, had) = (@position, session.standing.answered())
  next = Position {
    moves: placements(after.history),
    passed: digging.after_change(earlier.passed, era),
  }

  if not save_position(next) { return :changed_elsewhere }
  @steps.record(earlier)
  tell_of_move(said, had)
  :made
}

pub fn start_again() {
  earlier = @position
  if not save_position(Position {}) { return }
  @steps.record(earlier)
  session.show_era(:today)
}

pub fn undo_move() {
  var next = copy @position, stepped = copy @steps
  if stepped.undo(edit next) and return_to(next) { @steps = stepped }
}

pub fn redo_move() {
  var next = copy @position, stepped = copy @steps
  if stepped.redo(edit next) and return_to(next) { @steps = stepped }
}

// Shows the newest era that differs, so that nothing is undone out of sight.
fn return_to(next: Position) -> Bool {
  (laid, had) = (session.saved.moves, session.standing.answered())
  changed =
    next.moves.filter(move => not laid.has(move)) + laid.filter(move => not next.moves.has(move))
  session.turn_to(changed.min_by(move => move.era.depth())?.era else session.era)
  if not save_position(next) { return false }
  tell_of_move(none, had)
  true
}

// Every move is made by saving it, since the game on show is replayed from its save.
fn save_position(next: Position) -> Bool {
  changed = SavedGame { ..session.saved, moves: next.moves, passed: next.passed }
  if not saves.save(changed) { return false }
  @own_moves = next.moves
  if session.is_complete { playback.start_over() } else { playback.pause() }
  true
}

// `had` is the answers that the player had just before the move.
fn tell_of_move(said: Remark?, had: [Bool]) {
  line.say(remark.with_losses(said, answers.lost(had, session.standing.answered())))
}
