// Asking for a hint: counting it, telling it, and pointing at what it names.
import ../rules/digging { Reply }
import ../rules/square { Square, reference }
import ./hand
import ./line
import ./playback
import ./remark
import ./saves
import ./session
import ./shelf { SavedGame }

// This can be repeated at no cost.
var last_hint: Reply? = none

task forget_the_last_hint {
  restart on session.charter, session.game.history

  @last_hint = none
}

// Turns to the hint's era and square, and picks up its tile, but leaves the move to the player.
pub fn ask(number: Int) {
  reply = digging.reply(session.game, number, session.deepest_open)
  if not count(reply) { return bring_into_view(none) }
  line.say(remark.on_hint(reply))
  :step(step) = reply else return bring_into_view(none)
  playback.pause()
  session.turn_to(step.placement().era)
  hand.point_at(step.placement().square, if step is :lay(move) { move.tile } else { none })
  bring_into_view(step.placement().square)
}

// Even a hint that costs nothing is saved, since that's how a tab finds that it has missed a move.
// Then this returns false, and no hint is given.
fn count(reply: Reply) -> Bool {
  hints = session.saved.hints + if @last_hint == reply { 0 } else { 1 }
  if not saves.save(SavedGame { ..session.saved, hints }) { return false }
  @last_hint = reply
  true
}

// The cards can be a long way beneath the line. That goes last, so it wins if both don't fit.
action bring_into_view(named: Square?) {
  restart if running

  await next_draw()
  if named is some(square) { Window.scroll_into_view("square-{reference(square)}") }
  Window.scroll_into_view("line")
}
