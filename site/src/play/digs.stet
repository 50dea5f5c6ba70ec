// What Dig down does. In a hard game's deepest open layer it's judged, and anywhere else it only
// moves to a layer that's open.
import ../rules/dead_end { is_dead_end }
import ../rules/digging
import ../rules/era { Era }
import ./hand
import ./line
import ./playback
import ./remark
import ./saves
import ./session

pub live is_judged =
  session.is_hard and not session.is_complete and session.era == session.deepest_open

// This can be repeated at no cost.
var last_failed: Era? = none

task forget_the_last_failure {
  restart on session.charter, session.game.history

  @last_failed = none
}

pub fn dig_down() {
  older = session.era.older()
  if @is_judged and not judge(session.era) { return }
  hand.look_away()
  hand.go_to(older else :beginning)
  if session.is_complete { playback.start_over() }
}

// Returns whether the layer passed. The verdict is only given once the dig has been saved, even if
// it's free, so a tab that has missed a change gets none.
fn judge(layer: Era) -> Bool {
  before = session.standing.passed
  if not saves.save(session.saved.after_dig(session.game, @last_failed == layer)) { return false }
  if session.standing.passed > before { return true }

  @last_failed = layer
  wanting = digging.wanting(session.game, layer)
  line.say(remark.on_failed_dig(wanting, layer, is_dead_end(session.game, layer)))
  false
}
