// Plays a finished history forward, one era at a time.
import ./chronicle
import ./hand
import ./session

var is_wanted = false
pub live is_playing = @is_wanted and session.is_complete

// What the chronicle says of the era that's showing.
pub live news = if session.is_complete {
  chronicle.entries(session.atlas, session.game.history, session.era)
} else {
  []
}

// The task starts afresh whenever this changes.
var showings = 0

pub fn start_over() {
  hand.look_away()
  session.turn_to(:beginning)
  @showings += 1
  @is_wanted = true
}

pub fn resume() {
  if session.era == :today { return start_over() }
  hand.look_away()
  @is_wanted = true
}

pub fn pause() { @is_wanted = false }

task play_forward {
  run while @is_playing
  restart on @showings

  while session.era.newer() is some(next) {
    // Each era stays for long enough to read.
    await sleep(2s + 1.5s * @news.size)
    session.show_era(next)
  }

  @is_wanted = false
}
