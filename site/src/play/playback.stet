// Plays a finished history forward, one era at a time.
import ../rules/era { Era }
import ./chronicle
import ./session

var is_wanted = false
pub live is_playing = @is_wanted and session.is_complete

// The task starts afresh whenever this changes.
var showings = 0

pub fn start_over() {
  session.turn_to(:beginning)
  @showings += 1
  @is_wanted = true
}

pub fn resume() {
  if session.era == :today { start_over() } else { @is_wanted = true }
}

pub fn pause() { @is_wanted = false }

task play_forward {
  run while @is_playing
  restart on @showings

  while session.era.newer() is some(next) {
    await sleep(reading_time(session.era))
    session.show_era(next)
  }

  @is_wanted = false
}

fn reading_time(era: Era) -> Duration {
  2s + 1.5s * chronicle.entries(session.atlas, session.game.history, era).size
}
