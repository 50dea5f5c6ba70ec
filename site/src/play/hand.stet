// What the player is holding and looking at.
import ../rules/era { Era }
import ../rules/game { Placement }
import ../rules/square { Square }
import ../rules/tile { Tile }
import ./line
import ./moves
import ./playback
import ./session

var picked: Tile? = none

// A tile leaves the hand when the tray runs out of it.
pub live held: Tile? = if @picked is some(tile) and is_on_offer(tile) { tile } else { none }

fn is_on_offer(tile: Tile) -> Bool {
  not session.is_complete and session.game.left(session.era, tile) > 0
}

pub var selected: Square? = none

task empty_for_a_new_town {
  restart on session.charter

  look_away()
}

pub fn look_away() {
  @picked = none
  @selected = none
}

pub fn pick_up(tile: Tile) {
  @picked = tile
  line.clear()
}

pub fn put_down() {
  @picked = none
  line.clear()
}

pub fn toggle(tile: Tile) {
  if @held == tile { put_down() } else { pick_up(tile) }
}

// Unlike the player's own choice of a tile or a square, this leaves the line as it is.
pub fn point_at(square: Square, tile: Tile?) {
  @selected = square
  @picked = tile
}

pub fn go_to(era: Era) {
  @picked = none
  playback.pause()
  session.show_era(era)
}

pub fn can_lay_on(square: Square) -> Bool {
  tile = @held else return false
  session.game.refusal(Placement { era: session.era, square, tile }) is none
}

pub fn can_sweep_over(square: Square) -> Bool {
  tile = @held else return false
  session.game.can_sweep(Placement { era: session.era, square, tile })
}

// Lays the tile that's held, or with an empty hand just looks at the square. Then there's no move,
// and so no outcome.
pub fn touch(square: Square) -> ignorable moves.Outcome? {
  @selected = square
  tile = @held else {
    put_down()
    return none
  }

  outcome = moves.lay(Placement { era: session.era, square, tile })
  @picked = @held
  outcome
}
