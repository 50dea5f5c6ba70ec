// What the player is holding and looking at.
import ../rules/digging
import ../rules/era { Era }
import ../rules/game { Placement }
import ../rules/square { Square, reference }
import ../rules/tile { Tile }
import ./line
import ./moves
import ./playback
import ./session

var picked: Tile? = none

// A tile leaves the hand when the tray runs out of it.
pub live held: Tile? = if @picked is some(tile) and is_on_offer(tile) { tile } else { none }

fn is_on_offer(tile: Tile) -> Bool {
  not session.is_complete and session.game.left(session.era, tile) > 0
}

pub var selected: Square? = none

task empty_for_a_new_town {
  restart on session.charter

  look_away()
}

pub fn look_away() {
  @picked = none
  @selected = none
}

pub fn pick_up(tile: Tile) {
  @picked = tile
  line.clear()
}

pub fn put_down() {
  @picked = none
  line.clear()
}

pub fn toggle(tile: Tile) {
  if @held == tile { put_down() } else { pick_up(tile) }
}

pub fn go_to(era: Era) {
  @picked = none
  playback.pause()
  session.show_era(era)
}

// Whether Dig down would be judged here. Anywhere else, it only moves to a layer that's open.
pub live is_dig_judged =
  session.is_hard and not session.is_complete and session.era == session.deepest_open

pub fn dig_down() {
  older = session.era.older()
  if @is_dig_judged and not session.dig() { return }
  look_away()
  go_to(older else :beginning)
  if session.is_complete { playback.start_over() }
}

// Turns to the hint's era and square, and picks up its tile, but leaves the move to the player.
pub fn take_hint(number: Int) {
  reply = digging.reply(session.game, number, session.deepest_open)
  if not session.count_hint(reply) { return bring_into_view(none) }
  :step(step) = reply else return bring_into_view(none)
  playback.pause()
  session.turn_to(step.placement().era)
  @selected = step.placement().square
  @picked = if step is :lay(move) { move.tile } else { none }
  bring_into_view(@selected)
}

// The cards can be a long way beneath the line. That goes last, so it wins if both don't fit.
action bring_into_view(named: Square?) {
  restart if running

  await next_draw()
  if named is some(square) { Window.scroll_into_view("square-{reference(square)}") }
  Window.scroll_into_view("line")
}

pub fn can_lay_on(square: Square) -> Bool {
  tile = @held else return false
  session.game.refusal(Placement { era: session.era, square, tile }) is none
}

pub fn can_sweep_over(square: Square) -> Bool {
  tile = @held else return false
  session.game.can_sweep(Placement { era: session.era, square, tile })
}

// Lays the tile that's held, or with an empty hand just looks at the square. Returns whether a tile
// was laid.
pub fn touch(square: Square) -> ignorable Bool {
  @selected = square
  tile = @held else {
    put_down()
    return false
  }

  is_laid = moves.lay(Placement { era: session.era, square, tile })
  @picked = @held
  is_laid
}
