// Turns the pointer and the keys into acts, on the map, in the tray and on Dig down.
//
// A gesture acts once, however many events the browser makes of it. So this drops the repeats of a
// held key, the second half of a double click, and the click that ends a sweep.
import ../rules/square { Square }
import ../rules/tile { Tile }
import ./digs
import ./drag
import ./hand
import ./moves

pub type KeyAct = touch | lift

pub fn press_key(event: KeyEvent, act: KeyAct, square: Square) {
  if event.repeat { return }
  match act {
    :touch => hand.touch(square)
    :lift => moves.lift(square)
  }
}

fn is_second_half(click: PointerEvent) -> Bool { click.click_count > 1 }

// The second half would land in the layer that the first has opened, and be counted against that.
pub fn click_dig(event: PointerEvent) {
  if not (digs.is_judged and is_second_half(event)) { digs.dig_down() }
}

// A phone may count quick taps on neighboring squares as a double tap, so the square is compared.
var last_clicked: Square? = none

// The browser takes a sweep that's let go where it began for a click there. That comes after the
// drag has ended, so the square is remembered until then.
var swept_from: Square? = none

pub fn click_square(event: PointerEvent, square: Square) {
  ends_a_sweep = @swept_from.take() == square
  repeats_a_click = is_second_half(event) and @last_clicked == square
  @last_clicked = square
  if not ends_a_sweep and not repeats_a_click { hand.touch(square) }
}

// Only a mouse or a pen drags. A finger is left free to scroll, and lays tiles by tapping.
fn can_drag(event: PointerEvent) -> Bool { event.button == 0 and not event.touch }

pub fn press_tile(event: PointerEvent, tile: Tile) {
  if can_drag(event) { drag.begin_in_tray(tile) } else { drag.end() }
}

pub fn press_square(event: PointerEvent, square: Square) {
  @swept_from = none
  if can_drag(event) { drag.begin_on(square) } else { drag.end() }
}

pub fn enter_square(event: PointerEvent, square: Square) {
  // The page never hears of a button that's let go outside the window.
  if event.pressure == 0.0 { return drag.end() }
  if drag.under_way is some(:sweep(from)) { @swept_from = from }
  drag.reach(square)
}

pub fn release_on(square: Square) {
  if @swept_from != square { @swept_from = none }
  drag.drop_on(square)
}
