// Dragging with a mouse or a pen. A finger is left free to scroll, and lays tiles by tapping.
import ../rules/square { Square }
import ../rules/tile { Tile }
import ./hand

// A tile is carried from the tray to a square, and a river or a wall is swept along its course.
type Drag = carry(Tile) | sweep(from: Square)

var drag: Drag? = none

// The browser takes a sweep that ends where it began for a click, which comes after the drag's end.
var false_click: Square? = none

var last_clicked: Square? = none

fn is_main_button(event: PointerEvent) -> Bool { event.button == 0 and not event.touch }

pub fn press_tile(event: PointerEvent, tile: Tile) {
  @drag = if is_main_button(event) { :carry(tile) } else { none }
}

pub fn press_square(event: PointerEvent, square: Square) {
  @false_click = none
  @drag = if is_main_button(event) and hand.held is some(:river | :wall) {
    :sweep(square)
  } else {
    none
  }
}

pub fn enter_square(event: PointerEvent, square: Square) {
  // The page never hears of a button that's let go outside the window.
  if event.pressure == 0.0 { end() }

  match @drag else return {
    :carry(tile) => hand.pick_up(tile)
    :sweep(from) => {
      @false_click = from
      for swept in [from, square] {
        // The rest of the sweep was aimed at a town that has since changed.
        if hand.can_sweep_over(swept) and not hand.touch(swept) { return end() }
      }
    }
  }
}

pub fn release_on(square: Square) {
  if @false_click != square { @false_click = none }
  if @drag is some(:carry(_)) { hand.touch(square) }
}

pub fn click_square(event: PointerEvent, square: Square) {
  // A phone may count quick taps on neighboring squares as a double tap too.
  is_second_half = event.click_count > 1 and @last_clicked == square
  @last_clicked = square
  if @false_click.take() != square and not is_second_half { hand.touch(square) }
}

pub fn end() { @drag = none }
