// Dragging. A tile is carried from the tray to a square, and a river or a wall is swept along its
// course.
import ../rules/square { Square }
import ../rules/tile { Tile }
import ./hand

pub type Drag = carry(Tile) | sweep(from: Square)

pub var under_way: Drag? = none

pub fn begin_in_tray(tile: Tile) { @under_way = :carry(tile) }

pub fn begin_on(square: Square) {
  @under_way = if hand.held is some(:river | :wall) { :sweep(square) } else { none }
}

pub fn reach(square: Square) {
  match @under_way else return {
    :carry(tile) => hand.pick_up(tile)
    :sweep(from) => for swept in [from, square] {
      // The rest of the sweep was aimed at a town that has since changed.
      if hand.can_sweep_over(swept) and hand.touch(swept) == :changed_elsewhere { return end() }
    }
  }
}

pub fn drop_on(square: Square) {
  if @under_way is some(:carry(_)) { hand.touch(square) }
}

pub fn end() { @under_way = none }
