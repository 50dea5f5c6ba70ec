// The squares of the map, which are numbered row by row from the top left.
pub const map_columns = 8
pub const map_rows = 6
pub const square_count = map_columns * map_rows

pub type Square = Int where 0 <= it < square_count

pub fn square_at(x: Int, y: Int) -> Square? {
  if 0 <= x < map_columns and 0 <= y < map_rows { y * map_columns + x } else { none }
}

pub fn x_of(square: Square) -> Int { square % map_columns }

pub fn y_of(square: Square) -> Int { square / map_columns }

// The square that's `dx` across and `dy` down from this one, if that's on the map.
pub fn neighbor(square: Square, dx: Int, dy: Int) -> Square? {
  square_at(x_of(square) + dx, y_of(square) + dy)
}

pub const column_letters: List<Text> = ["A", "B", "C", "D", "E", "F", "G", "H"]

// A grid reference, from A1 to H6.
pub fn reference(square: Square) -> Text { "{column_letters[x_of(square)]}{y_of(square) + 1}" }

expect reference(0) == "A1" and reference(10) == "C2" and reference(47) == "H6"
expect neighbor(9, 1, 1) == 18
expect neighbor(7, 1, 0) is none and neighbor(3, 0, -1) is none
