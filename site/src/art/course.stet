// Rivers and walls, which are drawn to join up with their neighbors.
import ../founding/outline { Point }
import ../rules/square { Square, map_rows, neighbor, square_count, y_of }
import ../rules/tile { Tile }
import ./sheet { middle_of }
import ./tile_art { is_masonry, is_water }
import ./warp { Warp }

const directions = [(0, -1), (-1, 0), (1, 0), (0, 1)]

pub fn river_path(bent: Warp, layer: [Tile]) -> Text {
  var path = ""
  for square in 0..square_count {
    if not is_water(layer[square]) { continue }
    var exits = directions.filter(
      ((dx, dy)) => neighbor(square, dx, dy) is some(next) and is_water(layer[next])
    )

    // A river that ends at the top or the bottom of the map flows on beyond it.
    if exits.size < 2 and y_of(square) == 0 { exits.push((0, -1)) }
    if exits.size < 2 and y_of(square) == map_rows - 1 { exits.push((0, 1)) }
    path.add(
      if exits is [from, to] {
        meander(bent, square, from, to)
      } else {
        spokes(bent, square, exits)
      }
    )
  }

  path
}

pub fn wall_path(bent: Warp, layer: [Tile]) -> Text {
  var path = ""
  for square in 0..square_count {
    if not is_masonry(layer[square]) { continue }
    exits = directions.filter(
      ((dx, dy)) => neighbor(square, dx, dy) is some(next) and is_masonry(layer[next])
    )
    path.add(spokes(bent, square, exits))
  }

  path
}

// The middle of one of a square's sides, or of the square itself for (0, 0).
fn side(bent: Warp, square: Square, direction: (Int, Int)) -> Text {
  middle = middle_of(square)
  bent.spot(Point { x: middle.x + F64(direction.0) / 2.0, y: middle.y + F64(direction.1) / 2.0 })
    .text()
}

fn meander(bent: Warp, square: Square, from: (Int, Int), to: (Int, Int)) -> Text {
  "M{side(bent, square, from)}Q{side(bent, square, (0, 0))} {side(bent, square, to)}"
}

// A square with no exits still gets a dot.
fn spokes(bent: Warp, square: Square, exits: [(Int, Int)]) -> Text {
  middle = side(bent, square, (0, 0))
  "M{middle}h0" + exits.map(exit => "M{middle}L{side(bent, square, exit)}").join("")
}
