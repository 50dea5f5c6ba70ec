// The bones of a town: where its High Street, its river and its wall run.
//
// Every town is worked out with its river on the left, and half of them are then mirrored.
import math { pi }
import random { Rng }
import ../rules/square { Square, map_columns, map_rows, square_at }

// A position on the map, measured in squares from its top left corner.
pub data Point { x: F64, y: F64 }

// How far the High Street swerves, in squares.
const bend_height = 0.6

pub data Outline {
  is_mirrored: Bool,
  has_wall: Bool,
  high_row: Int,
  bend_x: Int,
  // This is -1 if the High Street swerves up the map, and 1 if it swerves down.
  bend_side: Int,
  // The river's column above the High Street, where that crosses it, and below it.
  reaches: [Int; 3],
}

pub const wall_x = 6

pub fn Outline.new(edit rng: Rng, has_wall: Bool) -> Outline {
  reaches = rng.choice([[1, 2, 1], [2, 1, 2], [1, 1, 2], [1, 2, 2], [2, 1, 1], [2, 2, 1]])
    else panic("there are courses to choose from")
  var outline = Outline {
    is_mirrored: rng.chance(0.5),
    has_wall,
    high_row: rng.between(2, 3),
    bend_x: rng.between(4, 5),
    bend_side: if rng.chance(0.5) { -1 } else { 1 },
    reaches,
  }

  // Ferry Lane has to leave the High Street before the bend begins.
  outline.bend_x = max(outline.bend_x, outline.ferry_turning() + 1)
  outline
}

pub fn Outline.square(self, x: Int, y: Int) -> Square {
  square_at(if @is_mirrored { map_columns - 1 - x } else { x }, y) else panic("off the map")
}

pub fn Outline.point(self, x: F64, y: F64) -> Point {
  Point { x: if @is_mirrored { F64(map_columns) - x } else { x }, y }
}

pub fn Outline.middle(self, x: Int, y: Int) -> Point { @point(F64(x) + 0.5, F64(y) + 0.5) }

// The point of the High Street that's `x` squares along it.
pub fn Outline.on_high_street(self, x: F64) -> Point {
  from_bend = (x - (F64(@bend_x) + 0.5)).clamp(-1.0, 1.0)
  swerve = ((1.0 + (from_bend * pi).cos()) / 2.0).pow(0.62)
  @point(x, F64(@high_row) + 0.5 + F64(@bend_side) * bend_height * swerve)
}

// The river's squares, from the top of the map to the bottom.
pub fn Outline.river(self) -> List<(Int, Int)> {
  var course = List<(Int, Int)>()
  var x = @reaches[0]
  for y in 0..map_rows {
    course.push((x, y))
    next_x = if y == @high_row - 1 {
      @reaches[1]
    } else if y == @high_row + 1 {
      @reaches[2]
    } else {
      x
    }

    if next_x != x { course.push((next_x, y)) }
    x = next_x
  }

  course
}

pub fn Outline.ford(self) -> (Int, Int) { (@reaches[1], @high_row) }

// The ferry is two rows from the High Street, on the side that has more room.
pub fn Outline.ferry(self) -> (Int, Int) {
  if @high_row == 2 { (@reaches[2], 4) } else { (@reaches[0], 1) }
}

// How far along the High Street it is to the turning for Ferry Lane.
pub fn Outline.ferry_turning(self) -> Int { @ferry().0 + 2 }

// The wall's squares from one end to the other, with the gate in the middle.
pub fn Outline.wall(self) -> List<(Int, Int)> {
  if not @has_wall { return [] }

  (top, bottom) = (@high_row - 2, @high_row + 2)
  var course: List<(Int, Int)> = [(wall_x - 1, top)]
  for y in top..=bottom { course.push((wall_x, y)) }
  course.push((wall_x - 1, bottom))
  course
}

pub fn Outline.gate(self) -> (Int, Int) { (wall_x, @high_row) }

// The church looks across the bend, from the side that the High Street swerves away from.
pub fn Outline.church(self) -> (Int, Int) { (@bend_x, @high_row - @bend_side) }

// Whether a street runs through a square, which leaves no room there for a large building.
pub fn Outline.has_street(self, x: Int, y: Int) -> Bool {
  (ferry_x, ferry_y) = @ferry()
  y == @high_row or (x, y) == (@bend_x, @high_row + @bend_side) or (x, y) == (ferry_x + 1, ferry_y)
}

pub fn Outline.is_free(self, x: Int, y: Int) -> Bool {
  is_taken = @river().has((x, y)) or @wall().has((x, y)) or @church() == (x, y)
  not is_taken and not @has_street(x, y)
}
