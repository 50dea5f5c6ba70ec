// Finds room for the named lanes. They run between the squares, so each has a square on either
// side.
import random { Rng }
import ../rules/square { map_columns, map_rows }
import ./outline { Outline, Point }

// A lane runs along the top of the square at `x` and `y`. A side street joins it to the High Street
// at `turning`, which is one of its ends. Its cause stood in row `site_y`, above it or below it.
pub data Lane { x: Int, y: Int, turning: Int, site_y: Int }

pub fn Lane.far_end(self) -> Int {
  if @turning == @x { @x + 1 } else { @x }
}

pub fn Lane.leaves_bend(self, outline: Outline) -> Bool {
  outline.bend_x <= @turning <= outline.bend_x + 1
}

pub fn Lane.route(self, outline: Outline) -> List<Point> {
  (turning, y) = (F64(@turning), F64(@y))
  [outline.on_high_street(turning), outline.point(turning, y), outline.point(F64(@far_end()), y)]
}

// Returns as many lanes as there's room for, in a random order.
pub fn scatter(outline: Outline, edit rng: Rng) -> List<Lane> {
  var candidates = every_lane().filter(lane => is_clear(lane, outline))
  rng.shuffle(edit candidates)

  var lanes = List<Lane>()
  for lane in candidates {
    if not lanes.any(other => are_crowded(lane, other)) { lanes.push(lane) }
  }

  lanes
}

fn every_lane() -> List<Lane> {
  var lanes = List<Lane>()
  for y in 1..map_rows {
    for x in 0..map_columns {
      for turning in [x, x + 1] {
        for site_y in [y - 1, y] { lanes.push(Lane { x, y, turning, site_y }) }
      }
    }
  }

  lanes
}

fn is_clear(lane: Lane, outline: Outline) -> Bool {
  is_beside_high_street = lane.y == outline.high_row or lane.y == outline.high_row + 1
  side = if lane.y > outline.high_row { 1 } else { -1 }
  hides_bend = side != outline.bend_side and lane.leaves_bend(outline)

  outline.is_free(lane.x, lane.site_y)
    and 0 < lane.turning < map_columns
    and not is_beside_high_street
    and not hides_bend
    and not cuts_through(lane, outline, outline.river())
    and not cuts_through(lane, outline, outline.wall())
}

// Whether a lane's side street would have to cross a river or a wall.
fn cuts_through(lane: Lane, outline: Outline, course: [(Int, Int)]) -> Bool {
  for y in min(lane.y, outline.high_row)..max(lane.y, outline.high_row) {
    if course.has((lane.turning - 1, y)) and course.has((lane.turning, y)) { return true }
  }

  false
}

// Lanes need room for their names, and their causes can't share a square.
fn are_crowded(a: Lane, b: Lane) -> Bool {
  (a.y == b.y and (a.x - b.x).abs() <= 1) or (a.x == b.x and a.site_y == b.site_y)
}
