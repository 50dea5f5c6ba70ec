// The parts of a town's map that are the same in every era, which are worked out just once.
import random
import ../founding/atlas { Atlas }
import ../founding/outline { Point }
import ../founding/plan { Street }
import ../rules/square { Square, map_columns, map_rows, square_count, x_of, y_of }
import ../rules/tile { Tile }
import ./lettering { Shift }
import ./scatter
import ./warp { Spot, Warp }

// `frame` marks the square without striking through a lane's name. `frontages` has the room for
// small things, nearest to a street first, and `clearings` has the same room in no order.
pub data Plot {
  outline: Text,
  frame: Text,
  middle: Spot,
  frontages: List<Spot>,
  clearings: List<Spot>,
}

pub data Road { street: Street, path: Text }

pub data Sheet {
  warp: Warp,
  edge: Text,
  plots: List<Plot>,
  roads: List<Road>,
  boundary: Text,
  pin_shifts: List<Shift>,
}

pub fn middle_of(square: Square) -> Point {
  Point { x: F64(x_of(square)) + 0.5, y: F64(y_of(square)) + 0.5 }
}

pub fn Sheet.new(atlas: Atlas) -> Sheet {
  bent = Warp { phase: F64(atlas.charter.number) }
  (width, height) = (F64(map_columns), F64(map_rows))
  boundary = boundary_route(atlas)
  lines =
    atlas.plan.streets.flat_map(street => bent.trace(street.route, 0.1)) + bent.trace(boundary, 0.1)
  Sheet {
    warp: bent,
    edge: bent.rectangle(Point { x: width / 2.0, y: height / 2.0 }, width, height),
    plots: List.filled_by(square_count, square => survey_plot(bent, square, lines)),
    roads: atlas.plan.streets.map(street => Road { street, path: bent.curve(street.route) }),
    boundary: bent.curve(boundary, stride: 1.0),
    pin_shifts: lettering.pin_shifts(atlas, bent),
  }
}

// The parish boundary follows the lost river off both edges of the map.
fn boundary_route(atlas: Atlas) -> List<Point> {
  course = atlas.plan.outline.river().map(((x, y)) => atlas.plan.outline.middle(x, y))
  [Point { ..course[0], y: 0.0 }] + course + [Point { ..course[course.size - 1], y: F64(map_rows) }]
}

// How close a house or a tree may come to the middle of a street.
const clearance = 18.0

fn survey_plot(bent: Warp, square: Square, lines: [Spot]) -> Plot {
  (x, y) = (x_of(square), y_of(square))
  middle = bent.spot(middle_of(square))
  nearby = lines.filter(spot => spot.distance(middle) < 120.0)
  var rng = random.new(square)
  var room = List<(F64, Spot)>()
  for down in [0.23, 0.5, 0.77] {
    for across in [0.21, 0.5, 0.79] {
      spot = bent.spot(Point {
        x: F64(x) + across + (rng.float() - 0.5) * 0.04,
        y: F64(y) + down + (rng.float() - 0.5) * 0.06,
      })

      gap = nearby.map(line => line.distance(spot)).min() else 120.0
      if gap >= clearance { room.push((gap, spot)) }
    }
  }

  rng.shuffle(edit room)
  Plot {
    outline: bent.rectangle(middle_of(square), 1.0, 1.0),
    frame: bent.rectangle(middle_of(square), 0.86, 0.83),
    middle,
    frontages: room.sorted_by(((gap, _)) => gap).map(((_, spot)) => spot),
    clearings: room.map(((_, spot)) => spot),
  }
}

// Where to draw a tile on this plot, from the back to the front.
pub fn Plot.spots_for(self, tile: Tile) -> List<Spot> {
  count = scatter.how_many(tile) else return [@middle]
  room = if scatter.lines_the_street(tile) { @frontages } else { @clearings }
  room[..min(count, room.size)].sorted_by(spot => spot.y)
}
