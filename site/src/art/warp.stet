// Turns positions on the grid into positions in the picture. The grid is gently bent, a little
// differently for each town, so that it looks surveyed rather than ruled.
import math { pi }
import ../founding/outline { Point }

// A position in the picture, where a square is about 100 units wide.
pub data Spot { x: F64, y: F64 }

pub fn Spot.text(self) -> Text { "{@x.to_fixed(1)} {@y.to_fixed(1)}" }

pub fn Spot.distance(self, other: Spot) -> F64 { (@x - other.x).hypot(@y - other.y) }

fn Spot.halfway(self, other: Spot) -> Spot {
  Spot { x: (@x + other.x) / 2.0, y: (@y + other.y) / 2.0 }
}

pub data Warp { phase: F64 }

pub fn Warp.spot(self, point: Point) -> Spot {
  Point { x, y } = point
  Spot {
    x: x * 100.0 + 6.0 * (y * 1.5 + x * 0.6 + @phase).sin() + 2.5 * (y * 3.1 - x * 1.7).sin(),
    y: y * 100.0 + 6.0 * (x * 1.2 - y * 0.7 + @phase * 2.0).sin() + 2.5 * (x * 2.7 + y * 1.3).sin(),
  }
}

// An SVG transform for writing along the grid at a point.
pub fn Warp.along(self, point: Point) -> Text {
  from = @spot(Point { ..point, x: point.x - 0.3 })
  to = @spot(Point { ..point, x: point.x + 0.3 })
  degrees = (to.y - from.y).atan2(to.x - from.x) * 180.0 / pi
  "translate({@spot(point).text()}) rotate({degrees.to_fixed(1)})"
}

// The spots along a route, no more than `stride` squares apart.
pub fn Warp.trace(self, route: [Point], stride: F64) -> List<Spot> {
  var spots = List<Spot>()
  for at, to in route {
    from = route[max(at - 1, 0)]
    steps = ((to.x - from.x).hypot(to.y - from.y) / stride).ceil().to_int_clamped(1, 1000)
    for step in 1..=steps {
      share = F64(step) / F64(steps)
      spots.push(@spot(Point {
        x: from.x + (to.x - from.x) * share,
        y: from.y + (to.y - from.y) * share,
      }))
    }
  }

  spots
}

// An SVG path that follows a route, and rounds its corners over half of `stride`.
pub fn Warp.curve(self, route: [Point], stride: F64 = 0.3) -> Text {
  spots = @trace(route, stride)
  first = spots.first() else return ""
  var path = "M{first.text()}"
  for at in 1..spots.size - 1 {
    path.add(
      "L{spots[at - 1].halfway(spots[at]).text()}Q{spots[at].text()} {spots[at].halfway(spots[at + 1]).text()}"
    )
  }

  path + "L{spots[spots.size - 1].text()}"
}

// An SVG path round a rectangle of the grid.
pub fn Warp.rectangle(self, middle: Point, width: F64, height: F64) -> Text {
  corners = [(-0.5, -0.5), (0.5, -0.5), (0.5, 0.5), (-0.5, 0.5), (-0.5, -0.5)]
  route = corners.map(((x, y)) => Point { x: middle.x + x * width, y: middle.y + y * height })
  "M{@trace(route, 0.25).map(spot => spot.text()).join("L")}z"
}
