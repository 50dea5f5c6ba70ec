// The simple shapes that the tiles are drawn with. A square is 100 units wide, with its origin in
// the middle. For anything that stands on the ground, `x` is its middle and `y` is its foot.

// Each paint is a class in art.css.
pub type Paint =
  | plaster
  | stone
  | brick
  | clay
  | slate
  | thatch
  | oak
  | leaf
  | pine
  | turf
  | gorse
  | water
  | sand
  | tarmac
  | glass
  | red
  | blue
  | ink
  | line
  | faint
  | chalk
  | ripple

pub data Shape { paint: Paint, path: Text }

pub type Drawing = List<Shape>

pub fn path(paint: Paint, path: Str) -> Drawing { [Shape { paint, path }] }

pub fn block(paint: Paint, x: Int, y: Int, width: Int, height: Int) -> Drawing {
  path(paint, "M{x - width / 2} {y}v{-height}h{width}v{height}z")
}

pub fn gable(paint: Paint, x: Int, y: Int, width: Int, height: Int) -> Drawing {
  path(paint, "M{x - width / 2} {y}L{x} {y - height}L{x + width / 2} {y}z")
}

pub fn hipped(paint: Paint, x: Int, y: Int, width: Int, height: Int) -> Drawing {
  slope = height / 2
  path(paint, "M{x - width / 2} {y}l{slope} {-height}h{width - 2 * slope}l{slope} {height}z")
}

pub fn dome(paint: Paint, x: Int, y: Int, width: Int, height: Int) -> Drawing {
  path(paint, "M{x - width / 2} {y}a{width / 2} {height} 0 0 1 {width} 0z")
}

pub fn arch(paint: Paint, x: Int, y: Int, width: Int, height: Int) -> Drawing {
  radius = width / 2
  path(paint, "M{x - radius} {y}v{radius - height}a{radius} {radius} 0 0 1 {width} 0V{y}z")
}

// An oval's `y` is its middle.
pub fn oval(paint: Paint, x: Int, y: Int, across: Int, down: Int) -> Drawing {
  half = "a{across} {down} 0 1 0"
  path(paint, "M{x - across} {y}{half} {2 * across} 0{half} {-2 * across} 0z")
}

pub fn windows(x: Int, y: Int, count: Size, gap: Int) -> Drawing {
  first = x - (count - 1) * gap / 2
  path(:ink, List.filled_by(count, at => "M{first + at * gap - 1} {y}v-3h2v3z").join(""))
}

// A block with a hipped roof.
pub fn hall(walls: Paint, roof: Paint, x: Int, y: Int, width: Int, height: Int) -> Drawing {
  block(walls, x, y, width, height) + hipped(roof, x, y - height, width + 4, min(width / 3 + 2, 12))
}

// A tower with battlements, each of which is four units wide.
pub fn tower(x: Int, y: Int, merlons: Size, height: Int) -> Drawing {
  width = merlons * 8 - 4
  path(
    :stone,
    "M{x - width / 2} {y}v{-height}{"h4v4h4v-4".repeat(max(merlons - 1, 0))}h4v{height}z",
  )
}

pub fn tree(paint: Paint, x: Int, y: Int, radius: Int) -> Drawing {
  path(:line, "M{x} {y}v-6") + oval(paint, x, y - 4 - radius, radius, radius)
}

pub fn cross(x: Int, y: Int) -> Drawing { path(:line, "M{x} {y}v-9m-3 3h6") }

pub fn flag(x: Int, y: Int) -> Drawing {
  path(:line, "M{x} {y}v-12") + path(:red, "M{x} {y - 12}l10 3l-10 3z")
}
