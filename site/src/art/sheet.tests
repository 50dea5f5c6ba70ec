// The proofs take each oddity's place as given. These tests work it out again from what the map
// shows today, as a player would, and never ask the outline that the plan was made from.
import ../founding/atlas { Charter, found }
import ../founding/story
import ../rules/square { square_at }

const every_square = List.filled_by(square_count, square => Square(square))

fn square_under(point: Point) -> Square? {
  square_at(try point.x.floor().to_int(), try point.y.floor().to_int())
}

fn gap(a: Point, b: Point) -> F64 { (a.x - b.x).hypot(a.y - b.y) }

// Points along a route, about a fiftieth of a square apart.
fn walk(route: [Point]) -> List<Point> {
  var points: List<Point> = [route[0]]
  for at in 1..route.size {
    (from, to) = (route[at - 1], route[at])
    steps = (gap(from, to) * 50.0).to_int_clamped(1, 1000)
    for step in 1..=steps {
      share = F64(step) / F64(steps)
      points.push(Point {
        x: from.x + (to.x - from.x) * share,
        y: from.y + (to.y - from.y) * share,
      })
    }
  }

  points
}

fn squares_along(route: [Point]) -> List<Square> {
  var squares = List<Square>()
  for square in walk(route).filter_map(square_under) {
    if not squares.has(square) { squares.push(square) }
  }

  squares
}

fn crossings(a: [Point], b: [Point]) -> List<Square> {
  others = squares_along(b)
  squares_along(a).filter(square => others.has(square))
}

fn passes(route: [Point], point: Point) -> Bool { walk(route).any(step => gap(step, point) < 0.02) }

fn only_street(atlas: Atlas, is_wanted: fn(Street) -> Bool) -> List<Point> {
  [street] = atlas.plan.streets.filter(street => street.is_open_in(:today) and is_wanted(street))
    else panic("there isn't just one such street")
  street.route
}

fn label_of(atlas: Atlas, name: Str) -> Point {
  atlas.plan.sites.first_where(site => site.story.name == name)?.label
    else panic("the name isn't on the map")
}

// The street that has this name written on it.
fn street_named(atlas: Atlas, name: Str) -> List<Point> {
  only_street(atlas, street => passes(street.route, label_of(atlas, name)))
}

fn place_on_the_map(atlas: Atlas, told: story.Story) -> List<Square> {
  high_street = only_street(atlas, street => street.is_main)
  match told.mark {
    // The High Street would have gone straight on through what it curves around.
    :bend => {
      straight = high_street[0].y
      apex = high_street.max_by(point => (point.y - straight).abs()) else return []
      [Point { ..apex, y: straight }].filter_map(square_under)
    }
    :boundary => squares_along(boundary_route(atlas))
    :ferry_lane => [street_named(atlas, told.name).reversed()[0]].filter_map(square_under)
    :rampart => {
      route = street_named(atlas, told.name)
      squares_along(route).filter(square => not crossings(route, high_street).has(square))
    }
    :gateway => crossings(street_named(atlas, told.name), street_named(atlas, "The Ramparts"))
    :town_name if atlas.name.ends_with("ford") => crossings(high_street, boundary_route(atlas))
    :town_name => every_square.filter(square => atlas.town.today(square) == :church)
    // A lane has a square on either side of its name.
    :lane => {
      label = label_of(atlas, told.name)
      sides = [Point { ..label, y: label.y - 0.1 }, Point { ..label, y: label.y + 0.1 }]
      sides.filter_map(square_under)
    }
    :ring => squares_along(
      only_street(atlas, street => gap(street.route[0], street.route.reversed()[0]) < 0.01)
    )
  }
}

// How far a point is from the nearest of some squares, which is 0 inside one.
fn distance(point: Point, squares: [Square]) -> F64 {
  squares
      .map(square => {
        middle = middle_of(square)
        max((point.x - middle.x).abs() - 0.5, 0.0).hypot(max((point.y - middle.y).abs() - 0.5, 0.0))
      })
      .min()
    else panic("the place is empty")
}

fn expect_true_to_the_map(atlas: Atlas) {
  for at, site in atlas.plan.sites {
    place = atlas.town.oddities[at].place
    expect (site.story.cause, place) == (site.story.cause, place_on_the_map(atlas, site.story))

    // Ferry Lane's pin is at the top of the lane, and every other is at its place.
    if site.story.mark == :ferry_lane {
      expect passes(street_named(atlas, "Ferry Lane"), site.pin)
      expect squares_along(boundary_route(atlas)).has(place[0])
    } else {
      expect distance(site.pin, place) < 0.15
    }

    match site.story.mark {
      :bend => expect atlas.town.today(place[0]) == :paving and site.label is none
      :boundary => expect site.label is none
      :town_name => expect atlas.name.ends_with(site.story.name) and site.label is none
      else => {
        expect not street_named(atlas, site.story.name).is_empty()
        expect distance(label_of(atlas, site.story.name), place) < 0.51
      }
    }
  }
}

test "each oddity's place is where the map shows it" (charter: Charter) {
  expect_true_to_the_map(found(charter))
}

test "that holds for every story, and for every kind of oddity when the map is mirrored" {
  var causes = Set<Tile>(), marks = Set<(story.Mark, Bool)>()
  for number in 1..=40 {
    atlas = found(Charter { scale: :city, number })
    expect_true_to_the_map(atlas)
    for site in atlas.plan.sites {
      causes.add(site.story.cause)
      marks.add((site.story.mark, atlas.plan.outline.is_mirrored))
    }
  }

  expect causes.size == story.all_stories.size and marks.size == 2 * story.Mark.all.size
}
