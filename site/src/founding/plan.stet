// A town's streets, and the site of each of its stories.
import math { tau }
import random { Rng }
import ../rules/era { Era }
import ../rules/oddity { Oddity }
import ../rules/square { Square, map_columns }
import ./lane { Lane }
import ./outline { Outline, Point, wall_x }
import ./story { Story }

// Streets aren't tiles. They're the evidence, which outlasts the things that shaped it.
pub data Street { route: List<Point>, first: Era, last: Era = :today, is_main: Bool = false }

pub fn Street.is_open_in(self, era: Era) -> Bool { @last.depth() <= era.depth() <= @first.depth() }

// The story's cause really stood on `squares`, and the player may put it anywhere in `place`. Its
// number is pinned to the map at `pin`, and its name is written at `label`.
pub data Site {
  story: Story,
  squares: List<Square>,
  place: List<Square>,
  pin: Point,
  label: Point? = none,
}

pub fn Site.oddity(self) -> Oddity {
  // A card shows the site's place and its story's date, and these are what's judged.
  claim result.cause == @story.cause and result.era == @story.era() and result.place == @place

  Oddity { cause: @story.cause, era: @story.era(), place: @place }
}

pub data Plan { outline: Outline, streets: List<Street> = [], sites: List<Site> = [] }

// Returns none if there isn't room for all the stories.
pub fn Plan.for_stories(stories: [Story], edit rng: Rng) -> Plan? {
  bend = try stories.first_where(story => story.mark == :bend)
  outline = Outline(edit rng, stories.any(story => story.mark == :rampart))
  var plan = Plan { outline }
  var lanes = lane.scatter(outline, edit rng).reversed()
  for story in stories {
    match story.mark {
      :bend => plan.add_high_street(story)
      :boundary => plan.add_boundary(story)
      :ferry_lane => plan.add_ferry_lane(story)
      :rampart => plan.add_rampart(story)
      :gateway => plan.add_gateway(story)
      :town_name => plan.add_namesake(story)
      :lane | :ring => plan.add_lane(story, try lanes.pop(), bend.era())
    }
  }

  // The room that's left gets nameless streets, as the modern town spreads.
  for spare in lanes {
    plan.streets.push(Street {
      route: spare.route(outline),
      first: if rng.chance(0.5) { :victorian } else { :today },
    })
  }

  plan
}

// The High Street ran straight until its cause got in the way.
fn Plan.add_high_street(edit self, story: Story) {
  curved = List.filled_by(map_columns * 8 + 1, step => @outline.on_high_street(F64(step) / 8.0))
  @streets.push(Street { route: curved, first: story.era(), is_main: true })
  if story.era().older() is some(last) {
    y = F64(@outline.high_row) + 0.5
    route: List<Point> = [@outline.point(0.0, y), @outline.point(F64(map_columns), y)]
    @streets.push(Street { route, first: :roman, last, is_main: true })
  }

  place: List<Square> = [@outline.square(@outline.bend_x, @outline.high_row)]
  pin = @outline.on_high_street(F64(@outline.bend_x) + 0.5)
  @sites.push(Site { story, squares: place, place, pin })
}

fn Plan.add_boundary(edit self, story: Story) {
  place = @squares_of(@outline.river())
  pin = @outline.middle(@outline.reaches[0], 0)
  @sites.push(Site { story, squares: place, place, pin: Point { ..pin, y: 0.1 } })
}

fn Plan.add_ferry_lane(edit self, story: Story) {
  (x, y) = @outline.ferry()
  (turning, lane_y) = (F64(@outline.ferry_turning()), F64(y) + 0.5)
  corner = @outline.point(turning, lane_y)
  landing = @outline.point(F64(x) + 0.8, lane_y)
  @streets.push(Street {
    route: [@outline.on_high_street(turning), corner, landing],
    first: story.era(),
  })

  place: List<Square> = [@outline.square(x, y)]
  label = @outline.point(turning - 0.6, lane_y)
  @sites.push(Site { story, squares: place, place, pin: corner, label })
}

// A street was laid along the line of the wall once that had gone.
fn Plan.add_rampart(edit self, story: Story) {
  course = @outline.wall()
  route = course.map(((x, y)) => @outline.middle(x, y))
  @streets.push(Street { route, first: :stuart })

  place = @squares_of(course.filter(at => at != @outline.gate()))
  label = @outline.point(F64(wall_x) + 0.05, route[0].y)
  @sites.push(Site { story, squares: place, place, pin: route[route.size - 1], label })
}

fn Plan.add_gateway(edit self, story: Story) {
  place = @squares_of([@outline.gate()])
  pin = @outline.on_high_street(F64(wall_x) + 0.95)
  label = @outline.on_high_street(F64(wall_x) + 1.5)
  @sites.push(Site { story, squares: place, place, pin, label })
}

// A town is named for its ford, or for what stood where its church does now.
fn Plan.add_namesake(edit self, story: Story) {
  (x, y) = if story.cause == :ford { @outline.ford() } else { @outline.church() }
  place: List<Square> = [@outline.square(x, y)]
  pin = @outline.point(F64(x) + 0.86, F64(y) + 0.84)
  @sites.push(Site { story, squares: place, place, pin })
}

fn Plan.add_lane(edit self, story: Story, lane: Lane, bend_era: Era) {
  // No lane is older than the Saxons, or than the bend if it leaves from that.
  oldest = if lane.leaves_bend(@outline) { bend_era } else { Era.saxon }
  first = if story.era().is_older_than(oldest) { oldest } else { story.era() }
  @streets.push(Street { route: lane.route(@outline), first })

  squares: List<Square> = [@outline.square(lane.x, lane.site_y)]
  var place = @squares_of([(lane.x, lane.y - 1), (lane.x, lane.y)])
  if story.mark == :ring {
    @streets.push(Street { route: circle(@outline.middle(lane.x, lane.site_y)), first: :stuart })
    place = squares
  }

  (x, y) = (F64(lane.x) + 0.5, F64(lane.y))
  pin = @outline.point(x + (F64(lane.far_end()) - x) * 1.16, y)
  @sites.push(Site { story, squares, place, pin, label: @outline.point(x, y) })
}

fn Plan.squares_of(self, course: [(Int, Int)]) -> List<Square> {
  course.map(((x, y)) => @outline.square(x, y))
}

fn circle(middle: Point) -> List<Point> {
  List.filled_by(17, step => {
    angle = F64(step) * tau / 16.0
    Point { x: middle.x + 0.45 * angle.cos(), y: middle.y + 0.45 * angle.sin() }
  })
}
