// Fills a plan with tiles, by living through each cause's future one listed change at a time.
import random { Rng }
import ../rules/change { leads_to }
import ../rules/column { Column }
import ../rules/era { Era }
import ../rules/oddity { History }
import ../rules/square { map_columns, map_rows, square_count }
import ../rules/tile { Tile }
import ./outline { Outline }
import ./plan { Plan }
import ./story { Mark, Story, all_stories }

// A story's trail takes about `trail_length` tiles. Returns none if a cause found no way to today.
pub fn grow(plan: Plan, trail_length: Int, edit rng: Rng) -> History? {
  var past: History = List.filled(square_count, Column(:field))
  for y in 0..map_rows {
    for x in 0..map_columns {
      past[plan.outline.square(x, y)] = Column(try rng.choice(modern_tiles(plan.outline, x, y)))
    }
  }

  // A ferry or a ford has to have its river first, so the newest causes are placed first.
  for site in plan.sites.sorted_by(site => site.story.era().depth()) {
    story = site.story
    for square in site.squares {
      past[square] = if is_on_river_or_wall(story) {
        past[square].with_tile(story.era(), story.cause)
      } else {
        try choose_future(story, trail_length, edit rng)
      }
    }
  }

  past
}

fn is_on_river_or_wall(story: Story) -> Bool {
  story.mark is :boundary | :ferry_lane | :rampart | :gateway or story.cause == :ford
}

// What might be on a square today. The older sorts of house are nearer the middle, so the town
// shrinks as the calendar runs back.
fn modern_tiles(outline: Outline, x: Int, y: Int) -> List<Tile> {
  has_street = outline.has_street(x, y)
  if outline.wall().has((x, y)) { return [:promenade] }
  if outline.church() == (x, y) { return [:church] }
  if outline.river().has((x, y)) {
    return if y == outline.high_row { [:shops] } else { [:terraces, :terraces, :park] }
  }

  distance = (x - 4).abs() + (y - outline.high_row).abs() * 3 / 2
  match distance {
    0..=1 => [:shops]
    2 => [:shops, :townhouses, :townhouses]
    _ if has_street => [:cottages, :townhouses]
    3 => [:townhouses, :cottages, :terraces, :flats, :car_park]
    4..=5 => [:terraces, :estate, :estate, :cottages, :park, :school]
    else => [:estate, :estate, :field, :orchard, :wood, :meadow]
  }
}

// What may cover a cause today. None of these gives away what it was.
table covers(mark: Mark) -> List<Tile> {
  :bend      => [:paving]
  :ring      => [:park]
  :town_name => [:church]
  else       => [:park, :school, :estate, :flats, :supermarket, :car_park, :cottages, :terraces]
}

const futures_tried = 40

fn choose_future(story: Story, trail_length: Int, edit rng: Rng) -> Column? {
  var futures = List<Column>()
  for _ in 0..futures_tried {
    future = live_forward(story, edit rng) else continue
    futures.push(future)
  }

  futures.min_by(
    future => (Era.all.count(era => future.laid(era) is not none) - trail_length).abs()
  )
}

// One story's cause never turns into another's, which would be a false scent.
const aftermaths = Tile.all.filter(tile => not all_stories.any(story => story.cause == tile))

// Returns none if the square comes to a tile that can turn into nothing suitable.
fn live_forward(story: Story, edit rng: Rng) -> Column? {
  var oldest_first: List<Tile> = [story.cause]
  var tile = story.cause
  for depth in reverse 0..story.era().depth() {
    era = Era.all[depth]
    choices = if era == :today { covers(story.mark) } else { aftermaths }
    tile = try rng.choice(choices.filter(next => next.stands_in(era) and leads_to(tile, next)))
    oldest_first.push(tile)
  }

  var column = Column(tile)
  for depth, older in oldest_first.reversed() {
    if depth > 0 { column = column.with_tile(Era.all[depth], older) }
  }

  column
}
