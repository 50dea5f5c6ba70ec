import random
import ../rules/square { x_of, y_of }
import ./story { bends, endings, ferry_lane, gateway, lanes, lost_river, rampart }

fn busy_plan(seed: Int) -> Plan? {
  stories = [bends[0], lost_river, ferry_lane, rampart, gateway, endings[1]] + lanes[6..11]
  var rng = random.new(seed)
  Plan.for_stories(stories, edit rng)
}

fn site_of(plan: Plan, story: Story) -> Site {
  plan.sites.first_where(site => site.story == story) else panic("the story has no site")
}

test "there's room for the busiest town" {
  for seed in 0..100 { expect busy_plan(seed) is not none }
}

test "each cause stands in its place, and only the ferry shares a square" (seed: u16) {
  plan = busy_plan(seed) else return
  expect plan.sites.all(site => site.squares.all(square => site.place.has(square)))
  squares = plan.sites.flat_map(site => site.squares)
  expect Set.of(squares).size == squares.size - 1
  expect site_of(plan, lost_river).squares.has(site_of(plan, ferry_lane).squares[0])
}

test "the river runs unbroken from the top of the map to the bottom" (seed: u16) {
  course = site_of(busy_plan(seed) else return, lost_river).squares
  expect y_of(course[0]) == 0 and y_of(course[course.size - 1]) == 5
  for at in 1..course.size {
    (a, b) = (course[at - 1], course[at])
    expect (x_of(a) - x_of(b)).abs() + (y_of(a) - y_of(b)).abs() == 1
  }
}

test "there's one High Street in every era since the Romans" (seed: u16) {
  plan = busy_plan(seed) else return
  counts =
    Era.all.map(era => plan.streets.count(street => street.is_main and street.is_open_in(era)))
  expect counts == [1, 1, 1, 1, 1, 1, 0]
}
