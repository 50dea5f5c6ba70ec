import random { Rng }
import test_tabs { BrowserTab, css, open_tab, wait }
import ../founding/atlas { Charter, TownNumber, found }
import ../helpers {
  changed_elsewhere, commentary, dig, drawn_on, lay, lift, miss_a_save, open_phone, open_with,
  own_past, river_course, settle_1880, square, stored_game, tally, tray_tile,
}
import ../rules/era { Era }
import ../rules/game { Game, Placement, placements }
import ../rules/square as squares { Square, reference, square_count }
import ../rules/tile { Tile }
import ./shelf { SavedGame }

with test_tabs

fn move_to(tab: BrowserTab, target: Str) {
  box = tab.bounding_box(target)
  tab.point_at(target, box.width / 2.0, box.height / 2.0)
}

test "a tile can be dragged from the tray, and lands only where it's let go" {
  tab = open_tab("/")
  dig(tab)
  move_to(tab, tray_tile("Bog"))
  tab.pointer_down()
  move_to(tab, square("C6"))
  move_to(tab, square("C4"))
  tab.pointer_up()
  expect drawn_on(tab, "C4") == "bog" and drawn_on(tab, "C6") == "park"
}

test "a tile that's let go off the map isn't laid" {
  tab = open_tab("/")
  dig(tab)
  move_to(tab, tray_tile("Bog"))
  tab.pointer_down()
  move_to(tab, square("C4"))
  move_to(tab, css(".calendar"))
  tab.pointer_up()
  move_to(tab, square("C4"))
  expect drawn_on(tab, "C4") == "green" and tab.is_enabled("Bog, 1 left")
}

fn under_the_river(tab: BrowserTab) -> List<Str> {
  river_course.filter(at => drawn_on(tab, at) == "river")
}

test "a river can be swept along its course, and stops when the button is let go" {
  tab = open_tab("/")
  settle_1880(tab)
  dig(tab)
  tab.click(tray_tile("River"))
  move_to(tab, square("F1"))
  tab.pointer_down()
  for at in river_course[1..5] { move_to(tab, square(at)) }
  tab.pointer_up()
  move_to(tab, square("G5"))
  expect under_the_river(tab) == ["F1", "F2", "F3", "G3", "G4"]
  expect tab.is_enabled("River, 2 left")
}

test "Escape calls off a drag, so the tile isn't laid where it's let go" {
  tab = open_tab("/")
  dig(tab)
  move_to(tab, tray_tile("Bog"))
  tab.pointer_down()
  move_to(tab, square("C5"))
  wait(each(0s, 1s))
  tab.press("escape")
  move_to(tab, square("C4"))
  tab.pointer_up()
  expect drawn_on(tab, "C4") == "green"
}

test "so does every other key that empties the hand" {
  tab = open_tab("/")
  dig(tab)
  lay(tab, "Station", ["D5"])
  for keys in ["control+z", "control+shift+z", "u d"] {
    move_to(tab, tray_tile("Bog"))
    tab.pointer_down()
    move_to(tab, square("C5"))
    for key in keys.words() { tab.press(key) }
    move_to(tab, square("C4"))
    tab.pointer_up()
    expect drawn_on(tab, "C4") == "green"
  }
}

fn sweep(tab: BrowserTab, references: List<Text>) {
  tab.hover(square(references[0]))
  tab.pointer_down()
  for at in references[1..] { tab.hover(square(at)) }
  tab.pointer_up()
}

test "Undo takes back a sweep one tile at a time" {
  tab = open_tab("/?town=village-2")
  settle_1880(tab)
  dig(tab)
  tab.click(tray_tile("River"))
  sweep(tab, ["F1", "F2", "F3"])
  tab.click("Undo")
  expect under_the_river(tab) == ["F1", "F2"] and tab.is_enabled("River, 5 left")
  tab.click("Undo")
  expect under_the_river(tab) == ["F1"] and tab.is_enabled("River, 6 left")
}

fn slide_a_finger(tab: BrowserTab, targets: List<Text>) {
  for at, target in targets {
    box = tab.bounding_box(target)
    (x, y) = (box.width / 2.0, box.height / 2.0)
    if at == 0 { tab.finger_down(target, x, y) } else { tab.finger_move(target, x, y) }
  }

  tab.finger_up()
}

test "a finger neither carries a tile nor sweeps one, and lays it by tapping" {
  set_time_limit(2m)
  tab = open_phone(390, 844)
  tab.set_reduced_motion(true)
  tab.visit("/?town=village-2")
  tab.tap("1880")
  slide_a_finger(tab, [tray_tile("Bog"), square("C4")])
  expect tab.count(css(".square.laid")) == 0 and tab.is_enabled("Bog, 1 left")

  for target in [tray_tile("Bog"), square("C4"), tray_tile("Station"), square("D5"), "1700"] {
    tab.tap(target)
  }

  tab.tap(tray_tile("River"))
  slide_a_finger(tab, ["F1", "F2", "F3"].map(at => square(at)))
  expect tab.is_enabled("River, 7 left")
  for at in ["F1", "F2"] { tab.tap(square(at)) }
  expect under_the_river(tab) == ["F1", "F2"] and tab.is_enabled("River, 5 left")
}

// A drag takes Chromium, where animation is slow.
fn open_still(game: SavedGame) -> BrowserTab {
  tab = open_with([game])
  tab.set_reduced_motion(true)
  tab
}

// Opens a market town with its own past laid as far down as an era.
fn open_dug_to(number: TownNumber, era: Era) -> BrowserTab {
  charter = Charter { scale: :town, number }
  moves = own_past(charter).filter(move => not move.era.is_older_than(era))
  open_still(SavedGame { charter, moves })
}

// Ashchester's gatehouse stands in the line of its wall.
fn reach_the_gatehouse() -> BrowserTab {
  tab = open_dug_to(1, :stuart)
  lay(tab, "Gatehouse", ["B4"])
  tab
}

test "a wall can be swept, and passes over the gatehouse in its line" {
  tab = reach_the_gatehouse()
  course: List<Text> = ["C2", "B2", "B3", "B4", "B5", "B6", "C6"]
  tab.click(tray_tile("Town wall"))
  sweep(tab, course)
  expect course.map(at => drawn_on(tab, at))
    == ["wall", "wall", "wall", "gate", "wall", "wall", "wall"]
  expect tab.is_disabled("Town wall, 0 left") and tally(tab) == "5 of 9 explained"
}

test "a sweep that starts and ends on a laid tile leaves it, and a plain click replaces it" {
  tab = reach_the_gatehouse()
  tab.click(tray_tile("Town wall"))
  sweep(tab, ["B4", "B3", "B4"])
  expect drawn_on(tab, "B3") == "wall" and drawn_on(tab, "B4") == "gate"
  expect tab.is_enabled("Town wall, 5 left")

  tab.click(square("B4"))
  expect drawn_on(tab, "B4") == "wall" and tab.is_enabled("Gatehouse, 1 left")
}

type Laying = click | enter | carry | screen_reader

test "after a sweep has passed over a tile, every other way of laying still replaces it" {
  set_time_limit(2m)
  tab = reach_the_gatehouse()
  tab.click(tray_tile("Town wall"))
  sweep(tab, ["B4", "B3"])
  match each(Laying.all) {
    :click => tab.click(square("B4"))
    :enter => tab.press_in(square("B4"), "enter")
    :carry => tab.drag(tray_tile("Town wall"), square("B4"))
    :screen_reader => tab.fire_event(square("B4"), "click")
  }

  expect drawn_on(tab, "B4") == "wall" and tab.is_enabled("Gatehouse, 1 left")
}

test "a river that's swept over a trail leaves its older tiles in place" {
  tab = open_dug_to(24, :roman)
  tab.click("1700")
  for at in ["G3", "G4"] { lift(tab, at) }
  tab.click(tray_tile("River"))
  sweep(tab, ["G5", "G4", "G3"])
  expect ["G5", "G4", "G3"].map(at => drawn_on(tab, at)) == ["bog", "river", "river"]
  expect tally(tab) == "8 of 9 explained"
  for (date, tile) in [("AD 900", "hollow"), ("AD 200", "arena")] {
    tab.click(date)
    expect drawn_on(tab, "G5") == tile
  }
}

fn squares_that_take(game: Game, era: Era, tile: Tile) -> List<Square> {
  List
    .filled_by(square_count, square => Placement { era, square, tile })
    .filter(move => game.refusal(move) is none)
    .map(move => move.square)
}

// Lays the town's own past above an era. From there down, each tile but the one that's kept back
// goes wherever it fits, and by choice where that one could go too.
fn muddle(charter: Charter, era: Era, kept_back: Tile, edit rng: Rng) -> Game {
  town = found(charter).town
  own = placements(town.past)
  var game = Game.replay(town, own.filter(move => era.is_older_than(move.era)))
  wanted = squares_that_take(game, era, kept_back)
  for move in own {
    if era.is_older_than(move.era) or move.tile == kept_back { continue }
    open = squares_that_take(game, move.era, move.tile)
    square = rng.choice(open.filter(at => wanted.has(at))) else continue
    game.lay(Placement { ..move, square })
  }

  game
}

test "any sweep lays its tile on just the squares with none laid in that era or an older one" {
  set_time_limit(2m)
  (era, tile) = each((Era.stuart, Tile.river), (Era.medieval, Tile.wall))
  var passed_over = Set<Era>()
  for number in 1..=3 {
    charter = Charter { scale: :city, number }
    var rng = random.new(number), game = muddle(charter, era, tile, edit rng)
    before = placements(game.history)
    in_the_way = before.filter(laid => not era.is_older_than(laid.era))
    fitting = squares_that_take(game, era, tile)

    // It takes in every laid tile that it could disturb, and ends where it began.
    var course = fitting.filter(at => in_the_way.any(laid => laid.square == at))
    course.append(rng.sample(fitting.filter(at => not course.has(at)), 4))
    rng.shuffle(edit course[1..])
    course.push(course[0])
    for at in course {
      move = Placement { era, square: at, tile }
      if in_the_way.first_where(laid => laid.square == at) is some(laid) {
        passed_over.add(laid.era)
      } else if game.refusal(move) is none {
        game.lay(move)
      }
    }

    tab = open_still(SavedGame { charter, moves: before })
    tab.click(era.date)
    tab.click(tray_tile(tile.label))
    sweep(tab, course.map(at => reference(at)))
    after = stored_game(tab).moves
    expect before.all(laid => after.has(laid))
    expect after == placements(game.history)
    tab.close()
  }

  expect passed_over.has(era) and passed_over.size > 1
}

const pond = Placement { era: :stuart, square: 26, tile: :pond }

test "a sweep ends where it finds that the town has changed, and leaves that in the line" {
  tab = open_tab("/")
  settle_1880(tab)
  dig(tab)
  seen = stored_game(tab)
  miss_a_save(tab, [SavedGame { ..seen, moves: seen.moves + [pond] }])
  tab.click(tray_tile("River"))
  sweep(tab, ["F1", "F2", "F3"])
  expect commentary(tab) == changed_elsewhere
  expect drawn_on(tab, "C4") == "pond" and tab.is_enabled("River, 7 left")
  sweep(tab, ["F1", "F2", "F3"])
  expect under_the_river(tab) == ["F1", "F2", "F3"]
}

const gatehouse = Placement { era: :medieval, square: 25, tile: :gate }

test "wherever a sweep finds any change from another tab, it saves nothing more, and says so" {
  set_time_limit(2m)
  tab = open_dug_to(1, :stuart)
  tab.click(tray_tile("Town wall"))
  course: List<Text> = ["C2", "B2", "B3", "B2", "C2"]
  found_at = each(1, 2)
  tab.hover(square(course[0]))
  tab.pointer_down()
  for at in course[1..found_at] { tab.hover(square(at)) }

  seen = stored_game(tab)
  missed =
    each(SavedGame { ..seen, hints: 1 }, SavedGame { ..seen, moves: seen.moves + [gatehouse] })
  miss_a_save(tab, [missed])

  // It's let go on a new square, or where it began, which the browser takes for a click.
  for at in course[found_at..each(3, 5)] { tab.hover(square(at)) }
  tab.pointer_up()
  expect stored_game(tab) == missed
  expect commentary(tab) == changed_elsewhere.replace("Norchester", "Ashchester")
}
