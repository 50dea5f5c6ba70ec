// Where the page is scrolled to after a hint.
import test_tabs { BrowserTab, css, open_tab }
import ../founding/atlas { Charter }
import ../helpers {
  changed_elsewhere, commentary, counts, dig, miss_a_hint, norchester, open_phone, open_with,
  own_past, square,
}
import ../rules/game { Placement }
import ./shelf { SavedGame }

with test_tabs

const line = css(".commentary p")

fn open_1880_on_a_phone(address: Str, height: Int) -> BrowserTab {
  tab = open_phone(390, height)
  tab.set_reduced_motion(true)
  tab.visit(address)
  tab.tap("1880")
  tab
}

// Chooses a card, and scrolls its top to `y` if the page goes that far.
fn scroll_to_card(tab: BrowserTab, number: Int, y: F64) {
  card = css("#case-{number}")
  tab.click(css("#case-{number} > button"))
  tab.scroll_by(card, 0.0, tab.bounding_box(card).y - y)
}

fn is_on_screen(tab: BrowserTab, target: Str, height: Int) -> Bool {
  box = tab.bounding_box(target)
  box.y >= 0.0 and box.y + box.height <= F64(height)
}

test "on a phone, a hint from the last card is brought onto the screen" {
  tab = open_1880_on_a_phone("/?town=city-4242-hard", 844)
  scroll_to_card(tab, 11, 422.0)
  tab.tap("Ask for a hint")
  expect commentary(tab) == "Trail 11 holds in 1880." and counts(tab) == "0 failed digs · 1 hint"
  expect is_on_screen(tab, line, 844)
}

test "so is the square that a hint names" {
  tab = open_1880_on_a_phone("/?town=village-2", 664)
  scroll_to_card(tab, 2, 332.0)
  tab.tap("Ask for a hint")
  expect commentary(tab) == "The archives show a bog at C4 in 1880."
  expect is_on_screen(tab, line, 664) and is_on_screen(tab, square("C4"), 664)
}

test "the counts stick to the top of a phone's screen whole" {
  tab = open_1880_on_a_phone("/?town=city-4242-hard", 844)
  scroll_to_card(tab, 11, 422.0)
  expect tab.bounding_box(css(".tally")).y < 0.0
  expect tab.bounding_box(css(".counts")).y == 0.0
}

test "at 1280 by 800, a hint scrolls nothing" {
  tab = open_tab("/?town=village-2")
  tab.resize(1280, 800)
  dig(tab)
  tab.click(css("#case-2 > button"))
  before = [".map", ".notebook h2"].map(part => tab.bounding_box(css(part)))
  tab.click("Ask for a hint")
  expect commentary(tab) == "The archives show a bog at C4 in 1880."
  expect [".map", ".notebook h2"].map(part => tab.bounding_box(css(part))) == before
}

// Each thing that asking can bring, with the card that's asked and the square that's named.
table Answer | number: Int | at: Str | said: Str {
  lay        | 2           | "C4"    | "The archives show a bog at C4 in 1880."
  lift       | 2           | "C1"    | "The archives show no bog at C1 in 1880."
  // This one turns to another layer, which takes away the button that was pressed.
  go_up      | 8           | "E5"    | "The archives show farmland at E5 in 1880."
  holds      | 6           | ""      | "Trail 6 holds in 1880."
  too_late   | 2           | ""      | changed_elsewhere
}

fn game_for(answer: Answer) -> SavedGame {
  charter = Charter { ..norchester, is_hard: answer == :holds }
  if answer == :go_up {
    city = Charter { scale: :city, number: 2 }
    own = own_past(city)
    return SavedGame {
      charter: city,
      moves: own.filter(move => move.era == :victorian and move.tile != :field),
    }
  }

  station = Placement { era: :victorian, square: 35, tile: :station }
  bog = Placement { era: :victorian, square: 2, tile: :bog }
  SavedGame { charter, moves: if answer == :lift { [bog, station] } else { [station] } }
}

fn scrolled(tab: BrowserTab) -> F64 { -tab.bounding_box(css(".desk")).y }

test "any hint is on the screen, with its square if both fit, and nothing moves if they were" {
  set_time_limit(3m)
  answer = each(Answer.all)
  tab = open_with([game_for(answer)])
  tab.set_reduced_motion(true)
  var moves = Set<Bool>()
  for (width, height) in [(390, 664), (320, 480), (844, 390), (700, 1400), (1280, 400)] {
    tab.resize(width, height)

    // The button is at the top of the screen, and then at the bottom, as far as the page allows.
    for y in [40.0, F64(height) - 40.0] {
      tab.click(if answer == :go_up { "1700" } else { "1880" })
      if not tab.is_visible("Ask for a hint") { tab.click(css("#case-{answer.number} > button")) }
      tab.scroll_by("Ask for a hint", 0.0, tab.bounding_box("Ask for a hint").y - y)
      tab.hover("Ask for a hint")
      if answer == :too_late { miss_a_hint(tab) }

      before = scrolled(tab)
      tab.click("Ask for a hint")
      expect commentary(tab) == answer.said and is_on_screen(tab, line, height)

      words = tab.bounding_box(line)
      top = if answer.at.is_empty() { words.y } else { tab.bounding_box(square(answer.at)).y }
      bottom = words.y + words.height
      if bottom - top <= F64(height) { expect top >= 0.0 }

      // Another layer's cards can make the page too short to stay scrolled as far as it was.
      furthest = max(tab.bounding_box(css(".desk")).height - F64(height), 0.0).round()
      moved = scrolled(tab) - min(before, furthest)
      if top + moved >= 0.0 and bottom + moved <= F64(height) { expect moved == 0.0 }
      moves.add(moved != 0.0)
    }
  }

  expect moves.size == 2
}
