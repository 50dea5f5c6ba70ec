// Where the page is scrolled to after a hint.
import test_tabs { BrowserTab, css, open_blank_tab }
import ../helpers { commentary, counts, square }

with test_tabs

const line = css(".commentary p")

fn open_on_a_phone(address: Str, height: Int) -> BrowserTab {
  tab = open_blank_tab()
  tab.add_touch_screen()
  tab.set_reduced_motion(true)
  tab.resize(390, height)
  tab.visit(address)
  tab.tap("1880")
  tab
}

// Chooses a card, and scrolls its top to `y` if the page goes that far.
fn scroll_to_card(tab: BrowserTab, number: Int, y: F64) {
  card = css("#case-{number}")
  tab.click(css("#case-{number} > button"))
  tab.scroll_by(card, 0.0, tab.bounding_box(card).y - y)
}

fn is_on_screen(tab: BrowserTab, target: Str, height: Int) -> Bool {
  box = tab.bounding_box(target)
  box.y >= 0.0 and box.y + box.height <= F64(height)
}

test "on a phone, a hint from the last card is brought onto the screen" {
  tab = open_on_a_phone("/?town=city-4242-hard", 844)
  scroll_to_card(tab, 11, 422.0)
  tab.tap("Ask for a hint")
  expect commentary(tab) == "Trail 11 holds in 1880." and counts(tab) == "0 failed digs · 1 hint"
  expect is_on_screen(tab, line, 844)
}

test "so is the square that a hint names" {
  tab = open_on_a_phone("/?town=village-2", 664)
  scroll_to_card(tab, 2, 332.0)
  tab.tap("Ask for a hint")
  expect commentary(tab) == "The archives show a bog at C4 in 1880."
  expect is_on_screen(tab, line, 664) and is_on_screen(tab, square("C4"), 664)
}

test "the counts stick to the top of a phone's screen whole" {
  tab = open_on_a_phone("/?town=city-4242-hard", 844)
  scroll_to_card(tab, 11, 422.0)
  expect tab.bounding_box(css(".tally")).y < 0.0
  expect tab.bounding_box(css(".counts")).y == 0.0
}
