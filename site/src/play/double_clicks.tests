// A double click or a held key, which is to act just once.
import test_tabs { BrowserTab, css, open_tab, wait }
import ../helpers {
  commentary, counts, dig, drawn_on, era_shown, hard_norchester, lay, lift, miss_a_save, norchester,
  open_with, played_to, settle_1880, square, tray_tile,
}

with test_tabs

test "a double click lays just one tile, and leaves it there" {
  tab = open_tab("/")
  settle_1880(tab)
  dig(tab)
  tab.click(tray_tile("River"))
  tab.double_click(square("F1"))
  expect drawn_on(tab, "F1") == "river" and tab.is_enabled("River, 6 left")
}

test "a double click that replaces a tile leaves the word of what was lost" {
  tab = open_tab("/")
  settle_1880(tab)
  dig(tab)
  lay(tab, "Pond", ["C4"])
  tab.click(tray_tile("River"))
  tab.double_click(square("C4"))
  expect commentary(tab) == "The river silted up into a bog. Oddity 2 is a mystery again."
}

fn open_in(browser: Str, laid: Size) -> BrowserTab {
  tab = open_with([played_to(norchester, laid)], browser: browser)
  tab.set_frame_rate(1)
  tab
}

test "a double click on the last tile leaves the playback its lines" {
  set_time_limit(2m)
  (once, twice) = (open_in("once", 14), open_in("twice", 14))
  for tab in [once, twice] { tab.click(tray_tile("Stone circle")) }
  once.click(square("B2"))
  twice.double_click(square("B2"))
  expect commentary(twice)
    == "Explained! Nine stones were set in a circle. People would say that they had been dancers."

  var told = List.filled(2, List<Text>())
  for _ in 0..20 {
    for at, tab in [once, twice] { told[at].push_unique(commentary(tab)) }
    wait(2s)
  }

  expect told[1] == told[0] and told[0].size > 6
}

// Each way that touching a square can turn out.
table Touch     | laid: Size | date: Str | tile: Str      | at: Str {
  looks         | 2          | "1700"    | ""             | "C4"
  is_refused    | 2          | "1700"    | "Pond"         | "C3"
  lays_one      | 2          | "1700"    | "River"        | "F1"
  lays_the_last | 2          | "1700"    | "Pond"         | "C4"
  loses_one     | 10         | "1700"    | "River"        | "C4"
  finishes      | 14         | "1500 BC" | "Stone circle" | "B2"
  missed_a_move | 2          | "1700"    | "River"        | "F1"
}

fn get_ready(browser: Str, touch: Touch) -> BrowserTab {
  tab = open_in(browser, touch.laid)
  tab.click(touch.date)
  if touch == :loses_one { lift(tab, "F1") }
  if touch == :missed_a_move { miss_a_save(tab, [played_to(norchester, 3)]) }
  if not touch.tile.is_empty() { tab.click(tray_tile(touch.tile)) }
  tab
}

fn expect_the_same(once: BrowserTab, twice: BrowserTab) {
  // That's all but the tooltip, which comes and goes with time.
  parts = css(".desk > :is(header, nav, main, aside)")
  expect twice.texts(parts) == once.texts(parts)
  expect twice.stored(:local, "towns") == once.stored(:local, "towns")
  for marked in [".square.selected", ".case.chosen"] {
    expect twice.count(css(marked)) == once.count(css(marked))
  }
}

test "whatever one click or key does to a square, a double click or a held key does just that" {
  set_time_limit(2m)
  (touch, key) = (each(Touch.all), each("", "enter", "space", "delete", "backspace"))
  (once, twice) = (get_ready("once", touch), get_ready("twice", touch))
  if key.is_empty() {
    once.click(square(touch.at))
    twice.double_click(square(touch.at))
  } else {
    for tab in [once, twice] { tab.focus(square(touch.at)) }
    once.press(key)
    twice.key_down(key)
    twice.key_repeat(key)
    twice.key_up(key)
  }

  expect_the_same(once, twice)
}

// A pin lets clicks through only while a tile is held, and the first half empties the hand.
test "the second half doesn't go to a pin that lies over the square" {
  set_time_limit(2m)
  (once, twice) = (open_in("once", 11), open_in("twice", 11))
  for tab in [once, twice] {
    tab.click(tray_tile("Ruin"))
    (pin, church) = (tab.bounding_box(css(".pin", text: "5")), tab.bounding_box(square("C3")))
    tab.point_at(
      square("C3"),
      pin.x + pin.width / 2.0 - church.x,
      pin.y + pin.height / 2.0 - church.y,
    )
  }

  once.click(square("C3"))
  twice.double_click(square("C3"))
  expect drawn_on(twice, "C3") == "ruin"
  expect_the_same(once, twice)
}

test "a double click on Dig down doesn't go on to fail in the layer that it has just opened" {
  tab = open_tab(hard_norchester)
  tab.double_click(css(".dig"))
  lay(tab, "Station", ["D5"])
  lay(tab, "Bog", ["C4"])
  tab.double_click(css(".dig"))
  expect era_shown(tab) == "1700" and counts(tab) == "0 failed digs · 0 hints"
  tab.press_in(css(".dig"), "enter")
  expect counts(tab) == "1 failed dig · 0 hints"
}
