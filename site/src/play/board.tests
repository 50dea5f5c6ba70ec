import test_tabs { BrowserTab, css, open_tab }
import ../helpers {
  commentary, dig, drawn_on, lay, reach_the_beginning, settle_1700, settle_1880, square,
}

with test_tabs

fn path_of(tab: BrowserTab, selector: Str) -> Text {
  tab.attribute(css(".layer {selector}"), "d") else panic("it has no path")
}

test "the High Street runs straight until its pond is dug" {
  tab = open_tab("/")
  curved = path_of(tab, ".street.main")
  settle_1880(tab)
  settle_1700(tab)
  expect path_of(tab, ".street.main") == curved
  dig(tab)
  expect path_of(tab, ".street.main") != curved
  expect tab.count(css(".street-to-come[d='{curved}']")) == 1
  expect tab.texts(css(".street-name.to-come")) == ["Station Road"]
}

test "the river is drawn through each of its seven squares, and only once it's laid" {
  tab = open_tab("/")
  settle_1880(tab)
  expect path_of(tab, ".river-water") == ""
  settle_1700(tab)
  expect path_of(tab, ".river-water").bytes.count(letter => letter == 'Q') == 7
  expect path_of(tab, ".wall-top") == ""
}

test "a square's tooltip says what it lies beneath, if that's different" {
  tab = open_tab("/")
  dig(tab)
  lay(tab, "Bog", ["C4"])
  expect tab.attribute(square("C4"), "data-tip") == "C4: Bog, beneath an empty square"
  expect tab.attribute(square("C3"), "data-tip") == "C3: Church"
}

test "the tray counts the tiles that are left" {
  tab = open_tab("/")
  settle_1880(tab)
  dig(tab)
  lay(tab, "River", ["F1", "F2"])
  expect tab.texts(css(".tray-tile .label")) == ["River", "Pond"]
  expect tab.texts(css(".tray-tile .count")) == ["5", "1"]
}

test "Backspace, which a Mac labels delete, lifts a tile" {
  tab = open_tab("/?town=village-2")
  dig(tab)
  lay(tab, "Bog", ["C4"])
  tab.press_in(square("C4"), "backspace")
  expect commentary(tab) == "You lifted the bog from C4." and drawn_on(tab, "C4") == "green"
}

// What's shown and saved after the key is pressed on a bare square, a laid tile, a trail's top, and
// a finished history.
fn outcomes_of(key: Str) -> List<(Text, Text?)> {
  tab = open_tab("/", browser: key)
  tab.set_frame_rate(4)
  reach_the_beginning(tab)
  var outcomes = List<(Text, Text?)>()
  for is_finished in [false, true] {
    if is_finished {
      tab.click("1500 BC")
      lay(tab, "Stone circle", ["B2"])
    }

    for (date, at) in [("Today", "C4"), ("1880", "A1"), ("1880", "C4"), ("AD 200", "C3")] {
      tab.click(date)
      before = tab.stored(:local, "towns")
      tab.press_in(square(at), key)
      outcomes.push((tab.screen(), tab.stored(:local, "towns")))
      if tab.stored(:local, "towns") != before { tab.click("Undo") }
    }
  }

  outcomes
}

test "wherever it's pressed on the map, Backspace does just what Delete does" {
  set_time_limit(2m)
  modifier = each("", "shift+")
  expect outcomes_of("{modifier}backspace") == outcomes_of("{modifier}delete")
}
