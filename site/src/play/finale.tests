import test_tabs { BrowserTab, css, open_tab, wait }
import ../helpers { commentary, drawn_on, era_shown, lay, lift, reach_the_beginning, square }

with test_tabs

fn finished_town() -> BrowserTab {
  tab = open_tab("/")
  tab.set_frame_rate(4)
  reach_the_beginning(tab)
  lay(tab, "Stone circle", ["B2"])
  tab
}

test "the last explanation fills the progress bar, and the whole history plays forward" {
  tab = finished_town()
  expect tab.attribute(css(".depth"), "aria-valuenow") == "6"
  expect tab.texts(css(".tray-note"))
    == ["Norchester makes sense at last. You explained its 6 oddities with 15 tiles and no hints."]
  expect tab.texts(css(".chapter h3")) == ["1500 BC · The beginning"]

  var seen = List<Text>()
  for _ in 0..40 {
    frame = "{era_shown(tab)}: {drawn_on(tab, "C3") else ""}, {drawn_on(tab, "C4") else ""}"
    if not seen.has(frame) { seen.push(frame) }
    wait(1s)
  }

  expect seen == [
    "1500 BC: heath, meadow",
    "AD 200: fort, meadow",
    "AD 900: ruin, meadow",
    "1300: church, meadow",
    "1700: church, pond",
    "1880: church, bog",
    "Today: church, paving",
  ]
  expect tab.count(css(".chapter")) == 7 and tab.is_visible("Play")
}

test "a history that isn't the town's own wins too, and is still won after a reload" {
  tab = open_tab("/")
  reach_the_beginning(tab)
  tab.click("AD 200")
  lift(tab, "B2")
  lay(tab, "Heath", ["B1"])
  tab.click("1500 BC")
  lay(tab, "Stone circle", ["B1"])
  expect tab.attribute(css(".depth"), "aria-valuenow") == "6" and tab.is_visible("Pause")
  tab.reload()
  tab.click("1500 BC")
  expect tab.count(css(".finale")) == 1
  expect drawn_on(tab, "B1") == "stones" and drawn_on(tab, "B2") == "wood"
}

test "the history can be paused, resumed and played again" {
  tab = finished_town()
  wait(5.5s)
  tab.click("Pause")
  wait(60s)
  expect era_shown(tab) == "AD 200"
  expect tab.texts(css(".chapter[aria-current] .entry")) == [
    "The legions built a fort. The Saxons would call it a ceaster, and so came Norchester.",
    "The stone circle toppled, and was lost in a heath.",
  ]

  tab.click("Play")
  wait(6s)
  expect era_shown(tab) == "AD 900"
  wait(60s)
  tab.click("Play")
  expect era_shown(tab) == "1500 BC"
}

test "choosing a layer stops the history there" {
  tab = finished_town()
  tab.click("1300")
  wait(60s)
  expect era_shown(tab) == "1300" and tab.is_visible("Play")
}

test "a finished history can be looked at, but not picked apart" {
  tab = finished_town()
  tab.click("1700")
  tab.click(square("C4"))
  expect commentary(tab) == "C4: Pond. The pond silted up into a bog."
  lift(tab, "C4")
  expect drawn_on(tab, "C4") == "pond" and tab.count(css(".commentary button")) == 0
}

test "the map and the commentary follow the chronicle" {
  tab = finished_town()
  wait(5.5s)
  expect commentary(tab)
    == "The legions built a fort. The Saxons would call it a ceaster, and so came Norchester."
  expect tab.texts(css(".pin")) == ["5", "6"] and tab.texts(css(".pin.standing-explained")) == ["5"]
  expect tab.count(css(".spotlights path")) == 2
  expect tab.count(css(".spotlights [data-square=C3], .spotlights [data-square=B2]")) == 2
}
