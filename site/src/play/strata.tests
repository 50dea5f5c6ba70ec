import test_tabs { css, open_tab, role, wait }
import ../helpers {
  dig, drawn_on, eras_settled, lay, open_layers, reach_the_beginning, settle_1700, settle_1880,
  square,
}

with test_tabs

test "each era that's settled opens the next, and fills the progress bar" {
  tab = open_tab("/")
  expect open_layers(tab) == ["Today", "1880"] and eras_settled(tab) == "0"
  settle_1880(tab)
  expect open_layers(tab) == ["Today", "1880", "1700"] and eras_settled(tab) == "1"
  settle_1700(tab)
  expect open_layers(tab) == ["Today", "1880", "1700", "1300"] and eras_settled(tab) == "2"
}

test "breaking a trail closes the layers beneath, and mending it opens them as they were" {
  tab = open_tab("/")
  reach_the_beginning(tab)
  expect eras_settled(tab) == "5"
  tab.click("1880")
  tab.click(square("D5"))
  tab.click("Lift the station")
  expect open_layers(tab) == ["Today", "1880"] and eras_settled(tab) == "0"
  lay(tab, "Station", ["D5"])
  expect eras_settled(tab) == "5" and drawn_on(tab, "D5") == "station"
}

test "the layers show a core through the selected square" {
  tab = open_tab("/")
  settle_1880(tab)
  settle_1700(tab)
  expect tab.texts(css(".core")) == ["Empty square", "Bog", "Pond", "Meadow"]
}

test "the calendar runs backward to the era's date" {
  tab = open_tab("/")
  expect tab.texts(css(".calendar")) == ["Norchester Today"]
  dig(tab)
  wait(300ms)
  expect tab.texts(css(".year"))[0].to_int() is some(year) and 1880 < year < 2027
  wait(1s)
  expect tab.texts(css(".year")) == ["1880"]
}

test "the calendar turns back if it's interrupted" {
  tab = open_tab("/")
  dig(tab)
  wait(300ms)
  tab.click("Today")
  wait(1s)
  expect tab.texts(css(".year")) == ["Today"]
}

test "each miniature shows its own era, and the bar is as long as the eras that are settled" {
  tab = open_tab("/")
  settle_1880(tab)
  settle_1700(tab)
  dig(tab)
  lay(tab, "Ferry", ["F2"])
  water = Era.all.map(era => tab.count(css(".stratum[aria-label='{era.date}'] .water")))
  expect water == [0, 0, 7, 7, 7, 0, 0]
  expect (tab.attribute(css(".depth > div"), "style") else "").contains("50%")
}
