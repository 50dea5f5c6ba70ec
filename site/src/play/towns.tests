// Founding a town, coming back to one, and starting it again.
import test_tabs { css, open_tab, wait }
import ../helpers {
  commentary, dig, drawn_on, era_shown, lay, lay_any_tile, reach_the_beginning, settle_1880,
  start_again, tally, tray_tile,
}

with test_tabs

test "a game is picked up where it was left" {
  tab = open_tab("/")
  settle_1880(tab)
  tab.reload()
  expect tally(tab) == "1 of 6 explained" and era_shown(tab) == "1700"
  expect drawn_on(tab, "C4") == "bog"
}

test "each scale founds a town with as many oddities as it says, and Back returns to the old one" {
  tab = open_tab("/")
  settle_1880(tab)
  for (label, count) in [("Village", 6), ("Market town", 9), ("City", 11)] {
    tab.click("Towns")
    tab.click(label)
    expect tally(tab) == "0 of {count} explained" and era_shown(tab) == "Today"
    expect tab.count(css(".square.selected")) == 0
    tab.back()
    expect tally(tab) == "1 of 6 explained"
  }
}

test "Back returns to the first town, even after another has been played and reloaded" {
  tab = open_tab("/")
  settle_1880(tab)
  tab.click("Towns")
  tab.click("City")
  lay_any_tile(tab)
  tab.reload()
  tab.back()
  expect tally(tab) == "1 of 6 explained"
}

test "however a town was reached, its address leads back to it after another has been played" {
  set_time_limit(2m)
  lay_any_tile(open_tab(each("/", "/?town=town-77")))
  tab = open_tab(each("/", "/?town=", "/?town=atlantis", "/?from=a-friend", "/?town=village-11"))
  (address, questions) = (tab.address(), tab.texts(css(".question")))
  lay_any_tile(open_tab("/?town=city-5"))
  expect open_tab(address).texts(css(".question")) == questions
}

test "a town's link gives a friend the same town, unplayed" {
  tab = open_tab("/")
  settle_1880(tab)
  tab.click("Towns")
  expect tab.attribute("This link", "href") == "?town=village-2"
  friend = open_tab("/?town=village-2", browser: "friend")
  expect friend.texts(css(".calendar")) == ["Norchester Today"]
    and tally(friend) == "0 of 6 explained"
}

test "the page opens at the town that was played last" {
  tab = open_tab("/?town=village-11")
  dig(tab)
  tab.click(tray_tile("Bog"))
  tab.click(css(".square.fits:nth-child(1 of .fits)"))
  expect open_tab("/").has_text(css(".calendar"), "Holford")
}

test "a damaged link says so, and opens a town anyway" {
  tab = open_tab("/?town=atlantis")
  expect commentary(tab) == "That link doesn't name a town, so here is Norchester."
}

test "starting again asks first" {
  tab = open_tab("/")
  settle_1880(tab)
  tab.click("Towns")
  tab.click("Start this town again")
  tab.click("Cancel")
  expect tally(tab) == "1 of 6 explained"
  start_again(tab)
  expect tally(tab) == "0 of 6 explained" and era_shown(tab) == "Today"
}

test "a question about one town isn't left open over another" {
  tab = open_tab("/")
  settle_1880(tab)
  tab.click("Towns")
  tab.click("Village")
  dig(tab)
  tab.click(css(".tray-tile:first-child"))
  tab.click(css(".square:nth-child(1 of .fits)"))
  tab.click("Towns")
  tab.click("Start this town again")
  expect tab.is_visible("Lift them all")
  tab.back()
  expect not tab.is_visible("Lift them all") and tally(tab) == "1 of 6 explained"
}

test "a layer of one town isn't left on show in another, where it's closed" {
  tab = open_tab("/")
  reach_the_beginning(tab)
  tab.click("Towns")
  tab.click("City")
  expect era_shown(tab) == "Today"
  tab.press("d")
  tab.press("d")
  expect era_shown(tab) == "1880"
}

test "a history that's playing doesn't carry on in the next town" {
  tab = open_tab("/")
  reach_the_beginning(tab)
  lay(tab, "Stone circle", ["B2"])
  tab.click("Another town")
  tab.click("City")
  tab.back()
  wait(5s)
  expect era_shown(tab) == "Today" and tab.is_visible("Play")
}
