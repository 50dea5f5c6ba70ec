// What a hard game keeps to itself.
import test_tabs { BrowserTab, css, open_tab }
import ../founding/atlas { Charter }
import ../helpers {
  commentary, counts, dig, dig_to_1300, era_shown, eras_settled, hard_norchester, lay, lift,
  named_as_lost, open_layers, open_with, own_past, square, tally, tray_tile,
}
import ../rules/square as squares { reference }
import ./shelf { SavedGame }

with test_tabs

// All that gives a verdict in an ordinary game.
fn verdicts(tab: BrowserTab) -> List<Text> {
  pins = ["waiting", "deeper", "unjudged", "explained"].map(
    standing => tab.texts(css(".pin.standing-{standing}")).join(" ")
  )

  tab.texts(css(".notebook"))
    + pins
    + open_layers(tab)
    + [eras_settled(tab) else "", era_shown(tab), "{tab.is_enabled(css(".dig"))}"]
}

test "the right tile is told of like any other, and every card and pin is as it was" {
  tab = open_tab(hard_norchester)
  dig(tab)
  before = verdicts(tab)
  lay(tab, "Station", ["D5"])
  expect commentary(tab) == "The station closed, and was pulled down for a supermarket."
  expect tab.count(css(".remark-plain")) == 1
  expect verdicts(tab) == before and tally(tab) == "0 of 6 explained"
}

test "the squares that fit light up, and a tile that doesn't fit is refused" {
  tab = open_tab(hard_norchester)
  dig(tab)
  lay(tab, "Meadow", ["C3"])
  expect commentary(tab) == "The meadow can't turn into the church at C3."
  expect tab.name_of(square("C4")) == "C4: Green" and tab.name_of(square("C1")) == "C1: Park (fits)"
}

test "a card gives its evidence until a dig has passed its era, and then its answer" {
  tab = open_tab(hard_norchester)
  expect tab.count(css(".evidence")) == 6 and tab.texts(css(".notebook h3")) == ["Still a mystery"]
  dig_to_1300(tab)
  expect tab.texts(css(".case:has(.evidence) .disc")) == ["4", "5", "6"]
  expect tab.texts(css(".case:has(.answer) .disc")) == ["1", "2", "3"]
  expect tab.texts(css(".pin.standing-explained")) == ["1", "2", "3"]
  expect tab.count(css(".lead")) == 0
}

test "a change names the oddities whose cards it closes, whether or not their tiles still hold" {
  tab = open_tab(hard_norchester)
  dig_to_1300(tab)
  tab.click("1880")

  // The meadow leaves every trail as it was, and each lift breaks just one.
  said = match each("C1", "C4", "D5") {
    "C1" => {
      lay(tab, "Meadow", ["C1"])
      "The meadow was set aside as a park."
    }
    "C4" => {
      lift(tab, "C4")
      "You lifted the bog from C4. That sent 1 older tile back to the tray."
    }
    else => {
      lift(tab, "D5")
      "You lifted the station from D5."
    }
  }

  expect commentary(tab) == "{said} Oddities 1, 2 and 3 are a mystery again."
  expect tally(tab) == "0 of 6 explained"
  tab.click("Undo")
  expect named_as_lost(tab) == [] and tally(tab) == "3 of 6 explained"
  tab.click("Redo")
  expect commentary(tab) == "Oddities 1, 2 and 3 are a mystery again."
  expect counts(tab) == "1 failed dig · 0 hints"
}

test "taking back a right tile that no dig has passed names no oddity" {
  tab = open_tab(hard_norchester)
  dig(tab)
  lay(tab, "Station", ["D5"])
  tab.click("Lift the station")
  expect commentary(tab) == "You lifted the station from D5."
  for label in ["Undo", "Undo", "Redo", "Redo"] {
    tab.click(label)
    expect named_as_lost(tab) == []
  }
}

test "lifting a false tile looks just the same as lifting a true one" {
  tab = open_tab(hard_norchester)
  dig(tab)
  before = verdicts(tab)
  for (label, noun) in [("Meadow", "meadow"), ("Bog", "bog")] {
    lay(tab, label, ["C1"])
    tab.click("Lift the {noun}")
    expect commentary(tab) == "You lifted the {noun} from C1." and verdicts(tab) == before
    expect tab.attribute(css(".commentary p span"), "class") == "remark-plain"
  }
}

test "in any era, the page looks the same with no tile, with each right one, and with them all" {
  set_time_limit(2m)
  charter = Charter { scale: :city, number: 4242, is_hard: true }
  solution = own_past(charter)
  passed = each(0..6)
  moves = solution.filter(move => move.era.depth() <= passed)
  tab = open_with([SavedGame { charter, moves, passed }])
  if passed == 0 { dig(tab) }

  (before, advice) = (verdicts(tab), commentary(tab))
  for move in solution.filter(move => move.era.depth() == passed + 1) {
    tab.click(tray_tile(move.tile.label))
    tab.click(square(reference(move.square)))
    expect verdicts(tab) == before and tab.count(css(".remark-plain")) == 1
    tab.press("escape")
  }

  tab.reload()
  expect verdicts(tab) == before and commentary(tab) == advice
}
