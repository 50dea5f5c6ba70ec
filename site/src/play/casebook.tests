import test_tabs { BrowserTab, css, open_tab }
import ../helpers { commentary, dig, lay, river_course, settle_1880, square }

with test_tabs

fn numbers(tab: BrowserTab, standing: Str) -> List<Text> {
  tab.texts(css(".cases-{standing} .disc"))
}

test "the modern town poses its questions" {
  tab = open_tab("/")
  expect tab.texts(css(".question")) == [
    "Why is there a Station Road, with no railway for miles?",
    "Why does the High Street curve around nothing?",
    "Why does the parish boundary wander through back gardens?",
    "Why is there a Ferry Lane so far from water?",
    "Why does the name Norchester end in “chester”?",
    "Who were the Nine Maidens?",
  ]
  expect tab.texts(css(".tally")) == ["0 of 6 explained"]
}

test "an oddity waits for a tile, leads deeper, and is explained" {
  tab = open_tab("/")
  dig(tab)
  expect numbers(tab, "waiting") == ["1", "2"] and numbers(tab, "deeper") == ["3", "4", "5", "6"]
  lay(tab, "Bog", ["C4"])
  lay(tab, "Station", ["D5"])
  expect commentary(tab) == "Explained! The railway came, and Station Road was laid out to meet it."
  expect numbers(tab, "waiting") == [] and numbers(tab, "explained") == ["1"]
  expect tab.texts(css(".pin.standing-explained")) == ["1"]
  expect tab.texts(css(".tally")) == ["1 of 6 explained"]
}

test "the right cause in the wrong place explains nothing" {
  tab = open_tab("/")
  dig(tab)
  lay(tab, "Station", ["B3"])
  expect commentary(tab) == "The station closed, and was pulled down for a car park."
  expect numbers(tab, "explained") == [] and numbers(tab, "waiting") == ["1", "2"]
}

test "a river with a gap in it explains nothing" {
  tab = open_tab("/")
  settle_1880(tab)
  dig(tab)
  lay(tab, "River", river_course[..6])
  expect numbers(tab, "waiting") == ["2", "3"]
  tab.click(square("G6"))
  expect numbers(tab, "explained") == ["1", "3"]
}

test "a wall with a gap in it explains nothing" {
  tab = open_tab("/?town=town-77")
  dig(tab)
  for (label, at) in [
    ("Gasworks", "F1"), ("Cloth mill", "A2"), ("Farmland", "E2"), ("Ruin", "F4"),
  ] {
    lay(tab, label, [at])
  }

  dig(tab)
  lay(tab, "River", ["C1", "C2", "C3", "B3", "B4", "B5", "C5", "C6"])
  for (label, at) in [("Tenter ground", "A2"), ("Mound", "E2"), ("Ruin", "F5")] {
    lay(tab, label, [at])
  }

  dig(tab)
  tab.click(css("#case-6 > button"))
  expect tab.texts(css(".place")) == ["All along F2, G2, G3, G5, G6, F6"]
  lay(tab, "Town wall", ["F2", "G2", "G3", "G5", "G6"])
  expect numbers(tab, "explained") == ["1", "2", "3"]
  tab.click(square("F6"))
  expect numbers(tab, "explained") == ["1", "2", "3", "6"]
}

test "choosing an oddity gives its evidence, and outlines its place" {
  tab = open_tab("/")
  expect tab.count(css(".places path")) == 0
  tab.click(css(".pin", text: "1"))
  expect tab.texts(css(".evidence")) == ["A timetable of 1880 promises six trains a day."]
  expect tab.texts(css(".place")) == ["At D5 or D6"]
  expect tab.count(css(".places path")) == 2
  expect tab.count(css(".places [data-square=D5], .places [data-square=D6]")) == 2

  tab.click(css("#case-3 > button"))
  expect tab.texts(css(".place")) == ["All along F1, F2, F3, G3, G4, G5, G6"]
}

test "an oddity with an older cause asks what was left of it" {
  tab = open_tab("/")
  dig(tab)
  expect tab.texts(css(".lead")) == ["The cause is older. What was left by 1880?"]
  expect tab.count(css("#case-2 .lead")) == 1
}

test "an oddity says when its tile has been laid somewhere else" {
  tab = open_tab("/")
  dig(tab)
  expect tab.count(css("#case-1 .lead")) == 0
  lay(tab, "Station", ["B3"])
  expect tab.texts(css("#case-1 .lead"))
    == ["The tile for this has gone elsewhere. Lift it, or try another trail in a layer above."]
}

// A position is in squares from the top left. A square is 100 units wide, and the grid is bent by
// up to 8.5.
fn is_drawn_at(tab: BrowserTab, target: Str, position: (F64, F64)) -> Bool {
  transform = tab.attribute(target, "transform") else return false
  words = transform.replace("translate(", "").replace(")", "").words().list()
  (x, y) = (words[0].to_float() else return false, words[1].to_float() else return false)
  (x - position.0 * 100.0).abs() < 9.0 and (y - position.1 * 100.0).abs() < 9.0
}

// These were checked against a picture of Cranminster.
test "a market town's names and pins are drawn at the places that its cards outline" {
  tab = open_tab("/?town=town-77")
  oddities: List<(Text, (F64, F64)?, (F64, F64), Text)> = [
    ("Coke Street", (5.5, 1.0), (6.08, 1.0), "F1 F2"),
    ("parish boundary", none, (2.5, 0.1), "C1 C2 C3 B3 B4 B5 C5 C6"),
    ("Rack Close", (0.5, 1.0), (-0.08, 1.0), "A1 A2"),
    ("High Street curve", none, (5.5, 2.9), "F4"),
    ("Ferry Lane", (3.4, 1.5), (4.0, 1.5), "C2"),
    ("The Ramparts", (6.05, 1.5), (5.5, 5.5), "F2 G2 G3 G5 G6 F6"),
    ("Bargate", (7.5, 3.5), (6.95, 3.5), "G4"),
    ("Cranminster", none, (5.86, 4.84), "F5"),
    ("Giant's Grave", (4.5, 2.0), (5.08, 2.0), "E2 E3"),
  ]

  for at, (name, label, pinned, place) in oddities {
    pin = css(".pin", text: "{at + 1}")
    tab.click(pin)
    expect is_drawn_at(tab, pin, pinned) and tab.has_text(css(".chosen .question"), name)
    if label is some(written) {
      expect is_drawn_at(tab, css(".street-name", text: name), written)
    }

    references = place.words().list()
    expect tab.count(css(".places path")) == references.size
    for square in references {
      expect tab.attribute(css(".places [data-square={square}]"), "d")
        == tab.attribute(css("#square-{square} .frame"), "d")
    }
  }
}
