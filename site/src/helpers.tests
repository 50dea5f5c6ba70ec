// What the page's tests share. Most of them play the first town, Norchester. Its own past has a bog
// and a station in 1880, a river and a pond in 1700, a ferry in 1300, a ruin in AD 900, a heath and
// a fort in AD 200, and a stone circle at the beginning.
import json
import test_tabs { BrowserTab, css, open_blank_tab }
import ./founding/atlas { Charter, found }
import ./play/shelf { SavedGame, Shelf }
import ./rules/game { Placement, placements }

pub const norchester = Charter { scale: :village, number: 2 }

// The tiles of a town's own past, newest first.
pub fn own_past(charter: Charter) -> List<Placement> { placements(found(charter).town.past) }

// A game in which the first few of those have been laid. Norchester has 15.
pub fn played_to(charter: Charter, laid: Size) -> SavedGame {
  SavedGame { charter, moves: own_past(charter)[..laid].list() }
}

pub fn square(reference: Str) -> Text { css("#square-{reference}") }

pub fn tray_tile(label: Str) -> Text { css(".tray-tile[aria-label^='{label},']") }

pub fn lay(tab: BrowserTab, label: Str, references: [Str]) {
  tab.click(tray_tile(label))
  for reference in references { tab.click(square(reference)) }
}

pub fn lift(tab: BrowserTab, reference: Str) { tab.press_in(square(reference), "delete") }

pub fn dig(tab: BrowserTab) { tab.click(css(".dig")) }

// Lays some tile in 1880, in whichever town is open.
pub fn lay_any_tile(tab: BrowserTab) {
  tab.click("1880")
  tab.click(css(".tray-tile:nth-child(1 of :enabled)"))
  tab.click(css(".square:nth-child(1 of .fits)"))
}

pub fn ask_about(tab: BrowserTab, number: Str) {
  if tab.count(css("#case-{number}.chosen")) == 0 { tab.click(css("#case-{number} > button")) }
  tab.click("Ask for a hint")
}

pub fn commentary(tab: BrowserTab) -> Text { tab.texts(css(".commentary p")).join("") }

pub const changed_elsewhere =
  "Norchester was changed in another tab, so here it is as it stands now."

// The numbers that the commentary ends by calling a mystery again.
pub fn named_as_lost(tab: BrowserTab) -> List<Int> {
  (_, some(sentence)) = commentary(tab).cut_text("Oddit") else return []
  subject = sentence.strip_suffix(" a mystery again.") else return []
  subject.replace(",", "").words().list().filter_map(word => word.to_int())
}

pub fn tally(tab: BrowserTab) -> Text { tab.texts(css(".tally")).join("") }

// Opens Towns just to read its list.
pub fn listed(tab: BrowserTab) -> List<Text> {
  tab.click("Towns")
  shown = tab.texts(css(".saved-towns a"))
  tab.click("Close")
  shown
}

// Opens Trays just to read one of them.
pub fn read_tray(tab: BrowserTab, date: Str) -> List<Text> {
  tab.click("Trays")
  kinds = tab.texts(css("[aria-label='Tray for {date}'] li"))
  tab.click("Close")
  kinds
}

pub fn era_shown(tab: BrowserTab) -> Text {
  tab.texts(css(".stratum[aria-current] .date")).join("")
}

pub fn eras_settled(tab: BrowserTab) -> Text? { tab.attribute(css(".depth"), "aria-valuenow") }

pub fn open_layers(tab: BrowserTab) -> List<Text> { tab.texts(css(".stratum:enabled .date")) }

// A hard game's failed digs and hints.
pub fn counts(tab: BrowserTab) -> Text { tab.texts(css(".counts")).join("") }

// What the map draws on a square, as opposed to what the square's button says.
pub fn drawn_on(tab: BrowserTab, reference: Str) -> Text? {
  tab.attribute(css(".tile[data-square='{reference}']"), "data-tile")
}

pub const river_course = ["F1", "F2", "F3", "G3", "G4", "G5", "G6"]

pub fn settle_1880(tab: BrowserTab) {
  dig(tab)
  lay(tab, "Bog", ["C4"])
  lay(tab, "Station", ["D5"])
}

pub fn settle_1700(tab: BrowserTab) {
  dig(tab)
  lay(tab, "River", river_course)
  lay(tab, "Pond", ["C4"])
}

// Plays until just the stone circle is left to lay.
pub fn reach_the_beginning(tab: BrowserTab) {
  settle_1880(tab)
  settle_1700(tab)
  dig(tab)
  lay(tab, "Ferry", ["F2"])
  dig(tab)
  lay(tab, "Ruin", ["C3"])
  dig(tab)
  lay(tab, "Heath", ["B2"])
  lay(tab, "Fort", ["C3"])
  dig(tab)
}

pub const hard_norchester = "/?town=village-2-hard"

// Plays Norchester's hard game until 1300 opens, with one failed dig on the way.
pub fn dig_to_1300(tab: BrowserTab) {
  dig(tab)
  lay(tab, "Station", ["D5"])
  dig(tab)
  lay(tab, "Bog", ["C4"])
  settle_1700(tab)
  dig(tab)
}

pub fn start_again(tab: BrowserTab) {
  for label in ["Towns", "Start this town again", "Lift them all"] { tab.click(label) }
}

pub fn stored_shelf(tab: BrowserTab) -> Shelf {
  json.decode<Shelf>(tab.stored(:local, "towns") else "")
}

// The game that was saved last.
pub fn stored_game(tab: BrowserTab) -> SavedGame { stored_shelf(tab).games[0] }

// Saves these games in place of all that the browser holds, as another tab might.
pub fn store_games(tab: BrowserTab, games: List<SavedGame>) {
  tab.store(:local, "towns", json.encode(Shelf { games }))
}

// The same, but this tab doesn't hear of it, as happens to one that the browser has frozen.
pub fn miss_a_save(tab: BrowserTab, games: List<SavedGame>) {
  tab.store(:local, "towns", json.encode(Shelf { games }), is_heard: false)
}

pub fn miss_a_hint(tab: BrowserTab) {
  game = stored_game(tab)
  miss_a_save(tab, [SavedGame { ..game, hints: game.hints + 1 }])
}

// Opens the page in a browser that has saved these games, at the first of them.
pub fn open_with(games: List<SavedGame>, browser: Str = "tab") -> BrowserTab {
  tab = open_blank_tab(browser: browser)
  store_games(tab, games)
  tab.visit("/")
  tab
}

// A tab with a touch screen, which has yet to visit the page.
pub fn open_phone(width: Int, height: Int) -> BrowserTab {
  tab = open_blank_tab()
  tab.add_touch_screen()
  tab.resize(width, height)
  tab
}
