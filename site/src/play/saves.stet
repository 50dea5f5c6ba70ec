// This tab's saved games, and all that it does with the browser's storage.
//
// Usually the slot holds the games, and follows other tabs by itself. Once the browser has failed
// to store a save, the slot takes in nothing more. A backlog then stands in for it, and is joined
// with what the browser holds whenever the tab catches up, until a save is stored again.
import storage
import ../founding/atlas { Charter }
import ./backlog { Backlog }
import ./line
import ./shelf { SavedGame, Shelf, read_shelf, shelf_key }

live slot = storage.slot(shelf_key, Shelf {}, from_text: read_shelf)
var backlog: Backlog? = none
live own = @backlog?.own else @slot.value

pub live is_unreadable = @slot.is_unreadable
pub live has_unsaved_work = @backlog is some(work) and not work.unsaved().is_empty()

// This is read just once, so that a move in another tab doesn't change the town in this one.
pub var last_played: Charter? = @slot.value.games.first()?.charter

pub fn game_for(charter: Charter) -> SavedGame { @own.game_for(charter) }

// Returns false if another tab has changed the game since this one last saw it. The tab has then
// caught up, and the line says so. A save that the browser has no room for is still accepted.
pub fn save(changed: SavedGame) -> Bool {
  seen = game_for(changed.charter)
  if @backlog is not none {
    catch_up()
    @slot.set(@own)
  }

  is_accepted = @slot.change(it => it.update(seen, changed))
  @backlog = if @slot.has_failed { Backlog { own: @slot.value, seen: read_stored() } } else { none }
  line.tell_of_save(changed.charter, is_accepted)
  is_accepted
}

// Takes in any saves that this tab has missed, as one that the browser has frozen does.
pub fn catch_up() {
  work = @backlog else return @slot.read_again()
  stored = read_stored()
  line.tell_of_lost_work(work.lost_to(stored))
  @backlog = Backlog { own: once_caught_up(stored), seen: stored }
}

// The games that this tab would have if it caught up now. Reading them changes nothing.
pub helper latest() {
  var stored = read_stored()

  // Like the slot, this keeps the games that it has if they give way to text that can't be read.
  live other_tabs =
    storage.watch(shelf_key, on.outside_change: @stored = read_stored(if_unreadable: @stored))

  pub live games = once_caught_up(@stored).games
}

fn once_caught_up(stored: Shelf) -> Shelf { @backlog?.joined_with(stored) else stored }

fn read_stored(if_unreadable: Shelf = Shelf {}) -> Shelf {
  text = Storage.get(:local, shelf_key) else return Shelf {}
  read_shelf(text) else if_unreadable
}
