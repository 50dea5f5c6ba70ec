// A tab's work that the browser hasn't saved, and how it joins what other tabs have saved since.
import ../founding/atlas { Charter }
import ./shelf { Shelf, most_games }

// `own` is the games as this tab has them, and `seen` is what the browser held when it last looked.
pub data Backlog { own: Shelf, seen: Shelf }

fn Backlog.has_changed(self, charter: Charter) -> Bool {
  @own.has(charter) and @own.game_for(charter) != @seen.game_for(charter)
}

// The games that have unsaved work, most recently changed first.
pub fn Backlog.unsaved(self) -> List<Charter> {
  @own.charters().filter(charter => @has_changed(charter))
}

// Whether another tab has saved a game in place of this one. A game that has only dropped off the
// shelf, or was cleared to make room, has no save to give way to.
fn Backlog.is_overtaken(self, charter: Charter, stored: Shelf) -> Bool {
  stored.has(charter) and stored.game_for(charter) != @seen.game_for(charter)
}

// The games to have once the browser is found to hold `stored`.
pub fn Backlog.joined_with(self, stored: Shelf) -> Shelf {
  // Each game is this tab's if only this tab has changed it, and otherwise is as it was saved. Only
  // a full shelf leaves one out.
  claim every charter: Charter {
    seen = @seen.game_for(charter)
    is_own = @own.has(charter)
      and @own.game_for(charter) != seen
      and (not stored.has(charter) or stored.game_for(charter) == seen)
    result.game_for(charter) == (if is_own { @own } else { stored }).game_for(charter)
      or (result.games.size == 200 and not result.has(charter))
  }

  // Nobody saves over work that they haven't seen.
  claim every game in result.games {
    stored.games.has(game)
      or not stored.has(game.charter)
      or stored.game_for(game.charter) == @seen.game_for(game.charter)
  }

  kept = @unsaved().filter(charter => not @is_overtaken(charter, stored))
  var games = kept.map(charter => @own.game_for(charter))
    + stored.games.filter(game => not kept.has(game.charter))

  // Until the oldest make way, no game is left out.
  prove every charter: Charter {
    (Shelf { games }).game_for(charter)
      == (if kept.has(charter) { @own } else { stored }).game_for(charter)
  }

  games.truncate(most_games)
  Shelf { games }
}

// The games whose unsaved work that loses.
pub fn Backlog.lost_to(self, stored: Shelf) -> List<Charter> {
  claim every charter: Charter {
    (seen, own, saved) = (@seen.game_for(charter), @own.game_for(charter), stored.game_for(charter))
    result.has(charter)
      == (@own.has(charter)
        and stored.has(charter)
        and own != seen
        and saved != seen
        and saved != own)
  }

  @unsaved().filter(
    charter => @is_overtaken(charter, stored) and stored.game_for(charter) != @own.game_for(charter)
  )
}
