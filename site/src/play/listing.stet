// The saved games as Towns lists them.
import ../founding/atlas { Atlas, Charter, found }
import ../rules/era { Era }
import ../rules/game { Game, placements }
import ../rules/trail
import ./shelf { Shelf }

pub data Listing { key charter: Charter, name: Text, explained: Int, oddities: Int }

pub fn Listing.is_finished(self) -> Bool { @explained == @oddities }

// Each game is found and replayed as it is when it's opened, since its save may be damaged.
pub fn listings(shelf: Shelf) -> List<Listing> {
  shelf.charters().filter_map(charter => {
    atlas = found(charter)
    listing(atlas, Game.replay(atlas.town, shelf.game_for(charter).moves))
  })
}

fn listing(atlas: Atlas, game: Game) -> Listing? {
  claim (result is none) == every column in game.history {
    every era: Era { column.laid(era) is none }
  }

  // A line says "Finished" exactly when the page would show the finale.
  claim if result is some(line) { line.is_finished() == (trail.frontier(game) is none) }

  if placements(game.history).is_empty() { return none }
  Listing {
    charter: atlas.charter,
    name: atlas.name,
    explained: game.town.oddities.count(oddity => oddity.is_explained(game.history)),
    oddities: game.town.oddities.size,
  }
}
