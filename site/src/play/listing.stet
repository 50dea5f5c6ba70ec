// The saved games as Towns lists them.
import ../founding/atlas { Atlas, Charter, found }
import ../rules/digging { Passed, earned, first_unpassed, has_passed }
import ../rules/era { Era }
import ../rules/game { Game, placements }
import ../rules/standing { Standing }
import ../rules/trail
import ./shelf { Shelf }

pub data Listing {
  key charter: Charter,
  name: Text,
  explained: Int,
  oddities: Int,
  is_finished: Bool,
}

// Each game is found and replayed as it is when it's opened, since its save may be damaged.
pub fn listings(shelf: Shelf) -> List<Listing> {
  shelf.charters().filter_map(charter => {
    atlas = found(charter)
    saved = shelf.game_for(charter)
    listing(atlas, Game.replay(atlas.town, saved.moves), saved.passed)
  })
}

fn listing(atlas: Atlas, game: Game, claimed: Passed) -> Listing? {
  claim (result is none) == every column in game.history {
    every era: Era { column.laid(era) is none }
  }

  // A line says "Finished" exactly when the page would show the finale.
  spec era_in_play = if atlas.charter.is_hard {
    first_unpassed(earned(game, claimed))
  } else {
    trail.first_unsettled(game)
  }

  claim if result is some(line) { line.is_finished == (era_in_play is none) }

  // A hard game's line tells no more than its digs have.
  claim if atlas.charter.is_hard and result is some(line) {
    line.explained == game.town.oddities.count(oddity => has_passed(earned(game, claimed), oddity))
  }

  if placements(game.history).is_empty() { return none }
  standing = Standing(game, atlas.charter.is_hard, claimed)
  answered = standing.answered()
  Listing {
    charter: atlas.charter,
    name: atlas.name,
    explained: answered.count(is_answered => is_answered),
    oddities: answered.size,
    is_finished: standing.is_finished(),
  }
}
