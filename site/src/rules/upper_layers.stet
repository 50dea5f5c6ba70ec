// What follows when two games have the same layers above an era. None of this file is compiled.
import ./era { Era }
import ./game { Game, Placement }
import ./oddity { Oddity }
import ./square { Square, square_count }
import ./trail { can_reach, first_unsettled, is_on_track, is_open, real_trail_reaches }

pub spec fn has_same_layers_above(game: Game, other: Game, era: Era) -> Bool {
  game.town == other.town and every square in 0..square_count {
    every newer: Era {
      if era.is_older_than(newer) { game.at(newer, square) == other.at(newer, square) }
    }
  }
}

// No tile in an era, or beneath it, has any say in whether it's open.
pub proof fn only_upper_layers_open_an_era(before: Game, after: Game, era: Era) {
  require has_same_layers_above(after, before, era) and is_open(era, first_unsettled(before))
  claim is_open(era, first_unsettled(after))

  prove every oddity in after.town.oddities {
    oddity.is_explained(after.history) or every newer: Era {
      if era.is_older_than(newer) { is_on_track(after, oddity, newer) }
    }
  } by {
    if oddity.is_explained(before.history) {
      follower_is_on_track(after, before, oddity, era)
    } else {
      prove every newer: Era {
        if era.is_older_than(newer) { is_on_track(after, oddity, newer) }
      } by {
        prove is_on_track(before, oddity, newer)
      }
    }
  }
}

// An oddity that another game explains is still on track in one with the same upper layers.
pub proof fn follower_is_on_track(game: Game, solution: Game, oddity: Oddity, era: Era) {
  require has_same_layers_above(game, solution, era) and oddity.is_explained(solution.history)
  claim oddity.is_explained(game.history) or every newer: Era {
    if era.is_older_than(newer) { is_on_track(game, oddity, newer) }
  }

  if era.is_older_than(oddity.era) { return }

  prove every newer: Era {
    if era.is_older_than(newer) { is_on_track(game, oddity, newer) }
  } by {
    prove every square in oddity.place {
      if solution.at(oddity.era, square) == oddity.cause {
        can_reach(game.town, oddity, newer, game.at(newer, square))
      }
    } by {
      real_trail_reaches(solution, oddity, square, newer)
    }
  }
}

// Whether a player has laid all of a solution's tiles above `era`, and no wrong ones in it.
pub spec fn has_followed(game: Game, solution: Game, era: Era) -> Bool {
  has_same_layers_above(game, solution, era) and every square in 0..square_count {
    laid = game.history[square].laid(era)
    laid is none or laid == solution.history[square].laid(era)
  }
}

// Someone who has followed another game so far is never refused its next tile.
pub proof fn follower_is_accepted(game: Game, solution: Game, era: Era, square: Square) {
  require has_followed(game, solution, era) and game.at(era, square) != solution.at(era, square)
  claim game.refusal(Placement { era, square, tile: solution.at(era, square) }) is none

  newer = era.newer() else return
  tile = solution.at(era, square)
  prove game.at(newer, square) == solution.at(newer, square)
  prove solution.history[square].laid(era) == tile and game.history[square].laid(era) is none
  prove game.history.count(column => column.laid(era) == tile)
    < solution.history.count(column => column.laid(era) == tile)
}
