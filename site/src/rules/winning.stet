// The proofs that a town can be won by its own past, or by any other history that explains it. None
// of this file is compiled.
import ./era { Era, era_count }
import ./game { Game, Placement, own_game }
import ./hint { hint_for }
import ./oddity { Oddity }
import ./square { Square, square_count }
import ./trail { can_reach, first_unsettled, is_on_track, is_open, next_era, past_eras, progress }

pub spec fn is_solved(game: Game) -> Bool {
  every oddity in game.town.oddities { oddity.is_explained(game.history) }
}

// Whether a player has laid all of a solution's tiles above `era`, and no wrong ones in it.
pub spec fn has_followed(game: Game, solution: Game, era: Era) -> Bool {
  game.town == solution.town and every square in 0..square_count {
    laid = game.history[square].laid(era)
    (laid is none or laid == solution.history[square].laid(era)) and every newer: Era {
      if era.is_older_than(newer) { game.at(newer, square) == solution.at(newer, square) }
    }
  }
}

// Someone who follows a solution from the top down finds each era open in time, is never refused a
// tile, and ends with a full progress bar.
pub proof fn any_solution_wins(game: Game, solution: Game, era: Era) {
  require is_solved(solution) and has_followed(game, solution, era)
  claim is_open(era, first_unsettled(game))
  claim every square in 0..square_count {
    tile = solution.at(era, square)
    game.at(era, square) == tile or game.refusal(Placement { era, square, tile }) is none
  }

  claim first_unsettled(solution) is none and progress(solution) == past_eras

  prove every oddity in game.town.oddities {
    oddity.is_explained(game.history) or every newer: Era {
      if era.is_older_than(newer) { is_on_track(game, oddity, newer) }
    }
  } by {
    follower_is_on_track(game, solution, oddity, era)
  }

  prove every square in 0..square_count {
    tile = solution.at(era, square)
    game.at(era, square) == tile or game.refusal(Placement { era, square, tile }) is none
  } by {
    if game.at(era, square) != solution.at(era, square) {
      follower_is_accepted(game, solution, era, square)
    }
  }
}

// Every town has a solution, which is its own past, and so the first layer is always open.
pub proof fn every_town_can_be_won(game: Game) {
  claim is_solved(own_game(game.town))
  claim is_open(:victorian, first_unsettled(game))

  prove every oddity in game.town.oddities {
    oddity.is_explained(game.history) or is_on_track(game, oddity, :today)
  } by {
    follower_is_on_track(game, own_game(game.town), oddity, :victorian)
  }
}

// A hint never lies beneath the era in which its oddity needs a tile, so it can be turned to.
pub proof fn a_hint_is_within_reach(game: Game, oddity: Oddity, era: Era) {
  require game.town.oddities.has(oddity) and next_era(game, oddity) == era
  claim hint_for(game, oddity) is some(hint) and not hint.placement().era.is_older_than(era)

  step = hint_for(game, oddity) else return
  if not step.placement().era.is_older_than(era) { return }

  // Otherwise the oddity's squares would match the town's own past in this era.
  past = game.town.past
  prove every square in oddity.place {
    if past[square].at(oddity.era) == oddity.cause {
      game.at(era, square) == past[square].at(era)
        and can_reach(game.town, oddity, era, game.at(era, square))
    }
  } by {
    prove oddity.sites(past).has(square)
    real_trail_reaches(own_game(game.town), oddity, square, era)
  }

  // And then it would need no tile here.
  prove if era == oddity.era {
    oddity.is_explained(game.history)
  } else {
    is_on_track(game, oddity, era)
  }
}

pub spec fn has_same_layers_above(game: Game, other: Game, era: Era) -> Bool {
  game.town == other.town and every square in 0..square_count {
    every newer: Era {
      if era.is_older_than(newer) { game.at(newer, square) == other.at(newer, square) }
    }
  }
}

// No tile in an era, or beneath it, has any say in whether it's open.
pub proof fn only_upper_layers_open_an_era(before: Game, after: Game, era: Era) {
  require has_same_layers_above(after, before, era) and is_open(era, first_unsettled(before))
  claim is_open(era, first_unsettled(after))

  prove every oddity in after.town.oddities {
    oddity.is_explained(after.history) or every newer: Era {
      if era.is_older_than(newer) { is_on_track(after, oddity, newer) }
    }
  } by {
    if oddity.is_explained(before.history) {
      follower_is_on_track(after, before, oddity, era)
    } else {
      prove every newer: Era {
        if era.is_older_than(newer) { is_on_track(after, oddity, newer) }
      } by {
        prove is_on_track(before, oddity, newer)
      }
    }
  }
}

pub proof fn follower_is_accepted(game: Game, solution: Game, era: Era, square: Square) {
  require has_followed(game, solution, era) and game.at(era, square) != solution.at(era, square)
  claim game.refusal(Placement { era, square, tile: solution.at(era, square) }) is none

  newer = era.newer() else return
  tile = solution.at(era, square)
  prove game.at(newer, square) == solution.at(newer, square)
  prove solution.history[square].laid(era) == tile and game.history[square].laid(era) is none
  prove game.history.count(column => column.laid(era) == tile)
    < solution.history.count(column => column.laid(era) == tile)
}

proof fn follower_is_on_track(game: Game, solution: Game, oddity: Oddity, era: Era) {
  require game.town == solution.town and oddity.is_explained(solution.history)
  require every square in 0..square_count {
    every newer: Era {
      if era.is_older_than(newer) { game.at(newer, square) == solution.at(newer, square) }
    }
  }

  claim oddity.is_explained(game.history) or every newer: Era {
    if era.is_older_than(newer) { is_on_track(game, oddity, newer) }
  }

  if era.is_older_than(oddity.era) { return }

  prove every newer: Era {
    if era.is_older_than(newer) { is_on_track(game, oddity, newer) }
  } by {
    prove every square in oddity.place {
      if solution.at(oddity.era, square) == oddity.cause {
        can_reach(game.town, oddity, newer, game.at(newer, square))
      }
    } by {
      real_trail_reaches(solution, oddity, square, newer)
    }
  }
}

// A trail that has really been laid is one that the calendar allows for.
pub proof fn real_trail_reaches(game: Game, oddity: Oddity, square: Square, era: Era) {
  require game.at(oddity.era, square) == oddity.cause and not era.is_older_than(oddity.era)
  claim can_reach(game.town, oddity, era, game.at(era, square))
  decreases era_count - era.depth()

  older = era.older() else return
  if era == oddity.era { return }
  real_trail_reaches(game, oddity, square, older)
  prove if game.history[square].laid(older) is some(tile) { game.town.stock(older, tile) > 0 }
}
