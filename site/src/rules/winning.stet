// The proofs that a town can be won by its own past, or by any other history that explains it. None
// of this file is compiled.
import ./era { Era }
import ./game { Game, Placement, is_solved, own_game }
import ./square { square_count }
import ./trail { first_unsettled, is_on_track, is_open, past_eras, progress }
import ./upper_layers { follower_is_accepted, follower_is_on_track, has_followed }

// Someone who follows a solution from the top down finds each era open in time, is never refused a
// tile, and ends with a full progress bar.
pub proof fn any_solution_wins(game: Game, solution: Game, era: Era) {
  require is_solved(solution) and has_followed(game, solution, era)
  claim is_open(era, first_unsettled(game))
  claim every square in 0..square_count {
    tile = solution.at(era, square)
    game.at(era, square) == tile or game.refusal(Placement { era, square, tile }) is none
  }

  claim first_unsettled(solution) is none and progress(solution) == past_eras

  prove every oddity in game.town.oddities {
    oddity.is_explained(game.history) or every newer: Era {
      if era.is_older_than(newer) { is_on_track(game, oddity, newer) }
    }
  } by {
    follower_is_on_track(game, solution, oddity, era)
  }

  prove every square in 0..square_count {
    tile = solution.at(era, square)
    game.at(era, square) == tile or game.refusal(Placement { era, square, tile }) is none
  } by {
    if game.at(era, square) != solution.at(era, square) {
      follower_is_accepted(game, solution, era, square)
    }
  }
}

// Every town has a solution, which is its own past, and so the first layer is always open.
pub proof fn every_town_can_be_won(game: Game) {
  claim is_solved(own_game(game.town))
  claim is_open(:victorian, first_unsettled(game))

  prove every oddity in game.town.oddities {
    oddity.is_explained(game.history) or is_on_track(game, oddity, :today)
  } by {
    follower_is_on_track(game, own_game(game.town), oddity, :victorian)
  }
}
