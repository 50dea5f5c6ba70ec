// Whether a layer could be passed at all. The calendar judges each trail by itself, so a layer can
// open in which two of them need the same tile, or the same square.
import ./era { Era }
import ./game { Game, Placement, is_solved, own_game }
import ./oddity { Oddity }
import ./square { Square, square_count }
import ./tile { Tile }
import ./trail {
  can_reach, first_unsettled, is_on_track, is_open, next_era, promising_tiles, real_trail_reaches,
}
import ./upper_layers {
  follower_is_accepted, has_followed, has_same_layers_above, only_upper_layers_open_an_era,
}

// Whether a dig in this open era would fail however its tray were laid.
pub fn is_dead_end(game: Game, era: Era) -> Bool {
  claim if is_open(era, first_unsettled(game)) {
    result == every other: Game {
      if has_same_layers_above(other, game, era) { first_unsettled(other) == era }
    }
  }

  (lifted, needs) = (with_layer_lifted(game, era), needs_in(game, era))
  way = way_through(lifted, era, needs)

  prove every other: Game {
    if is_open(era, first_unsettled(game)) and has_same_layers_above(other, game, era) {
      has_followed(lifted, other, era)
        and (first_unsettled(other) != era) == are_met(needs, other, era)
    }
  } by {
    needs_decide_the_dig(game, other, era)
  }

  prove if way is some(found) { has_same_layers_above(found, game, era) }
  way is none
}

// Nobody is sent up to undo layers that they could still win from.
pub proof fn a_solution_meets_no_dead_end(game: Game, solution: Game, era: Era) {
  require is_solved(solution) and has_same_layers_above(solution, game, era)
  claim not is_dead_end(game, era)

  only_upper_layers_open_an_era(solution, game, era)
}

// Nor is anyone sent up from 1880, which has no trail above it to change.
pub proof fn the_first_layer_is_no_dead_end(game: Game) {
  claim not is_dead_end(game, :victorian)

  a_solution_meets_no_dead_end(game, own_game(game.town), :victorian)
}

// What an oddity asks of a layer, which is that enough of its place has one of these tiles.
data Need { oddity: Oddity, tiles: List<Tile> }

fn needs_in(game: Game, era: Era) -> List<Need> {
  game.town.oddities
    .filter(oddity => not era.is_older_than(oddity.era))
    .map(oddity => need_of(game, oddity, era))
}

fn need_of(game: Game, oddity: Oddity, era: Era) -> Need {
  Need { oddity, tiles: promising_tiles(game.town, oddity, era) }
}

fn Need.is_met(self, game: Game, era: Era) -> Bool {
  @oddity.holds(square => @tiles.has(game.at(era, square)))
}

spec fn are_met(needs: [Need], game: Game, era: Era) -> Bool {
  every need in needs { need.is_met(game, era) }
}

// A dig passes exactly when every need is met.
proof fn needs_decide_the_dig(game: Game, other: Game, era: Era) {
  require has_same_layers_above(other, game, era) and is_open(era, first_unsettled(game))
  claim (first_unsettled(other) != era) == are_met(needs_in(game, era), other, era)

  only_upper_layers_open_an_era(game, other, era)
  prove every oddity in game.town.oddities {
    (next_era(other, oddity) != era)
      == (era.is_older_than(oddity.era) or need_of(game, oddity, era).is_met(other, era))
  } by {
    need_decides_the_oddity(other, oddity, era)
  }

  prove (first_unsettled(other) != era)
    == every oddity in game.town.oddities { next_era(other, oddity) != era }
}

proof fn need_decides_the_oddity(game: Game, oddity: Oddity, era: Era) {
  require game.town.oddities.has(oddity) and is_open(era, first_unsettled(game))
  claim (next_era(game, oddity) != era)
    == (era.is_older_than(oddity.era) or need_of(game, oddity, era).is_met(game, era))

  if era.is_older_than(oddity.era) { return }
  prove need_of(game, oddity, era).is_met(game, era)
    == if era == oddity.era {
      oddity.is_explained(game.history)
    } else {
      is_on_track(game, oddity, era)
    }

  prove every square in oddity.place {
    if game.at(oddity.era, square) == oddity.cause {
      can_reach(game.town, oddity, era, game.at(era, square))
    }
  } by {
    real_trail_reaches(game, oddity, square, era)
  }
}

// Whatever meets the need has laid a tile on one of these squares. A river or a wall needs all of
// its squares, so there's no choice of where to begin.
fn Need.gaps(self, game: Game, era: Era) -> List<Square> {
  claim every square in result { not @tiles.has(game.at(era, square)) }
  claim every other: Game {
    if @is_met(other, era) and not @is_met(game, era) {
      any square in result { @tiles.has(other.at(era, square)) }
    }
  }

  var gaps = @oddity.place.filter(square => not @tiles.has(game.at(era, square)))
  if @oddity.extent() == :all_along { gaps.truncate(1) }
  gaps
}

fn with_layer_lifted(game: Game, era: Era) -> Game {
  claim has_same_layers_above(result, game, era)
  claim every square in 0..square_count { result.history[square].laid(era) is none }

  var lifted = copy game
  for square in 0..square_count {
    invariant has_same_layers_above(lifted, game, era)
    invariant every done in 0..square { lifted.history[done].laid(era) is none }

    if lifted.history[square].laid(era) is not none {
      lifted.lift(era, square) catch _ { panic("a laid tile wasn't lifted") }
    }
  }

  lifted
}

// The game with more tiles laid on the layer's empty squares, so that every need is met.
fn way_through(game: Game, era: Era, needs: [Need]) -> Game? {
  claim if result is some(way) {
    has_same_layers_above(way, game, era) and are_met(needs, way, era)
  }

  claim if result is none {
    every other: Game {
      not (has_followed(game, other, era) and are_met(needs, other, era))
    }
  }

  need = needs.first_where(need => not need.is_met(game, era)) else return game
  gaps = need.gaps(game, era)
  for done, square in gaps {
    invariant every other: Game {
      if has_followed(game, other, era) and are_met(needs, other, era) {
        every tried in gaps[..done] { not need.tiles.has(other.at(era, tried)) }
      }
    }

    for at, tile in need.tiles {
      invariant every other: Game {
        if has_followed(game, other, era) and are_met(needs, other, era) {
          not need.tiles[..at].has(other.at(era, square))
        }
      }

      move = Placement { era, square, tile }
      prove every other: Game {
        if has_followed(game, other, era) and other.at(era, square) == tile {
          game.history[square].laid(era) is none and game.refusal(move) is none
        }
      } by {
        follower_is_accepted(game, other, era, square)
      }

      if game.history[square].laid(era) is not none or game.refusal(move) is not none { continue }
      var next = copy game
      next.lay(move) catch _ { panic("an allowed move was refused") }
      if way_through(next, era, needs) is some(way) { return way }
    }
  }

  none
}
