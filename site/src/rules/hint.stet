// Hints, which are read from the town's own past.
import ./change { presumed_tile_fits }
import ./column { Column }
import ./era { Era }
import ./game { Game, Placement, own_game }
import ./oddity { Oddity }
import ./square { Square, square_count }
import ./tile { Tile }
import ./trail { can_reach, is_on_track, next_era, real_trail_reaches }

// A tile to lay, or one that's in the way and has to be lifted.
pub type Hint = lay(Placement) | lift(Placement)

pub fn Hint.placement(self) -> Placement {
  match self {
    :lay(placement) | :lift(placement) => placement
  }
}

// Whether what a hint says of the town's own past is true, and its move would be allowed.
pub spec fn is_sound(hint: Hint, game: Game) -> Bool {
  Placement { era, square, tile } = hint.placement()
  match hint {
    :lay(move) => game.town.past[square].at(era) == tile and game.refusal(move) is none
    :lift(_) => game.town.past[square].at(era) != tile and game.history[square].laid(era) == tile
  }
}

// How far a layer of a square is from the town's own. A wrong tile is further than a missing one.
spec fn distance(column: Column, own: Column, era: Era) -> Int {
  if column.laid(era) == own.laid(era) { 0 } else if column.laid(era) is none { 1 } else { 2 }
}

// Whether following a hint brings its square, in its era, nearer to the town's own past.
pub spec fn makes_headway(hint: Hint, game: Game) -> Bool {
  Placement { era, square, tile } = hint.placement()
  (column, own) = (game.history[square], game.town.past[square])
  wanted = if hint is :lay(_) { tile } else { column.presumed(era) }
  column.accepts(era, wanted)
    and distance(column.with_tile(era, wanted), own, era) < distance(column, own, era)
}

// The next step that brings the oddity's squares closer to the town's own past.
pub fn hint_for(game: Game, oddity: Oddity) -> Hint? {
  claim if game.town.oddities.has(oddity) { (result is none) == oddity.is_explained(game.history) }
  claim if result is some(hint) { is_sound(hint, game) and makes_headway(hint, game) }

  // It never skips a layer in which one of the oddity's squares has still to be mended.
  claim if result is some(hint) {
    every square in oddity.sites(game.town.past) {
      every newer: Era {
        if hint.placement().era.is_older_than(newer) { not differs(game, newer, square) }
      }
    }
  }

  claim never panics

  if oddity.is_explained(game.history) { return none }

  sites = oddity.sites(game.town.past)
  for depth, era in Era.all {
    invariant every square in sites {
      every newer: Era { newer.depth() >= depth or not differs(game, newer, square) }
    }

    for square in sites {
      if differs(game, era, square) { return mend(game, era, square) }
    }
  }

  none
}

// A hint never lies beneath the era in which its oddity needs a tile, so it can be turned to.
pub proof fn a_hint_is_within_reach(game: Game, oddity: Oddity, era: Era) {
  require game.town.oddities.has(oddity) and next_era(game, oddity) == era
  claim hint_for(game, oddity) is some(hint) and not hint.placement().era.is_older_than(era)

  step = hint_for(game, oddity) else return
  if not step.placement().era.is_older_than(era) { return }

  // Otherwise the oddity's squares would match the town's own past in this era.
  past = game.town.past
  prove every square in oddity.place {
    if past[square].at(oddity.era) == oddity.cause {
      game.at(era, square) == past[square].at(era)
        and can_reach(game.town, oddity, era, game.at(era, square))
    }
  } by {
    prove oddity.sites(past).has(square)
    real_trail_reaches(own_game(game.town), oddity, square, era)
  }

  // And then it would need no tile here.
  prove if era == oddity.era {
    oddity.is_explained(game.history)
  } else {
    is_on_track(game, oddity, era)
  }
}

fn differs(game: Game, era: Era, square: Square) -> Bool {
  game.at(era, square) != game.town.past[square].at(era)
}

spec fn first_differs(game: Game, era: Era, square: Square) -> Bool {
  differs(game, era, square) and every newer: Era {
    if era.is_older_than(newer) { not differs(game, newer, square) }
  }
}

// The step for a square that first differs from the town's own past in this era.
fn mend(game: Game, first_era: Era, first_square: Square) -> Hint {
  proved require first_differs(game, first_era, first_square)
  claim is_sound(result, game) and makes_headway(result, game)
  claim not result.placement().era.is_older_than(first_era)
  claim never panics
  claim terminates

  var era = first_era, square = first_square
  loop {
    invariant first_differs(game, era, square) and not era.is_older_than(first_era)
    decreases era.depth()

    tile = game.town.past[square].laid(era) else return lifting(game, era, square)
    if game.left(era, tile) > 0 { return :lay(Placement { era, square, tile }) }

    other = misplaced(game, era, tile) else panic("the tray's tiles are all on the map")
    if differs(game, era, other) { return lifting(game, era, other) }

    // The tile is right for that square, but there it should have carried on from a layer above.
    era = Era.all.first_where(above => differs(game, above, other))
      else panic("a layer above differs")
    square = other
  }
}

fn lifting(game: Game, era: Era, square: Square) -> Hint {
  proved require differs(game, era, square) and game.history[square].laid(era) is not none
  claim is_sound(result, game) and makes_headway(result, game) and result.placement().era == era

  prove game.history[square].accepts(era, game.history[square].presumed(era)) by {
    newer = Era.all[era.depth() - 1]
    presumed_tile_fits(game.at(newer, square), newer, era)
  }

  :lift(Placement { era, square, tile: game.at(era, square) })
}

// A square where the player has laid this tile, though the town's own past lays none.
fn misplaced(game: Game, era: Era, tile: Tile) -> Square? {
  for square in 0..square_count {
    is_laid = game.history[square].laid(era) == tile
    if is_laid and game.town.past[square].laid(era) != tile { return square }
  }

  none
}
