// Hints, which are read from the town's own past.
import ./era { Era }
import ./game { Game, Placement }
import ./oddity { Oddity }
import ./square { Square, square_count }
import ./tile { Tile }

// A tile to lay, or one that's in the way and has to be lifted.
pub type Hint = lay(Placement) | lift(Placement)

pub fn Hint.placement(self) -> Placement {
  match self {
    :lay(placement) | :lift(placement) => placement
  }
}

// Whether what a hint says of the town's own past is true, and its move would be allowed.
pub spec fn is_sound(hint: Hint, game: Game) -> Bool {
  Placement { era, square, tile } = hint.placement()
  match hint {
    :lay(move) => game.town.past[square].at(era) == tile and game.refusal(move) is none
    :lift(_) => game.town.past[square].at(era) != tile and game.history[square].laid(era) == tile
  }
}

// The next step that brings the oddity's squares closer to the town's own past.
pub fn hint_for(game: Game, oddity: Oddity) -> Hint? {
  claim if game.town.oddities.has(oddity) { (result is none) == oddity.is_explained(game.history) }
  claim if result is some(hint) { is_sound(hint, game) }
  claim never panics

  if oddity.is_explained(game.history) { return none }

  sites = oddity.sites(game.town.past)
  for depth, era in Era.all {
    invariant every square in sites {
      every newer: Era { newer.depth() >= depth or not differs(game, newer, square) }
    }

    for square in sites {
      if differs(game, era, square) { return mend(game, era, square) }
    }
  }

  none
}

fn differs(game: Game, era: Era, square: Square) -> Bool {
  game.at(era, square) != game.town.past[square].at(era)
}

spec fn first_differs(game: Game, era: Era, square: Square) -> Bool {
  differs(game, era, square) and every newer: Era {
    if era.is_older_than(newer) { not differs(game, newer, square) }
  }
}

// The step for a square that first differs from the town's own past in this era.
fn mend(game: Game, first_era: Era, first_square: Square) -> Hint {
  proved require first_differs(game, first_era, first_square)
  claim is_sound(result, game)
  claim never panics
  claim terminates

  var era = first_era, square = first_square
  loop {
    invariant first_differs(game, era, square)
    decreases era.depth()

    tile = game.town.past[square].laid(era) else return lifting(game, era, square)
    if game.left(era, tile) > 0 { return :lay(Placement { era, square, tile }) }

    other = misplaced(game, era, tile) else panic("the tray's tiles are all on the map")
    if differs(game, era, other) { return lifting(game, era, other) }

    // The tile is right for that square, but there it should have carried on from a layer above.
    era = Era.all.first_where(above => differs(game, above, other))
      else panic("a layer above differs")
    square = other
  }
}

fn lifting(game: Game, era: Era, square: Square) -> Hint {
  :lift(Placement { era, square, tile: game.at(era, square) })
}

// A square where the player has laid this tile, though the town's own past lays none.
fn misplaced(game: Game, era: Era, tile: Tile) -> Square? {
  for square in 0..square_count {
    is_laid = game.history[square].laid(era) == tile
    if is_laid and game.town.past[square].laid(era) != tile { return square }
  }

  none
}
