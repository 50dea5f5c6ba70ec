// Hints, which are read from the town's own past.
import ./era { Era }
import ./game { Game, Placement }
import ./oddity { Oddity }
import ./square { Square, square_count }
import ./tile { Tile }

// A tile to lay, or one that's in the way and has to be lifted.
pub type Hint = lay(Placement) | lift(Placement)

pub fn Hint.placement(self) -> Placement {
  match self {
    :lay(placement) | :lift(placement) => placement
  }
}

// The next step that brings the oddity's squares closer to the town's own past.
pub fn hint_for(game: Game, oddity: Oddity) -> Hint? {
  if oddity.is_explained(game.history) { return none }

  sites = oddity.sites(game.town.past)
  for era in Era.all {
    for square in sites {
      if game.at(era, square) != game.town.past[square].at(era) { return mend(game, era, square) }
    }
  }

  none
}

fn mend(game: Game, era: Era, square: Square) -> Hint? {
  tile = game.town.past[square].laid(era) else return lifting(game, era, square)
  if game.left(era, tile) > 0 { return :lay(Placement { era, square, tile }) }
  lifting(game, era, try misplaced(game, era, tile))
}

fn lifting(game: Game, era: Era, square: Square) -> Hint {
  :lift(Placement { era, square, tile: game.at(era, square) })
}

// A square where the player has laid this tile, though the town's own past has none.
fn misplaced(game: Game, era: Era, tile: Tile) -> Square? {
  for square in 0..square_count {
    is_laid = game.history[square].laid(era) == tile
    if is_laid and game.town.past[square].laid(era) != tile { return square }
  }

  none
}
