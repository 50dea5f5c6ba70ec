// A slow, plain search for a way of laying an era's tray that would pass a dig.
import ./era { Era }
import ./game { Game, Placement, placements }
import ./square { Square }
import ./trail { first_unsettled, next_era }

// It leaves a square empty if it can, and doesn't plan ahead.
pub fn plain_way(game: Game, era: Era) -> Game? {
  above = placements(game.history).filter(move => era.is_older_than(move.era))

  // A tile that's in no oddity's place can't help.
  var squares = List<Square>()
  for square in game.town.oddities.flat_map(oddity => oddity.place) { squares.push_unique(square) }
  decide(Game.replay(game.town, above), era, squares)
}

// Tries the first undecided square empty, and then with each tile of the tray.
fn decide(game: Game, era: Era, undecided: [Square]) -> Game? {
  square = undecided.first() else return if first_unsettled(game) != era { game } else { none }
  rest = undecided[1..]
  var choices: List<Game> = [game]
  for tile in game.town.tray(era) {
    var laid = copy game
    laid.lay(Placement { era, square, tile }) catch _ { continue }
    choices.push(laid)
  }

  // It's no use going on once all of an oddity's place is decided, and it still needs a tile.
  decided = game.town.oddities.filter(
    oddity => oddity.place.has(square) and not oddity.place.any(at => rest.has(at))
  )
  for choice in choices {
    if decided.any(oddity => next_era(choice, oddity) == era) { continue }
    if decide(choice, era, rest) is some(way) { return way }
  }

  none
}
