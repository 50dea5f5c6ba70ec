// A player's attempt at a town's history, and the moves that change it.
import json { Json }
import ./change { leads_to, presumed_tile_fits }
import ./column { Column }
import ./era { Era }
import ./oddity { History }
import ./square { Square, square_count }
import ./tile { Tile }
import ./town { FalseTile, Town, count_laid, untouched }

pub data Placement { era: Era, square: Square, tile: Tile }
pub Placement is Json

pub type Refusal = does_not_fit | none_left | already_there

pub type Game { pub readonly town: Town, pub readonly history: History }
  // The modern town is never changed.
  claim every square in 0..square_count { @history[square].at(:today) == @town.today(square) }
  // No more tiles are on the map than came from the tray.
  claim every era: Era {
    every tile: Tile { count_laid(@history, era, tile) <= @town.stock(era, tile) }
  }

pub fn Game.new(take town: Town) -> Game {
  claim result.town == town
  claim every column in result.history {
    every era: Era { column.laid(era) is none }
  }

  claim every oddity in result.town.oddities { not oddity.is_explained(result.history) }

  history = untouched(town.past)
  Game { town, history }
}

// The game of someone who has laid the whole of the town's own past.
pub spec fn own_game(town: Town) -> Game { Game { town, history: town.past } }

pub spec fn is_solved(game: Game) -> Bool {
  every oddity in game.town.oddities { oddity.is_explained(game.history) }
}

pub fn Game.at(self, era: Era, square: Square) -> Tile { @history[square].at(era) }

// How many of a tile are still in an era's tray.
pub fn Game.left(self, era: Era, tile: Tile) -> Int {
  claim result >= 0
  claim result + @history.count(column => column.laid(era) == tile)
    == @town.past.count(column => column.laid(era) == tile)
      + Int(@town.false_tiles.has(FalseTile { era, tile }))

  @town.stock(era, tile) - count_laid(@history, era, tile)
}

// Why a tile can't be laid, or none if it can.
pub fn Game.refusal(self, move: Placement) -> Refusal? {
  spec is_new = @at(move.era, move.square) != move.tile
  spec fits = move.era.newer() is some(next)
    and move.tile.stands_in(move.era)
    and leads_to(move.tile, @at(next, move.square))
  spec is_to_hand =
    @left(move.era, move.tile) > 0 or move.tile == @history[move.square].presumed(move.era)

  // A tile that fits and is in the tray is accepted, whatever the town's own past has there.
  claim (result is none) == (is_new and fits and is_to_hand)
  claim (result == :already_there) == not is_new
  claim (result == :does_not_fit) == (is_new and not fits)

  column = @history[move.square]
  if column.at(move.era) == move.tile { return :already_there }
  if not column.accepts(move.era, move.tile) { return :does_not_fit }

  // Going back to the presumed tile takes nothing from the tray.
  is_free = move.tile == column.presumed(move.era)
  if not is_free and @left(move.era, move.tile) == 0 { return :none_left }
  none
}

pub fn Game.lay(edit self, move: Placement) {
  claim fails == (old @refusal(move) is not none)
  claim if fails { identical(self, old self) } else { @at(move.era, move.square) == move.tile }
  claim if succeeds {
    @history[move.square] == (old @history)[move.square].with_tile(move.era, move.tile)
  }

  claim identical(@town, old @town)

  // A move never disturbs another square, or a later era of its own.
  claim every square in 0..square_count {
    square == move.square or @history[square] == old @history[square]
  }

  claim every era: Era {
    if move.era.is_older_than(era) { @at(era, move.square) == old @at(era, move.square) }
  }

  if @refusal(move) is some(refusal) { fail refusal }
  @history[move.square] = @history[move.square].with_tile(move.era, move.tile)
}

// Whether a sweep lays its tile on a square, or passes over it.
pub fn Game.can_sweep(self, move: Placement) -> Bool {
  claim result
    == (@refusal(move) is none and every era: Era {
      if era.year <= move.era.year { @history[move.square].laid(era) is none }
    })

  column = @history[move.square]
  @refusal(move) is none
    and Era.all.all(era => move.era.is_older_than(era) or column.laid(era) is none)
}

// A sweep never removes or replaces a tile that was laid, on any square or in any era.
pub proof fn a_sweep_keeps_every_tile(game: Game, move: Placement, era: Era, square: Square) {
  require game.can_sweep(move)
  claim if game.history[square].laid(era) is some(tile) {
    played(game.town, game.history, move)[square].laid(era) == tile
  }
}

// A player who has followed the town's own past so far is never refused its next tile.
pub proof fn own_past_can_be_laid(game: Game, newer: Era, era: Era, square: Square) {
  spec past = game.town.past

  require era.depth() == newer.depth() + 1
  require game.at(newer, square) == past[square].at(newer)
  require game.at(era, square) != past[square].at(era)
  require every other in 0..square_count {
    game.history[other].laid(era) is none or game.history[other].laid(era) == past[other].laid(era)
  }

  claim game.refusal(Placement { era, square, tile: past[square].at(era) }) is none
}

// Puts a laid tile back in the tray, with any older ones that relied on it.
pub fn Game.lift(edit self, era: Era, square: Square) {
  spec before = (old @history)[square]

  // A tile that was laid can always be taken back, even when the trays are empty.
  claim fails == (before.laid(era) is none)
  claim if fails {
    identical(self, old self)
  } else {
    @history[square] == before.with_tile(era, before.presumed(era))
  }

  claim if before.laid(era) is some(tile) {
    @history[square].laid(era) is none and @left(era, tile) == old @left(era, tile) + 1
  }

  claim every other in 0..square_count { other == square or @history[other] == old @history[other] }
  claim identical(@town, old @town)

  // The presumed tile always fits, so going back to it is never refused.
  prove era == :today or @history[square].accepts(era, @history[square].presumed(era)) by {
    if era.newer() is some(newer) { presumed_tile_fits(@at(newer, square), newer, era) }
  }

  @lay(Placement { era, square, tile: @history[square].presumed(era) })
}

pub spec fn are_laid_in(moves: [Placement], history: History) -> Bool {
  every move in moves { history[move.square].laid(move.era) == move.tile }
}

// Whether the moves include any tile that's laid on this square in this era.
pub spec fn mention(moves: [Placement], history: History, era: Era, square: Square) -> Bool {
  if history[square].laid(era) is some(tile) { moves.has(Placement { era, square, tile }) }
}

pub spec fn are_newest_first(moves: [Placement]) -> Bool {
  every later in 0..moves.size {
    every earlier in 0..later { not moves[earlier].era.is_older_than(moves[later].era) }
  }
}

// Every tile that has been laid, newest era first, which is an order that they can be laid in.
pub fn placements(history: History) -> List<Placement> {
  claim are_laid_in(result, history) and are_newest_first(result)
  claim every era: Era {
    every square in 0..square_count { mention(result, history, era, square) }
  }

  var found = List<Placement>()
  for depth, era in Era.all {
    for square, column in history {
      invariant are_newest_first(found) and every move in found { move.era.depth() <= depth }
      invariant every done: Era {
        every other in 0..square_count {
          if done.depth() < depth or (done == era and other < square) {
            mention(found, history, done, other)
          }
        }
      }

      if column.laid(era) is some(tile) { found.push(Placement { era, square, tile }) }
    }
  }

  found
}

// A history after a move, which is the same history if the move breaks a rule.
pub spec fn played(town: Town, history: [Column], move: Placement) -> List<Column> {
  require history.size == square_count
  claim result.size == square_count

  Placement { era, square, tile } = move
  column = history[square]
  is_to_hand = tile == column.presumed(era)
    or history.count(other => other.laid(era) == tile) < town.stock(era, tile)
  is_allowed = column.at(era) != tile and column.accepts(era, tile) and is_to_hand
  if is_allowed { history.with_item_at(square, column.with_tile(era, tile)) } else { history }
}

pub spec fn replayed(town: Town, moves: [Placement]) -> List<Column> {
  claim result.size == square_count

  last = moves.last() else return town.past.map(column => Column(column.at(:today)))
  played(town, replayed(town, moves[..moves.size - 1]), last)
}

// Plays the moves in a new game. They may have been saved by hand, so any that's refused is
// skipped.
pub fn Game.replay(take town: Town, moves: [Placement]) -> Game {
  claim result.town == town
  claim result.history == replayed(town, moves)
  claim never panics

  var game = Game(town)
  for at, move in moves {
    invariant game.town == old town and game.history == replayed(old town, moves[..at])

    if game.refusal(move) is none {
      game.lay(move) catch _ { panic("an allowed move was refused") }
    }
  }

  game
}
