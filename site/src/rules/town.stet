// A puzzle: some oddities, and one history that explains them all.
import ./column { Column }
import ./era { Era }
import ./oddity { History, Oddity }
import ./square { Square, square_count }
import ./tile { Tile }

// A tile that a hard game adds to an era's tray, though the town's own past has no use for it.
pub data FalseTile { era: Era, tile: Tile }

// This type holds the third rule of the game. A town can only be made from a whole history, and
// both the modern map and the tiles that the player gets are read from that.
pub type Town {
  pub readonly past: History,
  pub readonly oddities: List<Oddity>,
  pub readonly false_tiles: List<FalseTile> = [],
}
  claim every oddity in @oddities { oddity.is_explained(@past) }
  // There's something to explain, and none of it is explained until a tile has been laid.
  claim not @oddities.is_empty()
  claim every oddity in @oddities { not oddity.is_explained(untouched(@past)) }

// The same modern town, with nothing laid beneath it.
pub fn untouched(history: History) -> History {
  List.filled_by(square_count, square => Column(history[square].at(:today)))
}

pub fn Town.from_history(take past: History, take oddities: List<Oddity>) -> Town? {
  claim (result is not none)
    == (not oddities.is_empty() and every oddity in oddities {
      oddity.is_explained(past) and not oddity.is_explained(untouched(past))
    })

  claim if result is some(town) { town.past == past and town.oddities == oddities }
  claim if result is some(town) { town.false_tiles.is_empty() }

  start = untouched(past)
  if oddities.is_empty() or oddities.any(oddity => oddity.is_explained(start)) { return none }
  if not oddities.all(oddity => oddity.is_explained(past)) { return none }
  Town { past, oddities }
}

pub fn Town.with_false_tiles(self, take false_tiles: List<FalseTile>) -> Town {
  Town { ..self, false_tiles }
}

pub fn Town.today(self, square: Square) -> Tile { @past[square].at(:today) }

// How many of a tile have been laid in an era.
pub fn count_laid(history: History, era: Era, tile: Tile) -> Int {
  history.count(column => column.laid(era) == tile)
}

// The player gets the tiles that it takes to lay the town's own past, and one of each false kind.
pub fn Town.stock(self, era: Era, tile: Tile) -> Int {
  count_laid(@past, era, tile) + Int(@false_tiles.has(FalseTile { era, tile }))
}

// The kinds of tile in an era's tray. Their order says nothing about where they go, or which are
// false.
pub fn Town.tray(self, era: Era) -> List<Tile> {
  claim every tile: Tile { result.has(tile) == (@stock(era, tile) > 0) }

  kinds = Set.of(@past.filter_map(column => column.laid(era)))
  Tile.all.filter(tile => kinds.has(tile) or @false_tiles.has(FalseTile { era, tile }))
}
