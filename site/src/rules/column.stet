// One square of the town, through every era.
import ./change { fits_beneath, leads_to, presumed_tile_fits }
import ./era { Era, era_count }
import ./tile { Tile }

// This type holds the first rule of the game. No other file can write `tiles`, so every column
// anywhere in the page is a history that could have happened.
pub type Column { tiles: [Tile; era_count] }
  claim every depth in 1..era_count { leads_to(@tiles[depth], @tiles[depth - 1]) }
  claim every depth in 0..era_count { @tiles[depth].stands_in(Era.all[depth]) }

// The column beneath a modern tile, with nothing laid in it.
pub fn Column.new(today: Tile) -> Column {
  require today.stands_in(:today)
  claim result.at(:today) == today
  claim every era: Era { result.laid(era) is none }

  var tiles = [today; era_count]
  for depth in 1..era_count { tiles[depth] = tiles[depth - 1].presumed_in(Era.all[depth]) }

  Column { tiles }
}

pub fn Column.at(self, era: Era) -> Tile { @tiles[era.depth()] }

// What would lie in this era if nothing were laid there.
pub fn Column.presumed(self, era: Era) -> Tile {
  claim if era.newer() is some(next) {
    result == if @at(next).stands_in(era) { @at(next) } else { @at(next).before }
  }

  @tiles[max(era.depth() - 1, 0)].presumed_in(era)
}

// The tile that was laid in this era, if what lies there isn't just presumed.
pub fn Column.laid(self, era: Era) -> Tile? {
  claim (result is none) == (era == :today or @at(era) == @presumed(era))
  claim result is none or result == @at(era)

  if @at(era) == @presumed(era) { none } else { @at(era) }
}

// Today's town is given, so nothing can be laid in it.
pub fn Column.accepts(self, era: Era, tile: Tile) -> Bool {
  claim result == (era.newer() is some(next) and tile.stands_in(era) and leads_to(tile, @at(next)))

  era != :today and fits_beneath(tile, era, @tiles[era.depth() - 1])
}

// Lays a tile. An older tile that was laid beneath it stays for as long as it still fits.
pub fn Column.with_tile(self, era: Era, tile: Tile) -> Column {
  require @accepts(era, tile)
  claim result.at(era) == tile
  claim every other: Era {
    if era.is_older_than(other) { result.at(other) == @at(other) }
  }

  claim every other: Era {
    other == era or result.laid(other) is none or result.laid(other) == @laid(other)
  }

  // An older tile stays if it leads to what's now above it, and otherwise goes back to the tray.
  claim every older: Era {
    if older.is_older_than(era) and older.newer() is some(next) {
      if @laid(older) is some(kept) and leads_to(kept, result.at(next)) {
        result.at(older) == kept
      } else {
        result.laid(older) is none
      }
    }
  }

  // No work is lost needlessly: beneath a tile that hasn't changed, nothing changes.
  claim every older: Era {
    if older.is_older_than(era) and older.newer() is some(next) and result.at(next) == @at(next) {
      result.at(older) == @at(older)
    }
  }

  var tiles = @tiles
  tiles[era.depth()] = tile
  for depth in era.depth() + 1..era_count {
    // The column is mended from the top down, so the part that's done keeps the first rule.
    invariant every done in 1..depth { leads_to(tiles[done], tiles[done - 1]) }
    invariant every other in 0..era_count {
      if other < era.depth() or other >= depth { tiles[other] == @tiles[other] }
    }

    invariant every done in era.depth() + 1..depth {
      if @laid(Era.all[done]) is some(kept) and leads_to(kept, tiles[done - 1]) {
        tiles[done] == kept
      } else {
        tiles[done] == tiles[done - 1].presumed_in(Era.all[done])
      }
    }

    older = Era.all[depth]
    above = tiles[depth - 1]
    proof presumed_tile_fits(above, Era.all[depth - 1], older)
    is_kept = @laid(older) is not none and leads_to(@at(older), above)
    if not is_kept { tiles[depth] = above.presumed_in(older) }
  }

  Column { tiles }
}

// The first rule, in the words of the brief.
pub proof fn every_tile_leads_to_its_successor(column: Column, era: Era) {
  claim column.at(era).stands_in(era)
  claim if era.newer() is some(next) { leads_to(column.at(era), column.at(next)) }
}
