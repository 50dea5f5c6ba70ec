// The false tiles that a hard game adds to each tray.
import random { Rng }
import ../rules/era { Era }
import ../rules/tile { Tile }
import ../rules/town { FalseTile, Town }
import ../rules/trail { can_reach, promising_tiles }

const kinds_per_tray = 2

// Whether some oddity's trail could pass through this tile in this era, on any square.
pub spec fn can_carry_a_trail(town: Town, era: Era, tile: Tile) -> Bool {
  any oddity in town.oddities {
    not era.is_older_than(oddity.era) and can_reach(town, oddity, era, tile)
  }
}

// The kinds that could be false in an era's tray.
fn dead_ends(town: Town, era: Era) -> List<Tile> {
  claim every tile: Tile {
    result.has(tile)
      == (tile.stands_in(era)
        and town.stock(era, tile) == 0
        and not can_carry_a_trail(town, era, tile))
  }

  carriers = town.oddities
    .filter(oddity => not era.is_older_than(oddity.era))
    .flat_map(oddity => promising_tiles(town, oddity, era))
  in_tray = town.tray(era)
  Tile.all.filter(tile => tile.stands_in(era) and not in_tray.has(tile) and not carriers.has(tile))
}

// Whether a tile could be laid in the place of an oddity that's still to be explained. What a
// square would have anyway doesn't count, since that never leaves the tray.
fn is_tempting(town: Town, era: Era, tile: Tile) -> Bool {
  town.oddities.any(oddity => {
    not era.is_older_than(oddity.era) and oddity.place.any(square => {
      town.past[square].accepts(era, tile) and tile != town.past[square].presumed(era)
    })
  })
}

// The same town, with false tiles in its trays.
pub fn harden(town: Town, edit rng: Rng) -> Town {
  claim result.past == town.past and result.oddities == town.oddities

  var chosen = List<FalseTile>()
  for era in Era.all {
    if era == :today { continue }
    var kinds = dead_ends(town, era)
    rng.shuffle(edit kinds)
    ranked = kinds.sorted_by(tile => not is_tempting(town, era, tile))
    for tile in ranked[..min(ranked.size, kinds_per_tray)] { chosen.push(FalseTile { era, tile }) }
  }

  town.with_false_tiles(chosen)
}
