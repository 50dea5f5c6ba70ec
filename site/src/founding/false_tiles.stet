// The false tiles that a hard game adds to each tray.
import random { Rng }
import ../rules/era { Era, era_count }
import ../rules/game { Game }
import ../rules/oddity { Oddity }
import ../rules/square { Square }
import ../rules/tile { Tile }
import ../rules/town { FalseTile, Town }
import ../rules/trail { can_reach, promising_tiles, real_trail_reaches }

const kinds_per_tray = 2

// Whether some oddity's trail could pass through this tile in this era, on any square.
pub spec fn can_carry_a_trail(town: Town, era: Era, tile: Tile) -> Bool {
  any oddity in town.oddities {
    not era.is_older_than(oddity.era) and can_reach(town, oddity, era, tile)
  }
}

// The kinds that no trail has a use for, and so could be false in an era's tray.
fn useless_kinds(town: Town, era: Era) -> List<Tile> {
  claim every tile: Tile {
    result.has(tile)
      == (tile.stands_in(era)
        and town.stock(era, tile) == 0
        and not can_carry_a_trail(town, era, tile))
  }

  in_tray = town.tray(era)
  var kinds = Tile.all.filter(tile => tile.stands_in(era) and not in_tray.has(tile))
  prove every tile: Tile { Tile.all[Int(tile)] == tile }
  for at, oddity in town.oddities {
    invariant every tile: Tile {
      kinds.has(tile)
        == (tile.stands_in(era)
          and town.stock(era, tile) == 0
          and every done in town.oddities[..at] {
            era.is_older_than(done.era) or not can_reach(town, done, era, tile)
          })
    }

    if era.is_older_than(oddity.era) { continue }
    carriers = promising_tiles(town, oddity, era)
    kinds = kinds.filter(tile => not carriers.has(tile))
  }

  kinds
}

// Whether a tile could be laid in the place of an oddity that's still to be explained. What a
// square would have anyway doesn't count, since that never leaves the tray.
fn is_tempting(town: Town, era: Era, tile: Tile) -> Bool {
  town.oddities.any(oddity => {
    not era.is_older_than(oddity.era) and oddity.place.any(square => {
      town.past[square].accepts(era, tile) and tile != town.past[square].presumed(era)
    })
  })
}

// Whether each false tile stands in its era, is new to its tray, and can carry no trail, even with
// the help of the other false tiles.
pub spec fn are_all_false(town: Town) -> Bool {
  every extra in town.false_tiles {
    extra.tile.stands_in(extra.era)
      and town.stock(extra.era, extra.tile) == 1
      and not can_carry_a_trail(town, extra.era, extra.tile)
  }
}

// The same town, with false tiles in its trays.
pub fn harden(town: Town, edit rng: Rng) -> Town {
  require town.false_tiles.is_empty()
  claim result.past == town.past and result.oddities == town.oddities
  claim are_all_false(result)

  var chosen = List<FalseTile>()
  for era in Era.all {
    // Each is judged by the true tiles alone. The step below shows that the others add nothing.
    invariant are_useless(chosen, town)

    if era == :today { continue }
    var kinds = useless_kinds(town, era)
    rng.shuffle(edit kinds)
    ranked = kinds.sorted_by(tile => not is_tempting(town, era, tile))
    for tile in ranked[..min(ranked.size, kinds_per_tray)] { chosen.push(FalseTile { era, tile }) }
  }

  hard = town.with_false_tiles(chosen)
  prove every extra in hard.false_tiles {
    every oddity in town.oddities {
      extra.era.is_older_than(oddity.era) or not can_reach(hard, oddity, extra.era, extra.tile)
    }
  } by {
    no_trail_is_added(town, hard, oddity, extra.era, extra.tile)
  }

  hard
}

spec fn are_useless(extras: [FalseTile], town: Town) -> Bool {
  every extra in extras {
    extra.tile.stands_in(extra.era)
      and town.stock(extra.era, extra.tile) == 0
      and not can_carry_a_trail(town, extra.era, extra.tile)
  }
}

// A trail can go just where it could without the false tiles.
proof fn no_trail_is_added(town: Town, hard: Town, oddity: Oddity, era: Era, tile: Tile) {
  require town.false_tiles.is_empty() and hard.past == town.past
  require are_useless(hard.false_tiles, town)
  require town.oddities.has(oddity) and not era.is_older_than(oddity.era)
  claim can_reach(hard, oddity, era, tile) == can_reach(town, oddity, era, tile)
  decreases era_count - era.depth()

  older = era.older() else return
  if era == oddity.era { return }
  prove every below: Tile {
    can_reach(hard, oddity, older, below) == can_reach(town, oddity, older, below)
  } by {
    no_trail_is_added(town, hard, oddity, older, below)
  }
}

// However a game is played, no false tile lies anywhere between an oddity's cause and today.
pub proof fn no_false_tile_helps(game: Game, oddity: Oddity, square: Square, era: Era) {
  require are_all_false(game.town) and game.town.oddities.has(oddity)
  require game.at(oddity.era, square) == oddity.cause and not era.is_older_than(oddity.era)
  claim not game.town.false_tiles.has(FalseTile { era, tile: game.at(era, square) })

  real_trail_reaches(game, oddity, square, era)
}
