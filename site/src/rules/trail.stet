// How far back the player has followed each oddity, and so how far the calendar may run.
//
// An oddity's trail is the line of tiles from today down to its cause. It holds in an era if the
// older trays could still carry it on from there to the cause.
import ./change { leads_to }
import ./era { Era, era_count }
import ./game { Game, Placement }
import ./oddity { Oddity }
import ./square { Square }
import ./tile { Tile }
import ./town { Town }

// Whether a trail could go on down from `tile` to the cause. In each older era it either leaves the
// square alone, or lays a tile from that era's tray.
pub spec fn can_reach(town: Town, oddity: Oddity, era: Era, tile: Tile) -> Bool {
  decreases era_count - era.depth()

  older = era.older() else return tile == oddity.cause
  if era == oddity.era { return tile == oddity.cause }

  can_leave = can_reach(town, oddity, older, tile.presumed_in(older))
  can_lay = any below: Tile {
    town.stock(older, below) > 0 and leads_to(below, tile) and can_reach(town, oddity, older, below)
  }

  tile.stands_in(era) and (can_leave or can_lay)
}

// Whether the oddity could still be explained by laying tiles only beneath `era`.
pub spec fn is_on_track(game: Game, oddity: Oddity, era: Era) -> Bool {
  oddity.era.is_older_than(era)
    and if oddity.cause is :river | :wall {
      not oddity.place.is_empty()
        and every square in oddity.place { can_reach(game.town, oddity, era, game.at(era, square)) }
    } else {
      any square in oddity.place { can_reach(game.town, oddity, era, game.at(era, square)) }
    }
}

// A trail that has really been laid is one that the calendar allows for.
pub proof fn real_trail_reaches(game: Game, oddity: Oddity, square: Square, era: Era) {
  require game.at(oddity.era, square) == oddity.cause and not era.is_older_than(oddity.era)
  claim can_reach(game.town, oddity, era, game.at(era, square))
  decreases era_count - era.depth()

  older = era.older() else return
  if era == oddity.era { return }
  real_trail_reaches(game, oddity, square, older)
  prove if game.history[square].laid(older) is some(tile) { game.town.stock(older, tile) > 0 }
}

// The tiles in `era` beneath which the oddity's cause could still be reached.
pub fn promising_tiles(town: Town, oddity: Oddity, era: Era) -> List<Tile> {
  claim every tile: Tile { result.has(tile) == can_reach(town, oddity, era, tile) }
  decreases era_count - era.depth()

  older = era.older() else return [oddity.cause]
  if era == oddity.era { return [oddity.cause] }

  wanted = promising_tiles(town, oddity, older)
  in_tray = wanted.filter(tile => town.stock(older, tile) > 0)

  prove every above: Tile {
    in_tray.any(tile => leads_to(tile, above)) == any below: Tile {
      town.stock(older, below) > 0
        and leads_to(below, above)
        and can_reach(town, oddity, older, below)
    }
  }

  prove every tile: Tile { Tile.all[Int(tile)] == tile }
  Tile.all.filter(above => {
    is_reached = wanted.has(above.presumed_in(older)) or in_tray.any(tile => leads_to(tile, above))
    above.stands_in(era) and is_reached
  })
}

fn trail_holds(game: Game, oddity: Oddity, era: Era) -> Bool {
  claim if oddity.era.is_older_than(era) { result == is_on_track(game, oddity, era) }

  promising = promising_tiles(game.town, oddity, era)
  oddity.holds(square => promising.has(game.at(era, square)))
}

// The newest era in which an oddity needs a tile, or none if it's explained.
pub fn next_era(game: Game, oddity: Oddity) -> Era? {
  claim (result is none) == oddity.is_explained(game.history)
  claim if result is some(era) { not era.is_older_than(oddity.era) }
  claim if result is some(era) {
    not is_on_track(game, oddity, era) and every newer: Era {
      if era.is_older_than(newer) { is_on_track(game, oddity, newer) }
    }
  }

  if oddity.is_explained(game.history) { return none }
  Era.all.first_where(era => oddity.era.is_older_than(era) and not trail_holds(game, oddity, era))
    else oddity.era
}

// Whether some move in this era would carry the oddity's trail onto another of its squares. If none
// would, the tile that it needs has been laid somewhere else.
pub fn can_carry_on(game: Game, oddity: Oddity, era: Era) -> Bool {
  promising = promising_tiles(game.town, oddity, era)
  oddity.place.any(square => {
    has_move = promising.any(tile => game.refusal(Placement { era, square, tile }) is none)
    has_move and not promising.has(game.at(era, square))
  })
}

// Whether a game that's open down to `open_to` has this era open. With none, every era is.
pub spec fn is_open(era: Era, open_to: Era?) -> Bool {
  if open_to is some(last) { era.year >= last.year }
}

// The newest era in which some oddity needs a tile, or none once the history is complete. An
// ordinary game is open down to there.
pub fn first_unsettled(game: Game) -> Era? {
  claim (result is none) == every oddity in game.town.oddities { oddity.is_explained(game.history) }

  // Nobody digs past the era of an oddity without explaining it.
  claim every oddity in game.town.oddities {
    if result is some(era) and era.is_older_than(oddity.era) { oddity.is_explained(game.history) }
  }

  // An era is open exactly when every oddity is explained, or is on track in all the eras above it.
  claim every era: Era {
    is_open(era, result) == every oddity in game.town.oddities {
      oddity.is_explained(game.history) or every newer: Era {
        if era.is_older_than(newer) { is_on_track(game, oddity, newer) }
      }
    }
  }

  game.town.oddities.filter_map(oddity => next_era(game, oddity)).min_by(era => era.depth())
}

// The era to show to someone who has chosen one, which may have closed since.
pub fn era_on_show(chosen: Era, open_to: Era?) -> Era {
  claim is_open(result, open_to)
  claim if is_open(chosen, open_to) { result == chosen } else { result == open_to }

  if open_to is some(last) and chosen.is_older_than(last) { last } else { chosen }
}

// So nobody is shown a layer beneath an oddity that's still to be explained.
pub proof fn no_oddity_is_passed_over(game: Game, chosen: Era) {
  claim every oddity in game.town.oddities {
    oddity.is_explained(game.history)
      or era_on_show(chosen, first_unsettled(game)).year >= oddity.era.year
  }
}

pub const past_eras = era_count - 1

// How many eras of the past are settled, which is what the progress bar shows.
pub fn progress(game: Game) -> Int {
  claim 0 <= result <= past_eras
  claim (result == past_eras)
    == every oddity in game.town.oddities { oddity.is_explained(game.history) }
  claim if first_unsettled(game) is some(era) {
    result == Era.all.count(settled => settled != :today and era.is_older_than(settled))
  }

  era = first_unsettled(game) else return past_eras
  max(era.depth() - 1, 0)
}
