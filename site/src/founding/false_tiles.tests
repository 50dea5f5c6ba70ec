import ../rules/change { leads_to }
import ../rules/oddity { Oddity }
import ./atlas { Charter, Scale, TownNumber, found }

fn both_games(scale: Scale, number: TownNumber) -> (Town, Town) {
  (found(Charter { scale, number }).town, found(Charter { scale, number, is_hard: true }).town)
}

fn added(ordinary: Town, hard: Town, era: Era) -> List<Tile> {
  hard.tray(era).filter(tile => not ordinary.tray(era).has(tile))
}

test "Norchester's false tiles are the ones that look as if they might help" {
  (ordinary, hard) = both_games(:village, 2)
  expect hard.tray(:roman) == [:heath, :mound, :fort, :villa]
  expect hard.tray(:saxon) == [:wood, :ruin, :minster]
  expect added(ordinary, hard, :victorian)
      .count(tile => tile is :meadow | :green | :mill | :gasworks)
    == 2
}

test "a hard game has the ordinary one's name, map, oddities and past" (charter: Charter) {
  ordinary = found(Charter { ..charter, is_hard: false })
  hard = found(Charter { ..charter, is_hard: true })
  expect hard.name == ordinary.name and hard.plan == ordinary.plan
  expect hard.town.past == ordinary.town.past and hard.town.oddities == ordinary.town.oddities
  expect ordinary.town.false_tiles == [] and hard.town.tray(:today) == []
}

// Follows a trail down through every tile of the trays, true or false, as a player might.
fn leads_down_to(town: Town, oddity: Oddity, era: Era, tile: Tile) -> Bool {
  var reached: List<Tile> = [tile]
  for older in Era.all[era.depth() + 1..oddity.era.depth() + 1] {
    reached = reached.map(above => above.presumed_in(older))
      + town.tray(older).filter(below => reached.any(above => leads_to(below, above)))
  }

  reached.has(oddity.cause)
}

test "each tray gains one tile each of two kinds that lead nowhere, the most tempting first" (
  scale: Scale,
  number: TownNumber,
) {
  (ordinary, hard) = both_games(scale, number)
  for era in Era.all[1..] {
    ahead = hard.oddities.filter(oddity => oddity.era.year <= era.year)
    useless = Tile.all.filter(tile => {
      is_new = tile.stands_in(era) and ordinary.stock(era, tile) == 0
      is_new and not ahead.any(oddity => leads_down_to(hard, oddity, era, tile))
    })

    columns = ahead.flat_map(oddity => oddity.place.map(square => hard.past[square]))
    tempting = useless.filter(tile => columns.any(column => {
      column.accepts(era, tile) and column.with_tile(era, tile).laid(era) == tile
    }))

    extra = added(ordinary, hard, era)
    expect extra.size == min(useless.size, 2) and extra.all(tile => useless.has(tile))
    expect extra.count(tile => tempting.has(tile)) == min(tempting.size, 2)
    for tile in Tile.all {
      expect hard.stock(era, tile) == ordinary.stock(era, tile) + Int(extra.has(tile))
    }

    // They're in among the others, in the order that any tray has.
    expect hard.tray(era) == hard.tray(era).sorted_by(tile => Int(tile))
  }
}
