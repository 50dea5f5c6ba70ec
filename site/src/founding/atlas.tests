import ../rules/game { Game, Placement, placements }
import ../rules/hint { hint_for }
import ../rules/oddity { Oddity }
import ../rules/square { square_count }
import ../rules/trail { can_carry_on, first_unsettled, next_era }

test "a charter always gives the same town, and the next gives another" {
  charter = Charter { scale: :town, number: 7 }
  expect found(charter) == found(charter)
  expect found(charter).town != found(Charter { ..charter, number: 8 }).town
}

test "the larger the town, the more oddities it has" (number: TownNumber) {
  expect Scale.all.map(scale => found(Charter { scale, number }).town.oddities.size) == [6, 9, 11]
}

test "a town starts with nothing explained, and its own past wins it" (charter: Charter) {
  town = found(charter).town
  var game = Game(town)
  expect not town.oddities.any(oddity => oddity.is_explained(game.history))
  expect town.oddities.all(oddity => next_era(game, oddity) != :today)

  // The calendar never stops a move that the town's own past needs.
  for move in placements(town.past) {
    expect first_unsettled(game) is some(unsettled) and not move.era.is_older_than(unsettled)
    game.lay(move)
  }

  expect first_unsettled(game) is none and game.history == town.past
}

test "every story turns up in some town" {
  told = Set.of(
    List
      .filled_by(60, at => found(Charter { scale: :city, number: at + 1 }))
      .flat_map(atlas => atlas.town.oddities.map(oddity => oddity.cause))
  )
  expect story.all_stories.all(wanted => told.has(wanted.cause))
}

// Lays tiles from every tray on whatever squares will take them.
fn blunder(edit game: Game, edit rng: Rng) {
  for era in Era.all {
    for tile in game.town.tray(era) {
      for _ in 0..30 {
        move = Placement { era, square: rng.below(square_count), tile }
        if game.refusal(move) is none { game.lay(move) }
      }
    }
  }
}

// If a card says that its tile has gone elsewhere, lifting one in that era has to bring it back.
fn expect_tile_within_reach(game: Game, oddity: Oddity, era: Era) {
  if can_carry_on(game, oddity, era) { return }

  expect placements(game.history).filter(laid => laid.era == era).any(laid => {
    var freed = copy game
    freed.lift(era, laid.square)
    can_carry_on(freed, oddity, era)
  })
}

test "hints lead out of any muddle" (charter: Charter, seed: u16) {
  var game = Game(found(charter).town)
  var rng = random.new(seed)
  blunder(edit game, edit rng)

  for _ in 0..200 {
    unsettled = first_unsettled(game) else break
    waiting = game.town.oddities.filter(oddity => next_era(game, oddity) == unsettled)
    for oddity in waiting { expect_tile_within_reach(game, oddity, unsettled) }

    hint =
      hint_for(game, rng.choice(waiting) else panic("nothing is waiting")) else panic("no hint")
    expect not hint.placement().era.is_older_than(unsettled)
    match hint {
      :lay(move) => game.lay(move)
      :lift(move) => game.lift(move.era, move.square)
    }
  }

  expect first_unsettled(game) is none
}
