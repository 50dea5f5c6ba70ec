// How far a hard game is open. Its tiles are only judged by a dig, so its layers open and close by
// a count of the eras that digs have passed.
import ./era { Era }
import ./game { Game, is_solved }
import ./hint { Hint, a_hint_is_within_reach, hint_for }
import ./oddity { Oddity }
import ./square { square_count }
import ./trail { first_unsettled, is_on_track, is_open, next_era, past_eras, progress }
import ./upper_layers { has_same_layers_above, only_upper_layers_open_an_era }
import ./winning { every_town_can_be_won }

pub type Passed = Int where 0 <= it <= past_eras

// The newest era that no dig has passed, or none once Finish has been passed. A hard game is open
// down to there.
pub fn first_unpassed(passed: Passed) -> Era? {
  claim (result is none) == (passed == past_eras)
  claim if result is some(era) { era.depth() == passed + 1 }

  Era.all.get(passed + 1)
}

// What a save says may have been damaged, so it only counts as far as the tiles bear it out.
pub fn earned(game: Game, claimed: Passed) -> Passed {
  claim result == if claimed <= progress(game) { claimed } else { progress(game) }

  min(claimed, progress(game))
}

// No save opens a layer, or ends a game, that the ordinary rule wouldn't.
pub proof fn only_earned_layers_open(game: Game, claimed: Passed, era: Era) {
  spec unpassed = first_unpassed(earned(game, claimed))

  claim if is_open(era, unpassed) { is_open(era, first_unsettled(game)) }
  claim if unpassed is none { first_unsettled(game) is none }

  progress_counts_the_open_layers(game, era)
}

proof fn progress_counts_the_open_layers(game: Game, era: Era) {
  claim is_open(era, first_unsettled(game)) == (era.depth() <= progress(game) + 1)
  claim (first_unsettled(game) is none) == (progress(game) == past_eras)

  every_town_can_be_won(game)
}

// Whether a dig has passed an oddity's era, which is when it's shown as explained.
pub fn has_passed(passed: Passed, oddity: Oddity) -> Bool {
  claim result == (first_unpassed(passed) is not some(era) or era.is_older_than(oddity.era))

  oddity.era.depth() <= passed
}

pub proof fn what_is_shown_as_explained_is(game: Game, claimed: Passed) {
  claim every oddity in game.town.oddities {
    if has_passed(earned(game, claimed), oddity) { oddity.is_explained(game.history) }
  }
}

// Changing a tile closes the layers beneath it.
pub fn after_change(passed: Passed, era: Era) -> Passed {
  require era != :today
  claim result <= passed
  claim if is_open(era, first_unpassed(passed)) { first_unpassed(result) == era }

  min(passed, era.depth() - 1)
}

// The numbers of the oddities that a dig in this era would find wanting, as on their cards.
pub fn wanting(game: Game, era: Era) -> List<Int> {
  spec oddities = game.town.oddities

  claim every number: Int {
    result.has(number)
      == (1 <= number <= oddities.size and next_era(game, oddities[number - 1]) == era)
  }

  List
    .filled_by(game.town.oddities.size, at => at + 1)
    .filter(number => next_era(game, game.town.oddities[number - 1]) == era)
}

// A dig passes exactly when it has no oddity to name, and so exactly when the ordinary rule would
// open the next layer.
pub proof fn a_failed_dig_names_an_oddity(game: Game, claimed: Passed, era: Era) {
  require first_unpassed(earned(game, claimed)) == era

  spec passes = progress(game) > earned(game, claimed)
  claim passes == (first_unsettled(game) != era)
  claim passes == wanting(game, era).is_empty()

  progress_counts_the_open_layers(game, era)
}

// Whatever is laid or lifted in an open layer, right or wrong, the game is then open down to just
// that layer. So the layers, the progress bar and the cards tell nothing of the new tiles.
pub proof fn a_move_gives_no_verdict(before: Game, after: Game, claimed: Passed, era: Era) {
  require era != :today and is_open(era, first_unpassed(earned(before, claimed)))
  require has_same_layers_above(after, before, era)
  claim first_unpassed(earned(after, after_change(earned(before, claimed), era))) == era

  only_earned_layers_open(before, claimed, era)
  only_upper_layers_open_an_era(before, after, era)
}

// Someone who has laid a solution down to the deepest open layer never fails a dig. The town's own
// past is one, with false tiles or without.
pub proof fn a_solution_fails_no_dig(game: Game, solution: Game, claimed: Passed, era: Era) {
  require is_solved(solution)
    and game.town == solution.town
    and first_unpassed(earned(game, claimed)) == era
  require every square in 0..square_count {
    every other: Era {
      other.is_older_than(era) or game.at(other, square) == solution.at(other, square)
    }
  }

  claim progress(game) > earned(game, claimed)

  if era.older() is some(next) {
    only_upper_layers_open_an_era(solution, game, next)
  } else {
    prove is_solved(game)
  }
}

// What asking for a hint brings. `number` is the oddity's number on its card.
pub type Reply = step(Hint) | holds(number: Int, era: Era)

// An oddity only gets a step if it needs a tile in an open layer.
pub fn reply(game: Game, number: Int, deepest_open: Era) -> Reply {
  require 1 <= number <= game.town.oddities.size

  spec asked = game.town.oddities[number - 1]
  claim (result is :step(_)) == (next_era(game, asked) is some(era) and is_open(era, deepest_open))
  claim match result {
    // A step is the usual hint, and gives away nothing of a closed layer.
    :step(hint) => hint_for(game, asked) == hint and is_open(hint.placement().era, deepest_open)
    // A trail that's said to hold does.
    :holds(trail, era) => trail == number
      and era == deepest_open
      and (asked.is_explained(game.history) or is_on_track(game, asked, deepest_open))
  }

  oddity = game.town.oddities[number - 1]
  if next_era(game, oddity) is some(era) and not era.is_older_than(deepest_open) {
    proof a_hint_is_within_reach(game, oddity, era)
    return :step(hint_for(game, oddity) else panic("an unexplained oddity has no hint"))
  }

  :holds(number, deepest_open)
}
