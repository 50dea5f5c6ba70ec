// The answers that a move takes away.
import ./digging { Passed, after_change, earned, first_unpassed, has_passed }
import ./era { Era }
import ./game { Game }
import ./standing { Standing }
import ./trail { is_open }
import ./upper_layers { has_same_layers_above }

// The numbers on the cards of the oddities that were answered, and no longer are.
pub fn lost(before: [Bool], after: [Bool]) -> List<Int> {
  require before.size == after.size
  claim every number: Int {
    result.has(number)
      == (1 <= number <= before.size and before[number - 1] and not after[number - 1])
  }

  claim every later in 1..result.size { result[later - 1] < result[later] }

  List
    .filled_by(before.size, at => at + 1)
    .filter(number => before[number - 1] and not after[number - 1])
}

// An ordinary game names every oddity that was explained and now isn't, and no other.
pub proof fn just_what_was_undone_is_lost(before: Game, after: Game, at: Int) {
  require after.town == before.town and 0 <= at < before.town.oddities.size

  spec oddity = before.town.oddities[at]
  claim lost(Standing(before, false, 0).answered(), Standing(after, false, 0).answered())
      .has(at + 1)
    == (oddity.is_explained(before.history) and not oddity.is_explained(after.history))
}

// Whatever is laid or lifted in a hard game, right or wrong, it names the passed oddities of that
// era and older ones. So the names tell nothing of the new tiles.
pub proof fn a_loss_gives_no_verdict(
  before: Game,
  after: Game,
  claimed: Passed,
  era: Era,
  at: Int,
) {
  spec passed = earned(before, claimed)

  require era != :today and is_open(era, first_unpassed(passed))
  require has_same_layers_above(after, before, era) and 0 <= at < before.town.oddities.size

  spec oddity = before.town.oddities[at]
  spec left = Standing(after, true, after_change(passed, era)).answered()
  spec is_named = lost(Standing(before, true, claimed).answered(), left).has(at + 1)
  claim is_named == (has_passed(passed, oddity) and oddity.era.year <= era.year)
  claim if is_named { oddity.is_explained(before.history) }

  digging.a_move_gives_no_verdict(before, after, claimed, era)
  digging.what_is_shown_as_explained_is(before, claimed)
}
