// The answers that a player has, and those that a move takes away.
import ./digging { Passed, has_passed }
import ./game { Game }

// Whether each oddity counts as explained, in the order of the cards. In a hard game that goes by
// the digs, since anything that went by the tiles would be a free verdict.
pub fn answered(game: Game, is_hard: Bool, passed: Passed) -> List<Bool> {
  game.town.oddities.map(oddity => {
    if is_hard { has_passed(passed, oddity) } else { oddity.is_explained(game.history) }
  })
}

// The numbers on the cards of the oddities that were answered, and no longer are.
pub fn lost(before: [Bool], after: [Bool]) -> List<Int> {
  require before.size == after.size

  List
    .filled_by(before.size, at => at + 1)
    .filter(number => before[number - 1] and not after[number - 1])
}
