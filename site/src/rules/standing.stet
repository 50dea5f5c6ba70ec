// How a game stands: what counts as explained, how deep it's open, and whether it's finished. An
// ordinary game goes by its tiles. A hard one goes by its digs, since anything that went by its
// tiles would be a free verdict. The page and the list of towns both ask here.
import ./digging { Passed, earned, first_unpassed, has_passed }
import ./era { Era }
import ./game { Game }
import ./oddity { Oddity }
import ./trail { first_unsettled, is_open, next_era, past_eras }

// Each answer is only worked out when it's asked for, since the list of towns has up to 200 games,
// and has no need to follow an ordinary one's trails.
pub type Standing { game: read Game, is_hard: Bool, pub readonly passed: Passed }
  // No dig has passed a layer that its tiles wouldn't.
  claim @passed <= trail.progress(@game)

// `claimed` is the number of eras that the game's save says that digs have passed.
pub fn Standing.new(game: Game, is_hard: Bool, claimed: Passed) -> Standing {
  claim result.game == game and result.is_hard == is_hard
  claim result.passed == if is_hard { earned(game, claimed) } else { 0 }

  passed = if is_hard { earned(game, claimed) } else { 0 }
  Standing { game, is_hard, passed }
}

pub fn Standing.counts_as_explained(self, oddity: Oddity) -> Bool {
  claim if result and @game.town.oddities.has(oddity) { oddity.is_explained(@game.history) }

  if @is_hard { has_passed(@passed, oddity) } else { oddity.is_explained(@game.history) }
}

// Whether each oddity counts as explained, in the order of the cards.
pub fn Standing.answered(self) -> List<Bool> {
  @game.town.oddities.map(oddity => @counts_as_explained(oddity))
}

// All that the player may be told of an oddity for nothing.
pub type Verdict = explained | needs_a_tile(Era) | unjudged

pub fn Standing.verdict_on(self, oddity: Oddity) -> Verdict {
  if @counts_as_explained(oddity) { return :explained }
  if @is_hard { return :unjudged }
  :needs_a_tile(next_era(@game, oddity) else panic("an unexplained oddity needs no tile"))
}

pub fn Standing.is_finished(self) -> Bool {
  claim result == (@progress() == past_eras)
  claim if result { first_unsettled(@game) is none }

  if @is_hard { @passed == past_eras } else { not @answered().has(false) }
}

// How many eras of the past the progress bar shows as settled.
pub fn Standing.progress(self) -> Int {
  if @is_hard { @passed } else { trail.progress(@game) }
}

// Every layer of a finished game is open.
pub fn Standing.deepest_open(self) -> Era {
  claim is_open(result, first_unsettled(@game))

  if not @is_hard { return first_unsettled(@game) else :beginning }
  era = first_unpassed(@passed) else :beginning
  proof digging.only_earned_layers_open(@game, @passed, era)
  era
}

// Two hard games of a town whose digs have gone as far stand just the same, whatever their tiles.
pub proof fn only_digs_give_verdicts(one: Standing, other: Standing, oddity: Oddity) {
  require one.is_hard and other.is_hard
  require one.game.town == other.game.town and one.passed == other.passed
  claim one.verdict_on(oddity) == other.verdict_on(oddity) and one.answered() == other.answered()
  claim one.deepest_open() == other.deepest_open() and one.progress() == other.progress()
  claim one.is_finished() == other.is_finished()
}
