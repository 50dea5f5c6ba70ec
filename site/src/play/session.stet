// The town that's open, the player's game in it, and the era that's showing.
import router
import storage
import ../art/sheet { Sheet }
import ../founding/atlas { Charter, found }
import ../rules/era { Era }
import ../rules/game { Game, Placement, placements }
import ../rules/square { Square }
import ../rules/tile { Tile }
import ../rules/trail
import ./playback
import ./remark { Remark }
import ./shelf { SavedGame, Shelf, read_slug }

// The first town that anyone sees has the pond and the ferry, and a tile to lay in every era.
const first_town = Charter { scale: :village, number: 2 }

live slot = storage.slot("towns", Shelf {})

// This is read just once, so that a move in another tab doesn't change the town in this one.
var last_played = @slot.value.games.first()?.charter else first_town

live link = router.query("town")
pub live charter = @link.map(text => read_slug(text) else @last_played) else @last_played
pub live atlas = found(@charter)
pub live survey = Sheet(@atlas)

// The game is always rebuilt from its moves, so nothing that's kept here can break a rule.
pub live saved = @slot.value.game_for(@charter)
pub live game = Game.replay(@atlas.town, @saved.moves)

pub live frontier = trail.frontier(@game)
pub live is_complete = @frontier is none
pub live deepest = @frontier else :beginning

var chosen_era = Era.today
pub live era = if @chosen_era.is_older_than(@deepest) { @deepest } else { @chosen_era }
pub live tiles = @game.history.map(column => column.at(@era))

pub var last_remark: Remark? = none

task open_town {
  restart on @charter

  playback.pause()
  show_era(if @saved.moves.is_empty() or @is_complete { :today } else { @deepest })
  if @link is some(text) and read_slug(text) is none {
    @last_remark = Remark {
      text: "That link doesn't name a town, so here is {@atlas.name}.",
      tone: :refused,
    }
  }
}

pub fn turn_to(wanted: Era) {
  if not wanted.is_older_than(@deepest) { @chosen_era = wanted }
}

pub fn show_era(wanted: Era) {
  turn_to(wanted)
  @last_remark = none
}

pub fn lay(move: Placement) {
  before = @game
  var after = copy before
  after.lay(move) catch refusal {
    @last_remark = remark.on_refusal(before, move, refusal)
    return
  }

  keep(after, remark.on_laying(@atlas, before, after, move))
}

// The tile that the player could lift from a square. A finished history is left as it is.
pub fn liftable(square: Square) -> Tile? {
  if @is_complete { none } else { @game.history[square].laid(@era) }
}

pub fn lift(square: Square) {
  before = @game
  tile = liftable(square) else return
  var after = copy before
  after.lift(@era, square) catch _ { return }
  keep(after, remark.on_lifting(before, after, Placement { era: @era, square, tile }))
}

fn keep(after: Game, said: Remark) {
  save(SavedGame { ..@saved, moves: placements(after.history) })
  @last_remark = said
  if @is_complete { playback.start_over() }
}

fn save(changed: SavedGame) { @slot.change(it => it.put(changed)) }

pub fn count_hint(said: Remark) {
  save(SavedGame { ..@saved, hints: @saved.hints + 1 })
  @last_remark = said
}

pub fn start_again() {
  save(SavedGame { charter: @charter })
  show_era(:today)
}

pub fn hush() { @last_remark = none }
