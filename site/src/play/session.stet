// The town that's open, the player's game in it, and the era that's showing.
import router
import ../art/sheet { Sheet }
import ../founding/atlas { Charter, found }
import ../rules/era { Era }
import ../rules/game { Game }
import ../rules/standing { Standing }
import ../rules/trail
import ./line
import ./playback
import ./remark { Remark }
import ./saves
import ./shelf { read_slug, slug }

// The first town that anyone sees has the pond and the ferry, and a tile to lay in every era.
const first_town = Charter { scale: :village, number: 2 }

live link = router.query("town")
pub live charter = read_slug(@link else "") else saves.last_played else first_town
pub live atlas = found(@charter)
pub live sheet = Sheet(@atlas)

// The game is always rebuilt from its moves, so nothing that's kept here can break a rule.
pub live saved = saves.game_for(@charter)
pub live game = Game.replay(@atlas.town, @saved.moves)

pub live is_hard = @charter.is_hard
pub live standing = Standing(@game, @is_hard, @saved.passed)
pub live is_complete = @standing.is_finished()
pub live deepest_open = @standing.deepest_open()

var chosen_era = Era.today
pub live era = trail.era_on_show(@chosen_era, @deepest_open)
pub live tiles = @game.history.map(column => column.at(@era))

// A layer can close under the player's choice, by a move here or in another tab. The choice then
// goes up too, or the page would jump back down when that layer opened again.
task leave_a_closed_layer {
  run while @chosen_era != @era

  @chosen_era = @era
}

// These are tried after every event in every page test.
tested claim @game.town == @atlas.town and @atlas.charter == @saved.charter
tested claim trail.first_unsettled(@game) is not some(open) or not @era.is_older_than(open)

// No deeper choice is left waiting, to change the layer by itself when it opens.
tested claim @chosen_era == @era

task open_town {
  restart on @charter

  playback.pause()
  show_era(if @saved.moves.is_empty() or @is_complete { :today } else { @deepest_open })
  if @link is some(text) and read_slug(text) is none {
    line.say(Remark {
      text: "That link doesn't name a town, so here is {@atlas.name}.",
      tone: :refused,
    })
  }

  if saves.is_unreadable {
    line.say(Remark {
      text: "The games that were saved in this browser couldn't be read.",
      tone: :refused,
    })
  }

  // Back and a reload find a game by its address, so that has to name the town.
  if read_slug(@link else "") is none { router.replace("?town={slug(@charter)}") }
}

// If that layer is closed, the deepest open one is shown.
pub fn turn_to(wanted: Era) { @chosen_era = wanted }

pub fn show_era(wanted: Era) {
  turn_to(wanted)
  line.forget_remark()
}
