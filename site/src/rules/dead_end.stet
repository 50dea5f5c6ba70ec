// Whether a layer could be passed at all. The calendar judges each trail by itself, so a layer can
// open in which two of them need the same tile, or the same square.
import ./era { Era }
import ./game { Game, Placement }
import ./oddity { Oddity }
import ./square { Square, square_count }
import ./tile { Tile }
import ./trail { can_reach, frontier, is_open, promising_tiles }
import ./winning { has_followed, has_same_layers_above }

// Whether a dig in this open era would fail however its tray were laid.
pub fn is_dead_end(game: Game, era: Era) -> Bool {
  claim if is_open(era, frontier(game)) {
    result == every other: Game {
      if has_same_layers_above(other, game, era) { frontier(other) == era }
    }
  }

  way_through(with_layer_lifted(game, era), era, needs_in(game, era)) is none
}

// What an oddity asks of a layer, which is that enough of its place has one of these tiles.
data Need { oddity: Oddity, tiles: List<Tile> }

fn needs_in(game: Game, era: Era) -> List<Need> {
  game.town.oddities
    .filter(oddity => not era.is_older_than(oddity.era))
    .map(oddity => Need { oddity, tiles: promising_tiles(game.town, oddity, era) })
}

fn Need.is_met(self, game: Game, era: Era) -> Bool {
  @oddity.holds(square => @tiles.has(game.at(era, square)))
}

// Whatever meets the need has laid a tile on one of these squares. A river or a wall needs all of
// its squares, so there's no choice of where to begin.
fn Need.gaps(self, game: Game, era: Era) -> List<Square> {
  var gaps = @oddity.place.filter(square => not @tiles.has(game.at(era, square)))
  if @oddity.extent() == :all_along { gaps.truncate(1) }
  gaps
}

fn with_layer_lifted(game: Game, era: Era) -> Game {
  var lifted = copy game
  for square in 0..square_count {
    if lifted.history[square].laid(era) is not none {
      lifted.lift(era, square) catch _ { panic("a laid tile wasn't lifted") }
    }
  }

  lifted
}

// The game with more tiles laid on the layer's empty squares, so that every need is met.
fn way_through(game: Game, era: Era, needs: [Need]) -> Game? {
  need = needs.first_where(need => not need.is_met(game, era)) else return game
  for square in need.gaps(game, era) {
    for tile in need.tiles {
      move = Placement { era, square, tile }
      if game.history[square].laid(era) is not none or game.refusal(move) is not none { continue }
      var next = copy game
      next.lay(move) catch _ { panic("an allowed move was refused") }
      if way_through(next, era, needs) is some(way) { return way }
    }
  }

  none
}
