// The games that are kept in the browser, and the addresses of towns.
import json { Json }
import ../founding/atlas { Charter, Scale, TownNumber }
import ../rules/digging { Passed, earned }
import ../rules/game { Game, Placement }
import ../rules/trail { progress }

// Only a hard game has digs to pass or to fail.
pub data SavedGame {
  charter: Charter,
  moves: List<Placement> = [],
  hints: Size = 0,
  passed: Passed = 0,
  failed_digs: Size = 0,
}

// The save after a dig in the deepest open layer of `game`, which is what its moves replay to.
pub fn SavedGame.after_dig(self, game: Game, is_repeat: Bool) -> SavedGame {
  spec before = earned(game, @passed)
  spec opens_next = progress(game) > before

  // A dig either opens one layer or is counted, unless it's a repeat. It moves no tile.
  claim result.passed == before + Int(opens_next)
  claim result.failed_digs == @failed_digs + Int(not opens_next and not is_repeat)
  claim result.charter == @charter and result.moves == @moves and result.hints == @hints

  passed = earned(game, @passed)
  if progress(game) > passed { return SavedGame { ..self, passed: passed + 1 } }
  SavedGame { ..self, passed, failed_digs: @failed_digs + if is_repeat { 0 } else { 1 } }
}

// The game that was played most recently comes first.
pub data Shelf { games: List<SavedGame> = [] }
pub Shelf is Json

pub const shelf_key = "towns"

// A browser gives a site only so much room, so the oldest games are forgotten.
pub const most_games = 200

pub fn Shelf.has(self, charter: Charter) -> Bool { @games.any(game => game.charter == charter) }

pub fn Shelf.game_for(self, charter: Charter) -> SavedGame {
  // One town's moves are never played in another.
  claim result.charter == charter
  claim if @games.any(game => game.charter == charter) {
    @games.has(result)
  } else {
    result == SavedGame { charter }
  }

  @games.first_where(game => game.charter == charter) else SavedGame { charter }
}

// The towns that have a game, most recently changed first. A damaged shelf may name one twice.
pub fn Shelf.charters(self) -> List<Charter> {
  claim every charter: Charter {
    result.has(charter) == @games.any(game => game.charter == charter)
  }

  claim every later in 0..result.size {
    every earlier in 0..later { result[earlier] != result[later] }
  }

  var charters = List<Charter>()
  for game in @games { charters.push_unique(game.charter) }

  charters
}

// Returns false, and saves nothing, if the town's game is no longer the one that was `seen`.
pub fn Shelf.update(edit self, seen: SavedGame, changed: SavedGame) -> Bool {
  // No save can lower a count, whichever part of the page it comes from.
  require changed.failed_digs >= seen.failed_digs and changed.hints >= seen.hints

  spec others = (old @games).filter(game => game.charter != changed.charter)

  // Nobody saves over work that they haven't seen.
  claim result == (old @game_for(changed.charter) == seen)

  // A game keeps its place in the order unless it changes.
  claim if not result or changed == seen { identical(self, old self) }

  // It's what the town opens with next time, and only the oldest of 200 games makes way for it.
  claim if result { @game_for(changed.charter) == changed }
  claim if result and changed != seen { @games == [changed] + others[..min(others.size, 199)] }

  claim @game_for(changed.charter).failed_digs >= (old @game_for(changed.charter)).failed_digs

  if @game_for(changed.charter) != seen { return false }
  if changed == seen { return true }
  @games.retain(game => game.charter != changed.charter)
  @games.insert(0, changed)
  @games.truncate(most_games)
  true
}

// A damaged shelf, whose parts are still to be read one by one.
data LooseShelf is Json { games: List<json.RawJson> }

data LooseGame is Json {
  charter: Charter,
  moves: json.RawJson?,
  hints: json.RawJson?,
  passed: json.RawJson?,
  failed_digs: json.RawJson?,
}

// A game or a move that can't be read is left out, so that it doesn't cost all the others.
pub fn read_shelf(text: Str) -> Shelf? {
  if json.try_decode<Shelf>(text) is some(whole) { return whole }
  Shelf { games: (try json.try_decode<LooseShelf>(text)).games.filter_map(salvage) }
}

fn salvage(written: json.RawJson) -> SavedGame? {
  game = try json.try_decode<LooseGame>(written.text())
  moves = json.try_decode<List<json.RawJson>>(game.moves?.text() else "")

  // A hard game is worth keeping for its counts alone.
  if moves is none and not game.charter.is_hard { return none }
  SavedGame {
    charter: game.charter,
    moves: (moves else []).filter_map(move => json.try_decode<Placement>(move.text())),
    hints: json.try_decode<Size>(game.hints?.text() else "") else 0,
    passed: json.try_decode<Passed>(game.passed?.text() else "") else 0,
    failed_digs: json.try_decode<Size>(game.failed_digs?.text() else "") else 0,
  }
}

// How a town is written in an address, as in "city-42" or "city-42-hard".
pub fn slug(charter: Charter) -> Text {
  town = "{charter.scale.name}-{charter.number}"
  if charter.is_hard { "{town}-hard" } else { town }
}

pub fn read_slug(text: Str) -> Charter? {
  (scale, rest) = text.cut('-')
  (digits, kind) = (try rest).cut('-')
  if kind is some(word) and word != "hard" { return none }
  Charter {
    scale: try Scale.from_name(scale),
    number: try TownNumber.of(try digits.to_int()),
    is_hard: kind is not none,
  }
}

pub proof fn a_link_names_its_town(charter: Charter) { claim read_slug(slug(charter)) == charter }
