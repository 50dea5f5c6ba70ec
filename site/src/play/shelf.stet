// The games that are kept in the browser, and the addresses of towns.
import json { Json }
import ../founding/atlas { Charter, Scale, TownNumber }
import ../rules/game { Placement }

pub data SavedGame { charter: Charter, moves: List<Placement> = [], hints: Size = 0 }

// The game that was played most recently comes first.
pub data Shelf { games: List<SavedGame> = [] }
pub Shelf is Json

// A browser gives a site only so much room, so the oldest games are forgotten.
const most_games = 200

pub fn Shelf.game_for(self, charter: Charter) -> SavedGame {
  // One town's moves are never played in another.
  claim result.charter == charter
  claim if @games.any(game => game.charter == charter) {
    @games.has(result)
  } else {
    result == SavedGame { charter }
  }

  @games.first_where(game => game.charter == charter) else SavedGame { charter }
}

// Returns false, and saves nothing, if the town's game is no longer the one that was `seen`.
pub fn Shelf.update(edit self, seen: SavedGame, changed: SavedGame) -> Bool {
  spec others = (old @games).filter(game => game.charter != changed.charter)

  // Nobody saves over work that they haven't seen.
  claim result == (old @game_for(changed.charter) == seen)
  claim if not result { identical(self, old self) }

  // It's what the town opens with next time, and only the oldest of 200 games makes way for it.
  claim if result { @game_for(changed.charter) == changed }
  claim if result { @games == [changed] + others[..min(others.size, 199)] }

  if @game_for(changed.charter) != seen { return false }
  @games.retain(game => game.charter != changed.charter)
  @games.insert(0, changed)
  @games.truncate(most_games)
  true
}

// A game or a move that can't be read is left out, so that it doesn't cost all the others.
pub fn read_shelf(text: Str) -> Shelf? {
  if json.try_decode<Shelf>(text) is some(whole) { return whole }

  saved = json.parse(text) catch _ { return none }
  Shelf { games: (try saved.at("games").as_list()).filter_map(salvage) }
}

fn salvage(game: json.Node) -> SavedGame? {
  SavedGame {
    charter: try read_part<Charter>(game.at("charter")),
    moves: (try game.at("moves").as_list()).filter_map(move => read_part<Placement>(move)),
    hints: read_part<Size>(game.at("hints")) else 0,
  }
}

fn read_part<T: Json + Owned>(part: json.Node) -> T? {
  part.decode<T>() catch _ { return none }
}

// How a town is written in an address, as in "city-42".
pub fn slug(charter: Charter) -> Text { "{charter.scale.name}-{charter.number}" }

pub fn read_slug(text: Str) -> Charter? {
  (scale, digits) = text.cut('-')
  Charter {
    scale: try Scale.from_name(scale),
    number: try TownNumber.of(try (try digits).to_int()),
  }
}

pub proof fn a_link_names_its_town(charter: Charter) { claim read_slug(slug(charter)) == charter }
