// The games that are kept in the browser, and the addresses of towns.
import json { Json }
import ../founding/atlas { Charter, Scale, TownNumber }
import ../rules/game { Placement }

pub data SavedGame { charter: Charter, moves: List<Placement> = [], hints: Size = 0 }

// The game that was played most recently comes first.
pub data Shelf { games: List<SavedGame> = [] }
pub Shelf is Json

// A browser gives a site only so much room, so the oldest games are forgotten.
const most_games = 200

pub fn Shelf.game_for(self, charter: Charter) -> SavedGame {
  // One town's moves are never played in another.
  claim result.charter == charter
  claim if @games.any(game => game.charter == charter) {
    @games.has(result)
  } else {
    result == SavedGame { charter }
  }

  @games.first_where(game => game.charter == charter) else SavedGame { charter }
}

pub fn Shelf.put(edit self, take saved: SavedGame) {
  spec others = (old @games).filter(game => game.charter != (old saved).charter)

  // It's what the town opens with next time, and only the oldest of 200 games makes way for it.
  claim @game_for((old saved).charter) == old saved
  claim @games == [old saved] + others[..min(others.size, 199)]

  @games.retain(game => game.charter != saved.charter)
  @games.insert(0, saved)
  @games.truncate(most_games)
}

// How a town is written in an address, as in "city-42".
pub fn slug(charter: Charter) -> Text { "{charter.scale.name}-{charter.number}" }

pub fn read_slug(text: Str) -> Charter? {
  (scale, digits) = text.cut('-')
  Charter {
    scale: try Scale.from_name(scale),
    number: try TownNumber.of(try (try digits).to_int()),
  }
}

pub proof fn a_link_names_its_town(charter: Charter) { claim read_slug(slug(charter)) == charter }
