import ../helpers { norchester, own_past }
import ../rules/game { Placement }
import ./shelf { SavedGame }

const ashchester = Charter { scale: :town, number: 1 }

const station = Placement { era: :victorian, square: 35, tile: :station }
const gasworks = Placement { era: :victorian, square: 20, tile: :gasworks }

fn lines(games: List<SavedGame>) -> List<Text> {
  listings(Shelf { games }).map(line => "{line.name} {line.explained}/{line.oddities}")
}

test "the games are listed in the shelf's order" {
  games: List<SavedGame> = [
    SavedGame { charter: ashchester, moves: [gasworks] },
    SavedGame { charter: norchester, moves: own_past(norchester) },
  ]

  expect lines(games) == ["Ashchester 1/9", "Norchester 6/6"]
  expect lines(games.reversed()) == ["Norchester 6/6", "Ashchester 1/9"]
  expect listings(Shelf { games }).map(line => line.is_finished) == [false, true]
}

test "a game is listed if it has a tile laid, even one that explains nothing" {
  astray = Placement { ..station, square: 17 }
  expect lines([SavedGame { charter: norchester, moves: [astray] }]) == ["Norchester 0/6"]
  expect lines([SavedGame { charter: norchester, hints: 3 }]) == []
}

test "a move that breaks a rule counts for nothing" {
  expect lines([SavedGame { charter: norchester, moves: [gasworks] }]) == []
  expect lines([SavedGame { charter: norchester, moves: [gasworks, station] }])
    == ["Norchester 1/6"]
}

test "a town that was saved twice is listed by its first game alone" {
  played = SavedGame { charter: norchester, moves: [station] }
  between = SavedGame { charter: ashchester, moves: [gasworks] }
  finished = SavedGame { charter: norchester, moves: own_past(norchester) }
  expect lines([played, between, finished]) == ["Norchester 1/6", "Ashchester 1/9"]
  expect lines([SavedGame { charter: norchester }, played]) == []
}

test "a hard game's line goes by its digs, as far as its tiles bear them out" {
  hard = SavedGame { charter: Charter { ..norchester, is_hard: true }, moves: own_past(norchester) }

  shown = [0, 2, 5, 6].flat_map(passed => listings(Shelf { games: [SavedGame { ..hard, passed }] }))
  expect shown.map(line => (line.explained, line.is_finished))
    == [(0, false), (3, false), (5, false), (6, true)]
  expect lines([SavedGame { ..hard, moves: [station], passed: 6 }]) == ["Norchester 0/6"]
}
