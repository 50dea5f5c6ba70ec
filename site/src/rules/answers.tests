import ./game { Placement }
import ./samples { bog_move, castle_move, mound_move, pond_move, small_town }

fn after(moves: [Placement]) -> Game { Game.replay(small_town(), moves) }

test "an ordinary game's answers go by its tiles, and a hard game's by its digs" {
  game = after([bog_move, mound_move, castle_move])
  expect answered(game, false, 0) == [false, true]
  solved = after([bog_move, mound_move, pond_move, castle_move])
  expect answered(solved, true, 1) == [false, false] and answered(solved, true, 2) == [true, false]
}

test "only an answer that was there, and has gone, is lost" {
  expect lost([true, true, false, false, true], [false, true, true, false, false]) == [1, 5]
  expect lost([true, false], [true, true]) == []
}
