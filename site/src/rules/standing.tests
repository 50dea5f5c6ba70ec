import ./game { Placement }
import ./samples {
  bog_move, castle_move, castle_oddity, mound_move, pond_move, pond_oddity, small_town,
}

fn after(moves: [Placement]) -> Game { Game.replay(small_town(), moves) }

fn solved() -> Game { after([bog_move, mound_move, pond_move, castle_move]) }

test "an ordinary game's answers go by its tiles, and a hard game's by its digs" {
  game = after([bog_move, mound_move, castle_move])
  expect Standing(game, false, 0).answered() == [false, true]
  expect Standing(solved(), true, 1).answered() == [false, false]
  expect Standing(solved(), true, 2).answered() == [true, false]
}

test "only an ordinary game says where an oddity needs a tile" {
  game = after([bog_move, mound_move, pond_move])
  verdicts = [false, true].flat_map(is_hard => {
    [pond_oddity, castle_oddity].map(oddity => Standing(game, is_hard, 2).verdict_on(oddity))
  })

  expect verdicts == [:explained, :needs_a_tile(:medieval), :explained, :unjudged]
}

fn depth_of(standing: Standing) -> (Int, Era, Bool) {
  (standing.progress(), standing.deepest_open(), standing.is_finished())
}

test "an ordinary game is as deep as its tiles allow, whatever its save says of digs" {
  claimed = each(0, 6)
  expect depth_of(Standing(after([bog_move, mound_move]), false, claimed)) == (1, :stuart, false)
  expect depth_of(Standing(solved(), false, claimed)) == (6, :beginning, true)
}

test "a hard game is as deep as its digs, as far as its tiles bear them out" {
  expect [0, 5, 6].map(claimed => depth_of(Standing(solved(), true, claimed)))
    == [(0, :victorian, false), (5, :beginning, false), (6, :beginning, true)]
  expect depth_of(Standing(after([bog_move, mound_move]), true, 6)) == (1, :stuart, false)
}
