import ./column { Column }
import ./town { Town }
import ./samples {
  bog_move, castle_move, castle_oddity, mound_move, pond_move, pond_oddity, small_town, square_c,
}

fn hint_after(moves: [Placement], oddity: Oddity) -> Hint? {
  hint_for(Game.replay(small_town(), moves), oddity)
}

test "hints follow a trail from the top down" {
  expect hint_after([], castle_oddity) == :lay(mound_move)
  expect hint_after([mound_move], castle_oddity) == :lay(castle_move)
  expect hint_after([bog_move, pond_move], pond_oddity) is none
}

test "a hint asks for a misplaced tile back" {
  misplaced_bog = Placement { ..bog_move, square: square_c }
  expect hint_after([misplaced_bog], pond_oddity) == :lift(misplaced_bog)
}

test "a hint never denies a tile that the town's own past has" {
  // Both squares had a ruin in 1700, but only the castle's was still there in 1880.
  var past = List.filled(square_count, Column(:cottages))
  past[1] = past[1].with_tile(:victorian, :ruin).with_tile(:medieval, :castle)
  past[2] = past[2].with_tile(:stuart, :ruin).with_tile(:medieval, :friary)
  castle = Oddity { cause: :castle, era: :medieval, place: [1] }
  friary = Oddity { cause: :friary, era: :medieval, place: [2] }
  town = Town.from_history(past, [castle, friary]) else panic("the sample isn't explained")

  var game = Game.replay(town, [Placement { era: :stuart, square: 1, tile: :ruin }])
  ruin_above = Placement { era: :victorian, square: 1, tile: :ruin }
  expect hint_for(game, friary) == :lay(ruin_above)
  game.lay(ruin_above)
  expect hint_for(game, friary) == :lay(Placement { era: :stuart, square: 2, tile: :ruin })
}
