import ./samples {
  bog_move, castle_move, castle_oddity, mound_move, pond_move, pond_oddity, small_town, square_c,
}

fn hint_after(moves: [Placement], oddity: Oddity) -> Hint? {
  hint_for(Game.replay(small_town(), moves), oddity)
}

test "hints follow a trail from the top down" {
  expect hint_after([], castle_oddity) == :lay(mound_move)
  expect hint_after([mound_move], castle_oddity) == :lay(castle_move)
  expect hint_after([bog_move, pond_move], pond_oddity) is none
}

test "a hint asks for a misplaced tile back" {
  misplaced_bog = Placement { ..bog_move, square: square_c }
  expect hint_after([misplaced_bog], pond_oddity) == :lift(misplaced_bog)
}
