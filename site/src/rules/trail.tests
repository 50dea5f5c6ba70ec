import ./samples {
  bog_move, castle_move, castle_oddity, mound_move, pond_move, pond_oddity, small_town, square_b,
  square_c,
}

test "the calendar runs back as each era is settled" {
  var game = Game(small_town())
  var seen = [(first_unsettled(game), progress(game))].list()
  for move in [bog_move, mound_move, pond_move, castle_move] {
    game.lay(move)
    seen.push((first_unsettled(game), progress(game)))
  }

  expect seen == [(:victorian, 0), (:victorian, 0), (:stuart, 1), (:medieval, 2), (none, 6)]
}

test "a trail passes through an era that needs no tile" {
  game = Game.replay(small_town(), [mound_move])
  expect next_era(game, castle_oddity) == :medieval
  expect next_era(game, pond_oddity) == :victorian
}

test "a tile in the wrong place carries no trail" {
  game = Game.replay(small_town(), [Placement { ..bog_move, square: square_c }])
  expect next_era(game, pond_oddity) == :victorian
}

test "a tile that can't lead back to the cause carries no trail" {
  game = Game.replay(small_town(), [Placement { ..bog_move, square: square_b }])
  expect game.at(:victorian, square_b) == :bog
  expect next_era(game, castle_oddity) == :victorian
}

test "either square of a place can carry the trail" {
  moves = [mound_move, castle_move].map(move => Placement { ..move, square: square_b + 1 })
  expect next_era(Game.replay(small_town(), moves), castle_oddity) is none
}

test "a trail can't be carried on while its tile is somewhere else" {
  expect can_carry_on(Game(small_town()), pond_oddity, :victorian)
  game = Game.replay(small_town(), [Placement { ..bog_move, square: square_c }])
  expect not can_carry_on(game, pond_oddity, :victorian)
  expect can_carry_on(game, castle_oddity, :victorian)
}
