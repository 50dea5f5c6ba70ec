import ../rules/samples {
  bog_move, castle_move, mound_move, pond_move, small_town, square_a, square_b,
}

test "a refusal names the tile that's in the way" {
  remark = on_refusal(Game(small_town()), pond_move, :does_not_fit)
  expect remark == Remark { text: "The pond can't turn into the green at C2.", tone: :refused }
}

test "lifting a tile tells of the older ones that go with it" {
  before = Game.replay(small_town(), [bog_move, pond_move])
  after = Game(small_town())
  expect on_lifting(before, after, bog_move).text
    == "You lifted the bog from C2. That sent 1 older tile back to the tray."
  expect on_lifting(before, Game.replay(small_town(), [bog_move]), pond_move).text
    == "You lifted the pond from C2."
}
