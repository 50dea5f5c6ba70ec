import ./oddity { Oddity }
import ./samples {
  bog_move, castle_move, mound_move, pond_move, pond_oddity, small_town, square_a, square_b,
  square_c,
}

test "a town can't be made from a history that leaves an oddity unexplained" {
  expect Town.from_history(Game(small_town()).history, [pond_oddity]) is none
}

test "a town can't be made with nothing to explain, or with an oddity that needs no tile" {
  past = small_town().past
  given = Oddity { cause: :green, era: :victorian, place: [square_c] }
  expect given.is_explained(past)
  expect Town.from_history(past, []) is none
  expect Town.from_history(past, [pond_oddity, given]) is none
  expect Town.from_history(past, [pond_oddity]) is not none
}

test "the trays hold what the town's past needs" {
  town = small_town()
  expect Era.all.map(era => town.tray(era)) == [[], [:bog, :mound], [:pond], [:castle], [], [], []]
  expect placements(town.past) == [bog_move, mound_move, pond_move, castle_move]
}

test "laying a tile takes it from the tray, and lifting it puts it back" {
  var game = Game(small_town())
  game.lay(bog_move)
  expect game.at(:victorian, square_a) == :bog and game.left(:victorian, :bog) == 0
  game.lift(:victorian, square_a)
  expect game.at(:victorian, square_a) == :green and game.left(:victorian, :bog) == 1
}

test "a move is refused with its reason" {
  var game = Game(small_town())
  expect game.lay(pond_move) fails Refusal.does_not_fit
  game.lay(bog_move)
  expect game.lay(bog_move) fails Refusal.already_there
  expect game.lay(Placement { ..bog_move, square: square_c }) fails Refusal.none_left
  expect game.lift(:victorian, square_b) fails Refusal.already_there
}

test "lifting a tile returns the older ones that relied on it" {
  var game = Game.replay(small_town(), [bog_move, pond_move])
  game.lift(:victorian, square_a)
  expect placements(game.history).is_empty() and game.left(:stuart, :pond) == 1
}

test "a replay skips moves that break the rules" {
  game = Game.replay(small_town(), [castle_move, bog_move, bog_move, pond_move])
  expect placements(game.history) == [bog_move, pond_move]
}

test "any game can be rebuilt from its placements" (picks: List<(u8, u8)>) {
  town = small_town()
  moves = placements(town.past)
  squares = [square_a, square_b, square_b + 1, square_c]
  game = Game.replay(town, picks.map(((move, square)) => Placement {
    ..moves[move % 4],
    square: squares[square % 4],
  }))

  expect Game.replay(town, placements(game.history)) == game
}
