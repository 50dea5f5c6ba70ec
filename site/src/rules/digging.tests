import ./game { Placement }
import ./samples {
  bog_move, castle_move, castle_oddity, mound_move, pond_move, pond_oddity, small_town, square_c,
}

fn after(moves: [Placement]) -> Game { Game.replay(small_town(), moves) }

test "each era that's passed opens the next, and the last ends the game" {
  expect [0, 1, 5, 6].map(passed => first_unpassed(passed))
    == [:victorian, :stuart, :beginning, none]
}

test "a save opens no more than it says, and no more than its tiles would pass" {
  game = after([bog_move, mound_move, pond_move])
  expect [0, 1, 2, 3, 6].map(claimed => earned(game, claimed)) == [0, 1, 2, 2, 2]
  expect earned(after([bog_move, pond_move]), 6) == 0
}

test "an oddity is shown as explained from the dig that passes its era" {
  expect [1, 2, 3].map(passed => has_passed(passed, pond_oddity)) == [false, true, true]
  expect [1, 2, 3].map(passed => has_passed(passed, castle_oddity)) == [false, false, true]
}

test "a change closes what's beneath it" {
  expect [Era.victorian, :stuart, :saxon].map(era => after_change(3, era)) == [0, 1, 3]
}

test "a dig names each oddity that needs a tile in its era, and no other" {
  expect wanting(after([]), :victorian) == [1, 2]
  expect wanting(after([mound_move, Placement { ..bog_move, square: square_c }]), :victorian) == [1]
  expect wanting(after([bog_move, mound_move]), :victorian) == []
  expect wanting(after([bog_move, mound_move, castle_move]), :stuart) == [1]
}

test "a hint is a step in an open layer, and otherwise says that the trail holds" {
  expect reply(after([]), 2, :victorian) == :step(:lay(mound_move))
  expect reply(after([mound_move]), 2, :stuart) == :holds(2, :stuart)
  expect reply(after([mound_move]), 2, :medieval) == :step(:lay(castle_move))
  expect reply(after([bog_move, pond_move]), 1, :stuart) == :holds(1, :stuart)
}
