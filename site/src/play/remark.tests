import ../founding/atlas { Charter, found }
import ../rules/samples {
  bog_move, castle_move, mound_move, pond_move, small_town, square_a, square_b,
}

test "a refusal names the tile that's in the way" {
  remark = on_refusal(Game(small_town()), pond_move, :does_not_fit)
  expect remark == Remark { text: "The pond can't turn into the green at C2.", tone: :refused }
}

test "lifting a tile tells of the older ones that go with it" {
  before = Game.replay(small_town(), [bog_move, pond_move])
  after = Game(small_town())
  expect on_lifting(before, after, bog_move).text
    == "You lifted the bog from C2. That sent 1 older tile back to the tray."
  expect on_lifting(before, Game.replay(small_town(), [bog_move]), pond_move).text
    == "You lifted the pond from C2."
}

test "a move that explains an oddity still tells of the older tiles that it sends back" {
  town_191 = found(Charter { scale: :town, number: 191 })
  bog = Placement { era: :victorian, square: 12, tile: :bog }
  river = Placement { era: :stuart, square: 12, tile: :river }
  gasworks = Placement { ..bog, tile: :gasworks }
  before = Game.replay(town_191.town, [bog, river])
  after = Game.replay(town_191.town, [bog, river, gasworks])
  expect placements(before.history) == [bog, river] and placements(after.history) == [gasworks]
  expect on_laying(town_191, before, after, gasworks).text
    == "Explained! A gasworks lit the town, and sold its leftover coke in Coke Street. That sent 1 older tile back to the tray."
}

test "a failed dig names each oddity" {
  expect on_failed_dig([2], :roman, false).text
    == "The dig failed. Oddity 2 still needs a tile in AD 200."
  expect on_failed_dig([1, 3, 11], :stuart, false).text
    == "The dig failed. Oddities 1, 3 and 11 still need a tile in 1700."
}

test "lost answers are named after all that's said of the move, and in its tone" {
  said = Remark { text: "Explained! It was a pond.", tone: :found }
  expect with_losses(said, [2])
    == Remark { text: "Explained! It was a pond. Oddity 2 is a mystery again.", tone: :found }
  expect with_losses(none, [3, 4]) == Remark { text: "Oddities 3 and 4 are a mystery again." }
  expect with_losses(none, [1, 2, 11])
    == Remark { text: "Oddities 1, 2 and 11 are a mystery again." }
  expect with_losses(said, []) == said and with_losses(none, []) is none
}
