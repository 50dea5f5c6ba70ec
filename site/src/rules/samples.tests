// A small town for the rules' tests, whose answers can be worked out by hand.
import ./column { Column }
import ./game { Placement }
import ./oddity { Oddity }
import ./square { Square, square_count }
import ./town { Town }

pub const square_a: Square = 10
pub const square_b: Square = 20
pub const square_c: Square = 30

pub const pond_oddity = Oddity { cause: :pond, era: :stuart, place: [square_a] }
pub const castle_oddity = Oddity { cause: :castle, era: :medieval, place: [square_b, square_b + 1] }

// There's a pond under the empty square at A, and a castle under the park at B. C is a second empty
// square, with nothing under it, and all the rest is housing.
pub fn small_town() -> Town {
  var past = List.filled(square_count, Column(:estate))
  past[square_a] = Column(:paving).with_tile(:victorian, :bog).with_tile(:stuart, :pond)
  past[square_b] = Column(:park).with_tile(:victorian, :mound).with_tile(:medieval, :castle)
  past[square_c] = Column(:paving)
  Town.from_history(past, [pond_oddity, castle_oddity]) else panic("the sample isn't explained")
}

pub const bog_move = Placement { era: :victorian, square: square_a, tile: :bog }
pub const mound_move = Placement { era: :victorian, square: square_b, tile: :mound }
pub const pond_move = Placement { era: :stuart, square: square_a, tile: :pond }
pub const castle_move = Placement { era: :medieval, square: square_b, tile: :castle }
