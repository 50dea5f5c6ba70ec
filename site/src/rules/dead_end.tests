import random { Rng }
import ../founding/atlas { Charter, Scale, found }
import ./plain_search { plain_way }

// Lays up to two of the era's tiles wherever they fit in some oddity's place.
fn muddled(take game: Game, era: Era, edit rng: Rng) -> Game {
  var laid = game
  places = laid.town.oddities.flat_map(oddity => oddity.place)
  for tile in rng.sample(laid.town.tray(era), min(2, laid.town.tray(era).size)) {
    moves = places.map(square => Placement { era, square, tile })
    laid.lay(rng.choice(moves.filter(move => laid.refusal(move) is none)) else continue)
  }

  laid
}

test "a layer is a dead end exactly when a plain search finds no way, whatever is laid in it" {
  set_time_limit(3m)
  scale = each(Scale.all)
  var dead_ends = 0
  for number in 1..=30 {
    var rng = random.new(number)
    var game = Game(found(Charter { scale, number, is_hard: true }).town)
    for era in Era.all[1..] {
      way = plain_way(game, era)
      expect is_dead_end(game, era) == (way is none)
      expect is_dead_end(muddled(game, era, edit rng), era) == (way is none)
      dead_ends += Int(way is none)
      game = way else break

      // Tiles that aren't needed change what the next layer has to lie beneath.
      more = muddled(game, era, edit rng)
      if first_unsettled(more) != era { game = more }
    }
  }

  expect dead_ends > 0 or scale != :city
}
