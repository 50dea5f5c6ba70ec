import ../founding/atlas { Charter, found }
import ../helpers { norchester }
import ../rules/square { square_at }

const first_town = found(norchester)

fn told(history: History, era: Era) -> List<Text> {
  entries(first_town, history, era).map(entry => "{entry.number} {entry.text}")
}

test "each era tells of its new causes, and then of what became of the old ones" {
  expect told(first_town.town.past, :stuart) == [
    "2 A pond was dug for the horses, and the High Street stepped round it.",
    "3 A river wound past Norchester, and the parish ended at its bank.",
    "4 The ferry stopped running, leaving only a river.",
  ]
  expect told(first_town.town.past, :victorian) == [
    "1 The railway came, and Station Road was laid out to meet it.",
    "2 The pond silted up into a bog.",
    "3 The river was buried in a pipe beneath terraces.",
  ]
}

test "the history that's told is the player's, where that differs from the town's own" {
  var history = first_town.town.past
  (own, other) = (square_at(1, 1) else return, square_at(1, 0) else return)
  history[own] = history[own].with_tile(:roman, :wood)
  history[other] = history[other].with_tile(:victorian, :hollow).with_tile(:beginning, :stones)
  expect told(history, :roman).has("6 The stone circle was dragged away, leaving a hollow.")
}

test "the river is told of from the beginning" {
  expect told(first_town.town.past, :beginning) == [
    "6 Nine stones were set in a circle. People would say that they had been dancers.",
    "3 A river already wound through the land where Norchester would stand.",
  ]
}

test "every town's first chapter has its river, and so does its map" (charter: Charter) {
  atlas = found(charter)
  river =
    entries(atlas, atlas.town.past, :beginning).first_where(entry => entry.text.contains("river"))
  oddity = atlas.town.oddities[(river?.number else 0) - 1]
  expect oddity.cause == :river
  expect oddity.place.all(square => atlas.town.past[square].at(:beginning) == :river)
}
