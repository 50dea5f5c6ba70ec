test "a town's address leads back to it" (charter: Charter) {
  expect read_slug(slug(charter)) == charter
}

test "a damaged address names no town" {
  for text in ["", "city", "city-", "city-0", "city--4", "city-1000000", "hamlet-3", "city-3x"] {
    expect read_slug(text) is none
  }
}

test "only -hard after a town's number names its hard game" {
  expect read_slug("village-2-hard") == Charter { scale: :village, number: 2, is_hard: true }
  expect read_slug("village-2") == Charter { scale: :village, number: 2, is_hard: false }
  for text in [
    "city-3-", "city-3-easy", "city-hard", "city-3-hard-hard", "city-3hard", "city-0-hard",
  ] {
    expect read_slug(text) is none
  }
}

fn city(number: TownNumber, hints: Size) -> SavedGame {
  SavedGame { charter: Charter { scale: :city, number }, hints }
}

test "the shelf keeps one game for each town, and forgets the oldest" {
  var shelf = Shelf {}
  for number in 1..=201 { expect shelf.update(city(number, 0), city(number, 1)) }

  expect shelf.update(city(5, 1), city(5, 2))
  expect shelf.games.size == 200 and shelf.games[0].charter.number == 5
  hints = [1, 2, 5].map(number => shelf.game_for(Charter { scale: :city, number }).hints)
  expect hints == [0, 1, 2]
}
