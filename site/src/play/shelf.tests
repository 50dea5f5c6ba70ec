import ../rules/samples { bog_move, mound_move, small_town }

test "a town's address leads back to it" (charter: Charter) {
  expect read_slug(slug(charter)) == charter
}

test "a damaged address names no town" {
  for text in ["", "city", "city-", "city-0", "city--4", "city-1000000", "hamlet-3", "city-3x"] {
    expect read_slug(text) is none
  }
}

test "only -hard after a town's number names its hard game" {
  expect read_slug("village-2-hard") == Charter { scale: :village, number: 2, is_hard: true }
  expect read_slug("village-2") == Charter { scale: :village, number: 2, is_hard: false }
  for text in [
    "city-3-", "city-3-easy", "city-hard", "city-3-hard-hard", "city-3hard", "city-0-hard",
  ] {
    expect read_slug(text) is none
  }
}

fn city(number: TownNumber, hints: Size) -> SavedGame {
  SavedGame { charter: Charter { scale: :city, number }, hints }
}

test "the shelf keeps one game for each town, and forgets the oldest" {
  var shelf = Shelf {}
  for number in 1..=201 { expect shelf.update(city(number, 0), city(number, 1)) }

  expect shelf.update(city(5, 1), city(5, 2))
  expect shelf.games.size == 200 and shelf.games[0].charter.number == 5
  hints = [1, 2, 5].map(number => shelf.game_for(Charter { scale: :city, number }).hints)
  expect hints == [0, 1, 2]
}

fn hard_city(number: TownNumber) -> SavedGame {
  SavedGame { charter: Charter { scale: :city, number, is_hard: true } }
}

test "a town's two games are kept apart, and share the 200 places" {
  var shelf = Shelf {}
  for number in 1..=101 {
    expect shelf.update(city(number, 0), city(number, 1))
    expect shelf.update(hard_city(number), SavedGame { ..hard_city(number), failed_digs: 2 })
  }

  expect shelf.games.size == 200 and shelf.game_for(hard_city(1).charter) == hard_city(1)
  expect shelf.game_for(city(2, 0).charter) == city(2, 1)
  expect shelf.game_for(hard_city(2).charter).failed_digs == 2
}

test "a dig opens one layer, or counts unless it's a repeat" {
  saved = SavedGame { ..hard_city(1), failed_digs: 4 }
  (right, wrong) = (Game.replay(small_town(), [bog_move, mound_move]), Game(small_town()))
  expect saved.after_dig(right, false) == SavedGame { ..saved, passed: 1 }
  expect saved.after_dig(wrong, false) == SavedGame { ..saved, failed_digs: 5 }
  expect saved.after_dig(wrong, true) == saved
  expect SavedGame { ..saved, passed: 6 }.after_dig(wrong, true) == saved
}

test "damage to one part of a hard game costs it neither count, and opens nothing" {
  saved = SavedGame { ..hard_city(1), moves: [bog_move], hints: 3, passed: 1, failed_digs: 2 }
  (good, bad, expected) = each(
    (`"bog"`, `"swamp"`, SavedGame { ..saved, moves: [] }),
    (`"moves":`, `"moves":7,"lost":`, SavedGame { ..saved, moves: [] }),
    (`"passed":1`, `"passed":7`, SavedGame { ..saved, passed: 0 }),
    (`"passed":1`, `"passed":-1`, SavedGame { ..saved, passed: 0 }),
    (`"passed":1`, `"passed":null`, SavedGame { ..saved, passed: 0 }),
  )
  text = json.encode(Shelf { games: [saved] })
  expect text.contains(good)
  expect read_shelf(text.replace(good, bad)) == Shelf { games: [expected] }
}
