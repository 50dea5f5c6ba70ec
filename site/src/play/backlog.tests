import ../founding/atlas { TownNumber }
import ./shelf { SavedGame }

fn city(number: TownNumber, hints: Size) -> SavedGame {
  SavedGame { charter: Charter { scale: :city, number }, hints }
}

test "unsaved work comes first, unless another tab has saved its game" {
  work = Backlog {
    own: Shelf { games: [city(4, 1), city(3, 2), city(2, 2), city(5, 2), city(1, 1)] },
    seen: Shelf { games: [city(1, 1), city(2, 1), city(3, 1), city(5, 1)] },
  }

  stored = Shelf { games: [city(5, 2), city(3, 7), city(1, 7), city(2, 1)] }
  expect work.joined_with(stored).games
    == [city(4, 1), city(2, 2), city(5, 2), city(3, 7), city(1, 7)]
  expect work.lost_to(stored) == [city(3, 0).charter]
}

test "a game that other tabs have pushed out of the 200 comes back, and the oldest makes way" {
  work = Backlog { own: Shelf { games: [city(999, 2)] }, seen: Shelf { games: [city(999, 1)] } }
  stored = Shelf { games: List.filled_by(200, at => city(at + 1, 1)) }
  expect work.joined_with(stored).games == [city(999, 2)] + stored.games[..199]
  expect work.lost_to(stored) == []
}
