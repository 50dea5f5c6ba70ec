test "a change runs only forward" {
  expect leads_to(:pond, :bog) and leads_to(:bog, :paving)
  expect not leads_to(:paving, :bog)
  expect not leads_to(:pond, :paving)
}

test "a tile can't lie in an era that didn't have it" {
  expect fits_beneath(:castle, :medieval, :ruin)
  expect not fits_beneath(:castle, :roman, :ruin)
  expect not fits_beneath(:castle, :stuart, :ruin)
}

test "a change reads as a sentence" {
  expect sentence(:pond, :bog) == "The pond silted up into a bog."
  expect sentence(:huts, :timber) == "The thatched huts were replaced by timber houses."
  expect sentence(:pond, :pond) is none
  expect sentence(:pond, :castle) is none
}

test "successors and predecessors are read from the list" {
  expect successors(:friary) == [:ruin, :manor]
  expect predecessors(:mill) == [:meadow, :tenters]
}

test "every listed change can happen between two eras" {
  for older in Tile.all {
    for newer in successors(older) {
      expect Era.all.any(
        era => older.stands_in(era) and era.newer() is some(next) and newer.stands_in(next)
      )
    }
  }
}

test "every tile that's gone today could have turned into something" {
  for tile in Tile.all {
    last_chance = tile.last.newer() else continue
    expect successors(tile).any(newer => newer.stands_in(last_chance))
  }
}
