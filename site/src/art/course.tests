fn layer_with(tile: Tile, squares: [Square]) -> List<Tile> {
  List.filled_by(square_count, square => if squares.has(square) { tile } else { Tile.field })
}

const bent = Warp { phase: 1.0 }

test "a map with no river or wall draws none" {
  expect river_path(bent, layer_with(:pond, [9])) == ""
  expect wall_path(bent, layer_with(:castle, [9])) == ""
}

test "a river flows in from the edge, and on to its neighbor" {
  expected = meander(bent, 1, (0, 1), (0, -1)) + spokes(bent, 9, [(0, -1)])
  expect river_path(bent, layer_with(:river, [1, 9])) == expected
}

test "a wall doesn't join the end of one row to the start of the next" {
  expect wall_path(bent, layer_with(:wall, [15, 16])) == spokes(bent, 15, []) + spokes(bent, 16, [])
}
