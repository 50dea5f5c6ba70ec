test "every tile but the river has a drawing of its own" {
  expect Tile.all.filter(tile => drawing(tile).is_empty()) == [:river]
  expect Set.of(Tile.all.map(tile => drawing(tile))).size == Tile.all.size
}
