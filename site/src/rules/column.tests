fn tiles_of(column: Column) -> List<Tile> { Era.all.map(era => column.at(era)) }

fn castle_column() -> Column {
  Column(:park)
    .with_tile(:victorian, :mound)
    .with_tile(:stuart, :ruin)
    .with_tile(:medieval, :castle)
}

test "an untouched square shrinks back to open country" {
  expect tiles_of(Column(:shops)) == [:shops, :shops, :timber, :timber, :huts, :huts, :meadow]
}

test "a laid tile carries on back for as long as it could have stood" {
  column = Column(:park).with_tile(:victorian, :ruin)
  expect tiles_of(column) == [:park, :ruin, :ruin, :ruin, :ruin, :huts, :meadow]
  expect Era.all.filter_map(era => column.laid(era)) == [:ruin]
}

test "a tile has to lead to the one above it, and today can't be changed" {
  column = Column(:paving)
  expect column.accepts(:victorian, :bog)
  expect not column.accepts(:stuart, :pond)
  expect column.with_tile(:victorian, :bog).accepts(:stuart, :pond)
  expect not column.accepts(:today, :paving)
}

test "older tiles stay while they still fit" {
  column = castle_column().with_tile(:stuart, :mound)
  expect tiles_of(column) == [:park, :mound, :mound, :castle, :heath, :heath, :heath]
}

test "older tiles go when what they led to goes" {
  pond = Column(:paving).with_tile(:victorian, :bog).with_tile(:stuart, :pond)
  expect pond.with_tile(:victorian, :green) == Column(:paving)
}

test "the oldest tiles stay too, when the tile just above them changes" {
  fort = Column(:park).with_tile(:victorian, :ruin).with_tile(:roman, :fort)
  expect tiles_of(fort.with_tile(:victorian, :mound))
    == [:park, :mound, :mound, :mound, :mound, :fort, :heath]
  circle = Column(:estate).with_tile(:victorian, :hollow).with_tile(:beginning, :stones)
  expect tiles_of(circle.with_tile(:victorian, :heath))
    == [:estate, :heath, :heath, :heath, :heath, :heath, :stones]
}
