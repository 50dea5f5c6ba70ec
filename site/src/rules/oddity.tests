fn history_with(column: Column, squares: [Square]) -> History {
  List.filled_by(square_count, square => if squares.has(square) { column } else { Column(:park) })
}

const pond = Column(:park).with_tile(:victorian, :bog).with_tile(:stuart, :pond)
const river = Column(:park).with_tile(:stuart, :river)
const wall = Column(:promenade).with_tile(:medieval, :wall)

const old_pond = Oddity { cause: :pond, era: :stuart, place: [3, 4] }

test "a cause on either square of its place explains an oddity" {
  expect old_pond.is_explained(history_with(pond, [3]))
  expect old_pond.is_explained(history_with(pond, [4]))
  expect old_pond.sites(history_with(pond, [4, 5])) == [4]
}

test "the wrong place, the wrong era or the wrong cause explains nothing" {
  history = history_with(pond, [3, 4])
  expect not old_pond.is_explained(history_with(pond, [2, 5]))
  expect not Oddity { ..old_pond, era: :victorian }.is_explained(history)
  expect not Oddity { ..old_pond, cause: :windmill }.is_explained(history)
}

test "a river or a wall can have no gap" {
  for (column, era) in [(river, Era.stuart), (wall, Era.medieval)] {
    course = Oddity { cause: column.at(era), era, place: [3, 4] }
    expect course.is_explained(history_with(column, [3, 4]))
    expect not course.is_explained(history_with(column, [3]))
    expect not course.is_explained(history_with(column, [4]))
    expect not Oddity { ..course, place: [] }.is_explained(history_with(column, [3]))
  }
}
