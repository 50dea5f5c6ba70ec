fn history_with_rivers(squares: [Square]) -> History {
  river = Column(:park).with_tile(:stuart, :river)
  List.filled_by(square_count, square => if squares.has(square) { river } else { Column(:park) })
}

const old_river = Oddity { cause: :river, era: :stuart, place: [3, 4] }

test "a cause on either square of its place explains an oddity" {
  expect old_river.is_explained(history_with_rivers([3]))
  expect old_river.is_explained(history_with_rivers([4]))
  expect old_river.sites(history_with_rivers([4, 5])) == [4]
}

test "the wrong place, the wrong era or the wrong cause explains nothing" {
  history = history_with_rivers([3])
  expect not old_river.is_explained(history_with_rivers([2, 5]))
  expect not Oddity { ..old_river, era: :victorian }.is_explained(history)
  expect not Oddity { ..old_river, cause: :pond }.is_explained(history)
}

test "a cause that ran all along its place can have no gap" {
  boundary = Oddity { ..old_river, extent: :all_along }
  expect boundary.is_explained(history_with_rivers([3, 4]))
  expect not boundary.is_explained(history_with_rivers([3]))
  expect not Oddity { ..boundary, place: [] }.is_explained(history_with_rivers([3]))
}
