test "only an answer that was there, and has gone, is lost" {
  expect lost([true, true, false, false, true], [false, true, true, false, false]) == [1, 5]
  expect lost([true, false], [true, true]) == []
}
