test block_size_for {
  0  => 8
  4  => 8
  5  => 12
  8  => 12
  80 => 84
}

test "a tag has the size in its high bits and the state in its low two" {
  expect Tag.free(8).bits == 8
  expect Tag.used(8, false).bits == 9
  expect Tag.used(65_532, true).bits == 65_535
}
