test "pixels are named by a column's letter and a row's number" {
  expect name_of(0) == "a1"
  expect name_of(3 * width + 2) == "c4"
  expect name_of(pixel_count - 1) == "z13"
}

test "every name reads back" {
  for pixel in 0..pixel_count { expect pixel_named(name_of(pixel)) == pixel }
}

test "other words name no pixel" {
  name = each("", "a", "4", "a0", "a14", "a-1", "a+1", "aa1", "4c", "é1", "a99999999999999999999")
  expect pixel_named(name) is none
}

test "a row doesn't wrap around to the next" {
  expect neighbors(width - 1) == [width - 2, none, none, 2 * width - 1]
  expect neighbors(width) == [none, width + 1, 0, 2 * width]
}
