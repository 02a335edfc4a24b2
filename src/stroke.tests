import ./helpers { line, pixels }

test "a stroke runs along a row, a column or a diagonal" {
  expect line("c4 f4").pixels == pixels("c4 d4 e4 f4")
  expect line("z3 z1").pixels == pixels("z3 z2 z1")
  expect line("a6 f1").pixels == pixels("a6 b5 c4 d3 e2 f1")
  expect line("z13 y12").pixels == pixels("z13 y12")
  expect line("b2 b2").pixels == pixels("b2")
}

test "a crooked or long stroke is refused" {
  expect line("a1 b3") fails :not_straight
  expect line("z1 a2") fails :not_straight
  expect line("a1 g1") fails :too_long(7)
}

test "any two ends give a stroke between them, or a refusal" {
  for from in 0..grid.pixel_count {
    for to in 0..grid.pixel_count {
      drawn = Stroke(from, to) catch _ { continue }
      expect drawn.pixels.first() == from and drawn.pixels.last() == to
    }
  }
}

test "a stroke is named by its ends" {
  expect line("a4 d1").name() == "a4 to d1"
  expect line("b2 b2").name() == "b2"
}
