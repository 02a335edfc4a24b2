// Shows that a stroke uses up no more gaps than are named for it.
part of sketch

proof fn uses_no_more_than_named(drawn: Stroke, gaps: [Pixel]) {
  claim drawn.pixels.count(pixel => gaps.has(pixel)) <= gaps.size

  pigeonhole(drawn.pixels.filter(pixel => gaps.has(pixel)), pixel => pixel, gaps)
}
