// Facts about where paint can go, which the other proofs build on.
part of flood

// Paint that's poured inside a sealed set of pixels never leaves it.
pub proof fn stays_within(open: Mask, start: Pixel, is_inside: fn(Pixel) -> Bool) {
  require is_inside(start)
  require every a: Pixel, b: Pixel {
    if is_inside(a) and share_edge(a, b) and open[b] { is_inside(b) }
  }

  claim every pixel: Pixel {
    if connected(open, start, pixel) { is_inside(pixel) }
  } by {
    prove every route: Route {
      if leads(open, route.path, start, pixel) { is_inside(pixel) }
    } by {
      path_stays_within(open, route.path, route.path.size - 1, is_inside)
    }
  }
}

proof fn path_stays_within(open: Mask, path: [Pixel], at: Int, is_inside: fn(Pixel) -> Bool) {
  require is_path(open, path), 0 <= at < path.size, is_inside(path[0])
  require every a: Pixel, b: Pixel {
    if is_inside(a) and share_edge(a, b) and open[b] { is_inside(b) }
  }

  claim is_inside(path[at])

  if at > 0 { path_stays_within(open, path, at - 1, is_inside) }
}

// Paint covers its start, and crosses each open edge that it comes to.
pub proof fn spreads(open: Mask, start: Pixel) {
  claim connected(open, start, start)
  claim every a: Pixel, b: Pixel {
    if connected(open, start, a) and share_edge(a, b) and open[b] { connected(open, start, b) }
  } by {
    connects_one_further(open, start, a, b)
  }

  connects_to_itself(open, start)
}

// It makes no difference where in a region the paint is poured.
pub proof fn same_from_anywhere(open: Mask, a: Pixel, b: Pixel) {
  require open[a], connected(open, a, b)
  claim open[b]
  claim every pixel: Pixel { connected(open, a, pixel) == connected(open, b, pixel) }
  claim region_size(open, a) == region_size(open, b)

  spreads(open, b)
  stays_within(open, b, pixel => connected(open, a, pixel))

  // An edge between two open pixels can be crossed either way, so `b` reaches `a` too.
  stays_within(open, a, pixel => open[pixel] and connected(open, b, pixel) == connected(open, b, a))

  // Then each of them reaches all that the other does.
  stays_within(open, a, pixel => connected(open, b, pixel))
}

// Paint goes the same way under two masks, if they agree wherever it touches.
pub proof fn same_reach(open: Mask, other: Mask, start: Pixel) {
  require every a: Pixel, b: Pixel {
    if connected(open, start, a) and share_edge(a, b) { open[b] == other[b] }
  }

  claim every pixel: Pixel {
    connected(open, start, pixel) == connected(other, start, pixel)
  }

  claim region_size(open, start) == region_size(other, start)

  spreads(open, start)
  stays_within(other, start, pixel => connected(open, start, pixel))
  stays_within(
    open,
    start,
    pixel => connected(open, start, pixel) and connected(other, start, pixel),
  )
}

// Regions that don't overlap cover as many pixels as their sizes add up to.
pub proof fn sizes_add_up(open: Mask, found: [List<Pixel>]) {
  require every region in found { is_region(open, region) }
  require every pixel: Pixel { found.count(region => region.has(pixel)) <= 1 }
  claim found.sum(region => region.size)
    == range_list(0, pixel_count).count(pixel => found.count(region => region.has(pixel)) == 1)

  last = found.last() else return
  rest = found[..found.size - 1]
  prove every pixel: Pixel {
    found.count(region => region.has(pixel))
      == rest.count(region => region.has(pixel))
        + if connected(open, last[0], pixel) { 1 } else { 0 }
  }

  sizes_add_up(open, rest)
}

proof fn follows(open: Mask, route: Route, from: Pixel, to: Pixel) {
  require leads(open, route.path, from, to)
  claim connected(open, from, to)
}

proof fn connects_to_itself(open: Mask, start: Pixel) {
  claim connected(open, start, start)

  follows(open, Route { path: [start] }, start, start)
}

proof fn connects_one_further(open: Mask, start: Pixel, here: Pixel, next: Pixel) {
  require connected(open, start, here), share_edge(here, next), open[next]
  claim connected(open, start, next)

  prove every route: Route {
    if leads(open, route.path, start, here) { connected(open, start, next) }
  } by {
    follows(open, Route { path: route.path + [next] }, start, next)
  }
}

proof fn counts_members(pixels: [Pixel]) {
  require every i in 0..pixels.size, j in 0..i { pixels[i] != pixels[j] }
  claim range_list(0, pixel_count).count(pixel => pixels.has(pixel)) == pixels.size

  last = pixels.last() else return
  rest = pixels[..pixels.size - 1]
  counts_members(rest)
  count_differs_at(
    range_list(0, pixel_count),
    last,
    pixel => pixels.has(pixel),
    pixel => rest.has(pixel),
  )
}
