// Finds where paint goes.
import ./grid { Mask, Pixel, pixel_count, share_edge }

// Each step of a path crosses an edge onto an open pixel.
pub spec fn is_path(open: Mask, path: [Pixel]) -> Bool {
  every i in 1..path.size { share_edge(path[i - 1], path[i]) and open[path[i]] }
}

pub spec fn leads(open: Mask, path: [Pixel], from: Pixel, to: Pixel) -> Bool {
  path.size > 0 and path[0] == from and path[path.size - 1] == to and is_path(open, path)
}

pub spec data Route { path: List<Pixel> }

pub spec fn connected(open: Mask, from: Pixel, to: Pixel) -> Bool {
  opaque
  any route: Route { leads(open, route.path, from, to) }
}

pub spec fn region_size(open: Mask, start: Pixel) -> Int {
  range_list(0, pixel_count).count(pixel => connected(open, start, pixel))
}

// No edge leads from a pixel that's inside to an open one that's outside.
pub spec fn is_sealed(open: Mask, inside: Mask) -> Bool {
  every a: Pixel, b: Pixel {
    if inside[a] and share_edge(a, b) and open[b] { inside[b] }
  }
}

// Returns `start` and the pixels that paint poured there would reach, nearest first.
pub fn flood(open: Mask, start: Pixel) -> List<Pixel> {
  claim every pixel: Pixel { result.has(pixel) == connected(open, start, pixel) }
  claim every i in 0..result.size, j in 0..i { result[i] != result[j] }
  claim result.size == region_size(open, start)
  claim result.size > 0 and result[0] == start

  var reached: List<Pixel> = [start], is_reached: Mask = [false; pixel_count], done = 0
  is_reached[start] = true
  proof connects_to_itself(open, start)
  while done < reached.size {
    invariant every pixel: Pixel { is_reached[pixel] == reached.has(pixel) }
    invariant every pixel in reached { connected(open, start, pixel) }

    // Paint has left each finished pixel by all of its open edges, so at the end it's sealed in.
    invariant every i in 0..done, b: Pixel {
      if share_edge(reached[i], b) and open[b] { is_reached[b] }
    }

    here = reached[done]
    around = grid.neighbors(here)
    for at, neighbor in around {
      invariant every i in 0..at {
        if around[i] is some(b) and open[b] { is_reached[b] }
      }

      if neighbor is some(next) and open[next] and not is_reached[next] {
        proof connects_one_further(open, start, here, next)
        is_reached[next] = true
        reached.push(next)
      }
    }

    done += 1
  }

  proof stays_within(open, start, pixel => is_reached[pixel])
  proof counts_members(reached)
  reached
}

// `pixels` is all that's connected to its first pixel, with none repeated.
pub spec fn is_region(open: Mask, pixels: [Pixel]) -> Bool {
  pixels.size > 0
    and open[pixels[0]]
    and pixels.size == region_size(open, pixels[0])
    and every pixel: Pixel { pixels.has(pixel) == connected(open, pixels[0], pixel) }
}

// Divides the open pixels into connected regions. Each begins with its first pixel in reading
// order.
pub fn regions(open: Mask) -> List<List<Pixel>> {
  claim every region in result { is_region(open, region) }
  claim every pixel: Pixel {
    result.count(region => region.has(pixel)) == if open[pixel] { 1 } else { 0 }
  }

  var found = List<List<Pixel>>(), is_found: Mask = [false; pixel_count]
  for start in 0..pixel_count {
    invariant every pixel: Pixel {
      found.count(region => region.has(pixel)) == if is_found[pixel] { 1 } else { 0 }
    }

    invariant every pixel: Pixel {
      if is_found[pixel] { open[pixel] } else { pixel >= start or not open[pixel] }
    }

    // No open edge leaves the regions found so far, so a new one can't overlap them.
    invariant is_sealed(open, is_found)

    if is_found[start] or not open[start] { continue }
    region = flood(open, start)
    spec found_before = is_found
    proof stays_within(open, start, pixel => open[pixel] and not found_before[pixel])
    proof spreads(open, start)
    for at, pixel in region {
      invariant every other: Pixel {
        is_found[other] == (found_before[other] or region[..at].has(other))
      }

      is_found[pixel] = true
    }

    found.push(region)
  }

  found
}

// Paint that's poured inside a sealed set of pixels never leaves it.
pub proof fn stays_within(open: Mask, start: Pixel, is_inside: fn(Pixel) -> Bool) {
  require is_inside(start)
  require every a: Pixel, b: Pixel {
    if is_inside(a) and share_edge(a, b) and open[b] { is_inside(b) }
  }

  claim every pixel: Pixel {
    if connected(open, start, pixel) { is_inside(pixel) }
  } by {
    prove every route: Route {
      if leads(open, route.path, start, pixel) { is_inside(pixel) }
    } by {
      path_stays_within(open, route.path, route.path.size - 1, is_inside)
    }
  }
}

proof fn path_stays_within(open: Mask, path: [Pixel], at: Int, is_inside: fn(Pixel) -> Bool) {
  require is_path(open, path), 0 <= at < path.size, is_inside(path[0])
  require every a: Pixel, b: Pixel {
    if is_inside(a) and share_edge(a, b) and open[b] { is_inside(b) }
  }

  claim is_inside(path[at])

  if at > 0 { path_stays_within(open, path, at - 1, is_inside) }
}

// Paint covers its start, and crosses each open edge that it comes to.
pub proof fn spreads(open: Mask, start: Pixel) {
  claim connected(open, start, start)
  claim every a: Pixel, b: Pixel {
    if connected(open, start, a) and share_edge(a, b) and open[b] { connected(open, start, b) }
  } by {
    connects_one_further(open, start, a, b)
  }

  connects_to_itself(open, start)
}

// It makes no difference where in a region the paint is poured.
pub proof fn same_from_anywhere(open: Mask, a: Pixel, b: Pixel) {
  require open[a], connected(open, a, b)
  claim open[b]
  claim every pixel: Pixel { connected(open, a, pixel) == connected(open, b, pixel) }
  claim region_size(open, a) == region_size(open, b)

  spreads(open, b)
  stays_within(open, b, pixel => connected(open, a, pixel))

  // An edge between two open pixels can be crossed either way, so `b` reaches `a` too.
  stays_within(open, a, pixel => open[pixel] and connected(open, b, pixel) == connected(open, b, a))

  // Then each of them reaches all that the other does.
  stays_within(open, a, pixel => connected(open, b, pixel))
}

// Paint goes the same way under two masks, if they agree wherever it touches.
pub proof fn same_reach(open: Mask, other: Mask, start: Pixel) {
  require every a: Pixel, b: Pixel {
    if connected(open, start, a) and share_edge(a, b) { open[b] == other[b] }
  }

  claim every pixel: Pixel {
    connected(open, start, pixel) == connected(other, start, pixel)
  }

  claim region_size(open, start) == region_size(other, start)

  spreads(open, start)
  stays_within(other, start, pixel => connected(open, start, pixel))
  stays_within(
    open,
    start,
    pixel => connected(open, start, pixel) and connected(other, start, pixel),
  )
}

// Regions that don't overlap cover as many pixels as their sizes add up to.
pub proof fn sizes_add_up(open: Mask, found: [List<Pixel>]) {
  require every region in found { is_region(open, region) }
  require every pixel: Pixel { found.count(region => region.has(pixel)) <= 1 }
  claim found.sum(region => region.size)
    == range_list(0, pixel_count).count(pixel => found.count(region => region.has(pixel)) == 1)

  last = found.last() else return
  rest = found[..found.size - 1]
  prove every pixel: Pixel {
    found.count(region => region.has(pixel))
      == rest.count(region => region.has(pixel))
        + if connected(open, last[0], pixel) { 1 } else { 0 }
  }

  sizes_add_up(open, rest)
}

proof fn follows(open: Mask, route: Route, from: Pixel, to: Pixel) {
  require leads(open, route.path, from, to)
  claim connected(open, from, to)
}

proof fn connects_to_itself(open: Mask, start: Pixel) {
  claim connected(open, start, start)

  follows(open, Route { path: [start] }, start, start)
}

proof fn connects_one_further(open: Mask, start: Pixel, here: Pixel, next: Pixel) {
  require connected(open, start, here), share_edge(here, next), open[next]
  claim connected(open, start, next)

  prove every route: Route {
    if leads(open, route.path, start, here) { connected(open, start, next) }
  } by {
    follows(open, Route { path: route.path + [next] }, start, next)
  }
}

proof fn counts_members(pixels: [Pixel]) {
  require every i in 0..pixels.size, j in 0..i { pixels[i] != pixels[j] }
  claim range_list(0, pixel_count).count(pixel => pixels.has(pixel)) == pixels.size

  last = pixels.last() else return
  rest = pixels[..pixels.size - 1]
  counts_members(rest)
  count_differs_at(
    range_list(0, pixel_count),
    last,
    pixel => pixels.has(pixel),
    pixel => rest.has(pixel),
  )
}
