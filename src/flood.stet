// Finds where paint goes.
import ./grid { Mask, Pixel, pixel_count, share_edge }

// Each step of a path crosses an edge onto an open pixel.
pub spec fn is_path(open: Mask, path: [Pixel]) -> Bool {
  every i in 1..path.size { share_edge(path[i - 1], path[i]) and open[path[i]] }
}

pub spec fn leads(open: Mask, path: [Pixel], from: Pixel, to: Pixel) -> Bool {
  path.size > 0 and path[0] == from and path[path.size - 1] == to and is_path(open, path)
}

pub spec data Route { path: List<Pixel> }

pub spec fn connected(open: Mask, from: Pixel, to: Pixel) -> Bool {
  opaque
  any route: Route { leads(open, route.path, from, to) }
}

pub spec fn region_size(open: Mask, start: Pixel) -> Int {
  range_list(0, pixel_count).count(pixel => connected(open, start, pixel))
}

// No edge leads from a pixel that's inside to an open one that's outside.
pub spec fn is_sealed(open: Mask, inside: Mask) -> Bool {
  every a: Pixel, b: Pixel {
    if inside[a] and share_edge(a, b) and open[b] { inside[b] }
  }
}

// Returns `start` and the pixels that paint poured there would reach, nearest first.
pub fn flood(open: Mask, start: Pixel) -> List<Pixel> {
  claim every pixel: Pixel { result.has(pixel) == connected(open, start, pixel) }
  claim every i in 0..result.size, j in 0..i { result[i] != result[j] }
  claim result.size == region_size(open, start)

  var reached: List<Pixel> = [start], is_reached: Mask = [false; pixel_count], done = 0
  is_reached[start] = true
  proof connects_to_itself(open, start)
  while done < reached.size {
    invariant every pixel: Pixel { is_reached[pixel] == reached.has(pixel) }
    invariant every pixel in reached { connected(open, start, pixel) }

    // Paint has left each finished pixel by all of its open edges, so at the end it's sealed in.
    invariant every i in 0..done, b: Pixel {
      if share_edge(reached[i], b) and open[b] { is_reached[b] }
    }

    here = reached[done]
    around = grid.neighbors(here)
    for at, neighbor in around {
      invariant every pixel in reached { connected(open, start, pixel) }
      invariant every i in 0..reached.size, j in 0..i { reached[i] != reached[j] }
      invariant every i in 0..done, b: Pixel {
        if share_edge(reached[i], b) and open[b] { is_reached[b] }
      }

      invariant every i in 0..at {
        if around[i] is some(b) and open[b] { is_reached[b] }
      }

      if neighbor is some(next) and open[next] and not is_reached[next] {
        proof connects_one_further(open, start, here, next)
        is_reached[next] = true
        reached.push(next)
      }
    }

    done += 1
  }

  proof stays_inside(open, is_reached, start)
  proof counts_members(reached)
  reached
}

// Divides the open pixels into connected regions. Each begins with its first pixel in reading
// order.
pub fn regions(open: Mask) -> List<List<Pixel>> {
  var found = List<List<Pixel>>(), is_found: Mask = [false; pixel_count]
  for start in 0..pixel_count {
    if is_found[start] or not open[start] { continue }
    region = flood(open, start)
    for pixel in region { is_found[pixel] = true }
    found.push(region)
  }

  found
}

// Paint that's poured inside a sealed set of pixels never leaves it.
pub proof fn stays_inside(open: Mask, inside: Mask, start: Pixel) {
  require is_sealed(open, inside), inside[start]
  claim every pixel: Pixel {
    if connected(open, start, pixel) { inside[pixel] }
  }
}

proof fn follows(open: Mask, route: Route, from: Pixel, to: Pixel) {
  require leads(open, route.path, from, to)
  claim connected(open, from, to)
}

pub proof fn connects_to_itself(open: Mask, start: Pixel) {
  claim connected(open, start, start)

  follows(open, Route { path: [start] }, start, start)
}

pub proof fn connects_one_further(open: Mask, start: Pixel, here: Pixel, next: Pixel) {
  require connected(open, start, here), share_edge(here, next), open[next]
  claim connected(open, start, next)

  prove every route: Route {
    if leads(open, route.path, start, here) { connected(open, start, next) }
  } by {
    follows(open, Route { path: route.path + [next] }, start, next)
  }
}

proof fn counts_members(pixels: [Pixel]) {
  require every i in 0..pixels.size, j in 0..i { pixels[i] != pixels[j] }
  claim range_list(0, pixel_count).count(pixel => pixels.has(pixel)) == pixels.size

  last = pixels.last() else return
  rest = pixels[..pixels.size - 1]
  counts_members(rest)
  count_differs_at(
    range_list(0, pixel_count),
    last,
    pixel => pixels.has(pixel),
    pixel => rest.has(pixel),
  )
}
