// Finds where paint goes.
import ./grid { Mask, Pixel, pixel_count, share_edge }

part proofs/flood

// Each step of a path crosses an edge onto an open pixel.
pub spec fn is_path(open: Mask, path: [Pixel]) -> Bool {
  every i in 1..path.size { share_edge(path[i - 1], path[i]) and open[path[i]] }
}

pub spec fn leads(open: Mask, path: [Pixel], from: Pixel, to: Pixel) -> Bool {
  path.size > 0 and path[0] == from and path[path.size - 1] == to and is_path(open, path)
}

pub spec data Route { path: List<Pixel> }

pub spec fn connected(open: Mask, from: Pixel, to: Pixel) -> Bool {
  opaque
  any route: Route { leads(open, route.path, from, to) }
}

pub spec fn region_size(open: Mask, start: Pixel) -> Int {
  range_list(0, pixel_count).count(pixel => connected(open, start, pixel))
}

// No edge leads from a pixel that's inside to an open one that's outside.
pub spec fn is_sealed(open: Mask, inside: Mask) -> Bool {
  every a: Pixel, b: Pixel {
    if inside[a] and share_edge(a, b) and open[b] { inside[b] }
  }
}

// Returns `start` and the pixels that paint poured there would reach, nearest first.
pub fn flood(open: Mask, start: Pixel) -> List<Pixel> {
  claim every pixel: Pixel { result.has(pixel) == connected(open, start, pixel) }
  claim every i in 0..result.size, j in 0..i { result[i] != result[j] }
  claim result.size == region_size(open, start)
  claim result.size > 0 and result[0] == start

  var reached: List<Pixel> = [start], is_reached: Mask = [false; pixel_count], done = 0
  is_reached[start] = true
  proof connects_to_itself(open, start)
  while done < reached.size {
    invariant every pixel: Pixel { is_reached[pixel] == reached.has(pixel) }
    invariant every pixel in reached { connected(open, start, pixel) }

    // Paint has left each finished pixel by all of its open edges, so at the end it's sealed in.
    invariant every i in 0..done, b: Pixel {
      if share_edge(reached[i], b) and open[b] { is_reached[b] }
    }

    here = reached[done]
    around = grid.neighbors(here)
    for at, neighbor in around {
      invariant every i in 0..at {
        if around[i] is some(b) and open[b] { is_reached[b] }
      }

      if neighbor is some(next) and open[next] and not is_reached[next] {
        proof connects_one_further(open, start, here, next)
        is_reached[next] = true
        reached.push(next)
      }
    }

    done += 1
  }

  proof stays_within(open, start, pixel => is_reached[pixel])
  proof counts_members(reached)
  reached
}

// `pixels` is all that's connected to its first pixel, with none repeated.
pub spec fn is_region(open: Mask, pixels: [Pixel]) -> Bool {
  pixels.size > 0
    and open[pixels[0]]
    and pixels.size == region_size(open, pixels[0])
    and every pixel: Pixel { pixels.has(pixel) == connected(open, pixels[0], pixel) }
}

// Divides the open pixels into connected regions. Each begins with its first pixel in reading
// order.
pub fn regions(open: Mask) -> List<List<Pixel>> {
  claim every region in result { is_region(open, region) }
  claim every pixel: Pixel {
    result.count(region => region.has(pixel)) == if open[pixel] { 1 } else { 0 }
  }

  var found = List<List<Pixel>>(), is_found: Mask = [false; pixel_count]
  for start in 0..pixel_count {
    invariant every pixel: Pixel {
      found.count(region => region.has(pixel)) == if is_found[pixel] { 1 } else { 0 }
    }

    invariant every pixel: Pixel {
      if is_found[pixel] { open[pixel] } else { pixel >= start or not open[pixel] }
    }

    // No open edge leaves the regions found so far, so a new one can't overlap them.
    invariant is_sealed(open, is_found)

    if is_found[start] or not open[start] { continue }
    region = flood(open, start)
    spec found_before = is_found
    proof stays_within(open, start, pixel => open[pixel] and not found_before[pixel])
    proof spreads(open, start)
    for at, pixel in region {
      invariant every other: Pixel {
        is_found[other] == (found_before[other] or region[..at].has(other))
      }

      is_found[pixel] = true
    }

    found.push(region)
  }

  found
}
