// Where the other side's hidden gaps might be. `seen` is always the canvas as `viewer` sees it.
import ./canvas { Canvas, Side, is_hidden_from }
import ./grid { Pixel }

part proofs/doubt

// Whether the pixel is ink of the other side's that paint hasn't shown to be solid.
pub fn is_doubtful(seen: Canvas, viewer: Side, pixel: Pixel) -> Bool {
  seen.ground[pixel] == :ink(viewer.other()) and seen.may_be_gap(pixel)
}

// The viewer would see `real` as `seen`, and the other side has kept to its limit on gaps.
pub spec fn could_be(seen: Canvas, viewer: Side, real: Canvas) -> Bool {
  real.seen_by(viewer) == seen and real.gaps_left(viewer.other()) >= 0
}

// A pour at `at` holds on every canvas that would look like this one.
pub spec fn always_holds(seen: Canvas, viewer: Side, at: Pixel) -> Bool {
  opaque
  every real: Canvas {
    if could_be(seen, viewer, real) { real.would_hold(at) }
  }
}

pub spec fn never_holds(seen: Canvas, viewer: Side, at: Pixel) -> Bool {
  opaque
  every real: Canvas {
    if could_be(seen, viewer, real) { not real.would_hold(at) }
  }
}
