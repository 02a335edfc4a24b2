// Facts about shapes, and about the canvas as one side sees it.
part of canvas

proof fn only_reaches_dry_pixels(canvas: Canvas, at: Pixel) {
  require canvas.is_free(at)
  claim every pixel: Pixel {
    if connected(canvas.open_pixels(), at, pixel) {
      canvas.paint[pixel] is none and lets_paint_in(canvas.ground[pixel])
    }
  }

  // Earlier paint went everywhere that it could, so no open edge leads from a dry pixel to a wet
  // one.
  flood.stays_within(
    canvas.open_pixels(),
    at,
    pixel => canvas.paint[pixel] is none and lets_paint_in(canvas.ground[pixel]),
  )
}

// Paint never covers just a part of a region, so a region of dry pixels is one of blank pixels too.
proof fn is_one_region(canvas: Canvas, region: [Pixel]) {
  require is_region(canvas.free_pixels(), region)
  claim is_region(canvas.blank_pixels(), region)
  claim every pixel in region {
    canvas.is_free(pixel) and canvas.size_at(pixel) == region.size
  } by {
    flood.same_from_anywhere(canvas.blank_pixels(), region[0], pixel)
  }

  flood.stays_within(canvas.free_pixels(), region[0], pixel => canvas.is_free(pixel))
  flood.same_reach(canvas.free_pixels(), canvas.blank_pixels(), region[0])
}

// It makes no difference where in a shape the paint is poured.
pub proof fn pours_alike(canvas: Canvas, shape: [Pixel], at: Pixel) {
  require canvas.is_shape(shape), shape.has(at)
  claim canvas.can_pour(at) and canvas.size_at(at) == shape.size
  claim every pixel: Pixel {
    shape.has(pixel) == connected(canvas.blank_pixels(), at, pixel)
  }

  claim canvas.would_hold(at) == canvas.would_hold(shape[0])

  open = canvas.open_pixels()
  flood.same_from_anywhere(canvas.blank_pixels(), shape[0], at)
  flood.spreads(open, shape[0])
  flood.stays_within(
    canvas.blank_pixels(),
    shape[0],
    wet => connected(open, shape[0], wet) and canvas.is_free(wet),
  )
  flood.same_from_anywhere(open, shape[0], at)
}

// Hiding the other side's gaps changes nothing that a move's legality depends on.
pub proof fn looks_alike(canvas: Canvas, viewer: Side) {
  spec seen = canvas.seen_by(viewer)
  claim identical(seen.blank_pixels(), canvas.blank_pixels())
  claim seen.gaps_left(viewer) == canvas.gaps_left(viewer)
  claim seen.pourable_count() == canvas.pourable_count()
}

// A hidden gap is missing from the viewer's count of the other side's gaps.
pub proof fn hidden_gap_is_unaccounted_for(canvas: Canvas, pixel: Pixel, viewer: Side) {
  spec rival = viewer.other()
  claim if is_hidden_from(canvas, pixel, viewer) {
    canvas.seen_by(viewer).gaps_left(rival) > canvas.gaps_left(rival)
  }
}
