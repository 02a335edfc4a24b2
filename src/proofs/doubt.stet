// Shows that the doubtful pixels cover every gap that's really hidden.
part of doubt

// Any open pixel that the viewer can't see is a hidden gap. The viewer doubts that pixel, and
// counts a gap that's still to be found.
pub proof fn gaps_are_doubted(seen: Canvas, viewer: Side, real: Canvas) {
  require could_be(seen, viewer, real)
  claim every pixel: Pixel {
    if real.open_pixels()[pixel] and not seen.open_pixels()[pixel] {
      is_hidden_from(real, pixel, viewer)
        and is_doubtful(seen, viewer, pixel)
        and seen.gaps_left(viewer.other()) > 0
    }
  } by {
    canvas.hidden_gap_is_unaccounted_for(real, pixel, viewer)
  }
}
