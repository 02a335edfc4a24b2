// The replies that help the player to plan a move. They're all made from the player's view.
import ./canvas { Canvas }
import ./cuts { Cut }
import ./flood
import ./grid { Pixel, name_of }
import ./limits { max_shape_size }
import ./picture
import ./refusal { Refusal }
import ./report { listed, region_name }
import ./stroke { Stroke }
import ./verdict { judge }
import ./view { View }

fn verdict_line(seen: Canvas, region: [Pixel]) -> Text {
  name = region_name(region)
  if region.size > max_shape_size { return "{name}: too large." }
  match judge(seen, region) {
    :safe => "{name}: safe."
    :leaks(through) => "{name}: leaks through {listed(through)}."
    :at_risk(gap_count, among) =>
      "{name}: at risk from {gap_count.with_noun("gap", "gaps")}, among {listed(among)}."
  }
}

fn verdict_lines(seen: Canvas, regions: [List<Pixel>]) -> Text {
  if regions.is_empty() { return "Nothing to pour." }
  regions.map(region => verdict_line(seen, region)).join("\n")
}

// Judges the shape at `at`, or else every shape.
pub fn check(seen: Canvas, at: Pixel?) -> Text {
  verdict_lines(seen, if at is some(pixel) { [seen.shape_at(pixel)] } else { seen.shapes() })
}

// Shows what a stroke would do. `after` is the canvas as the player would then see it.
pub fn preview(after: Canvas, drawn: Stroke, has_color: Bool) -> Text {
  regions = flood.regions(after.free_pixels())
    .filter(region => region.size <= max_shape_size or drawn.borders(region))
  var lines: List<Text> = ["If you draw {drawn.name()}:"]
  lines.append(picture.render(after, after.shapes(), has_color))
  lines.push(verdict_lines(after, regions))
  lines.join("\n")
}

fn cut_line(cut: Cut) -> Text {
  (from, to) = cut.drawn.ends()
  "draw {name_of(from)} {name_of(to)}: {region_name(cut.shape)}."
}

// Lists the best cuts of the region at `at`, or else the best one of every region.
pub fn suggest_cuts(view: View, at: Pixel?) -> Text {
  if view.history.strokes_left(:player) <= 0 { fail Refusal.no_strokes_left }
  best = match at {
    none => cuts.best_of_each_region(view.canvas)
    some(pixel) if view.canvas.is_free(pixel) => cuts.best_of_region(view.canvas, pixel)
    some(pixel) => fail Refusal.taken(pixel)
  }

  if best.is_empty() { return "No cuts." }
  var lines = best.map(cut_line)
  lines.push("The computer moves next, and may pour your shape first or draw in it.")
  lines.join("\n")
}
