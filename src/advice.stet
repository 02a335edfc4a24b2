// The replies that help the player to plan a move. They're all made from the player's view.
import ./canvas { Canvas }
import ./grid { Pixel }
import ./report { listed, region_name }
import ./verdict { judge }

fn verdict_line(seen: Canvas, shape: [Pixel]) -> Text {
  name = region_name(shape)
  match judge(seen, shape) {
    :safe => "{name}: safe."
    :leaks(through) => "{name}: leaks through {listed(through)}."
    :at_risk(gap_count, among) =>
      "{name}: at risk from {gap_count.with_noun("gap", "gaps")}, among {listed(among)}."
  }
}

fn verdict_lines(seen: Canvas, shapes: [List<Pixel>]) -> Text {
  if shapes.is_empty() { return "Nothing to pour." }
  shapes.map(shape => verdict_line(seen, shape)).join("\n")
}

// Judges the shape at `at`, or else every shape.
pub fn check(seen: Canvas, at: Pixel?) -> Text {
  verdict_lines(seen, if at is some(pixel) { [seen.shape_at(pixel)] } else { seen.shapes() })
}
