// The moves that a side can make, and when the rules allow each.
import ./canvas { Canvas }
import ./grid { Pixel }
import ./history { History }
import ./stroke { Stroke }

pub type Move = draw(Stroke, gaps: List<Pixel>) | pour(Pixel) | pass | resign

// Whether the rules let the side whose turn it is make this move.
pub spec fn is_legal(canvas: Canvas, history: History, move: Move) -> Bool {
  side = history.next_side()
  not history.is_over() and match move {
    :draw(drawn, gaps) => canvas.can_draw(drawn, gaps)
      and history.strokes_left(side) > 0
      and drawn.pixels.count(pixel => gaps.has(pixel)) <= canvas.gaps_left(side)
    :pour(at) => canvas.can_pour(at)
    :pass | :resign => true
  }
}
