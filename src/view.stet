// All that one side knows. The computer plays from its view, and the screen is drawn from the
// player's.
import ./canvas { Canvas, Side }
import ./history { History }
import ./move { Move, is_legal }

pub data View { side: Side, canvas: Canvas, history: History }

pub spec fn View.allows(self, move: Move) -> Bool { is_legal(@canvas, @history, move) }

// It's this side's turn, in a game that has kept to the limit on gaps.
pub spec fn View.is_to_move(self) -> Bool {
  @history.next_side() == @side and not @history.is_over() and @canvas.gaps_left(@side) >= 0
}
