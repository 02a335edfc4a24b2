// The referee. It alone holds the real canvas, with both sides' gaps.
import ./canvas { Canvas, Side, keeps_lines, keeps_paint }
import ./grid { Pixel }
import ./history { Event, History, Turn }
import ./refusal { Refusal }
import ./stroke { Stroke }

pub type Move = draw(Stroke, gaps: List<Pixel>) | pour(Pixel) | pass | resign

pub type Game { canvas: Canvas, pub readonly history: History = History {} }
  claim every method {
    keeps_lines((old self).canvas, @canvas) and keeps_paint((old self).canvas, @canvas)
  }

pub fn Game.new(take canvas: Canvas) -> Game { Game { canvas } }

// Makes a move for the side whose turn it is.
pub fn Game.play(edit self, move: Move) -> Turn {
  claim if fails { self == old self }
  claim if (old @history).is_over() { fails }
  claim if succeeds {
    result.side == (old @history).next_side() and @history.turns == (old @history).turns + [result]
  }

  // Only a pour scores, and only for the side that poured.
  claim if succeeds {
    every side: Side {
      @history.score(side) - (old @history).score(side) == match result.event {
        :poured(pour) if side == result.side => if pour.held { pour.stake } else { -pour.stake }
        else => 0
      }
    }
  }

  if @history.is_over() { fail Refusal.game_over }
  side = @history.next_side()
  event: Event = match move {
    :draw(drawn, gaps) => {
      if @history.strokes_left(side) <= 0 { fail Refusal.no_strokes_left }
      gaps_left = @canvas.gaps_left(side)
      if drawn.pixels.count(pixel => gaps.has(pixel)) > gaps_left {
        fail Refusal.too_many_gaps(gaps_left)
      }

      @canvas.draw(side, drawn, gaps)
      :drew(drawn)
    }
    :pour(at) => :poured(@canvas.pour(side, at))
    :pass => :passed
    :resign => :resigned
  }

  turn = Turn { side, event }
  @history.turns.push(turn)
  turn
}
