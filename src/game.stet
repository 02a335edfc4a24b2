// The referee. It alone holds the real canvas, with both sides' gaps.
import ./canvas { Canvas, Paint, Side, is_hidden_from, keeps_lines, keeps_paint }
import ./flood { connected }
import ./grid { Pixel }
import ./history { Event, History, Turn }
import ./limits
import ./move { Move, is_legal }
import ./refusal { Refusal }
import ./stroke { Stroke }
import ./view { View }

part proofs/game

pub type Game { canvas: Canvas, pub readonly history: History = History {} }
  claim every method {
    keeps_lines((old self).canvas, @canvas) and keeps_paint((old self).canvas, @canvas)
  }
  // Neither side has used more than its share.
  claim every side: Side {
    @history.strokes_left(side) >= 0 and @canvas.gaps_left(side) >= 0
  }

pub fn Game.new(take canvas: Canvas) -> Game {
  proved require canvas.is_untouched()
  claim result.canvas == canvas and result.history.turns.is_empty()
  claim result.history.next_side() is :player and not result.history.is_over()
  claim every side: Side {
    result.history.score(side) == 0
      and result.history.strokes_left(side) == limits.strokes_per_side
      and result.canvas.gaps_left(side) == limits.gaps_per_side
  }

  Game { canvas }
}

// Makes a move for the side whose turn it is.
pub fn Game.play(edit self, move: Move) -> Turn {
  spec before = (old self).canvas
  claim succeeds == is_legal(before, old @history, move)
  claim if fails { self == old self }
  claim if succeeds {
    result.side == (old @history).next_side() and @history.turns == (old @history).turns + [result]
  }

  // The sides take turns, until one resigns or both pass.
  claim if succeeds {
    @history.next_side() != result.side
      and @history.ends_in_pass() == (move is :pass)
      and @history.is_over()
        == (move is :resign or (move is :pass and (old @history).ends_in_pass()))
  }

  // The turn records the move that was made, and what the canvas made of it.
  claim if succeeds {
    match move {
      :draw(drawn, _) => result.event == :drew(drawn)
      :pour(at) => result.event is :poured(pour)
        and pour.at == at
        and pour.stake == before.size_at(at)
        and pour.held == before.would_hold(at)
        and pour.reached.strictly_sorted((a, b) => a < b)
        and every pixel: Pixel {
          pour.reached.has(pixel) == connected(before.open_pixels(), at, pixel)
        }
      :pass => result.event is :passed
      :resign => result.event is :resigned
    }
  }

  // A stroke has just the gaps that were asked for, and nothing else puts ink or a gap anywhere.
  claim if move is not :draw(_, _) { @canvas.ground == before.ground }
  claim if succeeds and move is :draw(drawn, gaps) {
    every pixel: Pixel {
      @canvas.ground[pixel]
        == if not drawn.pixels.has(pixel) {
          before.ground[pixel]
        } else if gaps.has(pixel) {
          :gap(result.side)
        } else {
          :ink(result.side)
        }
    }
  }

  // A pour paints exactly the pixels that open edges connect to it, and nothing else paints any.
  claim if move is not :pour(_) { @canvas.paint == before.paint }
  claim if succeeds and move is :pour(at) {
    result.event is :poured(pour) and every pixel: Pixel {
      @canvas.paint[pixel]
        == if connected(before.open_pixels(), at, pixel) {
          Paint { side: result.side, held: pour.held }
        } else {
          before.paint[pixel]
        }
    }
  }

  // Whichever gaps a stroke has, the other side sees a solid line.
  claim if succeeds and move is :draw(drawn, _) {
    every pixel: Pixel {
      @canvas.seen_by(result.side.other()).ground[pixel]
        == if drawn.pixels.has(pixel) {
          :ink(result.side)
        } else {
          before.seen_by(result.side.other()).ground[pixel]
        }
    }
  }

  // A stroke uses up one of its side's strokes, and as many of its gaps as it has.
  claim if succeeds {
    every side: Side {
      strokes_used = (old @history).strokes_left(side) - @history.strokes_left(side)
      gaps_used = before.gaps_left(side) - @canvas.gaps_left(side)
      match move {
        :draw(drawn, gaps) if side == result.side =>
          strokes_used == 1 and gaps_used == drawn.pixels.count(pixel => gaps.has(pixel))
        else => strokes_used == 0 and gaps_used == 0
      }
    }
  }

  // Only a pour scores, and only for the side that poured. It wins its region's size if the canvas
  // holds it, and otherwise loses as much.
  claim if succeeds {
    every side: Side {
      @history.score(side) - (old @history).score(side) == match move {
        :pour(at) if side == result.side => if before.would_hold(at) {
          before.size_at(at)
        } else {
          -before.size_at(at)
        }
        else => 0
      }
    }
  }

  if @history.is_over() { fail Refusal.game_over }
  side = @history.next_side()
  event: Event = match move {
    :draw(drawn, gaps) => {
      if @history.strokes_left(side) <= 0 { fail Refusal.no_strokes_left }
      gaps_left = @canvas.gaps_left(side)
      if drawn.pixels.count(pixel => gaps.has(pixel)) > gaps_left {
        fail Refusal.too_many_gaps(gaps_left)
      }

      @canvas.draw(side, drawn, gaps)
      :drew(drawn)
    }
    :pour(at) => :poured(@canvas.pour(side, at))
    :pass => :passed
    :resign => :resigned
  }

  turn = Turn { side, event }
  @history.turns.push(turn)
  turn
}

// Returns the game as it would be after a move, or fails as `play` would.
pub fn Game.after(self, move: Move) -> Game {
  var next = self
  _ = next.play(move)
  next
}

pub fn Game.view(self, side: Side) -> View {
  View { side, canvas: @canvas.seen_by(side), history: @history }
}

// Returns a side's view without its own secrets, which leaves what both sides know.
pub fn Game.shared_view(self, side: Side) -> View {
  View { side, canvas: @canvas.seen_by(:player).seen_by(:computer), history: @history }
}

pub spec fn Game.allows(self, move: Move) -> Bool { is_legal(@canvas, @history, move) }

pub fn Game.is_turn_of(self, side: Side) -> Bool {
  @history.next_side() == side and not @history.is_over()
}

// Only proofs may look at this before the end.
pub spec fn Game.real_canvas(self) -> Canvas { @canvas }

// Returns the real canvas, once the game is over.
pub fn Game.final_canvas(self) -> Canvas? {
  claim result == if @history.is_over() { some(@canvas) } else { none }

  if @history.is_over() { @canvas } else { none }
}
