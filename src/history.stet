// The moves so far, as both sides saw them, and all that follows from those: the turn, the score
// and the end of the game.
import ./canvas { Pour, Side }
import ./limits
import ./stroke { Stroke }

pub type Event = drew(Stroke) | poured(Pour) | passed | resigned
pub data Turn { side: Side, event: Event }
pub data History { turns: List<Turn> = [] }

pub fn History.next_side(self) -> Side {
  if @turns.last() is some(turn) { turn.side.other() } else { :player }
}

pub fn History.strokes_of(self, side: Side) -> List<Stroke> {
  @turns.filter_map(turn => if turn.side == side and turn.event is :drew(drawn) {
    some(drawn)
  } else {
    none
  })
}

pub fn History.strokes_left(self, side: Side) -> Int {
  limits.strokes_per_side - @turns.count(turn => turn.side == side and turn.event is :drew(_))
}

// A pour is a bet of its shape's size.
pub fn Event.points(self) -> Int {
  match self {
    :poured(pour) => if pour.held { pour.stake } else { -pour.stake }
    :drew(_) | :passed | :resigned => 0
  }
}

pub fn History.score(self, side: Side) -> Int {
  @turns.sum(turn => if turn.side == side { turn.event.points() } else { 0 })
}

// Whether one more pass would end the game.
pub fn History.ends_in_pass(self) -> Bool { @turns.last()?.event is some(:passed) }

pub fn History.ends_in_resignation(self) -> Bool { @turns.last()?.event is some(:resigned) }

pub fn History.is_over(self) -> Bool {
  match @turns.last_items(2).map(turn => turn.event) {
    [:passed, :passed] | [.., :resigned] => true
    else => false
  }
}

// Returns the side that wins if the game ends here, or none for a tie.
pub fn History.leader(self) -> Side? {
  claim every side: Side {
    (result == side)
      == if @turns.last() is some(turn) and turn.event is :resigned {
        turn.side != side
      } else {
        @score(side) > @score(side.other())
      }
  }

  if @turns.last() is some(Turn { side, event: :resigned }) { return side.other() }
  lead = @score(:player) - @score(:computer)
  if lead > 0 { :player } else if lead < 0 { :computer } else { none }
}

pub spec fn History.is_one_pass_from_winning(self, side: Side) -> Bool {
  @ends_in_pass() and @score(side) > @score(side.other())
}
