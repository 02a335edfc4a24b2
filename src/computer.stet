// The computer's turn: whether to pour, draw or pass.
import random
import ./canvas { Canvas, Side }
import ./flood { flood }
import ./game { Game, differ_only_in_secrets, view_decides_legality }
import ./grid { Pixel }
import ./history { History }
import ./move { Move }
import ./sketch { best_sketch }
import ./suspicion { Suspicion, is_sure, weak_spots }
import ./view { View }

part proofs/computer

// How often it leaves its own solid shape for a turn, so that waiting doesn't always mean a gap.
const slow_play_rate = 0.2

data Bet { shape: List<Pixel>, spots: List<Pixel>, hold_chance: F64 }

fn Bet.worth(self) -> F64 { F64(@shape.size) * (2.0 * @hold_chance - 1.0) }

fn Bet.taken(self) -> Move { :pour(@shape[0]) }

// Returns a bet on each of the shapes on offer, best first.
fn priced_shapes(view: View, suspicion: Suspicion) -> List<Bet> {
  claim every bet in result { view.canvas.is_shape(bet.shape) }

  blank = view.canvas.blank_pixels()
  var bets = view.canvas.shapes().map(shape => Bet {
    shape,
    spots: weak_spots(blank, shape),
    hold_chance: suspicion.hold_chance(shape),
  })

  bets.sort_by(bet => -bet.worth())
  bets
}

// Returns the chance of holding above which a shape is worth pouring.
fn needed_chance(view: View, bet: Bet, edit rng: random.Rng) -> F64 {
  // If a shape that was just drawn is solid, its maker takes it next. So it's worth a risk, and the
  // risk varies so that neither always bluffing nor never bluffing is safe.
  is_fresh = view.history.turns.last()?.event is some(:drew(drawn))
    and bet.spots.any(spot => drawn.pixels.has(spot))
  if is_fresh { 0.3 + 0.4 * rng.float() } else { 0.5 }
}

// Whether only the viewer knows that the shape holds.
fn is_private(view: View, bet: Bet) -> Bool {
  owners = bet.spots.filter_map(spot => view.canvas.ground[spot].owner())
  bet.hold_chance == 1.0 and owners.has(view.side) and not owners.has(view.side.other())
}

// Returns the first bet that's likely enough to hold. If it `can_wait`, it sometimes leaves one
// that only it knows to be good.
fn good_bet(view: View, bets: [Bet], can_wait: Bool, edit rng: random.Rng) -> read Bet? {
  claim if result is some(chosen) { bets.any(bet => bet.shape == chosen.shape) }

  for bet in bets {
    if bet.hold_chance <= needed_chance(view, bet, edit rng) { continue }
    if can_wait and is_private(view, bet) and rng.chance(slow_play_rate) { continue }
    return bet
  }

  none
}

// Returns the bet that should win the most points if a leak costs nothing, unless none can hold.
fn long_shot(bets: [Bet]) -> read Bet? {
  best = try bets.max_by(bet => bet.hold_chance * F64(bet.shape.size))
  if best.hold_chance > 0.0 { best } else { none }
}

// The other side can't draw, and would still be behind if it won every shape on offer.
pub spec fn is_out_of_reach(canvas: Canvas, history: History, side: Side) -> Bool {
  history.strokes_left(side.other()) == 0
    and history.score(side) > history.score(side.other()) + canvas.pourable_count()
}

fn lead(view: View) -> Int {
  view.history.score(view.side) - view.history.score(view.side.other())
}

// Whether the viewer wins by passing from now on. Any other move, however safe, could throw that
// away: it gives the other side another turn, and a stroke may give it another shape.
fn passing_wins(view: View) -> Bool {
  claim result
    == (view.history.is_one_pass_from_winning(view.side)
      or is_out_of_reach(view.canvas, view.history, view.side))

  if view.history.ends_in_pass() and lead(view) > 0 { return true }
  view.history.strokes_left(view.side.other()) == 0 and lead(view) > view.canvas.points_on_offer()
}

// Whether a pass would end the game with the viewer behind.
fn passing_loses(view: View) -> Bool { view.history.ends_in_pass() and lead(view) < 0 }

// Chooses a move for the side whose view this is.
//
// The order of the draws from `rng` fixes every seed's game: first the suspicion's samples, then
// the stroke, even if it isn't used, and then each bet in turn. Adding, skipping or moving a draw,
// here or in what this calls, changes the games that players replay and that sessions/ expects.
pub fn decide(view: View, edit rng: random.Rng) -> Move {
  claim if view.is_to_move() { view.allows(result) }
  claim result is not :resign
  claim if view.history.is_one_pass_from_winning(view.side) { result is :pass }
  claim if is_out_of_reach(view.canvas, view.history, view.side) { result is :pass }

  if passing_wins(view) { return :pass }

  is_desperate = passing_loses(view)
  suspicion = Suspicion(view, edit rng)
  bets = priced_shapes(view, suspicion)
  var sketch = best_sketch(view, suspicion, edit rng)
  if sketch is some(best) and best.worth < 0.0 and not is_desperate { sketch = none }

  if good_bet(view, bets, can_wait: sketch is not none, edit rng) is some(bet) {
    return bet.taken()
  }

  if sketch is some(best) { return best.move }
  if is_desperate and long_shot(bets) is some(bet) { return bet.taken() }
  :pass
}

// The same seed and the same view always give the same move.
fn rng_for(history: History, seed: u64) -> random.Rng { random.stream(seed, history.turns.size) }

pub fn take_turn(game: Game, seed: u64) -> Move {
  claim if game.is_turn_of(:computer) { game.allows(result) }
  claim if game.history.is_one_pass_from_winning(:computer) { result is :pass }
  claim if is_out_of_reach(game.real_canvas(), game.history, :computer) { result is :pass }

  var rng = rng_for(game.history, seed)
  move = decide(game.view(:computer), edit rng)
  proof view_decides_legality(game, move)
  proof canvas.looks_alike(game.real_canvas(), :computer)
  move
}

// Returns what it tells the player of the chance that a pour will hold, or none if it's sure to.
// This leaves out its own hidden gaps, since the number would give them away.
pub fn stated_chance(game: Game, at: Pixel, seed: u64) -> F64? {
  view = game.shared_view(:computer)
  shape = flood(view.canvas.blank_pixels(), at)

  // The samples can all miss an unlikely gap, so a chance of 1 isn't enough here.
  if is_sure(view, shape) { return none }
  var rng = rng_for(view.history, seed)
  Suspicion(view, edit rng).hold_chance(shape)
}
