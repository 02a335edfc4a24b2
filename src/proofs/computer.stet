// Shows that the computer neither uses the player's secrets nor tells its own.
part of computer

// Moving, adding or removing the player's undiscovered gaps never changes the computer's move.
pub proof fn never_peeks(a: Game, b: Game, seed: u64) {
  require differ_only_in_secrets(a, b, :computer)
  claim if take_turn(a, seed) returns in_a and take_turn(b, seed) returns in_b {
    identical(in_a, in_b)
  }

  game.views_keep_secrets(a, b, :computer)
}

// Nor does the chance that it states depend on either side's undiscovered gaps.
pub proof fn states_no_secret(a: Game, b: Game, viewer: Side, at: Pixel, seed: u64) {
  require differ_only_in_secrets(a, b, viewer)
  claim if stated_chance(a, at, seed) returns in_a and stated_chance(b, at, seed) returns in_b {
    identical(in_a, in_b)
  }

  game.views_keep_secrets(a, b, viewer)
}
