#!/bin/sh
# Plays the built program, $PROGRAM, through real pipes. It runs in an empty folder.
set -eu

# A player who only passes loses a whole game, and the same seed repeats it.
yes pass | head -n 100 > passes
"$PROGRAM" --seed 7 < passes > first
cat passes | "$PROGRAM" --seed 7 > second
cmp first second
grep -q '^THE FINAL PICTURE$' first
grep -q '^Final score: you 0, computer [1-9][0-9]*\. The computer wins\.$' first
if grep -q 'You resign' first; then exit 1; fi

# A game with no seed names the one that repeats it.
"$PROGRAM" < passes > first
seed=$(sed -n 's/.*use --seed \([0-9]*\)\.$/\1/p' first)
"$PROGRAM" --seed "$seed" < passes > second
cmp first second

# A line of ten million bytes is only a mistake.
{ head -c 10000000 /dev/zero | tr '\0' x; printf '\ndraw a5 e1\n'; } | "$PROGRAM" --seed 1 > out
grep -q '^The commands are' out
grep -q '^You draw a5 to e1\.$' out

# Planning stays quick on a crowded canvas, which was the slowest of 150 random games. These 300
# plans take about 4 seconds.
printf 'draw %s\n' 'k13 o9' 's3 u1 gap s3' 'v1 z5 gap v1' 'c13 g9' > moves
{ cat moves; yes "$(printf 'cuts\ncheck\ntry z13 z13')" | head -n 300; } > plans
timeout 30 "$PROGRAM" --seed 143 < plans > planned
test "$(grep -c '^If you draw z13:$' planned)" -eq 100
test "$(grep -c '^draw .* for [0-9]*\.$' planned)" -eq 1000
test "$(grep -c '^The computer moves next, ' planned)" -eq 100

# The moves are listed after each attempt to pour, all through a game of over 50 moves.
printf 'draw %s\n' 'a1 f6' 'a3 d6' 'c1 g5' 'k1 p6' 'k3 n6' 'm1 q5' 't1 y6' 't3 w6' 'v1 z5' \
  'b1 g6' 'l1 q6' 'u1 z6' > long
for row in $(seq 13) $(seq 13) $(seq 13); do
  printf "pour %s$row\nmoves\n" a b c d e f g h i j k l m n o p q r s t u v w x y z
done >> long
timeout 30 "$PROGRAM" --seed 29 < long > listed
grep -q '^54\. The computer ' listed
