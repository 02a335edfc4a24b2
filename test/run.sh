#!/bin/sh
# Plays the built program, $PROGRAM, through real pipes. It runs in an empty folder.
set -eu

# A player who only passes loses a whole game, and the same seed repeats it.
yes pass | head -n 100 > passes
"$PROGRAM" --seed 7 < passes > first
cat passes | "$PROGRAM" --seed 7 > second
cmp first second
grep -q '^THE FINAL PICTURE$' first
grep -q '^Final score: you 0, computer [1-9][0-9]*\. The computer wins\.$' first
if grep -q 'You resign' first; then exit 1; fi

# A game with no seed names the one that repeats it.
"$PROGRAM" < passes > first
seed=$(sed -n 's/.*use --seed \([0-9]*\)\.$/\1/p' first)
"$PROGRAM" --seed "$seed" < passes > second
cmp first second

# A line of ten million bytes is only a mistake.
{ head -c 10000000 /dev/zero | tr '\0' x; printf '\ndraw a5 e1\n'; } | "$PROGRAM" --seed 1 > out
grep -q '^The commands are' out
grep -q '^You draw a5 to e1\.$' out
