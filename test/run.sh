#!/bin/sh
set -eu

"$PROGRAM" > out
grep -q 'One Missing Pixel' out
