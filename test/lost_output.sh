#!/bin/sh
# Checks that a plan which couldn't be written isn't passed off as a whole one.
set -eu
example=$(dirname "$0")/../example

code=0
"$PROGRAM" "$example/cooperative.json" "$example/river.csv" >&- 2> errors || code=$?
[ "$code" = 3 ]
grep -q '^water-turns: the plan is incomplete: ' errors
