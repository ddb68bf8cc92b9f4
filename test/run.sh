#!/bin/sh
# Checks that the built program, $PROGRAM, prints the plan that's kept with the example.
set -eu
example=$(dirname "$0")/../example

"$PROGRAM" "$example/cooperative.json" "$example/river.csv" > plan
diff "$example/plan.txt" plan
