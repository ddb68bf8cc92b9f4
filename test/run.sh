#!/bin/sh
# Runs the built program, $PROGRAM, on the example's files.
set -eu
example=$(dirname "$0")/../example

"$PROGRAM" "$example/cooperative.json" "$example/river.csv" > plan
grep -qF 'Water plan from 2027-02-01 00:00 to 2027-02-11 00:00' plan
