#!/bin/sh
# Runs the built program, $PROGRAM, in an empty folder.
set -eu

printf 'date,hour,height_m,salt_g_per_l\n2027-02-01,6,1.00,0.5\n' > river.csv
"$PROGRAM" river.csv > plan
grep -qF 'Water plan from 2027-02-01 06:00' plan
