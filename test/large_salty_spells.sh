#!/bin/sh
# Every two weeks, the river is too salty for longer than the stored water lasts.
. "$(dirname "$0")/large_seasons.sh"

make_plan

check "the plan covers the whole season" \
  has_lines 1 '^Water plan from 2027-01-01 00:00 to 2027-06-30 00:00$'
check "a field runs short in the first salty spell" has_lines 1 '^FIRST SHORTAGE: 2027-01-1'
check "no flowering field is ever short" has_lines 43 ' flowering .* -$'
check "every liter is accounted for" is_balanced
