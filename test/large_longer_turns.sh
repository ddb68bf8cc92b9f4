#!/bin/sh
# The fields are deep, the canal lasts with no fresh tide, and turns are to take at least two hours.
. "$(dirname "$0")/large_seasons.sh"

capacity=9000000000
max_mm=200
pump_options='"min_turn_minutes": 120'
fresh_hours=0
make_plan

check "no field is short" has_lines 1 '^NO SHORTAGE'
check "every liter is accounted for" is_balanced

# No field needs two hours a day, and the pumps have the time.
check "every turn lasts just two hours" \
  every_turn 'substr(stop, 1, 2) - substr(start, 1, 2) == 2 && substr(stop, 4) == substr(start, 4)'
