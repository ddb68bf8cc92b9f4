#!/bin/sh
# The pumps have working hours, nine power cuts a month and diesel for seven hours a day.
. "$(dirname "$0")/large_seasons.sh"

pump_options='"hours": ["05:30-11:30", "13:30-17:30"], "max_minutes_per_day": 420'
power_cuts=1
make_plan

check "the shortage isn't put down to the limits" \
  has_lines 1 '^Even without these limits, a field would run short.$'
check "no flowering field is ever short" has_lines 43 ' flowering .* -$'
check "every turn lies within the hours" \
  every_turn 'start >= "05:30" && stop <= "11:30" || start >= "13:30" && stop <= "17:30"'

# Each pump has 54 days with a cut, which leaves it 3 hours, and 126 with its whole 7.
check "each pump is allowed 62,640 minutes" has_lines 30 '^P[0-9]* *62,640 '
