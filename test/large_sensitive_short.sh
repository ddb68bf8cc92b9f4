#!/bin/sh
# Most of the fields are flowering, and there's too little pump time to keep them all.
. "$(dirname "$0")/large_seasons.sh"

capacity=9000000000
min_mm=10
max_mm=400
few=ripening
many=flowering
pump_options='"max_minutes_per_day": 200'

# The program prints no shortfall, so this adds it up from the turns, for a loss of 8 mm a day.
flowering_shortfall() {
  awk -v min_mm="$min_mm" '
    BEGIN { split("0 31 59 90 120 151", before) }
    { given[$5, before[substr($1, 6, 2) + 0] + substr($1, 9, 2)] += $6 }
    END {
      for (f = 0; f < 300; f++) {
        if (f % 7 == 0) continue
        area = 8000 + 17 * f
        held = 50 * area
        for (day = 1; day <= 180; day++) {
          held += given["F" f, day] - 8 * area
          if (held < 0) held = 0
          if (held < min_mm * area) total += min_mm * area - held
        }
      }
      printf "%.0f\n", total
    }' turns
}

make_plan
together=$(flowering_shortfall)

left_out=ripening
make_plan
alone=$(flowering_shortfall)

check "the flowering fields are short" [ "$together" -gt 0 ]
check "the flowering fields are no shorter than in a file that lists only them" \
  [ "$together" -le "$alone" ]
