#!/bin/sh
# Plans a whole dry season, 180 days, for 300 fields and 30 pumps. Every two weeks, the river is too
# salty for longer than the stored water lasts.
set -eu

awk 'BEGIN {
  print "{\"salt_limit_g_per_l\": 1, \"canal\": {\"capacity_liters\": 60000000, \"empty_m\": -0.4,"
  print "\"full_m\": 1.1, \"level_m\": 1, \"gate_liters_per_minute\": 300000,"
  print "\"loss_liters_per_day\": 500000}, \"pumps\": ["
  for (p = 0; p < 30; p++)
    printf "%s{\"name\": \"P%d\", \"liters_per_minute\": %d}\n", (p ? "," : ""), p, 2000 + 50 * p
  print "], \"fields\": ["
  for (f = 0; f < 300; f++) {
    printf "%s{\"name\": \"F%d\", \"pump\": \"P%d\", ", (f ? "," : ""), f, f % 30
    printf "\"stage\": \"%s\", \"area_m2\": %d, ", (f % 7 ? "tillering" : "flowering"), 8000 + 17 * f
    print "\"depth_mm\": 50, \"min_mm\": 30, \"max_mm\": 60, \"loss_mm_per_day\": 8}"
  }
  print "]}"
}' > cooperative.json

awk 'BEGIN {
  print "date,hour,height_m,salt_g_per_l"
  split("31 28 31 30 31 29", days)
  for (month = 1; month <= 6; month++)
    for (day = 1; day <= days[month]; day++)
      for (hour = 0; hour < 24; hour++) {
        height = 0.45 + cos(at * 6.2832 / 12.42)
        printf "2027-%02d-%02d,%d,%.2f,%d\n", month, day, hour, height, (at % 336 < 144 ? 0 : 3)
        at++
      }
}' > river.csv

"$PROGRAM" cooperative.json river.csv > plan
grep -q '^Water plan from 2027-01-01 00:00 to 2027-06-30 00:00$' plan
grep -q '^FIRST SHORTAGE: 2027-01-1' plan

# None of the 43 flowering fields has a first short day.
[ "$(grep -c ' flowering .* -$' plan)" = 43 ]

# Start + In = Lost + End.
tail -n 1 plan | tr -d , | awk '{ exit !($1 == "Whole" && $3 + $4 == $6 + $7) }'

# The same season, with working hours, nine power cuts a month and diesel for seven hours.
awk '{
  if (/"liters_per_minute"/) {
    cuts = ""
    for (month = 1; month <= 6; month++)
      for (day = 1 + NR % 3; day <= 27; day += 3) {
        date = sprintf("2027-%02d-%02d", month, day)
        cuts = cuts (cuts ? "," : "") "{\"from\": \"" date " 07:30\", \"until\": \"" date " 16:30\"}"
      }
    hours = "\"hours\": [\"05:30-11:30\", \"13:30-17:30\"], \"max_minutes_per_day\": 420"
    sub(/}$/, ", " hours ", \"outages\": [" cuts "]}")
  }
  print
}' cooperative.json > limited.json

"$PROGRAM" limited.json river.csv > plan
grep -q '^Even without these limits, a field would run short.$' plan
[ "$(grep -c ' flowering .* -$' plan)" = 43 ]

# Every turn lies within the hours.
awk '/^PUMPING TURNS/ { getline; inside = 1; next } !NF { inside = 0 } inside {
  turns++
  if (!($2 >= "05:30" && $3 <= "11:30" || $2 >= "13:30" && $3 <= "17:30")) strays++
} END { exit !(turns && !strays) }' plan

# Each pump has 54 days with a cut, which leaves it 3 hours, and 126 with its whole 7.
[ "$(grep -c '^P[0-9]* *62,640 ' plan)" = 30 ]

# The first season, with deep fields, a canal that lasts, no fresh tide, and turns of at least two hours.
sed -e 's/60000000/9000000000/; s/"max_mm": 60/"max_mm": 200/' \
  -e '/"liters_per_minute"/s/}$/, "min_turn_minutes": 120}/' cooperative.json > longer.json
sed 's/,0$/,3/' river.csv > salty.csv

"$PROGRAM" longer.json salty.csv > plan
grep -q '^NO SHORTAGE' plan
tail -n 1 plan | tr -d , | awk '{ exit !($1 == "Whole" && $3 + $4 == $6 + $7) }'

# No field needs two hours a day, and the pumps have the time, so every turn lasts just that long.
awk '/^PUMPING TURNS/ { getline; inside = 1; next } !NF { inside = 0 } inside {
  turns++
  if (substr($3, 1, 2) - substr($2, 1, 2) != 2 || substr($3, 4) != substr($2, 4)) strays++
} END { exit !(turns && !strays) }' plan

# Flowering fields in place of the tillering ones, and the other way round, with too little pump time
# to keep them all. They're no shorter than in a file that lists only them.
sed -e 's/60000000/9000000000/; s/"min_mm": 30, "max_mm": 60/"min_mm": 10, "max_mm": 400/' \
  -e '/"liters_per_minute"/s/}$/, "max_minutes_per_day": 200}/' \
  -e 's/flowering/ripening/; s/tillering/flowering/' cooperative.json > scarce.json
grep -v ripening scarce.json | sed 's/^,\({"name": "F1",\)/\1/' > alone.json

# The program prints no shortfall, so this adds it up from the turns, for a loss of 8 mm a day.
flowering_shortfall() {
  "$PROGRAM" "$1" river.csv > plan || return
  tr -d , < plan | awk '
    BEGIN { split("0 31 59 90 120 151", before) }
    /^PUMPING TURNS/ { getline; inside = 1; next }
    !NF { inside = 0 }
    inside { given[$5, before[substr($1, 6, 2) + 0] + substr($1, 9, 2)] += $6 }
    END {
      for (f = 0; f < 300; f++) {
        if (f % 7 == 0) continue
        area = 8000 + 17 * f
        held = 50 * area
        for (day = 1; day <= 180; day++) {
          held += given["F" f, day] - 8 * area
          if (held < 0) held = 0
          if (held < 10 * area) total += 10 * area - held
        }
      }
      printf "%.0f\n", total
    }'
}

together=$(flowering_shortfall scarce.json)
alone=$(flowering_shortfall alone.json)
[ "$together" -gt 0 ]
[ "$together" -le "$alone" ]
