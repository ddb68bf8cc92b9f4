# Shared by the large_*.sh scripts. Each plans a whole dry season, 180 days, for 300 fields and 30
# pumps. A script sets whichever of these make its season differ, and then calls `make_plan`.
set -eu

capacity=60000000     # The canal's, in liters.
min_mm=30
max_mm=60
few=flowering         # The stage of every seventh field, which makes 43.
many=tillering        # The stage of the other 257.
left_out=             # Fields at this stage aren't in the file.
pump_options=         # Further members of every pump's JSON.
power_cuts=0          # With 1, each pump is out from 07:30 to 16:30 on nine days of each month.
fresh_hours=144       # How long the river is fresh at the start of every two weeks.

write_cooperative() {
  awk -v capacity="$capacity" -v min_mm="$min_mm" -v max_mm="$max_mm" -v few="$few" \
    -v many="$many" -v left_out="$left_out" -v options="$pump_options" -v power_cuts="$power_cuts" '
    function outages(pump,    month, day, date, list) {
      for (month = 1; month <= 6; month++)
        for (day = 1 + (pump + 1) % 3; day <= 27; day += 3) {
          date = sprintf("2027-%02d-%02d", month, day)
          list = list (list ? "," : "") "{\"from\": \"" date " 07:30\", \"until\": \"" date " 16:30\"}"
        }
      return "\"outages\": [" list "]"
    }

    BEGIN {
      print "{\"salt_limit_g_per_l\": 1, \"canal\": {\"capacity_liters\": " capacity ","
      print "\"empty_m\": -0.4, \"full_m\": 1.1, \"level_m\": 1, \"gate_liters_per_minute\": 300000,"
      print "\"loss_liters_per_day\": 500000}, \"pumps\": ["
      for (p = 0; p < 30; p++) {
        printf "%s{\"name\": \"P%d\", \"liters_per_minute\": %d", (p ? "," : ""), p, 2000 + 50 * p
        print (options ? ", " options : "") (power_cuts ? ", " outages(p) : "") "}"
      }
      print "], \"fields\": ["
      for (f = 0; f < 300; f++) {
        stage = f % 7 ? many : few
        if (stage == left_out) continue
        printf "%s{\"name\": \"F%d\", \"pump\": \"P%d\", ", (listed++ ? "," : ""), f, f % 30
        printf "\"stage\": \"%s\", \"area_m2\": %d, \"depth_mm\": 50, ", stage, 8000 + 17 * f
        printf "\"min_mm\": %d, \"max_mm\": %d, \"loss_mm_per_day\": 8}\n", min_mm, max_mm
      }
      print "]}"
    }' > cooperative.json
}

write_river() {
  awk -v fresh_hours="$fresh_hours" 'BEGIN {
    print "date,hour,height_m,salt_g_per_l"
    split("31 28 31 30 31 29", days)
    for (month = 1; month <= 6; month++)
      for (day = 1; day <= days[month]; day++)
        for (hour = 0; hour < 24; hour++) {
          height = 0.45 + cos(at * 6.2832 / 12.42)
          salt = at % 336 < fresh_hours ? 0 : 3
          printf "2027-%02d-%02d,%d,%.2f,%d\n", month, day, hour, height, salt
          at++
        }
  }' > river.csv
}

# Runs the rest of its arguments as a command. If that fails, it names the season and the rule.
check() {
  rule=$1
  shift
  "$@" && return
  echo "$(basename "$0"): expected that $rule" >&2
  exit 1
}

# Writes the file `plan`. The file `turns` gets a line for each turn, with its date, start, stop,
# pump, field and liters.
make_plan() {
  write_cooperative
  write_river
  check "a plan is printed" "$PROGRAM" cooperative.json river.csv > plan
  sed -n '/^PUMPING TURNS/,/^$/p' plan | grep '^2027-' | tr -d , > turns
}

# Whether just this many lines of the plan match the pattern.
has_lines() { [ "$(grep -c "$2" plan)" = "$1" ]; }

# Whether there are turns, and they all meet this awk condition on `start` and `stop`.
every_turn() {
  [ -s turns ] && awk "{ start = \$2; stop = \$3 } !($1) { print \"not so: \" \$0; exit 1 }" turns
}

# Whether Start + In = Lost + End, for the whole cooperative.
is_balanced() {
  tail -n 1 plan | tr -d , | awk '{ exit !($1 == "Whole" && $3 + $4 == $6 + $7) }'
}
