// Checks when the printed plan calls for the gate's keeper.
import ./gate_times { gate_times_for, low_canal }
import ./replay { Printed, follow_canal, gate_times_in, holds_in, leak_in, liters_up_to, turns_in }
import ./samples { Plot, Setup }
import ./seasons { Season }

const half_full = Setup { capacity: 1_000_000, level_cm: 50, gate_rate: 10_000, canal_loss: 24_000 }

// Returns all that's printed between the gate times and the pumping turns.
fn holds_for(setup: Setup, heights_cm: [Int], first_hour: Int = 0, salt_mg: Int = 200) -> Text {
  river = heights_cm.map(height => (height, salt_mg))
  sections = setup.print(river, first_hour).split_text("\n\n").list()
  expect sections[2].starts_with("GATE TIMES\n")
  expect sections[sections.size - 3].starts_with("PUMPING TURNS\n")
  sections[3..sections.size - 3].join("\n\n")
}

const high_tide: List<Int> = [140, 140, 140, 140, 140, 20]

test "the keeper is called from when the open gate has filled the canal" {
  expect holds_for(half_full, high_tide) == """
    HOLD THE CANAL AT 1.00 m
    From              Until
    2027-02-01 00:50  2027-02-01 04:00
    """
}

test "a river that's exactly at the full mark needs no keeper" {
  expect holds_for(half_full, [100, 100, 100, 100, 100, 20]) == ""
}

test "a gate that exactly fills the canal as it closes needs no keeper" {
  setup = Setup { ..half_full, level_cm: 40, gate_rate: 2500, canal_loss: 0 }
  expect holds_for(setup, high_tide) == ""
}

test "a gate that never opens needs no keeper" {
  expect holds_for(half_full, high_tide, salt_mg: 3000) == ""
}

test "a hold takes in the minute in which the canal fills, and may cross midnight" {
  expect holds_for(Setup { ..half_full, gate_rate: 7000 }, high_tide, first_hour: 22) == """
    HOLD THE CANAL AT 1.00 m
    From              Until
    2027-02-01 23:11  2027-02-02 02:00
    """
}

test "one opening has a hold for each time that the river tops the mark" {
  expect holds_for(half_full, [80, 90, 100, 101, 100, 100, 100, 120, 130, 100, 100, 20]) == """
    HOLD THE CANAL AT 1.00 m
    From              Until
    2027-02-01 02:00  2027-02-01 04:00
    2027-02-01 06:00  2027-02-01 09:00
    """
}

test "each opening counts from its own room, and doesn't rely on a pump" {
  setup = Setup {
    ..half_full,
    empty_cm: -120,
    full_cm: -20,
    level_cm: -70,
    canal_loss: 0,
    pump_rates: [2000],
    plots: [Plot { stage: :flowering, area: 20_000, depth: 50, min: 50, max: 62 }],
  }

  expect holds_for(setup, List.filled_by(24, hour => if hour % 12 < 2 { 30 } else { -150 })) == """
    HOLD THE CANAL AT -0.20 m
    From              Until
    2027-02-01 00:50  2027-02-01 01:00
    2027-02-01 12:24  2027-02-01 13:00
    """
}

test "a row goes on while the river falls no lower than the full mark" {
  expect gate_times_for(low_canal, [40, 120, 100, 110, 40]) == ["00:00-03:00 802,000 1.00"]
  expect holds_for(low_canal, [40, 120, 100, 110, 40]).ends_with("00:40  2027-02-01 03:00")
}

test "a row that opens as another closes counts its hold from its own Open" {
  setup = Setup { ..low_canal, gate_rate: 10_000 }
  tide: List<Int> = [40, 70, 50, 120, 120, 90]
  expect gate_times_for(setup, tide) == ["00:00-02:00 301,000 0.50", "02:00-04:00 502,000 1.00"]
  expect holds_for(setup, tide) == """
    HOLD THE CANAL AT 1.00 m
    From              Until
    2027-02-01 02:50  2027-02-01 04:00
    """
}

test "a hold that runs on from one row into the next is still one hold" {
  tide: List<Int> = [120, 99, 120, 120, 20]
  expect gate_times_for(low_canal, tide) == ["00:00-01:00 790,000 0.99", "01:00-03:00 12,000 1.00"]
  expect holds_for(low_canal, tide) == """
    HOLD THE CANAL AT 1.00 m
    From              Until
    2027-02-01 00:40  2027-02-01 03:00
    """
}

// Returns each row of the gate times, with what the canal holds at its Open if the plan is
// followed.
fn openings_in(season: Season, printed: Str) -> List<(Printed, Int)> {
  canal = follow_canal(season, turns_in(season, printed)) else panic("a pump ran dry")
  gate_times_in(season, printed).map(gate => {
    at = gate.from / 60 - season.first_hour
    (gate, if at == 0 { canal.row[0] } else { canal.ends[at - 1] })
  })
}

// At worst, no pump starts, nothing seeps away, and the river is at its highest all through the
// hour.
test "a gate that's left wide open outside the holds never overflows the canal" (season: Season) {
  setup = season.setup()
  river = season.river()
  printed = season.print(setup)
  held = holds_in(season, printed)
  for (gate, at_open) in openings_in(season, printed) {
    var stored = at_open
    for minute in gate.from..gate.to {
      at = minute / 60 - season.first_hour
      river_liters = liters_up_to(setup, max(river[at].0, river[at + 1].0))
      stored = max(stored, min(stored + setup.gate_rate, river_liters))
      if held.any(((from, until)) => from <= minute < until) {
        stored = min(stored, setup.capacity)
      }

      expect stored <= setup.capacity
    }
  }
}

test "the holds are just the unbroken runs of minutes that need the keeper" (drawn: Season) {
  season = each(drawn, drawn.with_quick_tides())
  setup = season.setup()
  river = season.river()
  printed = season.print(setup)
  var needed = Set<Int>()
  for (gate, at_open) in openings_in(season, printed) {
    var passed = 0
    for minute in gate.from..gate.to {
      at = minute / 60 - season.first_hour
      passed += setup.gate_rate
      if (river[at].0 > setup.full_cm or river[at + 1].0 > setup.full_cm)
          and passed > setup.capacity - at_open {
        needed.add(minute)
      }
    }
  }

  firsts = needed.keys().sorted().filter(minute => not needed.has(minute - 1))
  lasts = needed.keys().sorted().filter(minute => not needed.has(minute + 1))
  expect holds_in(season, printed) == List.filled_by(firsts.size, at => (firsts[at], lasts[at] + 1))

  title = "\nHOLD THE CANAL AT {(F64(setup.full_cm) / 100.0).to_fixed(2)} m\n"
  expect printed.count(title) == min(needed.size, 1)
  expect printed.count("HOLD") == min(needed.size, 1)
}

// In a minute of the season, the keeper has the gate open and the canal holds `stored`.
data OpenMinute { minute: Int, stored: Int }

// Follows a keeper who does as README.md says, and expects the canal to stay in its banks and each
// row's liters to be in by Close. The canal is never reset to its planned level, and the seepage is
// only taken off as each hour ends. `river_in` has the liters that would be level with the river.
fn follow_keeper(season: Season, river_in: fn(Int) -> Int) -> List<OpenMinute> {
  setup = season.setup()
  printed = season.print(setup)
  openings = openings_in(season, printed)
  held = holds_in(season, printed)
  turns = turns_in(season, printed)
  var stored = liters_up_to(setup, setup.level_cm), open_minutes = List<OpenMinute>()
  var to_come = openings.map(((gate, _)) => gate.liters)
  for hour in season.first_hour..season.first_hour + season.river().size {
    row = openings.find_where(((gate, _)) => gate.from <= 60 * hour < gate.to)
    if row is some(open) and openings[open].0.from == 60 * hour {
      // Water that comes early can seep from a canal that the plan has empty.
      planned = openings[open].1
      expect stored == planned or (stored < planned and setup.canal_loss > 0)
    }

    for minute in 60 * hour..60 * hour + 60 {
      if row is some(open) and to_come[open] > 0 {
        var level = river_in(minute)
        if held.any(((from, until)) => from <= minute < until) {
          level = min(level, setup.capacity)
        }

        let_in = (level - stored).clamp(0, min(setup.gate_rate, to_come[open]))
        to_come[open] -= let_in
        stored += let_in
        open_minutes.push(OpenMinute { minute, stored })
      }

      expect stored <= setup.capacity
      drawn = turns.sum(turn => turn.minutes_in(minute, minute + 1) * setup.pump_rates[turn.pump])
      stored = max(stored - drawn, 0)
    }

    stored = max(stored - leak_in(setup, hour), 0)
  }

  expect to_come.all(liters => liters == 0)
  open_minutes
}

// Returns the liters that would be level with the river at each reading.
fn river_levels(season: Season) -> List<Int> {
  setup = season.setup()
  season.river().map(((height, _)) => liters_up_to(setup, height))
}

// The river is at its highest all through each hour.
test "shutting the gate once a row's liters are in keeps the canal in its banks all season" (
  season: Season,
) {
  river = river_levels(season)
  _ = follow_keeper(season, minute => {
    at = minute / 60 - season.first_hour
    max(river[at], river[at + 1])
  })
}

// The river moves evenly between its readings, and this is its level as the minute ends.
fn evenly(season: Season, river: [Int], minute: Int) -> Int {
  at = minute / 60 - season.first_hour
  river[at] + ((river[at + 1] - river[at]) * (minute % 60 + 1)).floor_div(60)
}

test "the keeper never has the gate open with the river below the canal" (drawn: Season) {
  season = each(drawn, drawn.with_quick_tides())
  river = river_levels(season)
  for open in follow_keeper(season, minute => evenly(season, river, minute)) {
    expect open.stored <= evenly(season, river, open.minute)
  }
}
