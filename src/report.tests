// These tests generate seasons, and check each printed plan against a replay of its turns.
import ./replay {
  FollowedCanal, FollowedField, Printed, body_of, follow_canal, follow_fields, gate_times_in,
  is_sensitive, minutes_run, number, turns_in,
}
import ./samples { Plot, Setup, river_of, salty }
import ./seasons { MinTurns, Season, no_min_turns }

test "the printed plan can be carried out, and does what it says" (drawn: Season) {
  expect_true_plan(drawn.with_and_without_limits(), no_min_turns)
}

test "so can a plan for a river that often turns while the gate is open" (drawn: Season) {
  expect_true_plan(drawn.with_quick_tides(), no_min_turns)
}

test "so can a plan whose turns were lengthened" (drawn: Season, min_turns: MinTurns) {
  expect_true_plan(each(drawn, drawn.with_weak_tides()).with_and_without_limits(), min_turns)
}

fn expect_true_plan(season: Season, min_turns: MinTurns) {
  setup = min_turns.added_to(season.setup())
  printed = season.print(setup)
  turns = turns_in(season, printed)
  canal = follow_canal(season, turns) else panic("a pump ran dry")
  fields = follow_fields(season, setup, turns)

  expect_title(season, printed)
  expect_first_shortage(season, printed, fields)
  expect_gate_times(season, printed, canal)
  expect_possible_turns(season, turns)
  expect_pump_time(season, min_turns, printed, turns)
  expect_field_depths(season, printed, fields)
  expect_water_account(printed, canal, fields)
}

fn expect_title(season: Season, printed: Str) {
  times = [season.first_hour, season.first_hour + season.river().size].map(hour => {
    "{season.date_of_day(hour / 24)} {(hour % 24).zero_pad(2)}:00"
  })

  expect printed.lines()[0] == "Water plan from {times[0]} to {times[1]}"
}

fn millimeters(plot: Plot, liters: Int) -> Text {
  "{liters / plot.area}.{liters % plot.area * 10 / plot.area}"
}

fn expect_first_shortage(season: Season, printed: Str, fields: [FollowedField]) {
  day = fields.filter_map(field => field.first_short()).min() else {
    expect printed.lines()[2] == "NO SHORTAGE: no field runs short in this forecast."
    return
  }

  var rows = List<Text>()
  for at, plot in season.setup().plots {
    if fields[at].shortfalls[day] == 0 { continue }
    depth = millimeters(plot, fields[at].ends[day])
    rows.push("F{at} {plot.stage.name} {depth} {plot.min}-{plot.max}")
  }

  expect printed.lines()[2] == "FIRST SHORTAGE: {season.date_of_day(day)}"
  expect body_of(printed, "FIRST SHORTAGE").map(row => row.join(" ")) == rows
}

fn expect_gate_times(season: Season, printed: Str, canal: FollowedCanal) {
  setup = season.setup()
  river = season.river()
  gates = gate_times_in(season, printed)
  for at, inflow in canal.inflows {
    expect gates.any(gate => gate.from <= 60 * (season.first_hour + at) < gate.to) == (inflow > 0)
  }

  levels_cm = body_of(printed, "GATE TIMES").map(row => number(row[5].replace(".", "")))
  for at, gate in gates {
    (first, end) = (gate.from / 60 - season.first_hour, gate.to / 60 - season.first_hour)
    expect gate.from % 60 == 0 and gate.to % 60 == 0
    expect gates[..at].all(earlier => earlier.to <= gate.from)
    expect gate.liters == canal.inflows[first..end].sum()

    // Where water is planned for the next hour, a row ends only if the canal could drain back.
    for next in first + 1..=end {
      could_drain = river[next].0 < river[next - 1].0
        and river[next].0 < setup.full_cm
        and canal.inflows[first..next].sum() < 60 * (next - first) * setup.gate_rate
      expect (next == end) == (could_drain or canal.inflows[next] == 0)
    }

    // The level at closing is right to within half a centimeter.
    error = (levels_cm[at] - setup.empty_cm) * setup.capacity
      - canal.ends[end - 1] * (setup.full_cm - setup.empty_cm)
    expect 2 * error.abs() <= setup.capacity
  }
}

fn expect_possible_turns(season: Season, turns: [Printed]) {
  setup = season.setup()
  for at, turn in turns {
    plot = setup.plots[turn.field]
    expect turn.pump == plot.pump and plot.min > 0
    expect turn.liters == (turn.to - turn.from) * setup.pump_rates[turn.pump]
    expect 60 * season.first_hour <= turn.from < turn.to
    expect turn.to <= 60 * (season.first_hour + season.river().size)
    for minute in turn.from..turn.to { expect season.allows(turn.pump, minute) }
    midnight = 24 * (turn.from / 1440)
    expect minutes_run(turns, turn.pump, midnight, midnight + 24) <= season.daily_limit(turn.pump)
    for earlier in turns[..at].filter(other => other.pump == turn.pump) {
      expect earlier.to <= turn.from
      if is_sensitive(plot) and earlier.from / 1440 == turn.from / 1440 {
        expect is_sensitive(setup.plots[earlier.field])
      }
    }
  }
}

fn expect_pump_time(season: Season, min_turns: MinTurns, printed: Str, turns: [Printed]) {
  if season == season.without_limits() {
    expect not printed.contains("PUMP TIME") and not printed.contains("these limits")
    return
  }

  days = season.days()
  var rows = List<Text>()
  for pump in 0..2 {
    by_hour = List.filled_by(24 * days, hour => season.allowed_in(pump, hour))
    var allowed = 0
    for day in by_hour.chunks(24) { allowed += min(day.sum(), season.daily_limit(pump)) }
    used = minutes_run(turns, pump, 0, 24 * days)
    rows.push("P{pump} {allowed.with_commas()} {used.with_commas()}")
  }

  if printed.contains("FIRST SHORTAGE") {
    rows.push(
      if season.print(min_turns.added_to(season.without_limits().setup())).contains("NO SHORTAGE") {
        "Without these limits, no field would run short."
      } else {
        "Even without these limits, a field would run short."
      }
    )
  }

  expect body_of(printed, "PUMP TIME").map(row => row.join(" ")) == rows
}

fn expect_field_depths(season: Season, printed: Str, fields: [FollowedField]) {
  var rows = List<Text>()
  for at, plot in season.setup().plots {
    field = fields[at]
    depths =
      [field.row[0], field.ends.sorted()[0], field.row[4]].map(liters => millimeters(plot, liters))
    days = field.shortfalls.count(liters => liters > 0)
    first = field.first_short().map(day => "{season.date_of_day(day)}") else "-"
    rows.push("F{at} {plot.stage.name} {plot.min}-{plot.max} {depths.join(" ")} {days} {first}")
  }

  expect body_of(printed, "FIELD DEPTHS").map(row => row.join(" ")) == rows
}

fn expect_water_account(printed: Str, canal: FollowedCanal, fields: [FollowedField]) {
  rows = body_of(printed, "WATER ACCOUNT")
  expect rows.map(row => row[0]).join(" ") == "Canal F0 F1 F2 F3 Whole"

  account = rows.map(row => row.last_items(5).map(word => number(word)))
  expect account[0] == canal.row
  expect account[1..5] == fields.map(field => field.row)

  whole = account[5]
  expect whole[0] + whole[1] == whole[3] + whole[4] and whole[2] == 0
  expect [0, 3, 4].all(column => whole[column] == account[..5].sum(row => row[column]))
}

test "every field that's short on the first short day is listed, and no other" {
  plots: List<Plot> = [
    Plot { depth: 45 },
    Plot { depth: 50 },
    Plot { stage: :flowering, depth: 40 },
    Plot { depth: 31, loss: 0.6 },
  ]
  plan = Plan.of(Setup { plots }.cooperative(), river_of(salty(3)), [])
  expect first_shortage(plan) == """
    FIRST SHORTAGE: 2027-02-02
    Field  Stage      Depth (mm)  Wanted
    F0     tillering        25.0   30-80
    F2     flowering        20.0   30-80
    F3     tillering        29.8   30-80

    """
}
