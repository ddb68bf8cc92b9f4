// These tests generate seasons, and check each printed plan against a replay of its turns.
import ./replay {
  Printed, body_of, follow_canal, follow_fields, gate_times_in, is_sensitive, number, shortfalls,
  turns_in,
}
import ./samples { Setup }
import ./seasons { Season }

test "the printed plan can be carried out, and does what it says" (season: Season) {
  setup = season.setup()
  printed = season.print(setup)
  gates = gate_times_in(season, printed)
  turns = turns_in(season, printed)
  for at, turn in turns {
    expect turn.pump == setup.plots[turn.field].pump
    expect turn.liters == (turn.to - turn.from) * setup.pump_rates[turn.pump]
    expect turns[..at].all(earlier => earlier.pump != turn.pump or earlier.to <= turn.from)
  }

  canal = follow_canal(season, turns) else panic("a pump ran dry")
  for at, inflow in canal.inflows {
    expect gates.any(gate => gate.from <= 60 * (season.first_hour + at) < gate.to) == (inflow > 0)
  }

  fields = follow_fields(season, setup, turns)
  account =
    body_of(printed, "WATER ACCOUNT").map(row => row.last_items(5).map(word => number(word)))
  expect account[0] == canal.row and canal.row[1] == gates.sum(gate => gate.liters)
  expect account[1..5] == fields.map(field => field.row)

  whole = account[5]
  expect whole[0] + whole[1] == whole[3] + whole[4]
  expect [0, 3, 4].all(column => whole[column] == account[..5].sum(row => row[column]))

  first = fields.filter_map(field => field.shortfalls.find_where(liters => liters > 0)).min()
  headline = if first is some(day) {
    "FIRST SHORTAGE: {season.date_of_day(day)}"
  } else {
    "NO SHORTAGE"
  }

  expect printed.lines()[2].starts_with(headline)
  expect body_of(printed, "FIELD DEPTHS").map(row => number(row[6]))
    == fields.map(field => Int(field.shortfalls.count(liters => liters > 0)))
}

test "sensitive fields go no shorter than if they had the canal to themselves" (season: Season) {
  shared = season.setup()
  alone = Setup { ..shared, plots: shared.plots.filter(plot => is_sensitive(plot)) }
  totals =
    [shared, alone].map(setup => shortfalls(season, setup, turns_in(season, season.print(setup))).0)
  expect totals[0] <= totals[1]
}

test "a field isn't short while its pump stands idle beside water that's spare" (season: Season) {
  setup = season.setup()
  turns = turns_in(season, season.print(setup))
  for at, field in follow_fields(season, setup, turns) {
    plot = setup.plots[at]
    for hour in season.first_hour..season.first_hour + season.river().size {
      if field.shortfalls[hour / 24] == 0 { continue }

      // In a shortage, a sensitive field would have had any minute that another kind was given.
      on_pump = turns.filter(
        turn => turn.pump == plot.pump and turn.minutes_in(60 * hour, 60 * hour + 60) > 0
      )
      if is_sensitive(plot) {
        expect on_pump.all(turn => is_sensitive(setup.plots[turn.field]))
      }

      if on_pump.sum(turn => turn.minutes_in(60 * hour, 60 * hour + 60)) == 60 { continue }

      one_more = Printed { from: 60 * hour, to: 60 * hour + 1, liters: 0, pump: plot.pump }
      expect follow_canal(season, turns + [one_more]) is none
    }
  }
}
