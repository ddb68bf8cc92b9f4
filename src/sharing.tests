// Checks that the minutes which one field can spare go to another that's short.
import ./plan { Plan }
import ./replay { loss_of, turns_in }
import ./samples { Plot, Setup, river_of, salty }
import ./scheduler { schedule }
import ./seasons { Season }

// The pump gives a hectare a millimeter in five minutes, and the canal has plenty.
fn run(minutes_a_day: Int, plots: [Plot], days: Size) -> Plan {
  setup = Setup {
    capacity: 5_000_000,
    level_cm: 100,
    pump_rates: [2000],
    pump_limits: ["\"max_minutes_per_day\": {minutes_a_day}"],
    plots,
  }

  schedule(setup.cooperative(), river_of(salty(days)))
}

// Returns each field's minutes on each day.
fn minutes_given(plan: Plan) -> List<List<Int>> {
  plan.fields.map(account => account.days.map(day => day.pumped / 2000))
}

const hectare = Plot { stage: :flowering, area: 10_000, min: 10, max: 100 }

test "a field isn't given water that it doesn't need while its neighbor dries out" {
  depths = each([30, 20], [20, 30])
  expect run(60, depths.map(depth => Plot { ..hectare, depth }), 10).first_shortage() == 3
}

test "a field spares only what leaves it at its least depth" {
  plots: List<Plot> = [
    Plot { ..hectare, depth: 14, max: 60 },
    Plot { ..hectare, depth: 12, loss: 12 },
  ]
  expect minutes_given(run(50, plots, 3)) == [[30, 50, 50], [20, 0, 0]]
}

// Returns how far the field ends each day below its least depth, or none if it's ever overfilled.
fn shortfalls_with(season: Season, plot: Plot, given: [Int]) -> List<Int>? {
  end_hour = season.first_hour + season.river().size
  var held = plot.depth * plot.area, shortfalls = List<Int>()
  for day, liters in given {
    if liters > 0 and held + liters > plot.max * plot.area { return none }
    hours = min(end_hour, 24 * day + 24) - max(season.first_hour, 24 * day)
    held = max(held + liters - loss_of(plot, hours), 0)
    shortfalls.push(max(plot.min * plot.area - held, 0))
  }

  shortfalls
}

fn plus(take given: List<Int>, day: Size, liters: Int) -> List<Int> {
  given[day] += liters
  given
}

test "no minutes that the fields can spare would lessen another's shortfall" (drawn: Season) {
  season = each(drawn, drawn.on_one_pump()).with_and_without_limits()
  setup = season.setup()
  days = (season.first_hour + season.river().size).ceil_div(24)
  var given = List.filled(4, List.filled(days, 0))
  for turn in turns_in(season, season.print(setup)) {
    given[turn.field][turn.from / 1440] += turn.liters
  }

  for day in 0..days {
    var spare = [0, 0]
    for at, plot in setup.plots {
      rate = setup.pump_rates[plot.pump]
      spare[plot.pump] += (given[at][day] / rate).partition_point(minute => {
        without = shortfalls_with(season, plot, plus(given[at], day, -(minute + 1) * rate))
        without is some(shortfalls) and shortfalls[day..].sum() == 0
      })
    }

    for at, plot in setup.plots {
      rate = setup.pump_rates[plot.pump]
      fitting = spare[plot.pump].partition_point(minute => {
        shortfalls_with(season, plot, plus(given[at], day, (minute + 1) * rate)) is not none
      })

      expect shortfalls_with(season, plot, plus(given[at], day, fitting * rate))
        == shortfalls_with(season, plot, given[at])
    }
  }
}
