// Checks that the minutes which one field can spare go to another that's short.
import ./plan { Plan }
import ./samples { Plot, Setup, river_of, salty }
import ./scheduler { schedule }

// The pump gives a hectare a millimeter in five minutes, and the canal has plenty.
fn run(minutes_a_day: Int, plots: [Plot], days: Size) -> Plan {
  setup = Setup {
    capacity: 5_000_000,
    level_cm: 100,
    pump_rates: [2000],
    pump_limits: ["\"max_minutes_per_day\": {minutes_a_day}"],
    plots,
  }

  schedule(setup.cooperative(), river_of(salty(days)))
}

// Returns each field's minutes on each day.
fn minutes_given(plan: Plan) -> List<List<Int>> {
  plan.fields.map(account => account.days.map(day => day.pumped / 2000))
}

const hectare = Plot { stage: :flowering, area: 10_000, min: 10, max: 100 }

test "a field isn't given water that it doesn't need while its neighbor dries out" {
  depths = each([30, 20], [20, 30])
  expect run(60, depths.map(depth => Plot { ..hectare, depth }), 10).first_shortage() == 3
}

test "a field spares only what leaves it at its least depth" {
  plots: List<Plot> = [
    Plot { ..hectare, depth: 14, max: 60 },
    Plot { ..hectare, depth: 12, loss: 12 },
  ]
  expect minutes_given(run(50, plots, 3)) == [[30, 50, 50], [20, 0, 0]]
}
