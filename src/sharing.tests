// Checks that the minutes which one field can spare go to another that's short.
import ./plan { Plan }
import ./rationing { Filling, follow }
import ./replay { liters_by_day, shortfalls_with, turns_in, would_gain }
import ./samples { Plot, Setup, fresh, river_of, salty }
import ./seasons { Season }

// The pump gives a hectare a millimeter in five minutes, and the canal has plenty.
const plenty = Setup { capacity: 5_000_000, level_cm: 100, pump_rates: [2000] }

const an_hour_a_day = plenty.with_options([:daily_limit(60)])

// Returns each field's minutes on each day.
fn minutes_given(plan: Plan) -> List<List<Int>> {
  plan.fields.map(account => account.days.map(day => day.pumped / 2000))
}

const flowering = Plot { stage: :flowering, area: 10_000, min: 10, max: 100 }

test "a field isn't given water that it doesn't need while its neighbor dries out" {
  depths = each([30, 20], [20, 30])
  plots = depths.map(depth => Plot { ..flowering, depth })
  expect Setup { ..an_hour_a_day, plots }.plan(salty(10)).first_shortage() == 3
}

test "a field spares only what leaves it at its least depth" {
  plots: List<Plot> = [
    Plot { ..flowering, depth: 14, max: 60 },
    Plot { ..flowering, depth: 12, loss: 12 },
  ]
  setup = Setup { ..plenty, plots }.with_options([:daily_limit(50)])
  expect minutes_given(setup.plan(salty(3))) == [[30, 50, 50], [20, 0, 0]]
}

// The first field would end both days dry even with every spare minute.
test "minutes that a short sensitive field can't use go to another kind of field" {
  plots: List<Plot> = [
    Plot { ..flowering, area: 20_000, depth: 11, max: 27, loss: 15 },
    Plot { area: 2000, depth: 31, max: 44, loss: 12 },
    Plot { ..flowering, area: 2000, depth: 42, min: 50, max: 82 },
  ]
  setup = Setup { ..an_hour_a_day, level_cm: 50, plots }
  plan = setup.plan(fresh(2))
  expect plan.short_days(0) == [0, 1] and plan.fields[1].days[0].pumped > 0
}

// Fills the fields as they're listed, then shares, and returns each one's minutes on each day.
fn filled_and_shared(plots: [Plot], days: Size, setup: Setup = an_hour_a_day) -> List<List<Int>> {
  var bookings = Bookings.new(Setup { ..setup, plots }.cooperative(), river_of(salty(days)))
  filling = Filling { round: :day, order: :as_listed, source: :unbooked }
  follow(edit bookings, :everyone, :fill(filling))
  share_spare_minutes(edit bookings)
  bookings.paddies.map(paddy => paddy.booked.map(liters => liters / 2000))
}

// This can spare every minute that it's given.
const deep = Plot { ..flowering, depth: 60, max: 200 }

test "a field gets spare minutes on the earliest days, and no more than help it" {
  expect filled_and_shared([deep, Plot { ..flowering, depth: 26 }], 3) == [[0, 50, 60], [60, 10, 0]]
}

test "a field gets no more spare minutes on a day than fit below its greatest depth" {
  expect filled_and_shared([deep, Plot { ..flowering, depth: 18, max: 22 }], 3)
    == [[40, 10, 20], [20, 50, 40]]
}

test "a field isn't given spare minutes that would all dry up" {
  expect filled_and_shared([deep, Plot { ..flowering, depth: 0, loss: 12 }], 2)
    == [[60, 60], [0, 0]]
}

test "a field on another pump gets none" {
  setup = Setup { ..an_hour_a_day, capacity: 120_000, pump_rates: [2000, 2000] }
  expect filled_and_shared([deep, Plot { ..flowering, pump: 1, depth: 10 }], 1, setup)
    == [[60], [0]]
}

test "two fields' spare minutes together help one that neither's would alone" {
  small = Plot { ..deep, max: 66 }
  expect filled_and_shared([small, small, Plot { ..flowering, depth: 0 }], 1) == [[0], [0], [60]]
}

// The first field can spare 20 minutes in all, and the last has no room for any on the first day.
test "a sensitive field has the first call on spare minutes, even if it needs them later" {
  plots: List<Plot> = [
    Plot { ..flowering, depth: 10 },
    Plot { area: 10_000 },
    Plot { ..flowering, depth: 21, max: 21 },
  ]
  expect filled_and_shared(plots, 2) == [[60, 40], [0, 0], [0, 20]]
}

test "no minutes that the fields can spare would lessen another's shortfall" (drawn: Season) {
  season = each(drawn, drawn.on_one_pump()).with_and_without_limits()
  setup = season.setup()
  turns = turns_in(season, season.print(setup))
  given = List.filled_by(4, field => liters_by_day(season, turns, field))
  for day in 0..season.days() {
    var spare = [0, 0]
    for at, plot in setup.plots {
      rate = setup.pump_rates[plot.pump]
      spare[plot.pump] += (given[at][day] / rate).partition_point(minute => {
        without = shortfalls_with(season, plot, given[at], day, -(minute + 1) * rate)
        without is some(shortfalls) and shortfalls[day..].sum() == 0
      })
    }

    for at, plot in setup.plots {
      expect not would_gain(season, plot, given[at], day, spare[plot.pump])
    }
  }
}
