// Checks how stored water is given out, and how a tide's surplus tops the fields up.
import ./replay {
  could_run_longer, follow_fields, is_sensitive, liters_by_day, minutes_run, turns_in, would_gain,
}
import ./samples { Plot, Setup, fresh, given, salty }
import ./seasons { Season }
import ./field { Stage }

test "stored water is given out only as it's needed" {
  plan = Setup { level_cm: 100, plots: [Plot { depth: 45 }] }.plan(salty(3))
  expect given(plan) == [[0, 5, 10]]
  expect plan.first_shortage() is none
}

test "a field stores what the canal can't hold through a salty spell" {
  plan = Setup { capacity: 10_000, plots: [Plot {}] }.plan(fresh(1) + salty(5))
  expect plan.first_shortage() is none
}

test "a fresh tide's surplus tops the fields up, and leaves the canal full" {
  plan = Setup { plots: [Plot {}, Plot { min: 0, max: 80 }] }.plan(fresh(2))
  expect given(plan) == [[50, 10], [0, 0]]
  expect plan.canal.end == 100_000
}

test "a field is topped up even if it has room for just one minute" {
  plots: List<Plot> = [Plot { depth: 79, loss: 0 }]
  expect given(Setup { pump_rates: [1000], plots }.plan(fresh(1))) == [[1]]
}

test "a slow pump tops up the driest field first" {
  plots: List<Plot> = [Plot { depth: 50, loss: 0 }, Plot { depth: 40, loss: 0 }]
  expect given(Setup { pump_rates: [10], plots }.plan(fresh(1))) == [[0], [12]]
}

test "with one fresh tide a day, the evening's surplus tops a field up the next morning" {
  day = salty(1)[..22] + fresh(1)[..2]
  plan = Setup { capacity: 20_000, plots: [Plot { loss: 0 }] }.plan(day + day)
  expect given(plan) == [[6, 14]]
  expect plan.canal.end == 20_000
}

test "the water that's stored for a salty spell isn't kept for topping up after it" {
  plots: List<Plot> = [Plot {}, Plot { stage: :flowering }]
  expect Setup { level_cm: 60, plots }.plan(salty(3) + fresh(2)).first_shortage() is none
}

test "among equals, the field that's furthest below its least depth goes first" {
  plots: List<Plot> = [Plot { area: 4000 }, Plot { depth: 25 }]
  expect given(Setup { level_cm: 20, plots }.plan(salty(1))) == [[5], [15]]
}

test "of two fields that are just as dry, the one that's listed first goes first" {
  stage = each(Stage.tillering, Stage.flowering)
  plots: List<Plot> = [Plot { stage }, Plot { stage }]
  expect given(Setup { level_cm: 14, plots }.plan(salty(1))) == [[10], [4]]
}

test "a field that wants just one millimeter isn't being drained" {
  plots: List<Plot> = [Plot { depth: 0, min: 1 }]
  expect given(Setup { level_cm: 100, plots }.plan(salty(1))) == [[11]]
}

test "a dry field is refilled, and one that's too deep is left to drain" {
  plots: List<Plot> = [Plot { depth: 0 }, Plot { depth: 120 }, Plot { min: 0, max: 0 }]
  expect given(Setup { level_cm: 100, plots }.plan(salty(2))) == [[40, 10], [0, 0], [0, 0]]
}

test "a cooperative with no fields only works its gate" {
  plan = Setup { pump_rates: [] }.plan(fresh(1))
  expect plan.turns.is_empty() and plan.canal.end == 100_000
}

test "a field isn't short while its pump stands idle beside unbooked water" (drawn: Season) {
  season = drawn.with_and_without_limits()
  setup = season.setup()
  turns = turns_in(season, season.print(setup))
  others = turns.filter(turn => not is_sensitive(setup.plots[turn.field]))
  for at, field in follow_fields(season, setup, turns) {
    plot = setup.plots[at]
    for hour in season.first_hour..season.first_hour + season.river().size {
      if field.shortfalls[hour / 24] == 0 { continue }
      expect not could_run_longer(season, turns, plot.pump, hour)
    }

    // A short sensitive field would have had the minutes that another kind was given that day,
    // unless they were spare ones that it couldn't use.
    for day, shortfall in field.shortfalls {
      if shortfall == 0 or not is_sensitive(plot) { continue }
      theirs = minutes_run(others, plot.pump, 24 * day, 24 * day + 24)
      expect not would_gain(season, plot, liters_by_day(season, turns, at), day, theirs)
    }
  }
}
