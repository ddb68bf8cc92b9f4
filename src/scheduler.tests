// Checks rule 6 of NOTES.md: the sensitive fields come first, at every stage of a plan.
import ./field { Stage }
import ./replay {
  follow_fields, hours_that_would_help, is_sensitive, minutes_run, shortfalls, turns_in,
}
import ./samples { Plot, Setup, fresh, given, one_hectare, river_of, salty, weak_tide }
import ./seasons { MinTurns, Season, no_min_turns }

test "a sensitive field is served first, wherever it's listed" {
  stage = each(Stage.seedling, Stage.booting, Stage.flowering)
  other = each(Stage.tillering, Stage.ripening)
  plan = Setup { level_cm: 14, plots: [Plot { stage: other }, Plot { stage }] }.plan(salty(1))
  expect given(plan) == [[4], [10]]
  expect plan.turns.map(turn => (Int(turn.field), Int(turn.start))) == [(1, 0), (0, 100)]
}

test "water is held back for a sensitive field that won't need it for days" {
  plots: List<Plot> = [Plot {}, Plot { stage: :flowering, depth: 60 }]
  plan = Setup { level_cm: 30, plots }.plan(salty(5))
  expect given(plan) == [[10, 0, 0, 0, 0], [0, 0, 0, 10, 10]]
  expect plan.first_shortage() == 1
}

test "water isn't held back for a day after the next fresh tide" {
  plots: List<Plot> = [Plot {}, Plot { stage: :flowering, depth: 60 }]
  expect Setup { level_cm: 20, plots }.plan(salty(2) + fresh(3)).first_shortage() is none
}

test "a slow pump's time goes to the sensitive field" {
  plots: List<Plot> = [Plot {}, Plot { stage: :booting }]
  plan = Setup { level_cm: 100, pump_rates: [10], plots }.plan(salty(2))
  expect plan.short_days(0) == [0, 1] and plan.short_days(1).is_empty()
}

test "when booking together does best, the others give back what a sensitive field lacks" {
  dry = Plot { stage: :flowering, depth: 0 }
  plots: List<Plot> = [
    Plot { pump: 1, area: 2000, max: 50, loss: 2 },
    Plot { ..dry, area: 2000 },
    dry,
  ]
  setup = Setup { capacity: 20_000, level_cm: 100, pump_rates: [20, 700], plots }
  plan = setup.plan(salty(2) + weak_tide(6) + salty(2)[6..])
  expect given(plan)[0][..2] == [0, 0]
  expect plan.short_days(0) == [0, 1]
}

// The tillering field's draws happen to change how the sensitive ones share their pump.
test "sensitive fields may do better beside another field than alone" {
  plots: List<Plot> = [
    Plot { stage: :seedling, pump: 1, area: 500, depth: 0, min: 20, max: 27, loss: 6 },
    Plot { stage: :booting, pump: 1, area: 1166, depth: 2, min: 30, max: 31, loss: 0 },
    Plot { area: 500, depth: 0, min: 10, max: 11, loss: 0 },
  ]
  river = river_of(fresh(1)[..6] + salty(1)[..13] + fresh(1)[..23])
  shortfalls = [3, 2].map(count => {
    setup = Setup { capacity: 5003, gate_rate: 17, pump_rates: [3, 3], plots: plots[..count] }
    best_draft(Bookings.new(setup.cooperative(), river)).shortfall(:sensitive)
  })

  expect shortfalls == [75_456, 76_026]
}

// On the second day, F0 is the driest, but it would dry out even with all of the pump's time.
test "a sensitive field that can't be helped doesn't cost another its call on the pump" {
  flowering = Plot { stage: :flowering, area: 5000, min: 5, loss: 8 }
  plots: List<Plot> = [
    Plot { ..flowering, area: 10_000, depth: 13 },
    Plot { ..flowering, depth: 33, min: 10, loss: 14 },
    Plot { area: 3000, depth: 22, loss: 8 },
  ]
  setup = each(
    Setup { ..one_hectare, pump_rates: [500], plots }.with_options([:daily_limit(15)]),
    Setup { ..one_hectare, pump_rates: [5], plots },
  )
  expect given(setup.plan(salty(2))) == [[0, 7], [7, 0], [0, 0]]
}

// F1 is short, but has no room for F0's spare minutes until it has spared some of its last turn.
test "another kind of field doesn't keep spare minutes that a sensitive one finds room for" {
  flowering = Plot { stage: :flowering, area: 10_000, min: 10 }
  plots: List<Plot> = [
    Plot { ..flowering, area: 5000, depth: 4, max: 17, loss: 5 },
    Plot { ..flowering, area: 1000, depth: 41, min: 50, max: 60, loss: 8 },
    Plot { ..flowering, area: 2000, depth: 11, max: 52, loss: 20 },
    Plot { area: 2000, depth: 76, min: 50, max: 100, loss: 8 },
  ]
  setup = Setup { capacity: 500_000, level_cm: 100, pump_rates: [30], plots }
  plan = setup.plan(salty(5))
  expect plan.fields[1].days[1].pumped > 0 and plan.fields[3].days[1].pumped == 0
}

// The tillering field breaks a tie between drafts, in favor of one that has less to share.
test "flowering fields that sharing would keep alone aren't short beside a tillering one" {
  flowering = Plot { stage: :flowering, area: 10_000, min: 10 }
  plots: List<Plot> = [
    Plot { ..flowering, depth: 10, max: 20, loss: 3 },
    Plot { ..flowering, area: 5000, depth: 0, min: 5, max: 24, loss: 12 },
    Plot { depth: 0, min: 20, max: 102, loss: 0 },
  ]
  leaky = Setup { capacity: 50_000, level_cm: 20, canal_loss: 24_000, pump_rates: [1000] }
  setup = Setup { ..leaky, plots: plots[..each(2, 3)] }
  plan = setup.plan(fresh(1)[..6] + salty(2)[6..])
  expect plan.short_days(0).is_empty() and plan.short_days(1) == [1]
  if plan.fields.get(2) is some(tillering) { expect tillering.pumped() == 2000 }
}

// Pumping F0's water sooner saves 1,000 liters from seeping away, and F2's would make that 2,000.
test "no other field keeps water that a sensitive field's longer turn would need" {
  plots: List<Plot> = [
    Plot { stage: :flowering, area: 2000, depth: 45, min: 50, max: 127, loss: 15 },
    Plot { stage: :flowering, pump: 1, depth: 24, max: 37, loss: 0 },
    Plot { pump: 1, area: 500, depth: 5, min: 10, max: 32, loss: 0 },
  ]
  leaky = Setup { capacity: 150_000, level_cm: 75, canal_loss: 999, pump_rates: [1000, 5] }
  setup = Setup { ..leaky, pump_options: [[:min_turn(400)]], plots: plots[..each(2, 3)] }
  plan = setup.plan(salty(5)[..106], 11)
  expect plan.short_days(0) == [3, 4] and plan.fields[0].pumped() == 105_000
}

test "flowering fields that longer turns would keep alone aren't short beside a tillering one" {
  plots: List<Plot> = [
    Plot { area: 10_000, min: 10, max: 60, loss: 5 },
    Plot { stage: :flowering, area: 2000, depth: 25, min: 10, max: 40, loss: 6 },
    Plot { stage: :flowering, area: 5000, depth: 40, min: 20, max: 30, loss: 5 },
  ]
  setup = Setup {
    capacity: 200_000,
    level_cm: 100,
    gate_rate: 10_000,
    canal_loss: 24_000,
    pump_rates: [2000],
    pump_options: [[:min_turn(each(60, 30))]],
    plots,
  }

  river = List.filled_by(144, hour => (80, if 7 <= hour <= 11 { 0 } else { 3000 }))
  plan = setup.plan(river)
  expect plan.short_days(1).is_empty() and plan.short_days(2).is_empty()
}

test "sensitive fields go no shorter than if they had the canal to themselves" (
  drawn: Season,
  min_turns: MinTurns,
) {
  season = drawn.with_and_without_limits()
  shared = each(no_min_turns, min_turns).added_to(season.setup())
  alone = Setup { ..shared, plots: shared.plots.filter(plot => is_sensitive(plot)) }
  totals =
    [shared, alone].map(setup => shortfalls(season, setup, turns_in(season, season.print(setup))).0)
  expect totals[0] <= totals[1]
}

test "no other field is given scarce pump time that a sensitive one will lack" (drawn: Season) {
  season = drawn.with_and_without_limits()
  setup = season.setup()
  turns = turns_in(season, season.print(setup))
  others = turns.filter(turn => not is_sensitive(setup.plots[turn.field]))
  for at, field in follow_fields(season, setup, turns) {
    if not is_sensitive(setup.plots[at]) { continue }
    for day in 0..field.ends.size {
      for hour in hours_that_would_help(season, at, field, day) {
        expect minutes_run(others, setup.plots[at].pump, hour, hour + 1) == 0
      }
    }
  }
}
