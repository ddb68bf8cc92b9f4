import ./field { Stage }
import ./samples {
  Plot, PumpOption, Setup, fresh, full_canal, given, hectare, one_hectare, river_of, salty,
}
import ./turns { Turn }

test "stored water is given out only as it's needed" {
  plan = Setup { level_cm: 100, plots: [Plot { depth: 45 }] }.plan(salty(3))
  expect given(plan) == [[0, 5, 10]]
  expect plan.first_shortage() is none
}

test "a sensitive field is served first, wherever it's listed" {
  stage = each(Stage.seedling, Stage.booting, Stage.flowering)
  other = each(Stage.tillering, Stage.ripening)
  plan = Setup { level_cm: 14, plots: [Plot { stage: other }, Plot { stage }] }.plan(salty(1))
  expect given(plan) == [[4], [10]]
  expect plan.turns.map(turn => (Int(turn.field), Int(turn.start))) == [(1, 0), (0, 100)]
}

test "water is held back for a sensitive field that won't need it for days" {
  plots: List<Plot> = [Plot {}, Plot { stage: :flowering, depth: 60 }]
  plan = Setup { level_cm: 30, plots }.plan(salty(5))
  expect given(plan) == [[10, 0, 0, 0, 0], [0, 0, 0, 10, 10]]
  expect plan.first_shortage() == 1
}

test "water isn't held back for a day after the next fresh tide" {
  plots: List<Plot> = [Plot {}, Plot { stage: :flowering, depth: 60 }]
  expect Setup { level_cm: 20, plots }.plan(salty(2) + fresh(3)).first_shortage() is none
}

test "a field stores what the canal can't hold through a salty spell" {
  plan = Setup { capacity: 10_000, plots: [Plot {}] }.plan(fresh(1) + salty(5))
  expect plan.first_shortage() is none
}

test "a fresh tide's surplus tops the fields up, and leaves the canal full" {
  plan = Setup { plots: [Plot {}, Plot { min: 0, max: 80 }] }.plan(fresh(2))
  expect given(plan) == [[50, 10], [0, 0]]
  expect plan.canal.end == 100_000
}

test "a field is topped up even if it has room for just one minute" {
  plots: List<Plot> = [Plot { depth: 79, loss: 0 }]
  expect given(Setup { pump_rates: [1000], plots }.plan(fresh(1))) == [[1]]
}

test "a slow pump tops up the driest field first" {
  plots: List<Plot> = [Plot { depth: 50, loss: 0 }, Plot { depth: 40, loss: 0 }]
  expect given(Setup { pump_rates: [10], plots }.plan(fresh(1))) == [[0], [12]]
}

test "with one fresh tide a day, the evening's surplus tops a field up the next morning" {
  day = salty(1)[..22] + fresh(1)[..2]
  plan = Setup { capacity: 20_000, plots: [Plot { loss: 0 }] }.plan(day + day)
  expect given(plan) == [[6, 14]]
  expect plan.canal.end == 20_000
}

test "a sensitive field is filled before a salty spell, which leaves the canal to the others" {
  plots: List<Plot> = [Plot { max: 41 }, Plot { stage: :flowering }]
  expect Setup { capacity: 40_000, plots }.plan(fresh(2) + salty(4)).first_shortage() is none
}

test "the water that's stored for a salty spell isn't kept for topping up after it" {
  plots: List<Plot> = [Plot {}, Plot { stage: :flowering }]
  expect Setup { level_cm: 60, plots }.plan(salty(3) + fresh(2)).first_shortage() is none
}

test "a slow pump's time goes to the sensitive field" {
  plots: List<Plot> = [Plot {}, Plot { stage: :booting }]
  plan = Setup { level_cm: 100, pump_rates: [10], plots }.plan(salty(2))
  expect plan.short_days(0) == [0, 1] and plan.short_days(1).is_empty()
}

test "a sensitive field doesn't take a slow pump's time to store water that the canal can hold" {
  plots: List<Plot> = [Plot {}, Plot { stage: :booting }]
  plan = Setup { level_cm: 100, pump_rates: [15], plots }.plan(fresh(3) + salty(3))
  expect plan.first_shortage() is none
}

test "among equals, the field that's furthest below its least depth goes first" {
  plots: List<Plot> = [Plot { area: 4000 }, Plot { depth: 25 }]
  expect given(Setup { level_cm: 20, plots }.plan(salty(1))) == [[5], [15]]
}

test "of two fields that are just as dry, the one that's listed first goes first" {
  stage = each(Stage.tillering, Stage.flowering)
  plots: List<Plot> = [Plot { stage }, Plot { stage }]
  expect given(Setup { level_cm: 14, plots }.plan(salty(1))) == [[10], [4]]
}

test "a field that wants just one millimeter isn't being drained" {
  plots: List<Plot> = [Plot { depth: 0, min: 1 }]
  expect given(Setup { level_cm: 100, plots }.plan(salty(1))) == [[11]]
}

test "a dry field is refilled, and one that's too deep is left to drain" {
  plots: List<Plot> = [Plot { depth: 0 }, Plot { depth: 120 }, Plot { min: 0, max: 0 }]
  expect given(Setup { level_cm: 100, plots }.plan(salty(2))) == [[40, 10], [0, 0], [0, 0]]
}

test "a cooperative with no fields only works its gate" {
  plan = Setup { pump_rates: [] }.plan(fresh(1))
  expect plan.turns.is_empty() and plan.canal.end == 100_000
}

// The river is fresh, but lower than a full canal.
fn weak_tide(hours: Size) -> List<(Int, Int)> { List.filled(hours, (60, 200)) }

// This has room for the whole canal, and loses a fifth of that in a day.
const roomy = Plot { stage: :flowering, area: 20_000, depth: 50, min: 50, max: 100 }

test "a field is filled early, so that a weak tide can get into the canal" {
  plan = full_canal([roomy]).plan(weak_tide(24) + salty(7))
  expect plan.first_shortage() is none
  expect given(plan) == [[1000, 0, 0, 0, 0, 200, 200, 200]]
  expect plan.turns.map(turn => turn.start % 1440) == [0, 0, 0, 0]
  expect plan.canal.let_in() == 600_000
}

test "a plan that made room for a weak tide still tops the field up when there's a surplus" {
  plan = full_canal([roomy]).plan(weak_tide(24) + salty(7) + fresh(1))
  expect given(plan) == [[1000, 200, 200, 200, 0, 0, 0, 0, 1000]]
}

test "a weak tide is used even if that only puts the shortage off" {
  plan = full_canal([roomy]).plan(weak_tide(24) + salty(8))
  expect plan.first_shortage() == 8
  expect given(plan) == [[1000, 0, 0, 0, 0, 200, 200, 200, 0]]
}

test "the canal is lowered for a weak tide on a later day" {
  plan = full_canal([roomy]).plan(salty(1) + weak_tide(2) + salty(7)[2..])
  expect given(plan) == [[1000, 0, 0, 0, 0, 200, 200, 200]]
  expect plan.canal.hours[24].let_in == 600_000
}

test "fields of both kinds are filled for a weak tide" {
  plots: List<Plot> = [Plot { area: 10_000 }, Plot { ..roomy, area: 10_000 }]
  plan = full_canal(plots).plan(weak_tide(24) + salty(7))
  expect given(plan) == [[500, 0, 0, 0, 0, 100, 100, 100], [500, 0, 0, 0, 0, 100, 100, 100]]
  expect plan.turns[..2].map(turn => (Int(turn.field), Int(turn.start))) == [(1, 0), (0, 250)]
}

test "the canal isn't lowered for a tide that won't replace what a sensitive field needs" {
  plots: List<Plot> = [Plot { area: 20_000 }, Plot { ..roomy, max: 61 }]
  plan = full_canal(plots).plan(weak_tide(24) + salty(4))
  expect given(plan) == [[0, 0, 0, 0, 0], [200, 200, 200, 200, 200]]
}

test "a weak tide goes by if no field would gain from it" {
  plan = full_canal([roomy]).plan(weak_tide(24) + salty(4))
  expect given(plan) == [[200, 200, 200, 200, 200]]
  expect plan.canal.let_in() == 0
}

test "a sensitive field is filled early so that another field gains" {
  plots: List<Plot> = [Plot { area: 4000, max: 41 }, roomy]
  plan = full_canal(plots).plan(weak_tide(24) + salty(4))
  expect given(plan) == [[44, 36, 40, 40, 40], [1000, 0, 0, 0, 0]]
}

test "a roomy field isn't kept full through a salty spell while a shallow one needs the water" {
  plots: List<Plot> = [Plot { ..roomy, area: 10_000 }, Plot { area: 10_000, max: 41 }]
  plan = full_canal(plots).plan(weak_tide(24) + salty(5) + fresh(2))
  expect plan.first_shortage() is none
}

test "after the last fresh tide, a field is filled early only if simply filling it does better" {
  leaky = Setup { level_cm: 50, canal_loss: 12_000, pump_rates: [1000], plots: [Plot {}] }
  expect given(leaky.plan(salty(4))) == [[50, 0, 0, 0]]
  expect given(Setup { ..leaky, canal_loss: 1200 }.plan(salty(4))) == [[10, 10, 10, 10]]
}

test "simple filling stops at the last fresh tide if going on would spare no field" {
  plots: List<Plot> = [Plot { depth: 0 }, Plot { depth: 0, loss: 20 }]
  plan = Setup { capacity: 50_000, level_cm: 50, plots }.plan(salty(1) + weak_tide(24))
  expect given(plan) == [[25, 65], [0, 61]]
  expect plan.canal.end == 30_000
}

test "when booking together does best, the others give back what a sensitive field lacks" {
  dry = Plot { stage: :flowering, depth: 0 }
  plots: List<Plot> = [
    Plot { pump: 1, area: 2000, max: 50, loss: 2 },
    Plot { ..dry, area: 2000 },
    dry,
  ]
  setup = Setup { capacity: 20_000, level_cm: 100, pump_rates: [20, 700], plots }
  plan = setup.plan(salty(2) + weak_tide(6) + salty(2)[6..])
  expect given(plan)[0][..2] == [0, 0]
  expect plan.short_days(0) == [0, 1]
}

// The tillering field's draws happen to change how the sensitive ones share their pump.
test "sensitive fields may do better beside another field than alone" {
  plots: List<Plot> = [
    Plot { stage: :seedling, pump: 1, area: 500, depth: 0, min: 20, max: 27, loss: 6 },
    Plot { stage: :booting, pump: 1, area: 1166, depth: 2, min: 30, max: 31, loss: 0 },
    Plot { area: 500, depth: 0, min: 10, max: 11, loss: 0 },
  ]
  river = river_of(fresh(1)[..6] + salty(1)[..13] + fresh(1)[..23])
  shortfalls = [3, 2].map(count => {
    setup = Setup { capacity: 5003, gate_rate: 17, pump_rates: [3, 3], plots: plots[..count] }
    best_bookings(Bookings.new(setup.cooperative(), river)).shortfall(:sensitive)
  })

  expect shortfalls == [75_456, 76_026]
}

// Returns the liters below the least depth, over all the days, for the sensitive fields and the
// rest.
fn shortfalls_in(plan: Plan) -> (Int, Int) {
  var sensitive = 0, others = 0
  for at, field in plan.cooperative.fields {
    edit total = if field.stage.is_sensitive { sensitive } else { others }
    total += plan.fields[at].days.sum(day => max(field.min_liters() - day.end, 0))
  }

  (sensitive, others)
}

// In each of the next three seasons, one way to give water out as it's needed beats all the rest.
test "no plan is worse than meeting everyone's needs a day at a time, pumping ahead if need be" {
  plots: List<Plot> = [
    Plot { stage: :flowering, pump: 1, area: 2000, depth: 50, loss: 20 },
    Plot {},
  ]
  plan = Setup { capacity: 10_000, pump_rates: [20, 100], plots }.plan(fresh(1) + salty(2))
  expect shortfalls_in(plan) == (10_000, 4800)
}

test "no plan is worse than pumping only on the day of need, with water held for sensitive fields" {
  plots: List<Plot> = [
    Plot { pump: 1, depth: 20, loss: 0 },
    Plot { stage: :flowering, pump: 1, depth: 40, loss: 20 },
    Plot { stage: :flowering, area: 2000, depth: 20, loss: 0 },
  ]
  setup = Setup { capacity: 20_000, level_cm: 50, pump_rates: [10, 10], plots }
  expect shortfalls_in(setup.plan(fresh(1) + salty(3))) == (64_000, 40_000)
}

test "no plan is worse than pumping only on the day of need, with no water held back" {
  plots: List<Plot> = [
    Plot { area: 2000, depth: 50, loss: 20 },
    Plot { stage: :flowering, depth: 50 },
  ]
  setup = Setup { capacity: 20_000, pump_rates: [10], plots }
  expect shortfalls_in(setup.plan(fresh(1) + weak_tide(24) + salty(2))) == (0, 141_800)
}

// The seedlings lose more in a day than their least depth.
test "pumping ahead for a field that dries out anyway isn't kept at the others' cost" {
  plots: List<Plot> = [
    Plot { stage: :booting, area: 500, depth: 12, min: 20, max: 67, loss: 0.7 },
    Plot { stage: :seedling, area: 1499, depth: 1, min: 10, max: 54, loss: 15.5 },
    Plot { pump: 1, area: 1832, depth: 17, min: 20, max: 64, loss: 15.3 },
  ]
  setup = Setup {
    capacity: 150_000,
    full_cm: 233,
    level_cm: 205,
    gate_rate: 3,
    canal_loss: 5000,
    pump_rates: [500, 11],
    plots,
  }

  hours_and_heights = [(16, 0), (7, 233), (13, 0), (26, 163), (26, 233), (33, 0), (7, 233), (4, 76)]
  river = hours_and_heights.flat_map(((hours, height)) => List.filled(hours, (height, 0)))
  expect shortfalls_in(setup.plan(river, 15)) == (29_980, 233_076)
}

// The river is low until a fresh tide comes in at 19:00.
const evening_tide: List<(Int, Int)> = List.filled(19, (0, 0)) + fresh(1)[..3] + [(0, 0), (0, 0)]

test "a dry field doesn't wait for the evening's tide while the canal has water for it" {
  plots: List<Plot> = [Plot { stage: :seedling, area: 20_000, depth: 0, min: 10, max: 30 }]
  salty_days = each(0, 9)
  plan = Setup { ..full_canal(plots), level_cm: 90 }.plan(
    evening_tide + evening_tide + salty(salty_days)
  )
  expect plan.first_shortage() == if salty_days == 0 { none } else { 8 }
  expect plan.turns[0].start == 0
}

test "if the morning's water will start just one pump, that's the one with a sensitive field" {
  plots: List<Plot> = [Plot {}, Plot { stage: :flowering, pump: 1 }]
  plan = Setup { level_cm: 6, pump_rates: [100, 100], plots }.plan(evening_tide + evening_tide)
  expect plan.turns.filter(turn => turn.start < 19 * 60) == [Turn { field: 1, start: 0, end: 60 }]
}

// Nine minutes could move to 00:00, but the water that this lets in would then stand in the canal.
test "a turn isn't brought forward if that would leave water unused beside a short field" {
  plots: List<Plot> = [Plot { area: 100_000, depth: 0 }]
  setup = Setup { empty_cm: -40, gate_rate: 10_000, pump_rates: [3000], plots }
  plan = setup.plan(weak_tide(5))
  expect plan.turns.map(turn => (Int(turn.start), Int(turn.end))) == [(60, 83), (180, 203)]
  expect plan.canal.end < 3000
}

test "a field that's short of pump time doesn't make another wait for the evening's tide" {
  setup = Setup {
    ..full_canal([Plot { area: 20_000, depth: 0, min: 10, max: 30 }, Plot { pump: 1 }]),
    level_cm: 90,
    pump_rates: [2000, 100],
    pump_options: [[:hours(["05:30-24:00"])], [each(PumpOption.hours([]), :daily_limit(5))]],
  }

  expect setup.plan(evening_tide + evening_tide).turns.first_where(turn => turn.field == 0)?.start
    == 330
}

// On the second day, F0 is the driest, but it would dry out even with all of the pump's time.
test "a sensitive field that can't be helped doesn't cost another its call on the pump" {
  flowering = Plot { stage: :flowering, area: 5000, min: 5, loss: 8 }
  plots: List<Plot> = [
    Plot { ..flowering, area: 10_000, depth: 13 },
    Plot { ..flowering, depth: 33, min: 10, loss: 14 },
    Plot { area: 3000, depth: 22, loss: 8 },
  ]
  setup = each(
    Setup { ..one_hectare, pump_rates: [500], plots }.with_options([:daily_limit(15)]),
    Setup { ..one_hectare, pump_rates: [5], plots },
  )
  expect given(setup.plan(salty(2))) == [[0, 7], [7, 0], [0, 0]]
}

// Six minutes could move to 19:00, but the water that this lets in would then stand in the canal.
test "a turn isn't brought forward if that would leave water unused before an outage" {
  plots: List<Plot> = [
    Plot { stage: :flowering, area: 10_000, min: 10, loss: 20 },
    Plot { stage: :flowering, area: 2000, min: 10 },
  ]
  cuts = PumpOption.outages([("2027-02-02 00:00", "2027-02-04 00:00")])
  setup = Setup {
    level_cm: 20,
    gate_rate: 10_000,
    pump_rates: [3000],
    pump_options: [[cuts]],
    plots,
  }

  plan = setup.plan(weak_tide(5) + salty(2), 19)
  expect plan.short_days(1) == [2] and plan.canal.end < 3000
}
