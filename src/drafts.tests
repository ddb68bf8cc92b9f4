// Checks seasons in which it matters which of the drafts is kept.
import ./plan { Plan }
import ./samples { Plot, Setup, fresh, full_canal, given, salty, weak_tide }

test "a sensitive field is filled before a salty spell, which leaves the canal to the others" {
  plots: List<Plot> = [Plot { max: 41 }, Plot { stage: :flowering }]
  expect Setup { capacity: 40_000, plots }.plan(fresh(2) + salty(4)).first_shortage() is none
}

test "a sensitive field doesn't take a slow pump's time to store water that the canal can hold" {
  plots: List<Plot> = [Plot {}, Plot { stage: :booting }]
  plan = Setup { level_cm: 100, pump_rates: [15], plots }.plan(fresh(3) + salty(3))
  expect plan.first_shortage() is none
}

// This has room for the whole canal, and loses a fifth of that in a day.
const roomy = Plot { stage: :flowering, area: 20_000, depth: 50, min: 50, max: 100 }

test "a field is filled early, so that a weak tide can get into the canal" {
  plan = full_canal([roomy]).plan(weak_tide(24) + salty(7))
  expect plan.first_shortage() is none
  expect given(plan) == [[1000, 0, 0, 0, 0, 200, 200, 200]]
  expect plan.turns.map(turn => turn.start % 1440) == [0, 0, 0, 0]
  expect plan.canal.let_in() == 600_000
}

test "a plan that made room for a weak tide still tops the field up when there's a surplus" {
  plan = full_canal([roomy]).plan(weak_tide(24) + salty(7) + fresh(1))
  expect given(plan) == [[1000, 200, 200, 200, 0, 0, 0, 0, 1000]]
}

test "a weak tide is used even if that only puts the shortage off" {
  plan = full_canal([roomy]).plan(weak_tide(24) + salty(8))
  expect plan.first_shortage() == 8
  expect given(plan) == [[1000, 0, 0, 0, 0, 200, 200, 200, 0]]
}

test "the canal is lowered for a weak tide on a later day" {
  plan = full_canal([roomy]).plan(salty(1) + weak_tide(2) + salty(7)[2..])
  expect given(plan) == [[1000, 0, 0, 0, 0, 200, 200, 200]]
  expect plan.canal.hours[24].let_in == 600_000
}

test "fields of both kinds are filled for a weak tide" {
  plots: List<Plot> = [Plot { area: 10_000 }, Plot { ..roomy, area: 10_000 }]
  plan = full_canal(plots).plan(weak_tide(24) + salty(7))
  expect given(plan) == [[500, 0, 0, 0, 0, 100, 100, 100], [500, 0, 0, 0, 0, 100, 100, 100]]
  expect plan.turns[..2].map(turn => (Int(turn.field), Int(turn.start))) == [(1, 0), (0, 250)]
}

test "the canal isn't lowered for a tide that won't replace what a sensitive field needs" {
  plots: List<Plot> = [Plot { area: 20_000 }, Plot { ..roomy, max: 61 }]
  plan = full_canal(plots).plan(weak_tide(24) + salty(4))
  expect given(plan) == [[0, 0, 0, 0, 0], [200, 200, 200, 200, 200]]
}

test "a weak tide goes by if no field would gain from it" {
  plan = full_canal([roomy]).plan(weak_tide(24) + salty(4))
  expect given(plan) == [[200, 200, 200, 200, 200]]
  expect plan.canal.let_in() == 0
}

test "a sensitive field is filled early so that another field gains" {
  plots: List<Plot> = [Plot { area: 4000, max: 41 }, roomy]
  plan = full_canal(plots).plan(weak_tide(24) + salty(4))
  expect given(plan) == [[44, 36, 40, 40, 40], [1000, 0, 0, 0, 0]]
}

test "a roomy field isn't kept full through a salty spell while a shallow one needs the water" {
  plots: List<Plot> = [Plot { ..roomy, area: 10_000 }, Plot { area: 10_000, max: 41 }]
  plan = full_canal(plots).plan(weak_tide(24) + salty(5) + fresh(2))
  expect plan.first_shortage() is none
}

test "after the last fresh tide, a field is filled early only if simply filling it does better" {
  leaky = Setup { level_cm: 50, canal_loss: 12_000, pump_rates: [1000], plots: [Plot {}] }
  expect given(leaky.plan(salty(4))) == [[50, 0, 0, 0]]
  expect given(Setup { ..leaky, canal_loss: 1200 }.plan(salty(4))) == [[10, 10, 10, 10]]
}

test "simple filling stops at the last fresh tide if going on would spare no field" {
  plots: List<Plot> = [Plot { depth: 0 }, Plot { depth: 0, loss: 20 }]
  plan = Setup { capacity: 50_000, level_cm: 50, plots }.plan(salty(1) + weak_tide(24))
  expect given(plan) == [[25, 65], [0, 61]]
  expect plan.canal.end == 30_000
}

// Returns the liters below the least depth, over all the days, for the sensitive fields and the
// rest.
fn shortfalls_in(plan: Plan) -> (Int, Int) {
  var sensitive = 0, others = 0
  for at, field in plan.cooperative.fields {
    edit total = if field.stage.is_sensitive { sensitive } else { others }
    total += plan.fields[at].days.sum(day => max(field.min_liters() - day.end, 0))
  }

  (sensitive, others)
}

// In each of the next three seasons, one way to give water out as it's needed beats all the rest.
test "no plan is worse than meeting everyone's needs a day at a time, pumping ahead if need be" {
  plots: List<Plot> = [
    Plot { stage: :flowering, pump: 1, area: 2000, depth: 50, loss: 20 },
    Plot {},
  ]
  plan = Setup { capacity: 10_000, pump_rates: [20, 100], plots }.plan(fresh(1) + salty(2))
  expect shortfalls_in(plan) == (10_000, 4800)
}

test "no plan is worse than pumping only on the day of need, with water held for sensitive fields" {
  plots: List<Plot> = [
    Plot { pump: 1, depth: 20, loss: 0 },
    Plot { stage: :flowering, pump: 1, depth: 40, loss: 20 },
    Plot { stage: :flowering, area: 2000, depth: 20, loss: 0 },
  ]
  setup = Setup { capacity: 20_000, level_cm: 50, pump_rates: [10, 10], plots }
  expect shortfalls_in(setup.plan(fresh(1) + salty(3))) == (64_000, 40_000)
}

test "no plan is worse than pumping only on the day of need, with no water held back" {
  plots: List<Plot> = [
    Plot { area: 2000, depth: 50, loss: 20 },
    Plot { stage: :flowering, depth: 50 },
  ]
  setup = Setup { capacity: 20_000, pump_rates: [10], plots }
  expect shortfalls_in(setup.plan(fresh(1) + weak_tide(24) + salty(2))) == (0, 141_800)
}

// The seedlings lose more in a day than their least depth.
test "pumping ahead for a field that dries out anyway isn't kept at the others' cost" {
  plots: List<Plot> = [
    Plot { stage: :booting, area: 500, depth: 12, min: 20, max: 67, loss: 0.7 },
    Plot { stage: :seedling, area: 1499, depth: 1, min: 10, max: 54, loss: 15.5 },
    Plot { pump: 1, area: 1832, depth: 17, min: 20, max: 64, loss: 15.3 },
  ]
  setup = Setup {
    capacity: 150_000,
    full_cm: 233,
    level_cm: 205,
    gate_rate: 3,
    canal_loss: 5000,
    pump_rates: [500, 11],
    plots,
  }

  hours_and_heights = [(16, 0), (7, 233), (13, 0), (26, 163), (26, 233), (33, 0), (7, 233), (4, 76)]
  river = hours_and_heights.flat_map(((hours, height)) => List.filled(hours, (height, 0)))
  expect shortfalls_in(setup.plan(river, 15)) == (29_980, 233_076)
}
