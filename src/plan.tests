import ./samples { Plot, Setup, river_of, salty }

fn depths(plan: Plan, field: Size) -> List<Int> {
  plan.fields[field].days.map(day => day.end / 1000)
}

test "a field loses water each day until it's dry" {
  plan = Plan.of(Setup { plots: [Plot { depth: 25 }] }.cooperative(), river_of(salty(4)))
  expect depths(plan, 0) == [15, 5, 0, 0]
  expect plan.fields[0].lost() == 25_000
}

test "part of a day has its part of the loss" {
  plan = Plan.of(Setup { plots: [Plot { depth: 50 }] }.cooperative(), river_of(salty(1), 18))
  expect plan.fields[0].days.map(day => Int(day.lost)) == [2500, 7500]
}

test "the first shortage is the earliest day that any field ends below its least depth" {
  cooperative = Setup { plots: [Plot { depth: 70 }, Plot { depth: 50 }] }.cooperative()
  expect Plan.of(cooperative, river_of(salty(2))).first_shortage() is none
  expect Plan.of(cooperative, river_of(salty(6))).first_shortage() == 2
}

test "a field that's being drained is never short" {
  cooperative = Setup { plots: [Plot { depth: 5, min: 0, max: 0 }] }.cooperative()
  expect Plan.of(cooperative, river_of(salty(3))).first_shortage() is none
}
