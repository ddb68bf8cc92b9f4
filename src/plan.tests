import sim
import tasks
import ./samples { Plot, PumpOption, Setup, river_of, salty }

fn depths(plan: Plan, field: Size) -> List<Int> {
  plan.fields[field].days.map(day => day.end / 1000)
}

test "a field loses water each day until it's dry" {
  plan = Plan.of(Setup { plots: [Plot { depth: 25 }] }.cooperative(), river_of(salty(4)), [])
  expect depths(plan, 0) == [15, 5, 0, 0]
  expect plan.fields[0].lost() == 25_000
}

test "part of a day has its part of the loss" {
  plan = Plan.of(Setup { plots: [Plot { depth: 50 }] }.cooperative(), river_of(salty(1), 18), [])
  expect plan.fields[0].days.map(day => Int(day.lost)) == [2500, 7500]
}

test "the first shortage is the earliest day that any field ends below its least depth" {
  cooperative = Setup { plots: [Plot { depth: 70 }, Plot { depth: 50 }] }.cooperative()
  expect Plan.of(cooperative, river_of(salty(2)), []).first_shortage() is none
  expect Plan.of(cooperative, river_of(salty(6)), []).first_shortage() == 2
}

test "a field that's being drained is never short" {
  cooperative = Setup { plots: [Plot { depth: 5, min: 0, max: 0 }] }.cooperative()
  expect Plan.of(cooperative, river_of(salty(3)), []).first_shortage() is none
}

fn with_turns(turns: [Turn]) -> Plan {
  setup = Setup {
    level_cm: 60,
    pump_rates: [100, 1000],
    plots: [Plot {}, Plot {}, Plot { pump: 1 }],
  }

  Plan.of(setup.cooperative(), river_of(salty(1), 22), copy turns)
}

test "a turn moves water from the canal, in the hours that it runs, to its field" {
  plan =
    with_turns([Turn { field: 1, start: 50, end: 75 }, Turn { field: 2, start: 120, end: 123 }])
  expect plan.canal.hours[..4].map(hour => Int(hour.pumped)) == [1000, 1500, 3000, 0]
  expect plan.fields.map(account => account.days.map(day => Int(day.pumped)))
    == [[0, 0], [2500, 0], [0, 3000]]
  expect plan.canal.end == 54_500
}

// Each of these breaks just one rule.
table Impossible | turns: List<Turn> {
  pump_is_busy   | [Turn { field: 0, start: 0, end: 10 }, Turn { field: 1, start: 9, end: 12 }]
  out_of_order   | [Turn { field: 0, start: 5, end: 10 }, Turn { field: 2, start: 4, end: 5 }]
  past_midnight  | [Turn { field: 0, start: 119, end: 121 }]
  field_is_full  | [Turn { field: 2, start: 0, end: 51 }]
  canal_is_dry   | [Turn { field: 2, start: 0, end: 50 }, Turn { field: 0, start: 120, end: 221 }]
}

test "turns that can't be carried out never become a plan" {
  sim.allow_panics(1)
  impossible = each(Impossible.all)
  expect tasks.isolated(() => with_turns(impossible.turns).canal.end) fails tasks.StopReport { .. }
}

test "turns may use the last minute of a day, the last room in a field and the last water" {
  plan = with_turns([
    Turn { field: 2, start: 0, end: 50 },
    Turn { field: 0, start: 20, end: 70 },
    Turn { field: 1, start: 70, end: 120 },
  ])
  expect plan.canal.end == 0
}

fn with_limit(limit: PumpOption, turns: [Turn]) -> Plan {
  setup = Setup { level_cm: 60, pump_options: [[limit]], plots: [Plot {}, Plot {}] }
  Plan.of(setup.cooperative(), river_of(salty(1), 22), copy turns)
}

test "a turn may fill the time that's allowed, and not a minute more" {
  sim.allow_panics(1)
  limit = each(
    PumpOption.hours(["22:10-22:40"]),
    :outages([("2027-02-01 22:09", "2027-02-01 22:10"), ("2027-02-01 22:40", "2027-02-01 22:41")]),
  )
  expect with_limit(limit, [Turn { field: 0, start: 10, end: 40 }]).canal.pumped() == 3000

  longer = each(Turn { field: 0, start: 9, end: 40 }, Turn { field: 0, start: 10, end: 41 })
  expect tasks.isolated(() => with_limit(limit, [longer]).canal.end) fails tasks.StopReport { .. }
}

test "a daily limit covers all of a pump's fields, and starts afresh at midnight" {
  sim.allow_panics(1)
  turns = [
    Turn { field: 0, start: 0, end: 20 },
    Turn { field: 1, start: 110, end: 120 },
    Turn { field: 1, start: 120, end: 145 },
  ]
  expect with_limit(:daily_limit(30), turns).canal.pumped() == 5500
  expect tasks.isolated(
    () => with_limit(:daily_limit(29), turns).canal.end
  ) fails tasks.StopReport { .. }
}
