// How much time the pumps' limits leave them, and how much of it the turns use.
import ./allowance { Allowance }
import ./forecast { Day }
import ./plan { Plan }
import ./pump { Pump }

// The day's minutes that are within the hours and outside the outages, or the limit if that's less.
spec fn allowed_on(pump: Pump, first_minute: Int, day: Day) -> Int {
  minutes =
    range_list(60 * day.first, 60 * day.end).count(minute => pump.may_run(first_minute + minute))
  if pump.limits is some(limits) and limits.daily_limit is some(limit) {
    min(minutes, limit)
  } else {
    minutes
  }
}

pub fn allowed(plan: Plan, at: Size) -> Int {
  claim result == plan.forecast.days.sum(day => {
    allowed_on(plan.cooperative.pumps[at], plan.forecast.first_minute(), day)
  })

  pump = plan.cooperative.pumps[at]
  allowance = Allowance.of(pump, plan.forecast)
  spec start = plan.forecast.first_minute()
  var total = 0
  for done, day in plan.forecast.days {
    invariant total == plan.forecast.days[..done].sum(earlier => allowed_on(pump, start, earlier))

    var minutes = 0
    for minute in 60 * day.first..60 * day.end {
      invariant minutes
        == range_list(60 * day.first, minute).count(past => pump.may_run(start + past))

      if allowance.has(minute) { minutes += 1 }
    }

    total += min(minutes, pump.daily_limit() else minutes)
  }

  total
}

pub fn used(plan: Plan, pump: Size) -> Int {
  plan.turns.sum(turn => {
    if plan.cooperative.pump_of_field[turn.field] == pump { turn.end - turn.start } else { 0 }
  })
}
