// How much time the pumps' limits leave them, and whether those limits are what leaves a field
// short.
import ./allowance { Allowance }
import ./plan { Plan }
import ./scheduler { schedule }

// Adds up the minutes that the pump could run on each day.
pub fn allowed(plan: Plan, pump: Size) -> Int {
  daily_limit = plan.cooperative.pumps[pump].daily_limit()
  allowance = Allowance.of(plan.cooperative.pumps[pump], plan.forecast)
  plan.forecast.days.sum(day => {
    var minutes = 0
    for hour in day.first..day.end { minutes += allowance.minutes_in(hour) }
    min(minutes, daily_limit else minutes)
  })
}

pub fn used(plan: Plan, pump: Size) -> Int {
  plan.turns.sum(turn => {
    if plan.cooperative.pump_of_field[turn.field] == pump { turn.end - turn.start } else { 0 }
  })
}

// This makes a whole second plan, so it takes as long as the first.
pub fn is_short_without_limits(plan: Plan) -> Bool {
  schedule(plan.cooperative.without_limits(), plan.forecast).first_shortage() is not none
}
