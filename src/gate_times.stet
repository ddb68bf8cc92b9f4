// The rows of GATE TIMES: when the gate opens and closes to let the planned water in.
import ./plan { Plan }

// In one row, the gate is open for the hours `first..end`, or until their water is in.
pub data Opening { first: Size, end: Size }

// Whether a row that opened in the hour `first` has to end after this hour. The river has fallen
// below the full mark, and a wide-open gate could by then be ahead of the plan, so the river would
// take that water back.
spec fn must_close(plan: Plan, first: Int, hour: Int) -> Bool {
  plan.forecast.readings.get(hour) is some(start)
    and plan.forecast.readings.get(hour + 1) is some(end)
    and end.height < start.height
    and end.height < plan.cooperative.canal.full
    and plan.canal.let_in_during(first, hour + 1)
      < 60 * (hour + 1 - first) * plan.cooperative.canal.gate_rate
}

pub fn openings(plan: Plan) -> List<Opening> {
  // The gate is open in exactly the hours in which water is let in.
  claim every opening in result {
    opening.first < opening.end <= plan.canal.hours.size
      and every at in opening.first..opening.end { plan.canal.hours[at].let_in > 0 }
  }

  claim every at, hour in plan.canal.hours {
    if hour.let_in > 0 { result.any(opening => opening.first <= at < opening.end) }
  }

  // They're in order, and don't overlap.
  claim every at, opening in result {
    every earlier in 0..at { result[earlier].end <= opening.first }
  }

  // A row ends as soon as it must, and otherwise only when its water stops.
  claim every opening in result {
    every hour in opening.first..opening.end - 1 { not must_close(plan, opening.first, hour) }
  }

  claim every opening in result {
    (plan.canal.hours.get(opening.end)?.let_in else 0) == 0
      or must_close(plan, opening.first, opening.end - 1)
  }

  canal = plan.cooperative.canal
  river = plan.forecast.readings
  var rows = List<Opening>(), first: Size = 0, liters = 0
  for at, hour in plan.canal.hours {
    invariant first <= at and liters == plan.canal.let_in_during(first, at)
    invariant first == at or (at < plan.canal.hours.size and plan.canal.hours[at].let_in > 0)
    invariant every done in 0..first {
      if plan.canal.hours[done].let_in > 0 {
        rows.any(opening => opening.first <= done < opening.end)
      }
    }

    if hour.let_in == 0 {
      first = at + 1
      continue
    }

    liters += hour.let_in
    is_last = (plan.canal.hours.get(at + 1)?.let_in else 0) == 0
    could_drain = river[at + 1].height < min(river[at].height, canal.full)
      and liters < 60 * (at + 1 - first) * canal.gate_rate
    if is_last or could_drain {
      rows.push(Opening { first, end: at + 1 })
      first = at + 1
      liters = 0
    }
  }

  rows
}

// The most that the canal could hold in this hour of a row, if the pumps and the losses are as
// planned. The gate passes no more than its rate, and is shut once the row's liters are in.
spec fn fullest_in(plan: Plan, opening: Opening, hour: Int) -> Int {
  passed = min(
    plan.canal.let_in_during(opening.first, opening.end),
    60 * (hour + 1 - opening.first) * plan.cooperative.canal.gate_rate,
  )
  (plan.canal.hours.get(hour)?.stored else 0)
    + passed
    - plan.canal.let_in_during(opening.first, hour)
}

// An open gate never lifts the canal above the river, so only a falling river can get below it.
// That river stays at or above the full mark, or else above all that the canal could hold by then.
pub proof fn never_drains_back(plan: Plan) {
  claim every opening in openings(plan) {
    every hour in opening.first..opening.end {
      if plan.forecast.readings.get(hour + 1) is some(river)
          and river.height < plan.forecast.readings[hour].height {
        river.height >= plan.cooperative.canal.full
          or not plan.cooperative.canal.is_above(fullest_in(plan, opening, hour), river.height)
      }
    }
  } by {
    spec planned = plan.canal.hours[hour]
    spec height = plan.forecast.readings[hour + 1].height

    // In such an hour, the row either ends or has had the gate's whole rate. So the gate can't be
    // ahead of the plan, which keeps the canal below the river.
    prove plan.canal.let_in_during(opening.first, hour + 1)
      == plan.canal.let_in_during(opening.first, hour) + planned.let_in
    prove not plan.cooperative.canal.is_above(planned.stored + planned.let_in, height)
  }
}
