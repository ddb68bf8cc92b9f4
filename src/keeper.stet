// When the gate's keeper has to be there. The plan stops the inflow at the full mark, but a gate
// that's left wide open wouldn't.
import ./canal_account { Opening }
import ./plan { Plan }

// The keeper holds the canal at its full mark for the minutes `start..end`, counted from the start
// of the forecast.
pub data Hold { start: Size, end: Size } where start < end

// The most that the canal could hold by the end of this minute, with the gate at its whole rate.
spec fn wide_open_liters(plan: Plan, opening: Opening, minute: Int) -> Int {
  (plan.canal.hours.get(opening.first)?.stored else 0)
    + (minute + 1 - 60 * opening.first) * plan.cooperative.canal.gate_rate
}

// The owner's three conditions.
spec fn needs_keeper(plan: Plan, opening: Opening, minute: Int) -> Bool {
  60 * opening.first <= minute < 60 * opening.end
    and (is_above_mark(plan, minute / 60) or is_above_mark(plan, minute / 60 + 1))
    and wide_open_liters(plan, opening, minute) > plan.cooperative.canal.capacity
}

spec fn is_above_mark(plan: Plan, hour: Int) -> Bool {
  plan.forecast.readings.get(hour) is some(river) and river.height > plan.cooperative.canal.full
}

// Whether a wide-open gate could bring the canal to `liters` in this minute. It passes no more than
// its rate, and can't lift the canal above the river.
spec fn could_lift_to(plan: Plan, opening: Opening, minute: Int, liters: Int) -> Bool {
  60 * opening.first <= minute < 60 * opening.end
    and liters <= wide_open_liters(plan, opening, minute)
    and any hour in [minute / 60, minute / 60 + 1] {
      plan.forecast.readings.get(hour) is some(river)
        and not plan.cooperative.canal.is_above(liters, river.height)
    }
}

// The most that the canal could hold in this hour of a row, if the pumps and the losses are as
// planned. The gate passes no more than its rate, and is shut once the row's liters are in.
spec fn fullest_in(plan: Plan, opening: Opening, hour: Int) -> Int {
  passed = min(
    plan.canal.let_in_during(opening.first, opening.end),
    60 * (hour + 1 - opening.first) * plan.cooperative.canal.gate_rate,
  )
  (plan.canal.hours.get(hour)?.stored else 0)
    + passed
    - plan.canal.let_in_during(opening.first, hour)
}

// An open gate never lifts the canal above the river, so only a falling river can get below it.
// That river stays at or above the full mark, or else above all that the canal could hold by then.
pub proof fn never_drains_back(plan: Plan) {
  claim every opening in plan.openings() {
    every hour in opening.first..opening.end {
      if plan.forecast.readings.get(hour + 1) is some(river)
          and river.height < plan.forecast.readings[hour].height {
        river.height >= plan.cooperative.canal.full
          or not plan.cooperative.canal.is_above(fullest_in(plan, opening, hour), river.height)
      }
    }
  } by {
    spec planned = plan.canal.hours[hour]
    spec height = plan.forecast.readings[hour + 1].height

    // In such an hour, the row either ends or has had the gate's whole rate. So the gate can't be
    // ahead of the plan, which keeps the canal below the river.
    prove plan.canal.let_in_during(opening.first, hour + 1)
      == plan.canal.let_in_during(opening.first, hour) + planned.let_in
    prove not plan.cooperative.canal.is_above(planned.stored + planned.let_in, height)
  }
}

spec fn is_listed(holds: [Hold], minute: Int) -> Bool {
  any hold in holds { hold.start <= minute < hold.end }
}

// They're in order, and no run of minutes is split between two of them.
spec fn are_apart(holds: [Hold]) -> Bool {
  every at, hold in holds {
    every earlier in 0..at { holds[earlier].end < hold.start }
  }
}

pub fn holds(plan: Plan) -> List<Hold> {
  claim every minute: Int {
    is_listed(result, minute)
      == any opening in plan.openings() { needs_keeper(plan, opening, minute) }
  }

  claim are_apart(result)

  // The canal can't go over its banks in a minute that's left out.
  claim every opening in plan.openings() {
    every minute: Int, liters: Int {
      if could_lift_to(plan, opening, minute, liters) and not is_listed(result, minute) {
        liters <= plan.cooperative.canal.capacity
      }
    }
  }

  var found = List<Hold>()
  openings = plan.openings()
  for at, opening in openings {
    invariant every minute: Int {
      is_listed(found, minute) == any done in 0..at { needs_keeper(plan, openings[done], minute) }
    }

    invariant every hold in found { at > 0 and hold.end <= 60 * openings[at - 1].end }

    add_holds(edit found, plan, opening)
  }

  found
}

// A hold runs on from the row before, if that one closes just as this one opens.
fn add_holds(edit found: List<Hold>, plan: Plan, opening: Opening) {
  proved require are_apart(found) and every hold in found { hold.end <= 60 * opening.first }
  proved require opening.first < opening.end
  claim every minute: Int {
    is_listed(found, minute)
      == (is_listed(old found, minute) or needs_keeper(plan, opening, minute))
  }

  claim are_apart(found) and every hold in found { hold.end <= 60 * opening.end }

  canal = plan.cooperative.canal
  river = plan.forecast.readings

  // Neither the pumps nor the losses count as making room, since a pump may fail to start.
  room = canal.capacity - plan.canal.hours[opening.first].stored
  overfull_from = 60 * opening.first + room / canal.gate_rate

  for hour in opening.first..opening.end {
    invariant every minute: Int {
      is_listed(found, minute)
        == (is_listed(old found, minute)
          or (minute < 60 * hour and needs_keeper(plan, opening, minute)))
    }

    invariant every hold in found { hold.end <= 60 * hour }

    start = max(60 * hour, overfull_from)
    end = 60 * (hour + 1)
    if start >= end or max(river[hour].height, river[hour + 1].height) <= canal.full { continue }
    if edit found.last() is some(last) and last.end == start {
      last.end = end
    } else {
      found.push(Hold { start, end })
    }
  }
}
