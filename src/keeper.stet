// When the gate's keeper has to be there. The plan stops the inflow at the full mark, but a gate
// that's left wide open wouldn't.
import ./gate_times { Opening }
import ./plan { Plan }

// The keeper holds the canal at its full mark for the minutes `start..end`, counted from the start
// of the forecast.
pub data Hold { start: Size, end: Size } where start < end

// The most that the canal could hold by the end of this minute, with the gate at its whole rate.
spec fn wide_open_liters(plan: Plan, opening: Opening, minute: Int) -> Int {
  (plan.canal.hours.get(opening.first)?.stored else 0)
    + (minute + 1 - 60 * opening.first) * plan.cooperative.canal.gate_rate
}

// The keeper is needed in a minute of a row if the river tops the full mark at either end of that
// hour, and a wide-open gate could have overfilled the canal by then.
spec fn needs_keeper(plan: Plan, opening: Opening, minute: Int) -> Bool {
  60 * opening.first <= minute < 60 * opening.end
    and (is_above_mark(plan, minute / 60) or is_above_mark(plan, minute / 60 + 1))
    and wide_open_liters(plan, opening, minute) > plan.cooperative.canal.capacity
}

spec fn is_above_mark(plan: Plan, hour: Int) -> Bool {
  plan.forecast.readings.get(hour) is some(river) and river.height > plan.cooperative.canal.full
}

// Whether a wide-open gate could bring the canal to `liters` in this minute. It passes no more than
// its rate, and can't lift the canal above the river.
spec fn could_lift_to(plan: Plan, opening: Opening, minute: Int, liters: Int) -> Bool {
  60 * opening.first <= minute < 60 * opening.end
    and liters <= wide_open_liters(plan, opening, minute)
    and any hour in [minute / 60, minute / 60 + 1] {
      plan.forecast.readings.get(hour) is some(river)
        and not plan.cooperative.canal.is_above(liters, river.height)
    }
}

spec fn is_listed(holds: [Hold], minute: Int) -> Bool {
  any hold in holds { hold.start <= minute < hold.end }
}

// They're in order, and no run of minutes is split between two of them.
spec fn are_apart(holds: [Hold]) -> Bool {
  every at, hold in holds {
    every earlier in 0..at { holds[earlier].end < hold.start }
  }
}

pub fn holds(plan: Plan) -> List<Hold> {
  claim every minute: Int {
    is_listed(result, minute)
      == any opening in gate_times.openings(plan) { needs_keeper(plan, opening, minute) }
  }

  claim are_apart(result)

  // The canal can't go over its banks in a minute that's left out.
  claim every opening in gate_times.openings(plan) {
    every minute: Int, liters: Int {
      if could_lift_to(plan, opening, minute, liters) and not is_listed(result, minute) {
        liters <= plan.cooperative.canal.capacity
      }
    }
  }

  var found = List<Hold>()
  openings = gate_times.openings(plan)
  for at, opening in openings {
    invariant every minute: Int {
      is_listed(found, minute) == any done in 0..at { needs_keeper(plan, openings[done], minute) }
    }

    invariant every hold in found { at > 0 and hold.end <= 60 * openings[at - 1].end }

    add_holds(edit found, plan, opening)
  }

  found
}

// A hold runs on from the row before, if that one closes just as this one opens.
fn add_holds(edit found: List<Hold>, plan: Plan, opening: Opening) {
  proved require are_apart(found) and every hold in found { hold.end <= 60 * opening.first }
  proved require opening.first < opening.end
  claim every minute: Int {
    is_listed(found, minute)
      == (is_listed(old found, minute) or needs_keeper(plan, opening, minute))
  }

  claim are_apart(found) and every hold in found { hold.end <= 60 * opening.end }

  canal = plan.cooperative.canal
  river = plan.forecast.readings

  // Neither the pumps nor the losses count as making room, since a pump may fail to start.
  room = canal.capacity - plan.canal.hours[opening.first].stored
  overfull_from = 60 * opening.first + room / canal.gate_rate

  for hour in opening.first..opening.end {
    invariant every minute: Int {
      is_listed(found, minute)
        == (is_listed(old found, minute)
          or (minute < 60 * hour and needs_keeper(plan, opening, minute)))
    }

    invariant every hold in found { hold.end <= 60 * hour }

    start = max(60 * hour, overfull_from)
    end = 60 * (hour + 1)
    if start >= end or max(river[hour].height, river[hour + 1].height) <= canal.full { continue }
    if edit found.last() is some(last) and last.end == start {
      last.end = end
    } else {
      found.push(Hold { start, end })
    }
  }
}
