// When the gate's keeper has to be there. The plan stops the inflow at the full mark, but a gate
// that's left wide open wouldn't.
import ./plan { Plan }

// The keeper holds the canal at its full mark for the minutes `start..end`, counted from the start
// of the forecast.
pub data Hold { start: Size, end: Size } where start < end

pub fn holds(plan: Plan) -> List<Hold> {
  canal = plan.cooperative.canal
  river = plan.forecast.readings
  var found = List<Hold>()
  for opening in plan.canal.openings() {
    // Neither the pumps nor the losses count as making room, since a pump may fail to start.
    room = canal.capacity - plan.canal.hours[opening.first].stored
    overfull_from = 60 * opening.first + room / canal.gate_rate
    for hour in opening.first..opening.end {
      start = max(60 * hour, overfull_from)
      end = 60 * (hour + 1)
      if start >= end or max(river[hour].height, river[hour + 1].height) <= canal.full { continue }
      if edit found.last() is some(last) and last.end == start {
        last.end = end
      } else {
        found.push(Hold { start, end })
      }
    }
  }

  found
}
