// Decides the order in which the fields book their water, and picks the best outcome.
import ./bookings { Approach, Bookings }
import ./cooperative { Cooperative }
import ./forecast { Forecast }
import ./plan { Plan }
import ./timetable { timetable }

pub fn schedule(take cooperative: Cooperative, take forecast: Forecast) -> Plan {
  var bookings = best_bookings(Bookings.new(cooperative, forecast))
  bookings.top_up()
  turns = timetable(bookings)
  Plan.of(cooperative, forecast, turns)
}

// The sensitive fields book the whole forecast before the others book anything, and no gain for the
// others makes up for a loss to them. In a tie the earlier approach wins, as it keeps fields
// fuller.
fn best_bookings(unbooked: Bookings) -> Bookings {
  var outcomes = List<Bookings>()
  for first in Approach.all {
    var sensitive_only = copy unbooked
    sensitive_only.serve(:sensitive, first)
    for second in Approach.all {
      var outcome = copy sensitive_only
      outcome.serve(:others, second)
      outcomes.push(outcome)
    }
  }

  outcomes.min_by(outcome => (outcome.shortfall(:sensitive), outcome.shortfall(:others)))
    else panic("there's at least one approach")
}
