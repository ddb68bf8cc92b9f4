// Decides the order in which the fields book their water, and picks the best outcome.
import ./bookings { Approach, Bookings, Group }
import ./cooperative { Cooperative }
import ./forecast { Forecast }
import ./plan { Plan }
import ./timetable { timetable }

pub fn schedule(take cooperative: Cooperative, take forecast: Forecast) -> Plan {
  var bookings = best_bookings(Bookings.new(cooperative, forecast))
  bookings.top_up()
  turns = timetable(bookings)
  Plan.of(cooperative, forecast, turns)
}

// The sensitive fields book the whole forecast before the others book anything, and no gain for the
// others makes up for a loss to them. In a tie the earlier approach wins, as it keeps fields
// fuller.
fn best_bookings(unbooked: Bookings) -> Bookings {
  claim every approach in Approach.all {
    result.liter_days_short(:sensitive)
      <= served(unbooked, :sensitive, approach).liter_days_short(:sensitive)
  }

  starts = Approach.all.map(approach => served(unbooked, :sensitive, approach))
  outcomes = starts.map(start => serve_others(start))
  outcomes.min_by(outcome => (outcome.shortfall(:sensitive), outcome.shortfall(:others)))
    else panic("there's at least one approach")
}

fn serve_others(bookings: Bookings) -> Bookings {
  claim result.liter_days_short(:sensitive) == bookings.liter_days_short(:sensitive)

  outcomes = Approach.all.map(approach => served(bookings, :others, approach))
  outcomes.min_by(outcome => outcome.shortfall(:others)) else panic("there's at least one approach")
}

fn served(take bookings: Bookings, group: Group, approach: Approach) -> Bookings {
  bookings.serve(group, approach)
  bookings
}
