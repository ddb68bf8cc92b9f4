// Decides the order in which the fields book their water.
import ./bookings { Bookings }
import ./cooperative { Cooperative }
import ./forecast { Forecast }
import ./plan { Plan }
import ./timetable { timetable }

pub fn schedule(take cooperative: Cooperative, take forecast: Forecast) -> Plan {
  var bookings = Bookings.new(cooperative, forecast)
  bookings.meet_needs(:sensitive, [:surplus, :spare])
  bookings.meet_needs(:others, [:surplus, :spare])
  bookings.top_up()
  turns = timetable(bookings)
  Plan.of(cooperative, forecast, turns)
}
