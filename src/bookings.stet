// Books pump time and canal water for the fields. A booking is never taken back, so the fields that
// book first can't be harmed by those that come later.
import ./cooperative { Cooperative }
import ./field { Stage }
import ./forecast { Forecast }
import ./paddy { Paddy }
import ./supply { Supply }

pub type Group = sensitive | others

pub table Group.includes(self, stage: Stage) -> Bool {
  :sensitive | _ => stage.is_sensitive
  :others    | _ => not stage.is_sensitive
}

// A field books its water by the day, and its pump's minutes by the hour. Which of those minutes go
// to which field is left to the timetable.
pub type Bookings {
  pub readonly cooperative: read Cooperative,
  pub readonly forecast: read Forecast,
  pub readonly paddies: List<Paddy>,
  pub readonly pump_minutes: List<List<Int>>,
  supply: Supply,

  // The days on which each pump was found to have no more time or water, to save asking again.
  is_spent: List<List<Bool>>,
}

pub fn Bookings.new(cooperative: Cooperative, forecast: Forecast) -> Bookings {
  pumps = cooperative.pumps.size
  Bookings {
    cooperative,
    forecast,
    paddies: cooperative.fields.map(field => Paddy.new(field, forecast)),
    pump_minutes: List.filled(pumps, List.filled(forecast.readings.size, 0)),
    supply: Supply.new(cooperative, forecast),
    is_spent: List.filled(pumps, List.filled(forecast.days.size, false)),
  }
}

// Keeps the group's fields at their least depth for as long as the water lasts. On each day, the
// field that's furthest below it goes first.
pub fn Bookings.meet_needs(edit self, group: Group) {
  members = @members(group)
  for day in 0..@forecast.days.size {
    for field in @driest_first(members, day) { @meet_need(field, day) }
  }
}

// What can't be pumped on the day itself is pumped earlier, and waits in the field.
fn Bookings.meet_need(edit self, field: Size, day: Size) {
  pump = @cooperative.pump_of_field[field]
  for earlier in reverse 0..day + 1 {
    if @paddies[field].shortfall(day) == 0 { return }
    if @is_spent[pump][earlier] { continue }

    // A day that isn't spent has met the need or filled the field, so an earlier one can't help.
    if @book(field, earlier, @paddies[field].lack(day)) { return }
    @is_spent[pump][earlier] = true
  }
}

// Books the day's first free minutes, for this many liters or as many as the field has room for.
// Returns false if the pump runs out of time or water first.
fn Bookings.book(edit self, field: Size, day: Size, liters: Int) -> Bool {
  pump = @cooperative.pump_of_field[field]
  rate = @cooperative.rate_for(field)
  wanted = min(liters.ceil_div(rate), @paddies[field].room(day) / rate)
  var booked = 0
  for hour in @forecast.days[day].first..@forecast.days[day].end {
    if booked == wanted { break }
    minutes = min(min(wanted - booked, 60 - @pump_minutes[pump][hour]), @supply.spare(hour) / rate)
    @supply.draw(hour, minutes * rate)
    @pump_minutes[pump][hour] += minutes
    booked += minutes
  }

  @paddies[field].add(day, booked * rate)
  booked == wanted
}

fn Bookings.members(self, group: Group) -> List<Size> {
  var members = List<Size>()
  for at, field in @cooperative.fields {
    if group.includes(field.stage) { members.push(at) }
  }

  members
}

// This goes by depth and not by liters, so that a large field doesn't always come before a small
// one.
fn Bookings.driest_first(self, fields: [Size], day: Size) -> List<Size> {
  fields.sorted_by(field => -F64(@paddies[field].lack(day)) / F64(@cooperative.fields[field].area))
}
