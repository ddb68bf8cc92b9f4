// Hands the minutes that a field can spare to the others on its pump that are short.
import ./bookings { Bookings, Group, leaves_none_shorter }

// Each pump runs just when it did. The sensitive fields have the first call on spare minutes for
// the whole forecast, since a field that spares some on one day has fewer to spare on the rest.
pub fn share_spare_minutes(edit bookings: Bookings) {
  claim bookings.has_files_of(old bookings)
  claim leaves_none_shorter(old bookings.paddies, bookings.paddies)
  claim every group: Group {
    bookings.liter_days_short(group) <= (old bookings).liter_days_short(group)
  }

  // A field that's been helped may have minutes to spare, or no longer dry out.
  while share_with(edit bookings, :sensitive) or share_with(edit bookings, :others) {}
}

// Goes through the days once, and returns whether any of the group's fields gained.
fn share_with(edit bookings: Bookings, group: Group) -> Bool {
  claim leaves_none_shorter(old bookings.paddies, bookings.paddies)

  short = bookings.members(group).filter(field => bookings.paddies[field].total_shortfall() > 0)
  if short.is_empty() { return false }

  var has_gained = false
  for day in 0..bookings.forecast.days.size {
    var spare = List.filled(bookings.cooperative.pumps.size, 0)
    for field, paddy in bookings.paddies {
      spare[bookings.pump_of(field)] += paddy.spare(day) / bookings.rate_for(field)
    }

    offered = short.filter(at => spare[bookings.pump_of(at)] > 0)
    for field in bookings.neediest_first(offered, day) {
      pump = bookings.pump_of(field)
      minutes =
        bookings.paddies[field].minutes_that_help(day, spare[pump], bookings.rate_for(field))
      if minutes == 0 { continue }
      bookings.hand_over(givers_on(bookings, pump), field, day, minutes)
      spare[pump] -= minutes
      has_gained = true
    }
  }

  has_gained
}

// The sensitive fields are the last to give their minutes up.
fn givers_on(bookings: Bookings, pump: Size) -> List<Size> {
  bookings.cooperative.fields_on(pump).sorted_by(at => bookings.paddies[at].stage.is_sensitive)
}

// Whether another kind of field has a minute that would leave a sensitive one less short.
pub fn withholds_from_sensitive(bookings: Bookings) -> Bool {
  for field in bookings.members(:sensitive) {
    if bookings.paddies[field].total_shortfall() == 0 { continue }
    pump = bookings.pump_of(field)
    for day in 0..bookings.forecast.days.size {
      if bookings.ledger.other_minutes(pump, day) > 0
          and bookings.paddies[field].minutes_that_help(day, 1, bookings.rate_for(field)) > 0 {
        return true
      }
    }
  }

  false
}
