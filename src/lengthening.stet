// Lengthens the turns that are shorter than their pump's `min_turn`.
import ./bookings { Bookings, Group, changes_only, leaves_none_shorter }

// The turns have their extra minutes in the timetable's order.
pub fn with_longer_turns(take bookings: Bookings) -> Bookings {
  claim result.has_files_of(old bookings)
  claim leaves_none_shorter(old bookings.paddies, result.paddies)
  claim every group: Group {
    result.liter_days_short(group) <= (old bookings).liter_days_short(group)
  }

  in_order = bookings.members(:everyone)
  for day in 0..bookings.forecast.days.size {
    for field in in_order {
      minutes = bookings.paddies[field].booked[day] / bookings.rate_for(field)
      min_turn = bookings.cooperative.pumps[bookings.pump_of(field)].min_turn
      if 0 < minutes < min_turn { lengthen(edit bookings, field, day, min_turn - minutes) }
    }
  }

  bookings
}

// Gives the field the most of the wanted minutes that leave it no shorter, that it has room for on
// this day, and that its pump has the time and the water for. They come off its later turns.
fn lengthen(edit bookings: Bookings, field: Size, day: Size, wanted: Size) {
  claim changes_only([field], old bookings.paddies, bookings.paddies)

  rate = bookings.rate_for(field)
  var extra = min(wanted, bookings.paddies[field].room_on(day) / rate)
  while extra > 0 {
    var longer = copy bookings.paddies[field]
    longer.lengthen(day, extra, rate)

    // A field that dries out before its next turn loses the water that it's given sooner. Fewer
    // minutes may do no harm, and each one fewer saves at most its liters on each later day.
    harm = longer.total_shortfall() - bookings.paddies[field].total_shortfall()
    if harm > 0 {
      extra -= harm.ceil_div(rate * (bookings.forecast.days.size - day))
      continue
    }

    found = bookings.pump_sooner(field, day, longer)
    if found == extra { return }
    extra = found
  }
}
