// Moves each day's pumping into the first hours that have water for it.
import ./bookings { Bookings, Group }

// A surplus is booked for after its tide, to leave the stored water to the fields that book later,
// so this has to follow them all.
pub fn start_early(edit bookings: Bookings) {
  claim bookings.has_files_of(old bookings) and bookings.paddies == old bookings.paddies
  claim every group: Group {
    bookings.liter_days_short(group) == (old bookings).liter_days_short(group)
  }

  pumps = bookings.cooperative.pumps.size
  for day in 0..bookings.forecast.days.size {
    if not any pump in 0..pumps { bookings.ledger.waits_on(pump, day) } { continue }

    // Pumping before a tide can let more in. Giving that out now could break rule 6, since the
    // other fields have already booked. So where a short field could use it, the day is left as it
    // was.
    var early = copy bookings
    if bring_forward(edit early, day) and not leaves_water_unused(early) { bookings = early }
  }
}

// Returns whether any pumping moved. The pumps that serve a sensitive field on this day go first.
fn bring_forward(edit bookings: Bookings, day: Size) -> Bool {
  claim bookings.paddies == old bookings.paddies

  pumps = List
    .filled_by(bookings.cooperative.pumps.size, pump => Size(pump))
    .sorted_by(pump => bookings.ledger.sensitive_minutes(pump, day) == 0)
  var has_moved = false
  loop {
    // One pump's move can let in water that another was waiting for.
    var moves = 0
    for pump in pumps {
      if bookings.ledger.waits_on(pump, day) and bookings.move_up(pump, day) { moves += 1 }
    }

    if moves == 0 { return has_moved }
    has_moved = true
  }
}

// Whether a field ends a day short, though its pump stood idle beside unbooked water. With limited
// time, a field lives on what it stored, so the days before count too.
fn leaves_water_unused(bookings: Bookings) -> Bool {
  looks_back = bookings.ledger.is_time_limited()
  for field, paddy in bookings.paddies {
    pump = bookings.pump_of(field)
    for day in 0..bookings.forecast.days.size {
      if paddy.shortfall(day) > 0 and bookings.ledger.could_run_longer(pump, day) { return true }
    }

    if looks_back
        and paddy.days_to_store(bookings.rate_for(field))
          .any(day => bookings.ledger.could_run_longer(pump, day)) {
      return true
    }
  }

  false
}
