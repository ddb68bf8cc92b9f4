// The scheduler's view of the canal: how much more can be drawn in an hour without taking water
// from a draw that's already booked, however much later that is.
import ./canal { Canal }
import ./cooperative { Cooperative }
import ./forecast { Forecast }
import ./gate
import ./units { Liters }

// `limit` is how full the river can make the canal, and `drawn` is what the pumps have booked.
data Hour { limit: Liters, loss: Liters, drawn: Liters = 0 }

// Returns what the canal holds after this hour, if it starts with `stored`.
fn Hour.after(self, canal: Canal, stored: Liters) -> Liters {
  max(stored + canal.inflow(stored, @limit) - @drawn - @loss, 0)
}

// Whether a canal that starts this hour with `stored` can give `drawn`, and still end with `keep`.
spec fn Hour.can_give(self, canal: Canal, stored: Liters, drawn: Int, keep: Int) -> Bool {
  drawn <= stored and max(stored + canal.inflow(stored, @limit) - drawn - @loss, 0) >= keep
}

// Returns the least that the canal can start this hour with, if it's to end with `keep`.
fn Hour.needed_before(self, canal: Canal, keep: Liters) -> Int {
  claim every stored: Liters { (stored >= result) == @can_give(canal, stored, @drawn, keep) }

  if keep == 0 { return @drawn }
  total = keep + @drawn + @loss
  if total > @limit { total } else { max(total - 60 * canal.gate_rate, @drawn) }
}

// Returns the most that can be added to this hour's draw, if it's to end with `keep`.
fn Hour.unbooked(self, canal: Canal, stored: Liters, keep: Liters) -> Int {
  claim every more: Liters {
    (more <= result) == @can_give(canal, stored, @drawn + more, keep)
  }

  present = stored - @drawn
  if keep == 0 { return present }
  min(present, present + canal.inflow(stored, @limit) - @loss - keep)
}

// `stored` is what the canal will hold as each hour starts, and `needed` is the least that it has
// to hold then for the booked draws. Both have one more item, for the end of the forecast.
pub type Supply {
  canal: Canal,
  hours: List<Hour>,
  stored: List<Liters>,
  needed: List<Liters>,

  // The last hour in which fresh water could get into an empty canal, or 0 if there's none. Only a
  // draw before this hour can let more in.
  pub readonly last_tide: Size,
}

pub fn Supply.new(cooperative: Cooperative, forecast: Forecast) -> Supply {
  canal = cooperative.canal
  var hours = List<Hour>(), stored: List<Liters> = [canal.liters_at(canal.start)]
  for at, reading in forecast.readings {
    hour = Hour {
      limit: gate.fill_limit(cooperative, forecast, at),
      loss: canal.loss_in(reading.hour),
    }

    stored.push(hour.after(canal, stored[at]))
    hours.push(hour)
  }

  last_tide = hours.find_last_where(hour => hour.limit > 0) else 0
  Supply { canal, needed: List.filled(stored.size, 0), hours, stored, last_tide }
}

// Returns the most that can be drawn in this hour, beside all that's booked then or later.
pub fn Supply.unbooked(self, hour: Size) -> Liters {
  @hours[hour].unbooked(@canal, @stored[hour], @needed[hour + 1])
}

// Returns the part of what's unbooked that the gate would otherwise turn away, within the hours
// `first..end`. Drawing it takes no water that was stored before those hours, and leaves the canal
// no lower after them, so it can't use up what a salty spell on either side will need.
pub fn Supply.surplus(self, hour: Size, first: Size, end: Size) -> Liters {
  require first <= hour < end

  var lowest_start = @needed[first], unchanged_end = @stored[end]
  for at in first..hour { lowest_start = @hours[at].after(@canal, lowest_start) }
  for at in reverse hour + 1..end {
    unchanged_end = @hours[at].needed_before(@canal, unchanged_end)
  }

  just_let_in = @hours[hour].unbooked(@canal, lowest_start, @needed[hour + 1])
  soon_replaced = @hours[hour].unbooked(@canal, @stored[hour], unchanged_end)
  min(just_let_in, soon_replaced)
}

pub fn Supply.draw(edit self, hour: Size, liters: Liters) {
  require liters <= @unbooked(hour)

  @hours[hour].drawn += liters
  @spread_change(hour)
}

pub fn Supply.cancel(edit self, hour: Size, liters: Liters) {
  @hours[hour].drawn -= liters
  @spread_change(hour)
}

// A change in this hour's draw spreads both ways, until a tide makes up for it.
fn Supply.spread_change(edit self, hour: Size) {
  for at in hour..@hours.size {
    stored = @hours[at].after(@canal, @stored[at])
    if stored == @stored[at + 1] { break }
    @stored[at + 1] = stored
  }

  for at in reverse 0..hour + 1 {
    needed = @hours[at].needed_before(@canal, @needed[at + 1])
    if needed == @needed[at] { break }
    @needed[at] = needed
  }
}
