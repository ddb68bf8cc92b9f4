// The minutes that each pump is booked for in each hour, and the canal's water that they draw.
// Which of those minutes go to which field is left to the timetable.
import ./allowance { Allowance, MinutesInHour }
import ./cooperative { Cooperative }
import ./forecast { Forecast }
import ./pump { Pump }
import ./supply { Supply }
import ./units { Liters }

// Whether a booking may take any water that no other booking needs, only such water while a fresh
// tide is still to come, or only what the gate would turn away.
pub type Source = unbooked | before_last_tide | surplus

// The forecast's hours `first..end`, which are all or part of one day.
pub data Window { day: Size, first: Size, end: Size }

pub fn Window.whole_day(forecast: Forecast, day: Size) -> Window {
  Window { day, first: forecast.days[day].first, end: forecast.days[day].end }
}

// A pump's minutes in one hour, for the sensitive fields and for the others. These are bytes,
// since every draft copies one for each pump and hour.
data Minutes { sensitive: u8 = 0, others: u8 = 0 }

fn Minutes.total(self) -> Int { @sensitive + @others }

fn Minutes.of_kind(self, is_sensitive: Bool) -> Int {
  if is_sensitive { @sensitive } else { @others }
}

fn Minutes.plus(self, more: Int, is_sensitive: Bool) -> Minutes {
  if is_sensitive {
    Minutes { ..self, sensitive: u8(Int(@sensitive) + more) }
  } else {
    Minutes { ..self, others: u8(Int(@others) + more) }
  }
}

// Only `set` changes `minutes` and `supply`, so the canal is drawn on for just what's booked.
pub type PumpLedger {
  forecast: Frozen<Forecast>,
  pumps: Frozen<List<Pump>>,
  pub readonly allowances: Frozen<List<Allowance>>,
  minutes: List<List<Minutes>>,
  supply: Supply,

  // The days on which a pump was found to have no more time or water, to save asking again. They're
  // forgotten whenever booked minutes move.
  spent: Set<(Size, Size, Source)> = Set(),
}

pub fn PumpLedger.new(cooperative: Cooperative, forecast: Forecast) -> PumpLedger {
  PumpLedger {
    forecast: Frozen.of(forecast),
    pumps: Frozen.of(cooperative.pumps),
    allowances: Frozen.of(cooperative.pumps.map(pump => Allowance.of(pump, forecast))),
    minutes: List.filled(cooperative.pumps.size, List.filled(forecast.readings.size, Minutes {})),
    supply: Supply.new(cooperative, forecast),
  }
}

fn PumpLedger.set(edit self, pump: Size, hour: Size, minutes: Minutes) {
  liters = (minutes.total() - @minutes[pump][hour].total()) * @pumps.value[pump].rate
  if liters > 0 { @supply.draw(hour, liters) }
  if liters < 0 { @supply.cancel(hour, -liters) }
  @minutes[pump][hour] = minutes
}

// Books the pump's first free minutes in the window, and returns how many it found.
pub fn PumpLedger.book(
  edit self,
  pump: Size,
  window: Window,
  wanted: Int,
  source: Source,
  is_sensitive: Bool,
) -> Int {
  if @is_spent(pump, window.day, source) { return 0 }

  booked = @book_first_free(pump, window, wanted, source, is_sensitive)
  if booked < wanted and window == @whole_day(window.day) { @spent.add((pump, window.day, source)) }
  booked
}

fn PumpLedger.book_first_free(
  edit self,
  pump: Size,
  window: Window,
  wanted: Int,
  source: Source,
  is_sensitive: Bool,
) -> Int {
  rate = @pumps.value[pump].rate
  most = min(wanted, @minutes_left(pump, window.day) else wanted)
  var booked = 0
  for hour in window.first..window.end {
    if booked == most { break }
    free = @free_minutes(pump, hour)
    if free == 0 { continue }
    minutes = min(min(most - booked, free), @available(source, window.day, hour) / rate)
    if minutes == 0 { continue }
    @set(pump, hour, @minutes[pump][hour].plus(minutes, is_sensitive))
    booked += minutes
  }

  booked
}

fn PumpLedger.available(self, source: Source, day: Size, hour: Size) -> Liters {
  match source {
    :unbooked => @supply.unbooked(hour)
    :before_last_tide => if hour < @supply.last_tide { @supply.unbooked(hour) } else { 0 }

    // Parts of the delta have just one high tide a day, so this looks a whole day to each side.
    :surplus => {
      days = @forecast.days
      @supply.surplus(hour, days[max(day - 1, 0)].first, days[min(day + 1, days.size - 1)].end)
    }
  }
}

// Gives an empty ledger just the minutes that the sensitive fields have in another.
pub fn PumpLedger.book_sensitive_as_in(edit self, other: PumpLedger) {
  for pump, by_hour in other.minutes {
    for hour, minutes in by_hour { @set(pump, hour, Minutes { sensitive: minutes.sensitive }) }
  }
}

// Says that this many of the pump's minutes on this day are now for sensitive fields. As in the
// timetable, those are the day's first.
pub fn PumpLedger.divide(edit self, pump: Size, day: Size, for_sensitive: Int) {
  var left = for_sensitive
  for hour in @forecast.days[day].first..@forecast.days[day].end {
    total = @minutes[pump][hour].total()
    sensitive = min(left, total)
    @set(pump, hour, Minutes { sensitive: u8(sensitive), others: u8(total - sensitive) })
    left -= sensitive
  }
}

// Books the pump's minutes on this day afresh, from any unbooked water. Returns whether they moved.
pub fn PumpLedger.move_up(edit self, pump: Size, day: Size) -> Bool {
  window = @whole_day(day)
  before = @minutes_by_hour(pump, day)
  (sensitive, others) = (@sensitive_minutes(pump, day), @other_minutes(pump, day))
  for hour in window.first..window.end { @set(pump, hour, Minutes {}) }
  for (minutes, is_sensitive) in [(sensitive, true), (others, false)] {
    if @book_first_free(pump, window, minutes, :unbooked, is_sensitive) < minutes {
      panic("drawing water sooner never leaves the canal with less afterward")
    }
  }

  has_moved = @minutes_by_hour(pump, day) != before
  if has_moved { @spent.clear() }
  has_moved
}

// `changes` has the minutes that the pump is to gain on this day, and to lose on each later one.
// Returns how many it can gain, and changes nothing unless that's all of them.
pub fn PumpLedger.move_minutes(
  edit self,
  pump: Size,
  day: Size,
  changes: [Int],
  is_sensitive: Bool,
) -> Int {
  before = copy @minutes[pump]
  for at, change in changes {
    if change < 0 { @release(pump, at, -change, is_sensitive) }
  }

  found = @book_first_free(pump, @whole_day(day), changes[day], :unbooked, is_sensitive)
  if found < changes[day] {
    @restore(pump, before)
    return found
  }

  // The pump's other turns move up to close the gaps.
  for at, change in changes {
    if change < 0 { _ = @move_up(pump, at) }
  }

  @spent.clear()
  found
}

// Gives up the first of this day's minutes that the pump has for sensitive fields, or for the
// others.
fn PumpLedger.release(edit self, pump: Size, day: Size, minutes: Int, is_sensitive: Bool) {
  var left = minutes
  for hour in @forecast.days[day].first..@forecast.days[day].end {
    released = min(left, @minutes[pump][hour].of_kind(is_sensitive))
    @set(pump, hour, @minutes[pump][hour].plus(-released, is_sensitive))
    left -= released
  }
}

// Books the pump as it was before. What it has gained goes first, to free the water for the rest.
fn PumpLedger.restore(edit self, pump: Size, before: [Minutes]) {
  for hour, minutes in before {
    if @minutes[pump][hour].total() > minutes.total() { @set(pump, hour, minutes) }
  }

  for hour, minutes in before {
    if @minutes[pump][hour] != minutes { @set(pump, hour, minutes) }
  }
}

pub fn PumpLedger.is_spent(self, pump: Size, day: Size, source: Source) -> Bool {
  @spent.has((pump, day, source))
}

// Whether the pump has the time and the water for a minute more on this day.
pub fn PumpLedger.could_run_longer(self, pump: Size, day: Size) -> Bool {
  if @minutes_left(pump, day) == 0 { return false }
  rate = @pumps.value[pump].rate
  for hour in @forecast.days[day].first..@forecast.days[day].end {
    if @free_minutes(pump, hour) > 0 and @supply.unbooked(hour) >= rate { return true }
  }

  false
}

// Whether the pump runs on this day after an hour in which it had time free.
pub fn PumpLedger.waits_on(self, pump: Size, day: Size) -> Bool {
  window = @whole_day(day)
  for hour in window.first..window.end {
    if @free_minutes(pump, hour) > 0 {
      return @minutes[pump][hour + 1..window.end].any(minutes => minutes.total() > 0)
    }
  }

  false
}

// Whether any pump's limits take time from it in this forecast.
pub fn PumpLedger.is_time_limited(self) -> Bool {
  @pumps.value.any(pump => pump.daily_limit() is some(limit) and limit < 1440)
    or @allowances.value.any(allowance => allowance.has_gaps())
}

// Returns the pump's minutes in each of this day's hours.
pub fn PumpLedger.minutes_by_hour(self, pump: Size, day: Size) -> List<MinutesInHour> {
  @minutes_on(pump, day).map(minutes => MinutesInHour(minutes.total()))
}

pub fn PumpLedger.sensitive_minutes(self, pump: Size, day: Size) -> Int {
  @minutes_on(pump, day).sum(minutes => Int(minutes.sensitive))
}

pub fn PumpLedger.other_minutes(self, pump: Size, day: Size) -> Int {
  @minutes_on(pump, day).sum(minutes => Int(minutes.others))
}

// Returns how many of the minutes that the pump may run in this hour aren't booked yet.
fn PumpLedger.free_minutes(self, pump: Size, hour: Size) -> Int {
  @allowances.value[pump].minutes_in(hour) - @minutes[pump][hour].total()
}

// Returns how much of this day's limit isn't booked yet, or none if the pump has no daily limit.
fn PumpLedger.minutes_left(self, pump: Size, day: Size) -> Int? {
  limit = try @pumps.value[pump].daily_limit()
  limit - @minutes_on(pump, day).sum(minutes => minutes.total())
}

fn PumpLedger.minutes_on(self, pump: Size, day: Size) -> [Minutes] {
  @minutes[pump][@forecast.days[day].first..@forecast.days[day].end]
}

fn PumpLedger.whole_day(self, day: Size) -> Window { Window.whole_day(@forecast.value, day) }
