// The scheduler's view of one field: the water that's booked for it, and how deep that leaves it.
import ./field { Field, Stage }
import ./forecast { Forecast }
import ./units { Liters }

// `held` is what the field will hold as each day starts, and then at the end of the forecast.
pub type Paddy {
  pub readonly stage: Stage,
  min: Liters,
  max: Liters,
  losses: List<Liters>,
  pub readonly booked: List<Liters>,
  held: List<Liters>,
}

pub fn Paddy.new(field: Field, forecast: Forecast) -> Paddy {
  var paddy = Paddy {
    stage: field.stage,
    min: field.min_liters(),
    max: field.max_liters(),
    losses: forecast.days.map(day => field.loss_in(day.hours())),
    booked: List.filled(forecast.days.size, 0),
    held: List.filled(forecast.days.size + 1, field.start_liters()),
  }

  paddy.update_from(0)
  paddy
}

pub fn Paddy.add(edit self, day: Size, liters: Liters) {
  @booked[day] += liters
  @update_from(day)
}

fn Paddy.update_from(edit self, day: Size) {
  for at in day..@booked.size {
    @held[at + 1] = max(@held[at] + @booked[at] - @losses[at], 0)
  }
}

// Returns the most that can be added on this day without overfilling the field, then or later.
pub fn Paddy.room(self, day: Size) -> Liters {
  var highest = 0
  for at in day..@booked.size { highest = max(highest, @held[at] + @booked[at]) }
  max(@max - highest, 0)
}

// Returns the first day that has room for this many liters, or the number of days if none has.
pub fn Paddy.first_day_with_room(self, liters: Liters) -> Size {
  for day in reverse 0..@booked.size {
    if @held[day] + @booked[day] + liters > @max { return day + 1 }
  }

  0
}

// Returns how far the field ends this day below its least depth.
pub fn Paddy.shortfall(self, day: Size) -> Liters { max(@min - @held[day + 1], 0) }

pub fn Paddy.total_shortfall(self) -> Int {
  claim result == @liter_days_short()

  @held[1..].sum(held => max(@min - held, 0))
}

pub spec fn Paddy.liter_days_short(self) -> Int {
  claim result >= 0

  if @held.is_empty() { 0 } else { @held[1..].sum(held => max(@min - held, 0)) }
}

// Returns what it would take to end this day at the least depth, which is negative if there's more
// than that. For a field that would dry out, it's more than the shortfall.
pub fn Paddy.lack(self, day: Size) -> Int { @min + @losses[day] - @held[day] - @booked[day] }
