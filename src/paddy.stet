// The scheduler's view of one field: the water that's booked for it, and how deep that leaves it.
import ./field { Field, Stage }
import ./field_account { FieldAccount }
import ./forecast { Forecast }
import ./units { Liters, LitersPerMinute }

// `held` is what the field will hold as each day starts, and then at the end of the forecast.
pub type Paddy {
  pub readonly stage: Stage,
  min: Liters,
  max: Liters,
  losses: List<Liters>,
  pub readonly booked: List<Liters>,
  held: List<Liters>,
}
  claim is_projection(@held, @booked, @losses, @booked.size)

// Whether `held` follows from the bookings and the losses, for this many days.
spec fn is_projection(held: [Liters], booked: [Liters], losses: [Liters], days: Int) -> Bool {
  days <= booked.size
    and losses.size == booked.size
    and held.size == booked.size + 1
    and every day in 0..days {
      held[day + 1] == max(held[day] + booked[day] - losses[day], 0)
    }
}

pub spec fn Paddy.is_for(self, field: Field, forecast: Forecast) -> Bool {
  @stage == field.stage
    and @min == field.min_depth * field.area
    and @held[0] == field.start_depth * field.area
    and @booked.size == forecast.days.size
    and every at, day in forecast.days { @losses[at] == field.loss_in(day.hours()) }
}

pub fn Paddy.new(field: Field, forecast: Forecast) -> Paddy {
  claim result.is_for(field, forecast) and every liters in result.booked { liters == 0 }

  losses = forecast.days.map(day => field.loss_in(day.hours()))
  booked: List<Liters> = List.filled(forecast.days.size, 0)
  var held: List<Liters> = List.filled(forecast.days.size + 1, field.start_liters())
  project_from(0, edit held, booked, losses)
  Paddy {
    stage: field.stage,
    min: field.min_liters(),
    max: field.max_liters(),
    losses,
    booked,
    held,
  }
}

pub fn Paddy.add(edit self, day: Size, liters: Liters) {
  claim self == Paddy { ..old self, booked: @booked, held: @held } and @held[0] == (old @held)[0]
  claim every at, before in old @booked {
    @booked[at] == before + if at == day { liters } else { 0 }
  }

  // More water never leaves a field shorter.
  claim @liter_days_short() <= (old self).liter_days_short()

  @booked[day] += liters
  project_from(day, edit @held, @booked, @losses)
  prove every at in 0..@held.size { @held[at] >= (old @held)[at] }
}

// Returns how much of this day's water the field could do without, and still end that day and every
// later one at its least depth.
pub fn Paddy.spare(self, day: Size) -> Liters {
  claim result <= @booked[day]
  claim result == 0 or every at in day..@booked.size { @held[at + 1] - result >= @min }

  var spare = @booked[day]
  for at in day..@booked.size {
    if spare == 0 { break }
    spare = min(spare, max(@held[at + 1] - @min, 0))
  }

  spare
}

// Takes up to this many minutes of pumping off this day, and returns how many it could spare.
pub fn Paddy.give_up(edit self, day: Size, wanted: Size, rate: LitersPerMinute) -> Size {
  claim self == Paddy { ..old self, booked: @booked, held: @held } and @held[0] == (old @held)[0]
  claim every at, before in old @booked {
    @booked[at] == before - if at == day { result * rate } else { 0 }
  }

  // The field is no shorter for it.
  claim @liter_days_short() == (old self).liter_days_short()

  minutes = min(wanted, @spare(day) / rate)
  if minutes == 0 { return 0 }
  @booked[day] -= minutes * rate
  project_from(day, edit @held, @booked, @losses)
  prove every at in 0..@held.size {
    @held[at] == (old @held)[at] - if at > day { minutes * rate } else { 0 }
  }

  minutes
}

// Returns the fewest of the minutes that are offered on this day that do the field the most good,
// without overfilling it then or later.
pub fn Paddy.minutes_that_help(self, day: Size, offered: Size, rate: LitersPerMinute) -> Size {
  // Here the balance may go below 0, since water that's added first makes up for a dry day's loss.
  var balance: Int = @held[day], most = offered
  for at in day..@booked.size {
    most = min(most, max(@max - balance - @booked[at], 0) / rate)
    balance += @booked[at] - @losses[at]
  }

  balance = @held[day]
  var wanted = 0
  for at in day..@booked.size {
    balance += @booked[at] - @losses[at]
    if @shortfall(at) > 0 and balance + most * rate > @held[at + 1] {
      wanted = max(wanted, @min - balance)
    }
  }

  min(most, wanted.ceil_div(rate))
}

// Adds this many minutes of pumping on this day, and takes as many as it can off the later days,
// the earliest first. None of those that still has water is then any fuller than it was.
pub fn Paddy.lengthen(edit self, day: Size, minutes: Size, rate: LitersPerMinute) {
  claim self == Paddy { ..old self, booked: @booked, held: @held } and @held[0] == (old @held)[0]
  claim @booked.size == (old @booked).size and @booked[day] == (old @booked)[day] + minutes * rate
  claim every at, before in old @booked { at == day or @booked[at] <= before }
  claim every at, before in old @booked { before % rate != 0 or @booked[at] % rate == 0 }

  @booked[day] += minutes * rate
  var left = minutes
  for later in day + 1..@booked.size {
    taken = min(left, @booked[later] / rate)
    @booked[later] -= taken * rate
    left -= taken
  }

  project_from(day, edit @held, @booked, @losses)
}

fn project_from(day: Size, edit held: [Liters], booked: [Liters], losses: [Liters]) {
  proved require is_projection(held, booked, losses, day)
  claim is_projection(held, booked, losses, booked.size) and held[0] == (old held)[0]

  for at in day..booked.size { held[at + 1] = max(held[at] + booked[at] - losses[at], 0) }
}

// Returns the most that can be added on this day without overfilling the field, then or later.
pub fn Paddy.room(self, day: Size) -> Liters {
  var highest = 0
  for at in day..@booked.size { highest = max(highest, @held[at] + @booked[at]) }
  max(@max - highest, 0)
}

// Returns the most that can be added on this day, if it comes off the later days.
pub fn Paddy.room_on(self, day: Size) -> Liters { max(@max - @held[day] - @booked[day], 0) }

// Returns the first day that has room for this many liters, or the number of days if none has.
pub fn Paddy.first_day_with_room(self, liters: Liters) -> Size {
  for day in reverse 0..@booked.size {
    if @held[day] + @booked[day] + liters > @max { return day + 1 }
  }

  0
}

// Returns how far the field ends this day below its least depth.
pub fn Paddy.shortfall(self, day: Size) -> Liters { max(@min - @held[day + 1], 0) }

// Returns the days on which this many liters more would fit, and would still be in the field on a
// later day that it's short.
pub fn Paddy.days_to_store(self, liters: Liters) -> List<Size> {
  var days = List<Size>(), would_help = false
  for day in reverse @first_day_with_room(liters)..@booked.size {
    is_wet = @held[day + 1] > 0
    if is_wet and would_help { days.push(day) }
    would_help = is_wet and (would_help or @shortfall(day) > 0)
  }

  days
}

pub fn Paddy.total_shortfall(self) -> Int {
  claim result == @liter_days_short()

  @held[1..].sum(held => max(@min - held, 0))
}

pub spec fn Paddy.liter_days_short(self) -> Int {
  claim result >= 0

  @held[1..].sum(held => max(@min - held, 0))
}

// A field that's given what it booked goes just as short as the scheduler expected.
pub proof fn matches_account(
  paddy: Paddy,
  account: FieldAccount,
  field: Field,
  forecast: Forecast,
) {
  require paddy.is_for(field, forecast) and account.follows(field, forecast)
  require account.days.size == paddy.booked.size
  require every at, day in account.days { day.pumped == paddy.booked[at] }
  claim account.liter_days_short(field) == paddy.liter_days_short()

  prove every at in 0..account.days.size { account.days[at].end == paddy.held[at + 1] }
}

// Returns what it would take to end this day at the least depth, which is negative if there's more
// than that. For a field that would dry out, it's more than the shortfall.
pub fn Paddy.lack(self, day: Size) -> Int { @min + @losses[day] - @held[day] - @booked[day] }
