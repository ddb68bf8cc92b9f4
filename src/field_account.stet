// Follows one field's water through the forecast, a day at a time.
import ./field { Field }
import ./forecast { Forecast }
import ./units { Liters }

// `end` is what the field holds as the day ends.
pub data FieldDay { pumped: Liters, lost: Liters, end: Liters }

pub data FieldAccount { start: Liters, days: List<FieldDay>, end: Liters }

// `deliveries` has what's pumped to the field on each day. A day's delivery has to fit below the
// greatest depth before that day's loss is taken off, since the turn may come at any hour.
pub fn FieldAccount.of(field: Field, forecast: Forecast, deliveries: [Int]) -> FieldAccount {
  require deliveries.size == forecast.days.size
  claim result.days.map(day => Int(day.pumped)) == deliveries
  claim result.is_balanced() and result.follows(field, forecast)

  var account = FieldAccount { start: field.start_liters(), days: [], end: field.start_liters() }
  for day, pumped in deliveries {
    if pumped != 0 and not (0 < pumped <= field.max_liters() - account.end) {
      panic("no turn fills a field above its greatest depth")
    }

    lost = min(field.loss_in(forecast.days[day].hours()), account.end + pumped)
    account.end = account.end + pumped - lost
    account.days.push(FieldDay { pumped, lost, end: account.end })
  }

  account
}

pub fn FieldAccount.pumped(self) -> Int { @days.sum(day => day.pumped) }

pub fn FieldAccount.lost(self) -> Int { @days.sum(day => day.lost) }

pub fn FieldAccount.is_short(self, field: Field, day: Size) -> Bool {
  claim result == (@days[day].end < field.min_depth * field.area)

  @days[day].end < field.min_liters()
}

// The liters by which the field ends its days below its least depth, added up.
pub spec fn FieldAccount.liter_days_short(self, field: Field) -> Int {
  @days.sum(day => max(field.min_depth * field.area - day.end, 0))
}

pub spec fn FieldAccount.is_balanced(self) -> Bool {
  @start + @days.sum(day => day.pumped) == @end + @days.sum(day => day.lost)
}

// Each day starts with what the one before it left, is never overfilled, and takes its whole loss
// unless the field dries out.
pub spec fn FieldAccount.follows(self, field: Field, forecast: Forecast) -> Bool {
  @start == field.start_depth * field.area
    and @days.size <= forecast.days.size
    and @end == @held_before(@days.size)
    and every at, day in @days {
      day.end == @held_before(at) + day.pumped - day.lost
        and (day.pumped == 0 or @held_before(at) + day.pumped <= field.max_depth * field.area)
        and day.lost == min(field.loss_in(forecast.days[at].hours()), day.end + day.lost)
    }
}

spec fn FieldAccount.held_before(self, at: Int) -> Int {
  if 0 < at <= @days.size { @days[at - 1].end } else { @start }
}
