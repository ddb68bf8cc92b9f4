// A plan, with the accounts of where its water goes. Every figure that's printed comes from here.
import ./canal_account { CanalAccount }
import ./cooperative { Cooperative }
import ./field_account { FieldAccount }
import ./forecast { Forecast }
import ./turns {
  Turn, check_limits, check_timetable, deliveries, draws, is_timetable, keeps_limits, volume_in,
  volume_on, volume_to,
}

pub type Plan {
  pub readonly cooperative: Cooperative,
  pub readonly forecast: Forecast,
  pub readonly turns: List<Turn>,
  pub readonly canal: CanalAccount,
  pub readonly fields: List<FieldAccount>,
}
  claim @canal.is_continuous() and @canal.keeps_gate_rule(@cooperative, @forecast)
  claim @canal.start == @cooperative.canal.liters_at(@cooperative.canal.start)
  claim @canal.takes_its_losses(@cooperative, @forecast)
  claim is_timetable(@cooperative, @forecast, @turns)
  claim every pump in 0..@cooperative.pumps.size {
    keeps_limits(@cooperative, @forecast, @turns, pump)
  }
  claim @fields.size == @cooperative.fields.size and every at, account in @fields {
    account.days.size == @forecast.days.size and account.follows(@cooperative.fields[at], @forecast)
  }

  // Each field is credited with just what its turns pump.
  claim every at, account in @fields {
    account.days.sum(day => day.pumped) == volume_to(@cooperative, @turns, at)
  }

  // A turn's water leaves the canal in the hours that it runs, and reaches its field on that day.
  claim every at, hour in @canal.hours { hour.pumped == volume_in(@cooperative, @turns, at) }
  claim every field, account in @fields {
    every at, day in @forecast.days {
      account.days[at].pumped == volume_on(@cooperative, @turns, field, day)
    }
  }

  // Every liter is in the canal, in a field or in a stated loss.
  claim @canal.start + @fields.sum(account => account.start) + @canal.hours.sum(hour => hour.let_in)
    == @canal.end
      + @fields.sum(account => account.end)
      + @canal.hours.sum(hour => hour.lost)
      + @fields.sum(account => account.days.sum(day => day.lost))

// Works out what these turns do, without trusting whatever chose them. It panics if they can't be
// carried out, so that a bug in the scheduler can't reach the fields.
pub fn Plan.of(
  take cooperative: Cooperative,
  take forecast: Forecast,
  take turns: List<Turn>,
) -> Plan {
  claim result.cooperative == old cooperative and result.forecast == old forecast
  claim result.turns == old turns

  check_timetable(cooperative, forecast, turns)
  for pump in 0..cooperative.pumps.size { check_limits(cooperative, forecast, turns, pump) }
  canal = CanalAccount.of(cooperative, forecast, draws(cooperative, forecast, turns))
  delivered = deliveries(cooperative, forecast, turns)
  var fields = List<FieldAccount>()
  for at, field in cooperative.fields {
    invariant fields.sum(account => account.start) + delivered[..at].sum(by_day => by_day.sum())
      == fields.sum(account => account.end)
        + fields.sum(account => account.days.sum(day => day.lost))

    fields.push(FieldAccount.of(field, forecast, delivered[at]))
  }

  Plan { cooperative, forecast, turns, canal, fields }
}

// The shortfall of the sensitive fields, or of the others.
pub spec fn Plan.liter_days_short(self, sensitive: Bool) -> Int {
  range_list(0, @fields.size).sum(at => {
    field = @cooperative.fields[at]
    if field.stage.is_sensitive == sensitive { @fields[at].liter_days_short(field) } else { 0 }
  })
}

fn Plan.is_short(self, field: Size, day: Size) -> Bool {
  claim @cooperative.fields.get(field) is some(crop)
    and result == (@fields[field].days[day].end < crop.min_depth * crop.area)

  @fields[field].is_short(@cooperative.fields[field], day)
}

pub fn Plan.short_days(self, field: Size) -> List<Size> {
  claim every day in 0..@forecast.days.size { result.has(day) == @is_short(field, day) }

  var days = List<Size>()
  for day in 0..@forecast.days.size {
    if @is_short(field, day) { days.push(day) }
  }

  days
}

pub fn Plan.short_fields(self, day: Size) -> List<Size> {
  claim every field in 0..@fields.size { result.has(field) == @is_short(field, day) }

  var fields = List<Size>()
  for field in 0..@fields.size {
    if @is_short(field, day) { fields.push(field) }
  }

  fields
}

// Returns the first day on which any field is short.
pub fn Plan.first_shortage(self) -> Size? {
  claim if result is some(day) {
    any field in 0..@fields.size { @is_short(field, day) }
  }

  claim every day in 0..(result else @forecast.days.size) {
    every field in 0..@fields.size { not @is_short(field, day) }
  }

  // No sensitive field dries out before the plan warns of a shortage.
  claim every day in 0..(result else @forecast.days.size) {
    every at, field in @cooperative.fields {
      not field.stage.is_sensitive or @fields[at].days[day].end > 0
    }
  }

  for day in 0..@forecast.days.size {
    for field in 0..@fields.size {
      if @is_short(field, day) { return day }
    }
  }

  none
}
