// A plan, with the accounts of where its water goes. Everything that's printed comes from here.
import ./canal_account { CanalAccount }
import ./cooperative { Cooperative }
import ./field_account { FieldAccount }
import ./forecast { Forecast }

pub type Plan {
  pub readonly cooperative: Cooperative,
  pub readonly forecast: Forecast,
  pub readonly canal: CanalAccount,
  pub readonly fields: List<FieldAccount>,
}
  claim @canal.is_continuous() and @canal.keeps_gate_rule(@cooperative, @forecast)
  claim @fields.size == @cooperative.fields.size and every at, account in @fields {
    account.days.size == @forecast.days.size and account.follows(@cooperative.fields[at], @forecast)
  }

pub fn Plan.of(take cooperative: Cooperative, take forecast: Forecast) -> Plan {
  canal = CanalAccount.of(cooperative, forecast, List.filled(forecast.readings.size, 0))
  var fields = List<FieldAccount>()
  for field in cooperative.fields {
    fields.push(FieldAccount.of(field, forecast, List.filled(forecast.days.size, 0)))
  }

  Plan { cooperative, forecast, canal, fields }
}

pub fn Plan.is_short(self, field: Size, day: Size) -> Bool {
  @fields[field].is_short(@cooperative.fields[field], day)
}

pub fn Plan.short_days(self, field: Size) -> List<Size> {
  var days = List<Size>()
  for day in 0..@forecast.days.size {
    if @is_short(field, day) { days.push(day) }
  }

  days
}

// Returns the first day on which any field is short.
pub fn Plan.first_shortage(self) -> Size? {
  claim if result is some(day) {
    any field in 0..@fields.size { @is_short(field, day) }
  }

  claim every day in 0..(result else @forecast.days.size) {
    every field in 0..@fields.size { not @is_short(field, day) }
  }

  for day in 0..@forecast.days.size {
    for field in 0..@fields.size {
      if @is_short(field, day) { return day }
    }
  }

  none
}
