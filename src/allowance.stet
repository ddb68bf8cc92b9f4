// When a pump may run during a forecast, whose minutes are counted from its start.
import ./forecast { Forecast }
import ./pump { Limits, Pump }

pub type MinutesInHour = Int where 0 <= it <= 60

pub type Allowance {
  by_minute: List<Bool>?,  // A pump with no limits doesn't need this.
  pub readonly by_hour: List<MinutesInHour>,
}

pub fn Allowance.of(pump: Pump, forecast: Forecast) -> Allowance {
  hours = forecast.readings.size
  limits = pump.limits else return Allowance { by_minute: none, by_hour: List.filled(hours, 60) }
  by_minute = allowed_minutes(limits, forecast)
  Allowance {
    by_hour: List.filled_by(hours, hour => {
      MinutesInHour(by_minute[60 * hour..60 * hour + 60].count(is_allowed => is_allowed))
    }),
    by_minute,
  }
}

pub fn Allowance.has(self, minute: Size) -> Bool {
  if @by_minute is some(allowed) { allowed[minute] } else { true }
}

fn allowed_minutes(limits: Limits, forecast: Forecast) -> List<Bool> {
  start = forecast.first_minute()
  by_clock = List.filled_by(1440, clock => limits.hours.any(span => span.covers(clock)))
  var allowed = List.filled_by(
    60 * forecast.readings.size,
    minute => by_clock[(start + minute).floor_mod(1440)],
  )
  for outage in limits.outages {
    for minute in max(outage.from - start, 0)..min(outage.until - start, allowed.size) {
      allowed[minute] = false
    }
  }

  allowed
}
