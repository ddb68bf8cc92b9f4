// When a pump may run during a forecast, whose minutes are counted from its start.
import ./forecast { Forecast }
import ./pump { Limits, Pump }

pub type MinutesInHour = Int where 0 <= it <= 60

// A pump with no limits has neither list, which saves time and memory in a large cooperative.
pub type Allowance { by_minute: List<Bool>? = none, by_hour: List<MinutesInHour>? = none }

pub fn Allowance.of(pump: Pump, forecast: Forecast) -> Allowance {
  claim every minute in 0..60 * forecast.readings.size {
    result.has(minute) == pump.may_run(forecast.first_minute() + minute)
  }

  limits = pump.limits else return Allowance {}
  by_minute = allowed_minutes(limits, forecast)
  by_hour = List.filled_by(forecast.readings.size, hour => {
    MinutesInHour(by_minute[60 * hour..60 * hour + 60].count(is_allowed => is_allowed))
  })

  Allowance { by_minute, by_hour }
}

pub fn Allowance.has(self, minute: Size) -> Bool {
  if @by_minute is some(allowed) { allowed[minute] } else { true }
}

pub fn Allowance.minutes_in(self, hour: Size) -> MinutesInHour {
  if @by_hour is some(minutes) { minutes[hour] } else { 60 }
}

pub fn Allowance.has_gaps(self) -> Bool {
  @by_hour is some(by_hour) and by_hour.any(minutes => minutes < 60)
}

fn allowed_minutes(limits: Limits, forecast: Forecast) -> List<Bool> {
  claim result.size == 60 * forecast.readings.size
  claim every minute, is_allowed in result {
    is_allowed == limits.allow(forecast.first_minute() + minute)
  }

  start = forecast.first_minute()
  by_clock = List.filled_by(1440, clock => limits.hours.any(span => span.covers(clock)))
  var allowed = List.filled_by(
    60 * forecast.readings.size,
    minute => by_clock[(start + minute).floor_mod(1440)],
  )
  for outage in limits.outages {
    for minute in max(outage.from - start, 0)..min(outage.until - start, allowed.size) {
      allowed[minute] = false
    }
  }

  allowed
}
