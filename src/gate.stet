// When the sluice gate may open.
import ./cooperative { Cooperative }
import ./forecast { Forecast }
import ./units { Liters }

// The growers' rule for letting water into a canal that holds `stored`. The river has to pass at
// both ends of the hour, so the gate stays shut in the forecast's last hour, whose end is unknown.
pub spec fn may_let_in(
  cooperative: Cooperative,
  forecast: Forecast,
  hour: Int,
  stored: Int,
  liters: Int,
) -> Bool {
  0 <= hour
    and hour + 1 < forecast.readings.size
    and stored + liters <= cooperative.canal.capacity
    and liters <= 60 * cooperative.canal.gate_rate
    and every river in [forecast.readings[hour], forecast.readings[hour + 1]] {
      river.salt < cooperative.salt_limit
        and cooperative.canal.is_below(stored, river.height)
        and not cooperative.canal.is_above(stored + liters, river.height)
    }
}

// Returns how full the river can make the canal in this hour, which is 0 if it's too salty.
pub fn fill_limit(cooperative: Cooperative, forecast: Forecast, hour: Size) -> Liters {
  start = forecast.readings[hour]
  end = forecast.readings.get(hour + 1) else return 0
  if max(start.salt, end.salt) >= cooperative.salt_limit { return 0 }
  cooperative.canal.liters_at(min(start.height, end.height))
}

pub fn inflow(cooperative: Cooperative, forecast: Forecast, hour: Size, stored: Liters) -> Liters {
  claim result == 0 or may_let_in(cooperative, forecast, hour, stored, result)

  // No fresh high tide is wasted: the rule wouldn't allow one more liter.
  claim not may_let_in(cooperative, forecast, hour, stored, result + 1)

  cooperative.canal.inflow(stored, fill_limit(cooperative, forecast, hour))
}
