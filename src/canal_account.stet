// Follows the canal's water through the forecast, an hour at a time.
import ./cooperative { Cooperative }
import ./forecast { Forecast }
import ./gate
import ./units { Liters }

// `stored` is what the canal holds as the hour starts.
pub data CanalHour { stored: Liters, let_in: Liters, pumped: Liters, lost: Liters }

pub data CanalAccount { start: Liters, hours: List<CanalHour>, end: Liters }

// `draws` has what the pumps take in each hour. They may only take water that was there as the hour
// started, so that they can't run dry however slowly the gate passes its share.
pub fn CanalAccount.of(cooperative: Cooperative, forecast: Forecast, draws: [Int]) -> CanalAccount {
  require draws.size == forecast.readings.size
  claim result.start == cooperative.canal.liters_at(cooperative.canal.start)
  claim result.hours.map(hour => Int(hour.pumped)) == draws
  claim result.is_balanced() and result.is_continuous()
  claim result.keeps_gate_rule(cooperative, forecast)
  claim result.takes_its_losses(cooperative, forecast)

  canal = cooperative.canal
  start = canal.liters_at(canal.start)
  var account = CanalAccount { start, hours: [], end: start }
  for hour, pumped in draws {
    stored = account.end
    if not (0 <= pumped <= stored) { panic("the pumps only take water that's in the canal") }
    let_in = gate.inflow(cooperative, forecast, hour, stored)
    lost = min(canal.loss_in(forecast.readings[hour].hour), stored + let_in - pumped)
    account.hours.push(CanalHour { stored, let_in, pumped, lost })
    account.end = stored + let_in - pumped - lost
  }

  account
}

pub fn CanalAccount.let_in(self) -> Int { @hours.sum(hour => hour.let_in) }

pub fn CanalAccount.pumped(self) -> Int { @hours.sum(hour => hour.pumped) }

pub fn CanalAccount.lost(self) -> Int { @hours.sum(hour => hour.lost) }

pub spec fn CanalAccount.let_in_during(self, first: Int, end: Int) -> Int {
  if 0 <= first <= end <= @hours.size { @hours[first..end].sum(hour => hour.let_in) } else { 0 }
}

pub spec fn CanalAccount.is_balanced(self) -> Bool {
  @start + @hours.sum(hour => hour.let_in)
    == @end + @hours.sum(hour => hour.pumped) + @hours.sum(hour => hour.lost)
}

// Each hour starts with what the one before it left, and the pumps take no more than that.
pub spec fn CanalAccount.is_continuous(self) -> Bool {
  @stored_at(0) == @start and every at, hour in @hours {
    hour.pumped <= hour.stored
      and @stored_at(at + 1) == hour.stored + hour.let_in - hour.pumped - hour.lost
  }
}

spec fn CanalAccount.stored_at(self, at: Int) -> Int {
  if 0 <= at < @hours.size { @hours[at].stored } else { @end }
}

pub spec fn CanalAccount.keeps_gate_rule(
  self,
  cooperative: Cooperative,
  forecast: Forecast,
) -> Bool {
  every at, hour in @hours {
    (hour.let_in == 0 or gate.may_let_in(cooperative, forecast, at, hour.stored, hour.let_in))
      and not gate.may_let_in(cooperative, forecast, at, hour.stored, hour.let_in + 1)
  }
}

// Each hour takes its whole loss, unless the canal runs empty.
pub spec fn CanalAccount.takes_its_losses(
  self,
  cooperative: Cooperative,
  forecast: Forecast,
) -> Bool {
  @hours.size == forecast.readings.size and every at, hour in @hours {
    hour.lost == min(
      cooperative.canal.loss_in(forecast.readings[at].hour),
      hour.stored + hour.let_in - hour.pumped,
    )
  }
}
