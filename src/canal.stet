// The canal: how its level follows the water in it, and what it gains and loses in an hour.
import json { Json }
import time
import ./units { Level, Liters, LitersPerMinute, Meters }

pub type Capacity = Liters where it > 0, "must be more than 0"

// The canal's level rises evenly with the water in it, from `empty` with none to `full` at
// capacity.
pub data Canal {
  capacity: Capacity,
  empty: Level,
  full: Level,
  start: Level,
  gate_rate: LitersPerMinute,
  daily_loss: Liters,
}
  where empty < full, "empty_m must be below full_m",
    empty <= start <= full, "level_m must be between empty_m and full_m"

pub Canal is Json {
  capacity as "capacity_liters"
  empty as "empty_m"
  full as "full_m"
  start as "level_m"
  gate_rate as "gate_liters_per_minute"
  daily_loss as "loss_liters_per_day"
}

// These two compare the canal's level with another, exactly and with no rounding.
pub spec fn Canal.is_below(self, stored: Int, level: Level) -> Bool {
  stored * (@full.units - @empty.units) < (level.units - @empty.units) * @capacity
}

pub spec fn Canal.is_above(self, stored: Int, level: Level) -> Bool {
  stored * (@full.units - @empty.units) > (level.units - @empty.units) * @capacity
}

// Returns the most that the canal can hold without rising above this level.
pub fn Canal.liters_at(self, level: Level) -> Liters {
  claim result <= @capacity
  claim result == 0 or not @is_above(result, level)
  claim result == @capacity or @is_above(result + 1, level)

  if level <= @empty { return 0 }
  if level >= @full { return @capacity }
  (level - @empty).units * @capacity / (@full - @empty).units
}

// Returns the level to the nearest centimeter, for the gate's keeper.
pub fn Canal.level_with(self, stored: Liters) -> Meters {
  rise =
    (@full - @empty).mul_div(stored, @capacity, :half_up) else panic("the canal isn't overfull")
  @empty + rise
}

// Returns what the gate lets in during an hour in which the river can fill the canal to `limit`.
pub fn Canal.inflow(self, stored: Liters, limit: Liters) -> Liters {
  if stored >= limit { 0 } else { min(limit - stored, 60 * @gate_rate) }
}

// Returns what the canal loses in this hour of a day, if it has the water.
pub fn Canal.loss_in(self, hour: time.Hour) -> Liters {
  claim -24 < 24 * result - @daily_loss < 24

  @daily_loss * (hour + 1) / 24 - @daily_loss * hour / 24
}

// What the canal loses in the first hours of a day, if it has the water.
spec fn Canal.loss_in_first(self, hours: Int) -> Int {
  claim if 0 <= hours <= 24 { result == @daily_loss * hours / 24 }

  if 0 < hours <= 24 { @loss_in_first(hours - 1) + @loss_in(hours - 1) } else { 0 }
}

claim every canal: Canal { canal.loss_in_first(24) == canal.daily_loss }
