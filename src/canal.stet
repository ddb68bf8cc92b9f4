// The canal and its sluice gate.
import json { Json }
import ./units { Level, Liters, LitersPerMinute }

pub type Capacity = Liters where it > 0, "must be more than 0"

// The canal's level rises evenly with the water in it, from `empty` with none to `full` at
// capacity.
pub data Canal {
  capacity: Capacity,
  empty: Level,
  full: Level,
  start: Level,
  gate_rate: LitersPerMinute,
  daily_loss: Liters,
}
  where empty < full, "empty_m must be below full_m",
    empty <= start <= full, "level_m must be between empty_m and full_m"

pub Canal is Json {
  capacity as "capacity_liters"
  empty as "empty_m"
  full as "full_m"
  start as "level_m"
  gate_rate as "gate_liters_per_minute"
  daily_loss as "loss_liters_per_day"
}
