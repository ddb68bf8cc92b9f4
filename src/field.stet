// A rice field, and what its crop wants.
import json { Json }
import ./units { Liters, Millimeters, MillimetersPerDay, SquareMeters }

pub table Stage | is_sensitive: Bool {
  seedling      | true
  tillering     | false
  booting       | true
  flowering     | true
  ripening      | false
}

pub data Field {
  name: Text,
  pump: Text,
  stage: Stage,
  area: SquareMeters,
  start_depth: Millimeters,
  min_depth: Millimeters,
  max_depth: Millimeters,
  daily_loss: MillimetersPerDay,
} where min_depth <= max_depth, "min_mm must not be above max_mm"

pub Field is Json {
  area as "area_m2"
  start_depth as "depth_mm"
  min_depth as "min_mm"
  max_depth as "max_mm"
  daily_loss as "loss_mm_per_day"
}

pub fn Field.start_liters(self) -> Liters { @start_depth * @area }

pub fn Field.min_liters(self) -> Liters { @min_depth * @area }

pub fn Field.max_liters(self) -> Liters { @max_depth * @area }

// Returns what the field loses in that many hours of a day, if it has the water. This rounds up, so
// that rounding can't hide a shortage.
pub fn Field.loss_in(self, hours: Int) -> Liters {
  require 0 <= hours <= 24
  claim 0 <= result * 240 - @daily_loss.units * @area * hours < 240

  (@daily_loss.units * @area * hours).ceil_div(10 * 24)
}
