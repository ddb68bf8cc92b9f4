// Small seasons for the tests to generate.
import time
import ./field { Stage }
import ./report { report }
import ./samples { Plot, Setup, river_of }
import ./scheduler { schedule }

pub type Few = Int where 0 <= it <= 5
pub type Percent = Int where 0 <= it <= 100

pub type Grower {
  stage: Stage,
  pump: Bool,
  size: Few,
  depth: Percent,
  min: Few,
  slack: Few,
  loss: Few,
}

// The river stays the same for one to sixteen hours.
pub type Stretch { length: Few, height: Few, salt: Few }

pub data Season {
  first_hour: time.Hour,
  capacity: Few,
  level_cm: Percent,
  gate: Few,
  leak: Few,
  pumps: [Few; 2],
  growers: [Grower; 4],
  stretches: [Stretch; 12],
}

pub fn Season.setup(self) -> Setup {
  Setup {
    capacity: [977, 5003, 20_000, 61_001, 150_000, 900_000][@capacity],
    level_cm: @level_cm,
    gate_rate: [3, 17, 60, 200, 1000, 9000][@gate],
    canal_loss: [0, 1, 100, 999, 5000, 40_000][@leak],
    pump_rates: @pumps.map(pump => [3, 11, 30, 70, 200, 500][pump]),
    plots: @growers.map(grower => Plot {
      stage: grower.stage,
      pump: if grower.pump { 1 } else { 0 },
      area: 500 + 333 * grower.size,
      depth: grower.depth / 2,
      min: 10 * grower.min,
      max: 10 * grower.min + 3 * grower.loss + 1 + 9 * grower.slack,
      loss: 3 * grower.loss,
    }),
  }
}

pub fn Season.river(self) -> List<(Int, Int)> {
  @stretches.flat_map(stretch => {
    reading =
      ([120, 100, 70, 33, 0, -20][stretch.height], [0, 500, 999, 999, 1000, 4000][stretch.salt])
    List.filled(1 + 3 * stretch.length, reading)
  })
}

pub fn Season.print(self, setup: Setup) -> Text {
  report(schedule(setup.cooperative(), river_of(@river(), @first_hour)))
}

// Makes a season in which weak tides decide the outcome: well-watered fields with room to spare, a
// full canal that doesn't leak, fresh tides that are below it, and then a salty spell.
pub fn Season.with_weak_tides(take self) -> Season {
  for edit tide in @stretches[..4] {
    tide = Stretch { ..tide, height: 2 + tide.height / 4, salt: 0 }
  }

  for edit spell in @stretches[4..] { spell = Stretch { length: 5, height: 0, salt: 5 } }
  for edit grower in @growers {
    grower = Grower {
      ..grower,
      depth: 100,
      min: 5,
      slack: 5 - grower.slack,
      loss: 1 + grower.loss / 2,
    }
  }

  Season {
    ..self,
    capacity: 3,
    level_cm: 100,
    gate: 5 - @gate,
    leak: 0,
    pumps: [5 - @pumps[0], 5 - @pumps[1]],
  }
}
