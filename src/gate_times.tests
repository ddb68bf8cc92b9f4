// Checks where the rows of GATE TIMES end.
import ./replay { body_of }
import ./samples { Setup, river_of }

fn idle_openings(setup: Setup, river: [(Int, Int)]) -> List<Opening> {
  openings(Plan.of(setup.cooperative(), river_of(river), []))
}

test "a row covers the hours in which the canal follows the river up" {
  tide: List<(Int, Int)> = [(-20, 0), (10, 0), (40, 0), (70, 0), (60, 0), (20, 0), (-30, 0)]
  expect idle_openings(Setup {}, tide) == [Opening { first: 1, end: 4 }]
}

test "salt at the limit ends a row, and another opens after it" {
  river: List<(Int, Int)> = [(90, 999), (90, 999), (90, 1000), (90, 0), (90, 0)]
  expect idle_openings(Setup { gate_rate: 100 }, river)
    == [Opening { first: 0, end: 1 }, Opening { first: 3, end: 4 }]
}

pub const low_canal = Setup {
  capacity: 1_000_000,
  level_cm: 20,
  gate_rate: 20_000,
  canal_loss: 24_000,
}

// Returns each row of the gate times, without its dates.
pub fn gate_times_for(setup: Setup, heights_cm: [Int]) -> List<Text> {
  body_of(setup.print(heights_cm.map(height => (height, 0))), "GATE TIMES")
    .map(row => { "{row[1]}-{row[3]} {row[4]} {row[5]}" })
}

test "a row ends where the river falls below a canal that the open gate has filled early" {
  expect gate_times_for(low_canal, [40, 70, 50, 50, 80, 100, 100])
    == ["00:00-02:00 301,000 0.50", "02:00-06:00 504,000 1.00"]
}

test "a row goes on through a falling tide while the gate has passed its whole rate" {
  setup = Setup { ..low_canal, gate_rate: 2000, canal_loss: 0 }
  expect gate_times_for(setup, [90, 85, 80, 70, 60, 90, 90])
    == ["00:00-04:00 400,000 0.60", "05:00-06:00 120,000 0.72"]
}
