import ./samples { Setup, river_of }

fn idle(setup: Setup, readings: [(Int, Int)]) -> CanalAccount {
  CanalAccount.of(setup.cooperative(), river_of(readings), List.filled(readings.size, 0))
}

fn inflows(setup: Setup, readings: [(Int, Int)]) -> List<Int> {
  idle(setup, readings).hours.map(hour => Int(hour.let_in))
}

test "the canal follows the river up, and keeps its water as the river falls" {
  tide: List<(Int, Int)> = [(-20, 0), (10, 0), (40, 0), (70, 0), (60, 0), (20, 0), (-30, 0)]
  expect inflows(Setup {}, tide) == [0, 10_000, 30_000, 20_000, 0, 0, 0]
}

test "the gate passes no more than its rate, and stops at the full mark" {
  expect inflows(Setup {}, [(150, 0), (150, 0), (150, 0), (150, 0)]) == [60_000, 40_000, 0, 0]
}

test "salt at the limit shuts the gate for the hours on both sides of it" {
  river: List<(Int, Int)> = [(90, 999), (90, 999), (90, 1000), (90, 0), (90, 0)]
  expect inflows(Setup { gate_rate: 100 }, river) == [6000, 0, 0, 6000, 0]
}

test "a river that's level with the canal leaves the gate shut" {
  capacity = each(100_000, 7, 99_991)
  expect inflows(Setup { capacity, level_cm: 33 }, [(33, 0), (33, 0)]) == [0, 0]
}

test "the canal loses its daily loss exactly, until it's empty" {
  account = idle(Setup { level_cm: 1, canal_loss: 701 }, List.filled(48, (0, 0)))
  expect account.hours[24].stored == 299
  expect account.lost() == 1000 and account.end == 0
}

test "the gate replaces what the pumps took in the hour before" {
  river = river_of(List.filled(3, (50, 0)))
  account = CanalAccount.of(Setup { level_cm: 50 }.cooperative(), river, [700, 0, 0])
  expect account.hours.map(hour => Int(hour.let_in)) == [0, 700, 0]
}
