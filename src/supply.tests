import ./samples { Setup, river_of }

fn unbooked_by_hour(supply: Supply) -> List<Int> {
  List.filled_by(supply.hours.size, at => Int(supply.unbooked(at)))
}

test "a booked draw holds its water back from earlier hours, but not across a tide" {
  river: List<(Int, Int)> = [(0, 0), (50, 0), (50, 0), (0, 0), (0, 0)]
  var supply = Supply.new(Setup { level_cm: 20 }.cooperative(), river_of(river))
  expect unbooked_by_hour(supply) == [20_000, 20_000, 50_000, 50_000, 50_000]

  supply.draw(4, 45_000)
  expect unbooked_by_hour(supply) == [20_000, 5000, 5000, 5000, 5000]
}

test "a surplus is only what one tide brings and another replaces" {
  tide: List<(Int, Int)> = [(50, 0), (50, 0), (0, 0)]
  supply = Supply.new(Setup { level_cm: 90 }.cooperative(), river_of([(0, 0)] + tide + tide))
  expect supply.surplus(2, 0, 7) == 0  // No tide is as high as the canal, so none would replace it.

  low = Supply.new(Setup { level_cm: 20 }.cooperative(), river_of([(0, 0)] + tide + tide))
  expect List.filled_by(7, at => Int(low.surplus(at, 0, 7))) == [0, 0, 50_000, 50_000, 0, 0, 0]
}

type Small = Int where 0 <= it <= 100
type Tide = low | middle | high | salty

table Tide.reading(self) -> (Int, Int) {
  :low    => (-10, 0)
  :middle => (50, 0)
  :high   => (120, 0)
  :salty  => (120, 2000)
}

// A plain model of a canal that holds 100 liters, whose gate passes 60 an hour.
fn can_supply(river: [(Int, Int)], start: Int, hourly_loss: Int, draws: [Int]) -> Bool {
  var stored = start
  for at, drawn in draws {
    if drawn > stored { return false }
    if river.get(at + 1) is some(next) and river[at].1 < 1000 and next.1 < 1000 {
      stored = max(stored, min(min(stored + 60, 100), min(river[at].0, next.0)))
    }

    stored = max(stored - drawn - hourly_loss, 0)
  }

  true
}

test "what's unbooked is just the most that a plain model could still supply" (
  tides: [Tide; 9],
  start: Small,
  leaks: Bool,
  requests: List<(u8, Small)>,
) {
  river = tides.map(tide => tide.reading())
  hourly_loss = if leaks { 3 } else { 0 }
  setup = Setup { capacity: 100, level_cm: start, gate_rate: 1, canal_loss: 24 * hourly_loss }
  var supply = Supply.new(setup.cooperative(), river_of(river)), draws = List.filled(9, 0)
  for (choice, wanted) in requests {
    hour = Int(choice) % 9
    unbooked = supply.unbooked(hour)
    var tried = copy draws
    tried[hour] += unbooked
    expect can_supply(river, start, hourly_loss, tried)
    tried[hour] += 1
    expect not can_supply(river, start, hourly_loss, tried)

    supply.draw(hour, min(wanted, unbooked))
    draws[hour] += min(wanted, unbooked)
  }
}
