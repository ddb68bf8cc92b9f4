// These tests generate seasons, and check the printed plan as a doubtful grower would: they read
// its gate times and turns, and follow the water with none of the program's code.
import time
import ./field { Stage }
import ./samples { Plot, Setup, river_of }
import ./scheduler { schedule }

type Few = Int where 0 <= it <= 5
type Percent = Int where 0 <= it <= 100
type Grower { stage: Stage, pump: Bool, size: Few, depth: Percent, min: Few, slack: Few, loss: Few }

// The river stays the same for one to sixteen hours.
type Stretch { length: Few, height: Few, salt: Few }

type Season {
  first_hour: time.Hour,
  capacity: Few,
  level_cm: Percent,
  gate: Few,
  leak: Few,
  pumps: [Few; 2],
  growers: [Grower; 4],
  stretches: [Stretch; 12],
}

fn Season.setup(self) -> Setup {
  Setup {
    capacity: [977, 5003, 20_000, 61_001, 150_000, 900_000][@capacity],
    level_cm: @level_cm,
    gate_rate: [3, 17, 60, 200, 1000, 9000][@gate],
    canal_loss: [0, 1, 100, 999, 5000, 40_000][@leak],
    pump_rates: @pumps.map(pump => [3, 11, 30, 70, 200, 500][pump]),
    plots: @growers.map(grower => Plot {
      stage: grower.stage,
      pump: if grower.pump { 1 } else { 0 },
      area: 500 + 333 * grower.size,
      depth: grower.depth / 2,
      min: 10 * grower.min,
      max: 10 * grower.min + 3 * grower.loss + 1 + 9 * grower.slack,
      loss: 3 * grower.loss,
    }),
  }
}

fn Season.river(self) -> List<(Int, Int)> {
  @stretches.flat_map(stretch => {
    reading =
      ([120, 100, 70, 33, 0, -20][stretch.height], [0, 500, 999, 999, 1000, 4000][stretch.salt])
    List.filled(1 + 3 * stretch.length, reading)
  })
}

fn Season.print(self, setup: Setup) -> Text {
  report(schedule(setup.cooperative(), river_of(@river(), @first_hour)))
}

// Returns the words in each row of a section.
fn rows_of(printed: Str, title: Str) -> List<List<Text>> {
  part = printed.split_text("\n\n").first_where(part => part.starts_with(title)) else return []
  part.lines()
    .filter(line => line != "None.")[1..]
    .map(line => line.words().map(word => Text(word)))
}

fn number(word: Str) -> Int {
  word.replace(",", "").to_int() else panic("{word} isn't a number")
}

// Returns the minutes since February began.
fn minute_of(date: Str, clock: Str) -> Int {
  (number(date[8..]) - 1) * 1440 + number(clock[..2]) * 60 + number(clock[3..])
}

// `from..to` is in minutes since February began.
data Printed { from: Int, to: Int, liters: Int, pump: Int = 0, field: Int = 0 }

fn body_of(printed: Str, title: Str) -> List<List<Text>> {
  rows_of(printed, title).filter(row => row[0].starts_with("2027"))
}

fn gate_times_in(printed: Str) -> List<Printed> {
  body_of(printed, "GATE TIMES").map(row => Printed {
    from: minute_of(row[0], row[1]),
    to: minute_of(row[2], row[3]),
    liters: number(row[4]),
  })
}

fn turns_in(printed: Str) -> List<Printed> {
  body_of(printed, "PUMPING TURNS").map(row => Printed {
    from: minute_of(row[0], row[1]),
    to: minute_of(row[0], row[2]),
    pump: number(row[3][1..]),
    field: number(row[4][1..]),
    liters: number(row[5]),
  })
}

fn Printed.minutes_in(self, from: Int, to: Int) -> Int { max(min(@to, to) - max(@from, from), 0) }

// `row` is the canal's row of the water account, and `inflows` has an item for each hour.
data FollowedCanal { row: List<Int>, inflows: List<Int> }

// Returns none if a pump would run dry.
fn follow_canal(season: Season, turns: [Printed]) -> FollowedCanal? {
  rates = season.setup().pump_rates
  follow_draws(season.setup(), season.first_hour, season.river(), hour => {
    turns.sum(turn => turn.minutes_in(60 * hour, 60 * hour + 60) * rates[turn.pump])
  })
}

// `drawn_in` says what the pumps take in an hour, which is counted from when February began.
fn follow_draws(
  setup: Setup,
  first_hour: Int,
  river: [(Int, Int)],
  drawn_in: fn(Int) -> Int,
) -> FollowedCanal? {
  start = setup.capacity * setup.level_cm / 100
  var stored = start, inflows = List.filled(river.size, 0), pumped = 0, lost = 0
  for at, (height, salt) in river {
    hour = first_hour + at
    drawn = drawn_in(hour)
    if drawn > stored { return none }

    if river.get(at + 1) is some((next_height, next_salt)) and salt < 1000 and next_salt < 1000 {
      level = min(min(height, next_height), 100)
      inflows[at] = (level * setup.capacity / 100 - stored).clamp(0, 60 * setup.gate_rate)
      stored += inflows[at]
    }

    leak = setup.canal_loss * (hour % 24 + 1) / 24 - setup.canal_loss * (hour % 24) / 24
    lost += min(leak, stored - drawn)
    stored = max(stored - drawn - leak, 0)
    pumped += drawn
  }

  FollowedCanal { row: [start, inflows.sum(), pumped, lost, stored], inflows }
}

// `row` is the field's row of the water account, and `shortfalls` has an item for each day.
data FollowedField { row: List<Int>, shortfalls: List<Int> }

fn follow_field(season: Season, plot: Plot, turns: [Printed]) -> FollowedField {
  end_hour = season.first_hour + season.river().size
  var held = plot.depth * plot.area, lost = 0, shortfalls = List<Int>()
  for day in 0..end_hour.ceil_div(24) {
    for turn in turns.filter(turn => turn.from / 1440 == day) {
      held += turn.liters
      expect held <= plot.max * plot.area
    }

    hours = min(end_hour, 24 * day + 24) - max(season.first_hour, 24 * day)
    loss = min((plot.loss * plot.area * hours).ceil_div(24), held)
    held -= loss
    lost += loss
    shortfalls.push(max(plot.min * plot.area - held, 0))
  }

  FollowedField {
    row: [plot.depth * plot.area, turns.sum(turn => turn.liters), 0, lost, held],
    shortfalls,
  }
}

fn follow_fields(season: Season, setup: Setup, turns: [Printed]) -> List<FollowedField> {
  List.filled_by(setup.plots.size, at => {
    follow_field(season, setup.plots[at], turns.filter(turn => turn.field == at))
  })
}

test "the printed plan can be carried out, and does what it says" (season: Season) {
  setup = season.setup()
  printed = season.print(setup)
  gates = gate_times_in(printed)
  turns = turns_in(printed)
  for at, turn in turns {
    expect turn.pump == setup.plots[turn.field].pump
    expect turn.liters == (turn.to - turn.from) * setup.pump_rates[turn.pump]
    expect turns[..at].all(earlier => earlier.pump != turn.pump or earlier.to <= turn.from)
  }

  canal = follow_canal(season, turns) else panic("a pump ran dry")
  for at, inflow in canal.inflows {
    expect gates.any(gate => gate.from <= 60 * (season.first_hour + at) < gate.to) == (inflow > 0)
  }

  fields = follow_fields(season, setup, turns)
  account =
    rows_of(printed, "WATER ACCOUNT")[1..].map(row => row.last_items(5).map(word => number(word)))
  expect account[0] == canal.row and canal.row[1] == gates.sum(gate => gate.liters)
  expect account[1..5] == fields.map(field => field.row)

  whole = account[5]
  expect whole[0] + whole[1] == whole[3] + whole[4]
  expect [0, 3, 4].all(column => whole[column] == account[..5].sum(row => row[column]))

  first = fields.filter_map(field => field.shortfalls.find_where(liters => liters > 0)).min()
  headline = if first is some(day) {
    "FIRST SHORTAGE: 2027-02-{(day + 1).zero_pad(2)}"
  } else {
    "NO SHORTAGE"
  }

  expect printed.lines()[2].starts_with(headline)
  expect rows_of(printed, "FIELD DEPTHS")[1..].map(row => number(row[6]))
    == fields.map(field => Int(field.shortfalls.count(liters => liters > 0)))
}

fn is_sensitive(plot: Plot) -> Bool { plot.stage is :seedling | :booting | :flowering }

test "sensitive fields go no shorter than if they had the canal to themselves" (season: Season) {
  shared = season.setup()
  alone = Setup { ..shared, plots: shared.plots.filter(plot => is_sensitive(plot)) }
  totals = [shared, alone].map(setup => shortfalls(season, setup, turns_in(season.print(setup))).0)
  expect totals[0] <= totals[1]
}

test "a field isn't short while its pump stands idle beside water that's spare" (season: Season) {
  setup = season.setup()
  turns = turns_in(season.print(setup))
  for at, field in follow_fields(season, setup, turns) {
    plot = setup.plots[at]
    for hour in season.first_hour..season.first_hour + season.river().size {
      if field.shortfalls[hour / 24] == 0 { continue }

      // In a shortage, a sensitive field would have had any minute that another kind was given.
      on_pump = turns.filter(
        turn => turn.pump == plot.pump and turn.minutes_in(60 * hour, 60 * hour + 60) > 0
      )
      if is_sensitive(plot) {
        expect on_pump.all(turn => is_sensitive(setup.plots[turn.field]))
      }

      if on_pump.sum(turn => turn.minutes_in(60 * hour, 60 * hour + 60)) == 60 { continue }

      one_more = Printed { from: 60 * hour, to: 60 * hour + 1, liters: 0, pump: plot.pump }
      expect follow_canal(season, turns + [one_more]) is none
    }
  }
}

// Returns the sensitive fields' total shortfall, and then the others'.
fn shortfalls(season: Season, setup: Setup, turns: [Printed]) -> (Int, Int) {
  var sensitive = 0, others = 0
  for at, field in follow_fields(season, setup, turns) {
    edit total = if is_sensitive(setup.plots[at]) { sensitive } else { others }
    total += field.shortfalls.sum()
  }

  (sensitive, others)
}

// How a manager might fill the fields as early and as full as the rules allow. Sensitive fields
// come first in each round, or if the manager looks ahead, for the whole forecast.
type Habit { hourly_rounds: Bool, driest_first: Bool, looks_ahead: Bool }

fn fill_by_hand(season: Season, habit: Habit) -> List<Printed> {
  setup = season.setup()
  river = season.river()
  plots = setup.plots
  end_hour = season.first_hour + river.size
  watered = List.filled_by(plots.size, at => Int(at)).filter(at => plots[at].min > 0)
  groups: List<List<Int>> = if habit.looks_ahead {
    [
      watered.filter(at => is_sensitive(plots[at])),
      watered.filter(at => not is_sensitive(plots[at])),
    ]
  } else {
    [watered]
  }

  var turns = List<Printed>(), held = plots.map(plot => plot.depth * plot.area)
  var drawn = List.filled(end_hour, 0), busy = List.filled(end_hour, [0, 0])
  for group in groups {
    for day in 0..end_hour.ceil_div(24) {
      hours =
        List.filled_by(24, at => 24 * day + at).filter(hour => season.first_hour <= hour < end_hour)
      losses = plots.map(plot => (plot.loss * plot.area * hours.size).ceil_div(24))
      in_order = group.sorted_by(at => {
        margin = F64(held[at] - losses[at] - plots[at].min * plots[at].area) / F64(plots[at].area)
        (not is_sensitive(plots[at]), if habit.driest_first { margin } else { 0.0 })
      })

      for round in hours.chunks(if habit.hourly_rounds { 1 } else { 24 }) {
        for field in in_order {
          pump = plots[field].pump
          rate = setup.pump_rates[pump]
          for hour in round {
            room = max(plots[field].max * plots[field].area - held[field], 0)
            minutes = min(60 - busy[hour][pump], room / rate).partition_point(minute => {
              follow_draws(setup, season.first_hour, river, at => {
                drawn[at] + if at == hour { (minute + 1) * rate } else { 0 }
              }) is not none
            })

            if minutes == 0 { continue }
            liters = minutes * rate
            from = 60 * hour + busy[hour][pump]
            turns.push(Printed { from, to: from + minutes, liters, pump, field })
            busy[hour][pump] += minutes
            drawn[hour] += liters
            held[field] += liters
          }
        }
      }

      for field in group { held[field] = max(held[field] - losses[field], 0) }
    }
  }

  turns
}

// Makes a season in which weak tides decide the outcome: well-watered fields with room to spare, a
// full canal that doesn't leak, fresh tides that are below it, and then a salty spell.
fn Season.with_weak_tides(take self) -> Season {
  for edit tide in @stretches[..4] {
    tide = Stretch { ..tide, height: 2 + tide.height / 4, salt: 0 }
  }

  for edit spell in @stretches[4..] { spell = Stretch { length: 5, height: 0, salt: 5 } }
  for edit grower in @growers {
    grower = Grower {
      ..grower,
      depth: 100,
      min: 5,
      slack: 5 - grower.slack,
      loss: 1 + grower.loss / 2,
    }
  }

  Season {
    ..self,
    capacity: 3,
    level_cm: 100,
    gate: 5 - @gate,
    leak: 0,
    pumps: [5 - @pumps[0], 5 - @pumps[1]],
  }
}

fn expect_no_worse_than_by_hand(season: Season, habit: Habit) {
  setup = season.setup()
  expect shortfalls(season, setup, turns_in(season.print(setup)))
    <= shortfalls(season, setup, fill_by_hand(season, habit))
}

test "no plan is worse than simply filling the fields" (season: Season, habit: Habit) {
  expect_no_worse_than_by_hand(season, habit)
}

test "no plan makes less of weak tides than simply filling the fields" (
  season: Season,
  habit: Habit,
) {
  expect_no_worse_than_by_hand(season.with_weak_tides(), habit)
}
