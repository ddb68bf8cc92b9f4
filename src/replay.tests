// Reads a printed plan as a doubtful grower would, and follows its water with none of the program's
// code.
import ./samples { Plot, Setup, date_of }
import ./seasons { Season }

// Returns the words in each row of a section.
fn rows_of(printed: Str, title: Str) -> List<List<Text>> {
  part = printed.split_text("\n\n").first_where(part => part.starts_with(title)) else return []
  part.lines()
    .filter(line => line != "None.")[1..]
    .map(line => line.words().map(word => Text(word)))
}

pub fn number(word: Str) -> Int {
  word.replace(",", "").to_int() else panic("{word} isn't a number")
}

// Returns the minutes since the midnight that began the season's first day.
fn minute_of(season: Season, date: Str, clock: Str) -> Int {
  days = date_of(date).day_number() - season.first_day().day_number()
  days * 1440 + number(clock[..2]) * 60 + number(clock[3..])
}

// `from..to` is in minutes since the first day began.
pub data Printed { from: Int, to: Int, liters: Int, pump: Int = 0, field: Int = 0 }

// Returns a section's rows without their headings.
pub fn body_of(printed: Str, title: Str) -> List<List<Text>> {
  rows = rows_of(printed, title)
  if rows.is_empty() { [] } else { rows[1..] }
}

pub fn gate_times_in(season: Season, printed: Str) -> List<Printed> {
  body_of(printed, "GATE TIMES").map(row => Printed {
    from: minute_of(season, row[0], row[1]),
    to: minute_of(season, row[2], row[3]),
    liters: number(row[4]),
  })
}

pub fn holds_in(season: Season, printed: Str) -> List<(Int, Int)> {
  body_of(printed, "HOLD THE CANAL").map(row => {
    (minute_of(season, row[0], row[1]), minute_of(season, row[2], row[3]))
  })
}

pub fn turns_in(season: Season, printed: Str) -> List<Printed> {
  body_of(printed, "PUMPING TURNS").map(row => Printed {
    from: minute_of(season, row[0], row[1]),
    to: minute_of(season, row[0], row[2]),
    pump: number(row[3][1..]),
    field: number(row[4][1..]),
    liters: number(row[5]),
  })
}

pub fn Printed.minutes_in(self, from: Int, to: Int) -> Int {
  max(min(@to, to) - max(@from, from), 0)
}

// Returns the minutes that the pump runs in the hours `first..end`.
pub fn minutes_run(turns: [Printed], pump: Int, first: Int, end: Int) -> Int {
  turns.sum(turn => if turn.pump == pump { turn.minutes_in(60 * first, 60 * end) } else { 0 })
}

// Whether the pump stands idle in a minute of this hour that its hours and outages allow.
pub fn has_free_minute(season: Season, turns: [Printed], pump: Int, hour: Int) -> Bool {
  minutes_run(turns, pump, hour, hour + 1) < season.allowed_in(pump, hour)
}

// Whether the pump's limits and the canal's water would let it run a minute more in this hour.
pub fn could_run_longer(season: Season, turns: [Printed], pump: Int, hour: Int) -> Bool {
  midnight = hour - hour % 24
  one_more = Printed { from: 60 * hour, to: 60 * hour + 1, liters: 0, pump }
  has_free_minute(season, turns, pump, hour)
    and minutes_run(turns, pump, midnight, midnight + 24) < season.daily_limit(pump)
    and follow_canal(season, turns + [one_more]) is not none
}

// `row` is the canal's row of the water account. `inflows` and `ends` have an item for each hour.
pub data FollowedCanal { row: List<Int>, inflows: List<Int>, ends: List<Int> }

// Returns none if a pump would run dry.
pub fn follow_canal(season: Season, turns: [Printed]) -> FollowedCanal? {
  rates = season.setup().pump_rates
  follow_draws(season.setup(), season.first_hour, season.river(), hour => {
    turns.sum(turn => turn.minutes_in(60 * hour, 60 * hour + 60) * rates[turn.pump])
  })
}

// This is negative for a level below the canal's empty one.
pub fn liters_up_to(setup: Setup, level_cm: Int) -> Int {
  setup.capacity * (level_cm - setup.empty_cm) / (setup.full_cm - setup.empty_cm)
}

pub fn leak_in(setup: Setup, hour: Int) -> Int {
  setup.canal_loss * (hour % 24 + 1) / 24 - setup.canal_loss * (hour % 24) / 24
}

// `drawn_in` says what the pumps take in an hour, which is counted from when the first day began.
pub fn follow_draws(
  setup: Setup,
  first_hour: Int,
  river: [(Int, Int)],
  drawn_in: fn(Int) -> Int,
) -> FollowedCanal? {
  start = liters_up_to(setup, setup.level_cm)
  var stored = start, inflows = List.filled(river.size, 0), pumped = 0, lost = 0
  var ends = List<Int>()
  for at, (height, salt) in river {
    hour = first_hour + at
    drawn = drawn_in(hour)
    if drawn > stored { return none }

    if river.get(at + 1) is some((next_height, next_salt))
        and salt < setup.salt_limit_mg
        and next_salt < setup.salt_limit_mg {
      level = min(min(height, next_height), setup.full_cm)
      inflows[at] = (liters_up_to(setup, level) - stored).clamp(0, 60 * setup.gate_rate)
      stored += inflows[at]
    }

    leak = leak_in(setup, hour)
    lost += min(leak, stored - drawn)
    stored = max(stored - drawn - leak, 0)
    pumped += drawn
    ends.push(stored)
  }

  FollowedCanal { row: [start, inflows.sum(), pumped, lost, stored], inflows, ends }
}

pub fn loss_of(plot: Plot, hours: Int) -> Int {
  (plot.loss.units * plot.area * hours).ceil_div(240)
}

// `row` is the field's row of the water account. The other lists have an item for each day, and
// `peaks` is what the field holds before that day's loss.
pub data FollowedField { row: List<Int>, peaks: List<Int>, ends: List<Int>, shortfalls: List<Int> }

pub fn FollowedField.first_short(self) -> Size? { @shortfalls.find_where(liters => liters > 0) }

fn follow_field(season: Season, plot: Plot, turns: [Printed]) -> FollowedField {
  end_hour = season.first_hour + season.river().size
  var held = plot.depth * plot.area, lost = 0, peaks = List<Int>(), ends = List<Int>()
  for day in 0..season.days() {
    for turn in turns.filter(turn => turn.from / 1440 == day) {
      held += turn.liters
      expect held <= plot.max * plot.area
    }

    peaks.push(held)
    hours = min(end_hour, 24 * day + 24) - max(season.first_hour, 24 * day)
    loss = min(loss_of(plot, hours), held)
    held -= loss
    lost += loss
    ends.push(held)
  }

  FollowedField {
    row: [plot.depth * plot.area, turns.sum(turn => turn.liters), 0, lost, held],
    shortfalls: ends.map(end => max(plot.min * plot.area - end, 0)),
    peaks,
    ends,
  }
}

pub fn follow_fields(season: Season, setup: Setup, turns: [Printed]) -> List<FollowedField> {
  List.filled_by(setup.plots.size, at => {
    follow_field(season, setup.plots[at], turns.filter(turn => turn.field == at))
  })
}

pub fn is_sensitive(plot: Plot) -> Bool { plot.stage is :seedling | :booting | :flowering }

// Returns the sensitive fields' total shortfall, and then the others'.
pub fn shortfalls(season: Season, setup: Setup, turns: [Printed]) -> (Int, Int) {
  var sensitive = 0, others = 0
  for at, field in follow_fields(season, setup, turns) {
    edit total = if is_sensitive(setup.plots[at]) { sensitive } else { others }
    total += field.shortfalls.sum()
  }

  (sensitive, others)
}

pub fn liters_by_day(season: Season, turns: [Printed], field: Int) -> List<Int> {
  var given = List.filled(season.days(), 0)
  for turn in turns.filter(turn => turn.field == field) { given[turn.from / 1440] += turn.liters }
  given
}

// Returns how far the field would end each day below its least depth, with `more` liters on this
// day, or none if that would ever overfill it.
pub fn shortfalls_with(
  season: Season,
  plot: Plot,
  given: [Int],
  day: Int,
  more: Int,
) -> List<Int>? {
  end_hour = season.first_hour + season.river().size
  var held = plot.depth * plot.area, by_day = List<Int>()
  for at, planned in given {
    liters = planned + if at == day { more } else { 0 }
    if liters > 0 and held + liters > plot.max * plot.area { return none }
    hours = min(end_hour, 24 * at + 24) - max(season.first_hour, 24 * at)
    held = max(held + liters - loss_of(plot, hours), 0)
    by_day.push(max(plot.min * plot.area - held, 0))
  }

  by_day
}

// Whether the field would be less short with as many of these minutes as fit in it on this day.
pub fn would_gain(season: Season, plot: Plot, given: [Int], day: Int, minutes: Int) -> Bool {
  rate = season.setup().pump_rates[plot.pump]
  fitting = minutes.partition_point(minute => {
    shortfalls_with(season, plot, given, day, (minute + 1) * rate) is not none
  })

  shortfalls_with(season, plot, given, day, fitting * rate)
    != shortfalls_with(season, plot, given, day, 0)
}

// Returns the hours in which a minute more would fit in the field, and leave it less short on this
// day.
pub fn hours_that_would_help(
  season: Season,
  at: Size,
  field: FollowedField,
  day: Size,
) -> List<Int> {
  setup = season.setup()
  plot = setup.plots[at]
  if field.shortfalls[day] == 0 { return [] }
  List.filled_by(24 * (day + 1), hour => Int(hour)).filter(hour => {
    field.ends[hour / 24..day + 1].all(end => end > 0) and field.peaks[hour / 24..].all(peak => {
      peak + setup.pump_rates[plot.pump] <= plot.max * plot.area
    })
  })
}
