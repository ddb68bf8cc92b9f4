// Holds the printed plans of generated seasons against what a manager could do by hand.
import ./replay { Printed, follow_draws, is_sensitive, loss_of, shortfalls, turns_in }
import ./samples { Setup }
import ./seasons { Season }

// The turns that a manager has written down so far. `free` has the minutes that each pump could
// still run in each hour, and `diesel` on each day. `given` has each field's liters on each day.
type Notebook {
  setup: Setup,
  river: List<(Int, Int)>,
  first_hour: Int,
  days: Size,
  drawn: List<Int>,
  free: List<List<Int>>,
  diesel: List<List<Int>>,
  given: List<List<Int>>,
  turns: List<Printed> = [],
}

fn Notebook.new(season: Season) -> Notebook {
  setup = season.setup()
  days = season.days()
  Notebook {
    given: List.filled(setup.plots.size, List.filled(days, 0)),
    setup,
    river: season.river(),
    first_hour: season.first_hour,
    days,
    drawn: List.filled(24 * days, 0),
    free: List.filled_by(
      2,
      pump => List.filled_by(24 * days, hour => season.allowed_in(pump, hour)),
    ),
    diesel: List.filled_by(2, pump => List.filled(days, season.daily_limit(pump))),
  }
}

fn Notebook.hours_of(self, day: Int) -> List<Int> {
  List.filled_by(24, at => 24 * day + at).filter(hour => 0 <= hour - @first_hour < @river.size)
}

// Returns what the field holds after this day's turns, and before its loss.
fn Notebook.held(self, field: Int, day: Int) -> Int {
  plot = @setup.plots[field]
  var held = plot.depth * plot.area
  for earlier in 0..day {
    held = max(held + @given[field][earlier] - loss_of(plot, @hours_of(earlier).size), 0)
  }

  held + @given[field][day]
}

// Returns how many more minutes of pumping the field has room for on this day.
fn Notebook.room(self, field: Int, day: Int) -> Int {
  plot = @setup.plots[field]
  max(plot.max * plot.area - @held(field, day), 0) / @setup.pump_rates[plot.pump]
}

// Returns the liters that it would take to end this day at the least depth.
fn Notebook.need(self, field: Int, day: Int) -> Int {
  plot = @setup.plots[field]
  plot.min * plot.area + loss_of(plot, @hours_of(day).size) - @held(field, day)
}

// Writes down as many of these minutes as the pump has free, and the canal can spare.
fn Notebook.add_turn(edit self, field: Int, hour: Int, wanted: Int) {
  pump = @setup.plots[field].pump
  rate = @setup.pump_rates[pump]
  free = min(@free[pump][hour], @diesel[pump][hour / 24])
  minutes = min(free, wanted).partition_point(minute => {
    follow_draws(@setup, @first_hour, @river, at => {
      @drawn[at] + if at == hour { (minute + 1) * rate } else { 0 }
    }) is not none
  })

  if minutes == 0 { return }
  liters = minutes * rate
  from = 60 * hour  // Where it lies within its hour makes no difference to the water.
  @turns.push(Printed { from, to: from + minutes, liters, pump, field })
  @free[pump][hour] -= minutes
  @diesel[pump][hour / 24] -= minutes
  @drawn[hour] += liters
  @given[field][hour / 24] += liters
}

// Whom a manager serves first. Sensitive fields come first in each round, or if the manager looks
// ahead, for the whole forecast.
type Habit { driest_first: Bool, looks_ahead: Bool }

// Goes through the days, and has `serve` write each one's turns for the fields, which are in order.
fn plan_by_hand(
  season: Season,
  habit: Habit,
  serve: fn(edit Notebook, Int, [Int]),
) -> List<Printed> {
  plots = season.setup().plots
  watered = List.filled_by(plots.size, at => Int(at)).filter(at => plots[at].min > 0)
  groups: List<List<Int>> = if habit.looks_ahead {
    [
      watered.filter(at => is_sensitive(plots[at])),
      watered.filter(at => not is_sensitive(plots[at])),
    ]
  } else {
    [watered]
  }

  var notebook = Notebook.new(season)
  for group in groups {
    for day in 0..notebook.days {
      in_order = group.sorted_by(at => {
        margin = -F64(notebook.need(at, day)) / F64(plots[at].area)
        (not is_sensitive(plots[at]), if habit.driest_first { margin } else { 0.0 })
      })

      serve(edit notebook, day, in_order)
    }
  }

  notebook.turns
}

// Fills the fields as early and as full as the rules allow.
fn fill_by_hand(season: Season, habit: Habit, hourly_rounds: Bool) -> List<Printed> {
  plan_by_hand(season, habit, (edit notebook, day, fields) => {
    hours = notebook.hours_of(day)
    for round in hours.chunks(if hourly_rounds { 1 } else { 24 }) {
      for field in fields {
        for hour in round { notebook.add_turn(field, hour, notebook.room(field, day)) }
      }
    }
  })
}

// Gives each field only what it needs to end the day at its least depth. A manager who starts early
// pumps on the days before what can't be pumped on the day itself.
fn ration_by_hand(season: Season, habit: Habit, starts_early: Bool) -> List<Printed> {
  setup = season.setup()
  plan_by_hand(season, habit, (edit notebook, day, fields) => {
    for field in fields {
      rate = setup.pump_rates[setup.plots[field].pump]
      for earlier in reverse (if starts_early { 0 } else { day })..day + 1 {
        for hour in notebook.hours_of(earlier) {
          var minutes = max(notebook.need(field, day), 0).ceil_div(rate)
          if minutes == 0 { break }
          for at in earlier..=day { minutes = min(minutes, notebook.room(field, at)) }
          notebook.add_turn(field, hour, minutes)
        }
      }
    }
  })
}

fn expect_no_worse_than(season: Season, by_hand: [Printed]) {
  setup = season.setup()
  expect shortfalls(season, setup, turns_in(season, season.print(setup)))
    <= shortfalls(season, setup, by_hand)
}

test "no plan is worse than simply filling the fields" (
  drawn: Season,
  habit: Habit,
  hourly_rounds: Bool,
) {
  season = drawn.with_and_without_limits()
  expect_no_worse_than(season, fill_by_hand(season, habit, hourly_rounds))
}

test "no plan makes less of weak tides than simply filling the fields" (
  season: Season,
  habit: Habit,
  hourly_rounds: Bool,
) {
  weak = season.with_weak_tides().with_and_without_limits()
  expect_no_worse_than(weak, fill_by_hand(weak, habit, hourly_rounds))
}

// In rationing, the driest field goes first, as NOTES.md says.
test "no plan is worse than giving water out only as it's needed" (
  drawn: Season,
  looks_ahead: Bool,
  starts_early: Bool,
) {
  season = drawn.with_and_without_limits()
  habit = Habit { driest_first: true, looks_ahead }
  expect_no_worse_than(season, ration_by_hand(season, habit, starts_early))
}
