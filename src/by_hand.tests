// Holds the printed plans of generated seasons against what a manager could do by hand.
import ./replay { Printed, follow_draws, is_sensitive, loss_of, shortfalls, turns_in }
import ./seasons { Season }

// How a manager might fill the fields as early and as full as the rules allow. Sensitive fields
// come first in each round, or if the manager looks ahead, for the whole forecast.
type Habit { hourly_rounds: Bool, driest_first: Bool, looks_ahead: Bool }

fn fill_by_hand(season: Season, habit: Habit) -> List<Printed> {
  setup = season.setup()
  river = season.river()
  plots = setup.plots
  end_hour = season.first_hour + river.size
  watered = List.filled_by(plots.size, at => Int(at)).filter(at => plots[at].min > 0)
  groups: List<List<Int>> = if habit.looks_ahead {
    [
      watered.filter(at => is_sensitive(plots[at])),
      watered.filter(at => not is_sensitive(plots[at])),
    ]
  } else {
    [watered]
  }

  var turns = List<Printed>(), held = plots.map(plot => plot.depth * plot.area)
  var drawn = List.filled(end_hour, 0), busy = List.filled(end_hour, [0, 0])
  for group in groups {
    for day in 0..end_hour.ceil_div(24) {
      hours =
        List.filled_by(24, at => 24 * day + at).filter(hour => season.first_hour <= hour < end_hour)
      losses = plots.map(plot => loss_of(plot, hours.size))
      in_order = group.sorted_by(at => {
        margin = F64(held[at] - losses[at] - plots[at].min * plots[at].area) / F64(plots[at].area)
        (not is_sensitive(plots[at]), if habit.driest_first { margin } else { 0.0 })
      })

      for round in hours.chunks(if habit.hourly_rounds { 1 } else { 24 }) {
        for field in in_order {
          pump = plots[field].pump
          rate = setup.pump_rates[pump]
          for hour in round {
            room = max(plots[field].max * plots[field].area - held[field], 0)
            minutes = min(60 - busy[hour][pump], room / rate).partition_point(minute => {
              follow_draws(setup, season.first_hour, river, at => {
                drawn[at] + if at == hour { (minute + 1) * rate } else { 0 }
              }) is not none
            })

            if minutes == 0 { continue }
            liters = minutes * rate
            from = 60 * hour + busy[hour][pump]
            turns.push(Printed { from, to: from + minutes, liters, pump, field })
            busy[hour][pump] += minutes
            drawn[hour] += liters
            held[field] += liters
          }
        }
      }

      for field in group { held[field] = max(held[field] - losses[field], 0) }
    }
  }

  turns
}

fn expect_no_worse_than_by_hand(season: Season, habit: Habit) {
  setup = season.setup()
  expect shortfalls(season, setup, turns_in(season, season.print(setup)))
    <= shortfalls(season, setup, fill_by_hand(season, habit))
}

test "no plan is worse than simply filling the fields" (season: Season, habit: Habit) {
  expect_no_worse_than_by_hand(season, habit)
}

test "no plan makes less of weak tides than simply filling the fields" (
  season: Season,
  habit: Habit,
) {
  expect_no_worse_than_by_hand(season.with_weak_tides(), habit)
}
