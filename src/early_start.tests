// Checks that a day's turns start as early as they can, and when they wait for the tide.
import ./replay { Printed, follow_canal, follow_fields, has_free_minute, turns_in }
import ./samples { Plot, PumpOption, Setup, fresh, full_canal, salty, weak_tide }
import ./seasons { Season }
import ./turns { Turn }

// The river is low until a fresh tide comes in at 19:00.
const evening_tide: List<(Int, Int)> = List.filled(19, (0, 0)) + fresh(1)[..3] + [(0, 0), (0, 0)]

test "a dry field doesn't wait for the evening's tide while the canal has water for it" {
  plots: List<Plot> = [Plot { stage: :seedling, area: 20_000, depth: 0, min: 10, max: 30 }]
  salty_days = each(0, 9)
  plan = Setup { ..full_canal(plots), level_cm: 90 }.plan(
    evening_tide + evening_tide + salty(salty_days)
  )
  expect plan.first_shortage() == if salty_days == 0 { none } else { 8 }
  expect plan.turns[0].start == 0
}

test "if the morning's water will start just one pump, that's the one with a sensitive field" {
  plots: List<Plot> = [Plot {}, Plot { stage: :flowering, pump: 1 }]
  plan = Setup { level_cm: 6, pump_rates: [100, 100], plots }.plan(evening_tide + evening_tide)
  expect plan.turns.filter(turn => turn.start < 19 * 60) == [Turn { field: 1, start: 0, end: 60 }]
}

test "a field that's short of pump time doesn't make another wait for the evening's tide" {
  setup = Setup {
    ..full_canal([Plot { area: 20_000, depth: 0, min: 10, max: 30 }, Plot { pump: 1 }]),
    level_cm: 90,
    pump_rates: [2000, 100],
    pump_options: [[:hours(["05:30-24:00"])], [each(PumpOption.hours([]), :daily_limit(5))]],
  }

  expect setup.plan(evening_tide + evening_tide).turns.first_where(turn => turn.field == 0)?.start
    == 330
}

// Nine minutes could move to 00:00, but the water that this lets in would then stand in the canal.
test "a turn isn't brought forward if that would leave water unused beside a short field" {
  plots: List<Plot> = [Plot { area: 100_000, depth: 0 }]
  setup = Setup { empty_cm: -40, gate_rate: 10_000, pump_rates: [3000], plots }
  plan = setup.plan(weak_tide(5))
  expect plan.turns.map(turn => (Int(turn.start), Int(turn.end))) == [(60, 83), (180, 203)]
  expect plan.canal.end < 3000
}

// Six minutes could move to 19:00, but the water that this lets in would then stand in the canal.
test "a turn isn't brought forward if that would leave water unused before an outage" {
  plots: List<Plot> = [
    Plot { stage: :flowering, area: 10_000, min: 10, loss: 20 },
    Plot { stage: :flowering, area: 2000, min: 10 },
  ]
  cuts = PumpOption.outages([("2027-02-02 00:00", "2027-02-04 00:00")])
  setup = Setup {
    level_cm: 20,
    gate_rate: 10_000,
    pump_rates: [3000],
    pump_options: [[cuts]],
    plots,
  }

  plan = setup.plan(weak_tide(5) + salty(2), 19)
  expect plan.short_days(1) == [2] and plan.canal.end < 3000
}

// Takes out the fields that run short, one at a time, until the plan has no shortage.
fn without_shortage(season: Season) -> Setup {
  var setup = season.setup()
  loop {
    fields = follow_fields(season, setup, turns_in(season, season.print(setup)))
    short = fields.find_where(field => field.first_short() is not none) else return setup
    _ = setup.plots.remove(short)
  }
}

// A shortage can make a turn wait, as NOTES.md says.
test "with no shortage, no minute of pumping could come in an earlier hour of its day" (
  drawn: Season,
) {
  season = drawn.with_and_without_limits()
  setup = without_shortage(season)
  turns = turns_in(season, season.print(setup))
  for turn in turns {
    shortened =
      turns.map(other => if other == turn { Printed { ..turn, to: turn.to - 1 } } else { other })
    for hour in max(24 * (turn.from / 1440), season.first_hour)..(turn.to - 1) / 60 {
      if not has_free_minute(season, turns, turn.pump, hour) { continue }

      earlier = Printed { ..turn, from: 60 * hour, to: 60 * hour + 1 }
      expect follow_canal(season, shortened + [earlier]) is none
    }
  }
}
