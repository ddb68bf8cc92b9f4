// Checks how short turns are lengthened.
import ./rationing { Approach, serve }
import ./replay {
  Printed, body_of, follow_fields, is_sensitive, minutes_run, shortfalls, shortfalls_with, turns_in,
}
import ./samples { Plot, PumpOption, Setup, fresh, river_of, salty }
import ./seasons { MinTurns, Season }

// This needs five minutes a day from a pump that gives it a millimeter a minute.
const plot = Plot { loss: 5 }

const ample = Setup {
  capacity: 1_000_000,
  level_cm: 90,
  gate_rate: 5000,
  pump_rates: [1000, 1000],
  plots: [plot],
}

const quarter_hours = ample.with_options([:min_turn(15)])

// Returns each printed turn's day of the month, times and field.
fn turns(setup: Setup, river: [(Int, Int)], first_hour: Int = 0) -> List<Text> {
  body_of(setup.print(river, first_hour), "PUMPING TURNS")
    .map(row => { "{row[0][9..]} {row[1]}-{row[2]} {row[4]}" })
}

test "five minutes on each of five days become 15 on the first and 15 on the fourth" {
  expect quarter_hours.print(salty(5)) == """
    Water plan from 2027-02-01 00:00 to 2027-02-06 00:00

    NO SHORTAGE: no field runs short in this forecast.

    GATE TIMES
    None.

    PUMPING TURNS
    Start             Stop   Pump  Field  Liters
    2027-02-01 00:00  00:15  P0    F0     15,000
    2027-02-04 00:00  00:15  P0    F0     15,000

    FIELD DEPTHS (mm)
    Field  Stage      Wanted  Start  Lowest   End  Days short  First short
    F0     tillering   30-80   30.0    30.0  35.0           0  -

    WATER ACCOUNT (liters)
                         Start      In  Pumped out    Lost      End
    Canal              900,000       0      30,000       0  870,000
    F0                  30,000  30,000           0  25,000   35,000
    Whole cooperative  930,000       0           0  25,000  905,000

    """
}

test "a day with no turn isn't given one, and a turn that's left too short is lengthened" {
  setup = ample.with_plots([Plot { depth: 38, loss: 8 }]).with_options([:min_turn(20)])
  expect turns(setup, salty(5)) == ["2 00:00-00:20 F0", "4 00:00-00:20 F0"]
}

test "the extra minutes come off the next turn" {
  setup = quarter_hours.with_plots([Plot { area: 5000, depth: 37, loss: 8 }])
  expect turns(setup, salty(3)) == ["1 00:00-00:15 F0", "2 00:00-00:30 F0", "3 00:00-00:40 F0"]
}

test "the pump's later turns are put off, and another pump's are left alone" {
  plots: List<Plot> = [
    plot,
    Plot { ..plot, area: 3000 },
    Plot { area: 2000, loss: 7 },
    Plot { pump: 1, loss: 4 },
  ]
  expect turns(quarter_hours.with_plots(plots), salty(1))
    == ["1 00:00-00:15 F0", "1 00:00-00:04 F3", "1 00:15-00:30 F1", "1 00:30-00:45 F2"]
}

test "a field's rows on one day count as one turn" {
  setup = quarter_hours.with_plots([Plot { area: 3000, loss: 6 }, plot])
    .with_options([:hours(["06:00-06:10", "07:00-12:00"])])
  expect turns(setup, salty(1)) == ["1 06:00-06:10 F0", "1 07:00-07:08 F0", "1 07:08-07:23 F1"]
  expect body_of(setup.print(salty(1)), "PUMP TIME")[0] == ["P0", "310", "33"]
}

test "a least length of one minute changes nothing" {
  setup = ample.with_plots([Plot { ..plot, depth: 34 }]).with_options([:min_turn(1)])
  expect turns(setup, salty(2)) == ["1 00:00-00:01 F0", "2 00:00-00:05 F0"]
}

test "where a turn goes, the pump's later turns move up" {
  plots: List<Plot> = [Plot { ..plot, stage: each(:tillering, :booting) }, Plot { area: 10_000 }]
  expect turns(quarter_hours.with_plots(plots), salty(2))
    == ["1 00:00-00:15 F0", "1 00:15-01:55 F1", "2 00:00-01:40 F1"]
}

test "a turn isn't lengthened past the field's greatest depth" {
  expect turns(quarter_hours.with_plots([Plot { ..plot, max: 40 }]), salty(4))
    == ["1 00:00-00:10 F0", "3 00:00-00:10 F0"]
}

test "a field that's topped up to its greatest depth keeps its short turns" {
  expect turns(quarter_hours, fresh(2)) == turns(ample.with_options([:min_turn(1)]), fresh(2))
}

test "a turn isn't lengthened with water that the canal doesn't have" {
  expect turns(Setup { ..quarter_hours, capacity: 25_000, level_cm: 100 }, salty(5))
    == ["1 00:00-00:15 F0", "4 00:00-00:10 F0"]
}

test "a turn isn't lengthened with water that another field will need" {
  later = Plot { stage: each(:tillering, :flowering), pump: 1, depth: 40 }
  setup = Setup { ..quarter_hours, capacity: 22_000, level_cm: 100, plots: [plot, later] }
  expect turns(setup, salty(2)) == ["1 00:00-00:12 F0", "2 00:00-00:10 F1"]
}

test "a turn's extra minutes go on after a break, or after a tide" {
  setup = quarter_hours.with_options([:outages([("2027-02-01 00:08", "2027-02-01 09:00")])])
  expect turns(setup, salty(3)) == ["1 00:00-00:08 F0", "1 09:00-09:07 F0"]

  river = salty(1)[..8] + fresh(1)[..2] + salty(3)[10..]
  expect turns(Setup { ..quarter_hours, capacity: 800_000, level_cm: 1 }, river)
    == ["1 00:00-00:08 F0", "1 09:00-09:07 F0"]
}

test "a turn isn't lengthened past its pump's limits, or with another turn's time" {
  limit = each(
    PumpOption.hours(["00:00-00:32"]),
    :daily_limit(32),
    :outages([("2027-02-01 00:32", "2027-02-02 00:00")]),
  )
  setup = quarter_hours.with_plots([plot, Plot { area: 2000 }]).with_options([limit])
  expect turns(setup, salty(1)) == ["1 00:00-00:12 F0", "1 00:12-00:32 F1"]
}

test "no turn is put off past midnight" {
  plots: List<Plot> = [Plot { area: 12_000 }, Plot { area: 24_000, depth: 29 }]
  setup = ample.with_plots(plots).with_options([:min_turn(1440)])
  expect turns(setup, salty(1)[..1], first_hour: 23) == ["1 23:00-23:26 F0", "1 23:26-24:00 F1"]
}

test "a sensitive field has the first call on the time for longer turns" {
  plots: List<Plot> = [plot, Plot { ..plot, stage: :seedling }]
  expect turns(quarter_hours.with_plots(plots).with_options([:daily_limit(22)]), salty(1))
    == ["1 00:00-00:15 F1", "1 00:15-00:22 F0"]
}

// F1 would end the second day dry even with the five minutes that F0 frees, and lack them on the
// third.
test "a turn isn't lengthened with water that would dry up before it's needed" {
  plots: List<Plot> = [
    Plot { ..plot, stage: :seedling },
    Plot { depth: 26, min: 5, max: 26, loss: 20 },
  ]
  setup = quarter_hours.with_plots(plots)
    .with_options([:outages([("2027-02-02 00:07", "2027-02-03 00:00")])])
  expect turns(setup, salty(3)) == ["1 00:00-00:15 F0", "2 00:00-00:02 F1", "3 00:00-00:25 F1"]
}

// A fifth extra minute would come off the turn on the 4th, and dry up before then.
test "a turn gets the extra minutes that save a walk, though more would leave its field shorter" {
  plots: List<Plot> = [Plot { stage: :flowering, area: 2000, depth: 10, min: 10, max: 30, loss: 8 }]
  low_canal = Setup { ..ample, capacity: 100_000, level_cm: 20, gate_rate: 10_000, plots }
  setup = low_canal.with_options([:min_turn(30)])
  river = List.filled_by(120, hour => (100, if hour is 74 | 75 { 0 } else { 3000 }))
  expect turns(setup, river) == ["1 00:00-00:20 F0", "4 03:00-03:36 F0", "5 00:00-00:30 F0"]
}

// Returns each field's minutes on each day.
fn minutes_in(season: Season, rows: [Printed]) -> List<List<Int>> {
  var minutes = List.filled(4, List.filled(season.days(), 0))
  for row in rows { minutes[row.field][row.from / 1440] += row.to - row.from }
  minutes
}

test "lengthening gives no field a new day of pumping, less water or a greater shortfall" (
  drawn: Season,
  min_turns: MinTurns,
) {
  season = each(drawn, drawn.with_weak_tides()).with_and_without_limits()
  setup = season.setup()
  before = turns_in(season, season.print(setup))
  after = turns_in(season, season.print(min_turns.added_to(setup)))

  // Only where the sensitive fields gain may the others be planned afresh.
  if shortfalls(season, setup, after).0 < shortfalls(season, setup, before).0 { return }
  for at, field in follow_fields(season, setup, after) {
    expect field.shortfalls.sum() <= follow_fields(season, setup, before)[at].shortfalls.sum()

    (was, now) = (minutes_in(season, before)[at], minutes_in(season, after)[at])
    for day in 0..season.days() {
      expect now[..day + 1].sum() >= was[..day + 1].sum()
      expect now[day]
        <= if was[day] == 0 { 0 } else { max(was[day], min_turns.of(setup.plots[at].pump) else 0) }
    }

    if min_turns.of(setup.plots[at].pump) is none {
      expect after.filter(row => row.field == at) == before.filter(row => row.field == at)
    }
  }
}

// Gives each field one row a day. Only a row's day and liters matter to the field.
fn rows_for(setup: Setup, minutes: [List<Int>]) -> List<Printed> {
  var rows = List<Printed>()
  for field, by_day in minutes {
    pump = setup.plots[field].pump
    for day, length in by_day {
      liters = length * setup.pump_rates[pump]
      if length > 0 {
        rows.push(Printed { from: 1440 * day, to: 1440 * day + length, liters, pump, field })
      }
    }
  }

  rows
}

// Lengthens the turns a minute at a time, as README.md describes, for a canal that never runs low.
fn lengthen_by_hand(season: Season, min_turns: MinTurns, planned: [Printed]) -> List<Printed> {
  setup = season.setup()
  var minutes = minutes_in(season, planned)
  for day in 0..season.days() {
    for field in [0, 1, 2, 3].sorted_by(at => not is_sensitive(setup.plots[at])) {
      crop = setup.plots[field]
      if minutes[field][day] == 0 { continue }

      rows = rows_for(setup, minutes)
      was = follow_fields(season, setup, rows)[field]
      room = (crop.max * crop.area - was.peaks[day]) / setup.pump_rates[crop.pump]
      allowed = List.filled_by(24, hour => season.allowed_in(crop.pump, 24 * day + hour)).sum()
      free = min(allowed, season.daily_limit(crop.pump))
        - minutes_run(rows, crop.pump, 24 * day, 24 * day + 24)
      wanted = (min_turns.of(crop.pump) else 0) - minutes[field][day]
      var longer = copy minutes
      for _ in 0..min(wanted, min(room, free)) {
        longer[field][day] += 1
        if longer[field][day + 1..].find_where(length => length > 0) is some(next) {
          longer[field][day + 1 + next] -= 1
        }

        liters = longer[field].map(length => length * setup.pump_rates[crop.pump])
        now = shortfalls_with(season, crop, liters, day, 0) else panic("the field has the room")
        if now.sum() <= was.shortfalls.sum() { minutes = longer }
      }
    }
  }

  rows_for(setup, minutes)
}

test "with plenty of water, the turns are lengthened just as they would be by hand" (
  drawn: Season,
  min_turns: MinTurns,
) {
  season = each(drawn, drawn.with_weak_tides()).with_and_without_limits()
  setup = Setup { ..season.setup(), capacity: 1_000_000_000, level_cm: season.setup().full_cm }
  by_hand = lengthen_by_hand(season, min_turns, turns_in(season, season.print(setup)))
  printed = turns_in(season, season.print(min_turns.added_to(setup)))

  // Only where the sensitive fields gain may the others be planned afresh.
  if shortfalls(season, setup, printed).0 < shortfalls(season, setup, by_hand).0 { return }
  expect minutes_in(season, printed) == minutes_in(season, by_hand)
}

// Asking for a minute more either gets them all, or changes nothing. So a turn gets the most that
// it can, whether it's water, time or the field's shortfall that rules the rest out.
test "on any amount of water, a turn gets the most extra minutes that it could be given" (
  drawn: Season,
  approach: Approach,
) {
  season = drawn.with_and_without_limits()
  forecast = river_of(season.river(), season.first_hour, season.first_day())
  var planned = Bookings.new(season.setup().cooperative(), forecast)
  serve(edit planned, :everyone, approach)
  for field, paddy in planned.paddies {
    day = paddy.booked.find_where(liters => liters > 0) else continue
    var most = 0
    for wanted in 1..=40 {
      var longer = copy planned
      lengthen(edit longer, field, day, wanted)
      extra = (longer.paddies[field].booked[day] - paddy.booked[day])
        / planned.cooperative.rate_for(field)
      expect extra == wanted or extra == most
      most = extra
    }
  }
}
