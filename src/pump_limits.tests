// Checks how the turns keep to the pumps' limits, and what the plan prints about those.
import ./plan { Plan }
import ./replay { could_run_longer, follow_fields, hours_that_would_help, turns_in }
import ./samples { Plot, PumpOption, Setup, clock, fresh, given, hectare, one_hectare, salty }
import ./seasons { Season }

// Returns all that's printed from the pumping turns to the fields' depths.
fn pumping(setup: Setup, river: [(Int, Int)], first_hour: Int = 0) -> Text {
  printed = setup.print(river, first_hour)
  turns_onward = printed[(printed.find_bytes("PUMPING TURNS") else panic("there are no turns"))..]
  turns_onward.cut_text("\n\nFIELD DEPTHS").0
}

// Returns each turn's field, and its times in hours and minutes since the forecast began.
fn times(plan: Plan) -> List<Text> {
  plan.turns.map(turn => "F{turn.field} {clock(turn.start)}-{clock(turn.end)}")
}

// With no shortage, PUMP TIME has no last line.
test "a turn starts with the pump's hours, stops at a break, and goes on after it" {
  setup = one_hectare.with_options([:hours(["14:00-18:00", "05:30-06:30"])])
  expect pumping(setup, salty(1)) == """
    PUMPING TURNS
    Start             Stop   Pump  Field  Liters
    2027-02-01 05:30  06:30  P0    F0     60,000
    2027-02-01 14:00  14:40  P0    F0     40,000

    PUMP TIME (minutes)
    Pump  Allowed  Used
    P0        300   100
    """
}

test "a span that crosses midnight covers the first morning, and overlaps count just once" {
  setup = one_hectare.with_plots([Plot { ..hectare, loss: 12 }])
    .with_options([:hours(["23:00-00:40", "00:20-01:00"])])
  expect pumping(setup, salty(2)) == """
    PUMPING TURNS
    Start             Stop   Pump  Field  Liters
    2027-02-01 00:00  01:00  P0    F0     60,000
    2027-02-01 23:00  24:00  P0    F0     60,000
    2027-02-02 00:00  01:00  P0    F0     60,000
    2027-02-02 23:00  24:00  P0    F0     60,000

    PUMP TIME (minutes)
    Pump  Allowed  Used
    P0        240   240
    """
}

test "every pump is listed, even one with no limits or no fields" {
  cuts: List<(Text, Text)> = [
    ("2027-02-02 00:00", "2027-02-03 12:00"),
    ("2027-02-03 07:30", "2027-02-04 00:00"),
  ]
  setup = Setup {
    ..one_hectare,
    pump_rates: [1000, 1000, 1000, 1000],
    pump_options: [
      [:outages([("2027-02-02 00:00", "2027-02-09 00:00")])],
      [:outages(cuts)],
      [],
      [:hours([])],
    ],
    plots: [hectare, Plot { ..hectare, pump: 1, max: 50 }],
  }

  expect pumping(setup, salty(3)) == """
    PUMPING TURNS
    Start             Stop   Pump  Field   Liters
    2027-02-01 00:00  05:00  P0    F0     300,000
    2027-02-01 00:00  03:20  P1    F1     200,000

    PUMP TIME (minutes)
    Pump  Allowed  Used
    P0      1,440   300
    P1      1,440   200
    P2      4,320     0
    P3          0     0
    Without these limits, no field would run short.
    """
}

test "a part of a day has the whole limit, and a sensitive field has the first call on it" {
  setup = one_hectare.with_plots([hectare, Plot { ..hectare, stage: :flowering }])
    .with_options([:daily_limit(75)])

  expect pumping(setup, salty(1)[..12], first_hour: 12) == """
    PUMPING TURNS
    Start             Stop   Pump  Field  Liters
    2027-02-01 12:00  12:50  P0    F1     50,000
    2027-02-01 12:50  13:15  P0    F0     25,000

    PUMP TIME (minutes)
    Pump  Allowed  Used
    P0         75    75
    Without these limits, no field would run short.
    """
}

// A daily limit doesn't count where the hours and outages leave less.
test "a sensitive field has the first call on the time before an outage" {
  cuts = PumpOption.outages([
    ("2027-01-31 18:00", "2027-02-01 07:00"),
    ("2027-02-02 05:00", "2027-02-02 16:30"),
  ])
  mornings = one_hectare.with_plots([hectare, Plot { ..hectare, stage: :booting }])
    .with_options([cuts, :hours(["06:00-11:00"])])
  setup = each(mornings, mornings.with_options([:daily_limit(480)]))

  expect pumping(setup, salty(2)) == """
    PUMPING TURNS
    Start             Stop   Pump  Field   Liters
    2027-02-01 07:00  10:20  P0    F1     200,000
    2027-02-01 10:20  11:00  P0    F0      40,000

    PUMP TIME (minutes)
    Pump  Allowed  Used
    P0        240   240
    Without these limits, no field would run short.
    """
}

test "a shortage of water isn't put down to the limits, which don't bind the gate" {
  setup = Setup { ..one_hectare, level_cm: 0 }.with_options([:hours(["06:00-24:00"])])
  expect pumping(setup, [(50, 4000), (6, 200), (6, 200)] + salty(1)[3..]) == """
    PUMPING TURNS
    Start             Stop   Pump  Field  Liters
    2027-02-01 06:00  07:00  P0    F0     60,000

    PUMP TIME (minutes)
    Pump  Allowed  Used
    P0      1,080    60
    Even without these limits, a field would run short.
    """
}

test "any of the names adds the section, even if it holds nothing back" {
  limit = each(PumpOption.hours(["00:00-24:00"]), :outages([]), :daily_limit(1440))
  expect pumping(one_hectare.with_options([limit]), salty(1))
    == pumping(one_hectare, salty(1))
      + "\n\nPUMP TIME (minutes)\nPump  Allowed  Used\nP0      1,440   100"
}

test "spans that touch make no break" {
  expect times(one_hectare.with_options([:hours(["06:20-24:00", "05:30-06:20"])]).plan(salty(1)))
    == ["F0 05:30-07:10"]
}

test "a pump with an empty list of hours, or a daily limit of 0, never runs" {
  setup = one_hectare.with_options([each(PumpOption.hours([]), :daily_limit(0))])
  expect setup.plan(fresh(2)).turns.is_empty()
}

test "what an outage would keep from a field is pumped earlier, as far as it has room" {
  (max, pumped) = each((60, 300), (50, 200))
  cuts = PumpOption.outages([
    ("2027-02-03 07:30", "2027-02-09 00:00"),
    ("2027-02-02 00:00", "2027-02-03 12:00"),
  ])
  setup = one_hectare.with_plots([Plot { ..hectare, max }]).with_options([cuts])
  expect given(setup.plan(salty(3))) == [[pumped, 0, 0]]
}

test "outages outside the forecast, even those that touch it, hold nothing back" {
  cuts = PumpOption.outages([
    ("1969-02-01 00:00", "2027-02-01 00:00"),
    ("2027-02-02 00:00", "9999-02-01 00:00"),
  ])
  setup = Setup { ..one_hectare, pump_rates: [10] }.with_options([cuts])
  expect times(setup.plan(salty(1))) == ["F0 00:00-24:00"]
}

test "a daily limit is spent ahead on a sensitive field that will need more than it allows" {
  plots: List<Plot> = [hectare, Plot { ..hectare, stage: :flowering, depth: 40 }]
  expect given(one_hectare.with_plots(plots).with_options([:daily_limit(80)]).plan(salty(3)))
    == [[40, 0, 0], [40, 80, 80]]
}

test "topping up keeps to the daily limit" {
  expect given(one_hectare.with_options([:daily_limit(130)]).plan(fresh(2))) == [[130, 130]]
}

// Where no limit takes time from a pump, an early start may leave water that a field could have
// stored, as NOTES.md says.
fn is_time_limited(season: Season) -> Bool {
  any pump in 0..2 {
    season.daily_limit(pump) < 1440
      or any at in 0..season.river().size { season.allowed_in(pump, season.first_hour + at) < 60 }
  }
}

test "what the limits keep from a field on its day of need is pumped earlier" (season: Season) {
  if not is_time_limited(season) { return }
  setup = season.setup()
  turns = turns_in(season, season.print(setup))
  for at, field in follow_fields(season, setup, turns) {
    for day in 0..field.ends.size {
      for hour in hours_that_would_help(season, at, field, day) {
        expect not could_run_longer(season, turns, setup.plots[at].pump, hour)
      }
    }
  }
}

test "limits that hold nothing back leave the rest of the plan as it was" (season: Season) {
  plain = season.without_limits().setup()
  loose = plain
    .with_options([:hours(["07:20-07:10", "07:10-07:20"])])
    .with_options([:outages([]), :daily_limit(1440)], pump: 1)
  sections = season.print(loose).split_text("\n\n")
  expect sections.filter(section => not section.starts_with("PUMP TIME")).join("\n\n")
    == season.print(plain)
}
