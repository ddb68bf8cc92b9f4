// Checks what the plan prints about the pumps' limits.
import ./samples { Plot, PumpOption, Setup, hectare, one_hectare, salty }

// Returns all that's printed from the pumping turns to the fields' depths.
fn pumping(setup: Setup, river: [(Int, Int)], first_hour: Int = 0) -> Text {
  printed = setup.print(river, first_hour)
  turns_onward = printed[(printed.find_bytes("PUMPING TURNS") else panic("there are no turns"))..]
  turns_onward.cut_text("\n\nFIELD DEPTHS").0
}

test "a plan with no shortage has the pump's time, and no last line" {
  setup = one_hectare.with_options([:hours(["14:00-18:00", "05:30-06:30"])])
  expect pumping(setup, salty(1)) == """
    PUMPING TURNS
    Start             Stop   Pump  Field  Liters
    2027-02-01 05:30  06:30  P0    F0     60,000
    2027-02-01 14:00  14:40  P0    F0     40,000

    PUMP TIME (minutes)
    Pump  Allowed  Used
    P0        300   100
    """
}

test "minutes that two spans share are allowed just once" {
  setup = one_hectare.with_plots([Plot { ..hectare, loss: 12 }])
    .with_options([:hours(["23:00-00:40", "00:20-01:00"])])
  expect pumping(setup, salty(2)) == """
    PUMPING TURNS
    Start             Stop   Pump  Field  Liters
    2027-02-01 00:00  01:00  P0    F0     60,000
    2027-02-01 23:00  24:00  P0    F0     60,000
    2027-02-02 00:00  01:00  P0    F0     60,000
    2027-02-02 23:00  24:00  P0    F0     60,000

    PUMP TIME (minutes)
    Pump  Allowed  Used
    P0        240   240
    """
}

test "every pump is listed, even one with no limits or no fields" {
  cuts: List<(Text, Text)> = [
    ("2027-02-02 00:00", "2027-02-03 12:00"),
    ("2027-02-03 07:30", "2027-02-04 00:00"),
  ]
  setup = Setup {
    ..one_hectare,
    pump_rates: [1000, 1000, 1000, 1000],
    pump_options: [
      [:outages([("2027-02-02 00:00", "2027-02-09 00:00")])],
      [:outages(cuts)],
      [],
      [:hours([])],
    ],
    plots: [hectare, Plot { ..hectare, pump: 1, max: 50 }],
  }

  expect pumping(setup, salty(3)) == """
    PUMPING TURNS
    Start             Stop   Pump  Field   Liters
    2027-02-01 00:00  05:00  P0    F0     300,000
    2027-02-01 00:00  03:20  P1    F1     200,000

    PUMP TIME (minutes)
    Pump  Allowed  Used
    P0      1,440   300
    P1      1,440   200
    P2      4,320     0
    P3          0     0
    Without these limits, no field would run short.
    """
}

test "a part of a day is allowed the whole daily limit" {
  setup = one_hectare.with_plots([hectare, Plot { ..hectare, stage: :flowering }])
    .with_options([:daily_limit(75)])

  expect pumping(setup, salty(1)[..12], first_hour: 12) == """
    PUMPING TURNS
    Start             Stop   Pump  Field  Liters
    2027-02-01 12:00  12:50  P0    F1     50,000
    2027-02-01 12:50  13:15  P0    F0     25,000

    PUMP TIME (minutes)
    Pump  Allowed  Used
    P0         75    75
    Without these limits, no field would run short.
    """
}

test "a daily limit doesn't count where the hours and outages leave less" {
  cuts = PumpOption.outages([
    ("2027-01-31 18:00", "2027-02-01 07:00"),
    ("2027-02-02 05:00", "2027-02-02 16:30"),
  ])
  setup = one_hectare.with_plots([hectare, Plot { ..hectare, stage: :booting }])
    .with_options([cuts, :hours(["06:00-11:00"]), :daily_limit(480)])

  expect pumping(setup, salty(2)) == """
    PUMPING TURNS
    Start             Stop   Pump  Field   Liters
    2027-02-01 07:00  10:20  P0    F1     200,000
    2027-02-01 10:20  11:00  P0    F0      40,000

    PUMP TIME (minutes)
    Pump  Allowed  Used
    P0        240   240
    Without these limits, no field would run short.
    """
}

test "a shortage of water isn't put down to the limits, which don't bind the gate" {
  setup = Setup { ..one_hectare, level_cm: 0 }.with_options([:hours(["06:00-24:00"])])
  expect pumping(setup, [(50, 4000), (6, 200), (6, 200)] + salty(1)[3..]) == """
    PUMPING TURNS
    Start             Stop   Pump  Field  Liters
    2027-02-01 06:00  07:00  P0    F0     60,000

    PUMP TIME (minutes)
    Pump  Allowed  Used
    P0      1,080    60
    Even without these limits, a field would run short.
    """
}

test "any of the names adds the section, even if it holds nothing back" {
  limit = each(PumpOption.hours(["00:00-24:00"]), :outages([]), :daily_limit(1440))
  expect pumping(one_hectare.with_options([limit]), salty(1))
    == pumping(one_hectare, salty(1))
      + "\n\nPUMP TIME (minutes)\nPump  Allowed  Used\nP0      1,440   100"
}
