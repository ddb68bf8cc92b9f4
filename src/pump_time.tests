// Checks what the plan prints about the pumps' limits.
import ./samples { Plot, Setup, hectare, outages, salty }

fn limited(limits: [Text], plots: [Plot] = [hectare]) -> Setup {
  Setup {
    capacity: 1_000_000,
    level_cm: 100,
    gate_rate: 10_000,
    pump_rates: List.filled(limits.size, 1000),
    pump_limits: limits,
    plots,
  }
}

// Returns all that's printed from the pumping turns to the fields' depths.
fn pumping(setup: Setup, river: [(Int, Int)], first_hour: Int = 0) -> Text {
  printed = setup.print(river, first_hour)
  turns_onward = printed[(printed.find_bytes("PUMPING TURNS") else panic("there are no turns"))..]
  turns_onward.cut_text("\n\nFIELD DEPTHS").0
}

test "a plan with no shortage has the pump's time, and no last line" {
  expect pumping(limited([`"hours": ["14:00-18:00", "05:30-06:30"]`]), salty(1)) == """
    PUMPING TURNS
    Start             Stop   Pump  Field  Liters
    2027-02-01 05:30  06:30  P0    F0     60,000
    2027-02-01 14:00  14:40  P0    F0     40,000

    PUMP TIME (minutes)
    Pump  Allowed  Used
    P0        300   100
    """
}

test "minutes that two spans share are allowed just once" {
  setup = limited([`"hours": ["23:00-00:40", "00:20-01:00"]`], [Plot { ..hectare, loss: 12 }])
  expect pumping(setup, salty(2)) == """
    PUMPING TURNS
    Start             Stop   Pump  Field  Liters
    2027-02-01 00:00  01:00  P0    F0     60,000
    2027-02-01 23:00  24:00  P0    F0     60,000
    2027-02-02 00:00  01:00  P0    F0     60,000
    2027-02-02 23:00  24:00  P0    F0     60,000

    PUMP TIME (minutes)
    Pump  Allowed  Used
    P0        240   240
    """
}

test "every pump is listed, even one with no limits or no fields" {
  limits: List<Text> = [
    outages([("2027-02-02 00:00", "2027-02-09 00:00")]),
    outages([("2027-02-02 00:00", "2027-02-03 12:00"), ("2027-02-03 07:30", "2027-02-04 00:00")]),
    "",
    `"hours": []`,
  ]
  expect pumping(limited(limits, [hectare, Plot { ..hectare, pump: 1, max: 50 }]), salty(3)) == """
    PUMPING TURNS
    Start             Stop   Pump  Field   Liters
    2027-02-01 00:00  05:00  P0    F0     300,000
    2027-02-01 00:00  03:20  P1    F1     200,000

    PUMP TIME (minutes)
    Pump  Allowed  Used
    P0      1,440   300
    P1      1,440   200
    P2      4,320     0
    P3          0     0
    Without these limits, no field would run short.
    """
}

test "a part of a day is allowed the whole daily limit" {
  setup = limited([`"max_minutes_per_day": 75`], [hectare, Plot { ..hectare, stage: :flowering }])
  expect pumping(setup, salty(1)[..12], first_hour: 12) == """
    PUMPING TURNS
    Start             Stop   Pump  Field  Liters
    2027-02-01 12:00  12:50  P0    F1     50,000
    2027-02-01 12:50  13:15  P0    F0     25,000

    PUMP TIME (minutes)
    Pump  Allowed  Used
    P0         75    75
    Without these limits, no field would run short.
    """
}

test "a daily limit doesn't count where the hours and outages leave less" {
  cuts =
    outages([("2027-01-31 18:00", "2027-02-01 07:00"), ("2027-02-02 05:00", "2027-02-02 16:30")])
  limits = cuts + `, "hours": ["06:00-11:00"], "max_minutes_per_day": 480`
  setup = limited([limits], [hectare, Plot { ..hectare, stage: :booting }])
  expect pumping(setup, salty(2)) == """
    PUMPING TURNS
    Start             Stop   Pump  Field   Liters
    2027-02-01 07:00  10:20  P0    F1     200,000
    2027-02-01 10:20  11:00  P0    F0      40,000

    PUMP TIME (minutes)
    Pump  Allowed  Used
    P0        240   240
    Without these limits, no field would run short.
    """
}

test "a shortage of water isn't put down to the limits, which don't bind the gate" {
  setup = Setup { ..limited([`"hours": ["06:00-24:00"]`]), level_cm: 0 }
  expect pumping(setup, [(50, 4000), (6, 200), (6, 200)] + salty(1)[3..]) == """
    PUMPING TURNS
    Start             Stop   Pump  Field  Liters
    2027-02-01 06:00  07:00  P0    F0     60,000

    PUMP TIME (minutes)
    Pump  Allowed  Used
    P0      1,080    60
    Even without these limits, a field would run short.
    """
}

test "any of the names adds the section, even if it holds nothing back" {
  limits = each(`"hours": ["00:00-24:00"]`, `"outages": []`, `"max_minutes_per_day": 1440`)
  expect pumping(limited([limits]), salty(1))
    == pumping(limited([""]), salty(1))
      + "\n\nPUMP TIME (minutes)\nPump  Allowed  Used\nP0      1,440   100"
}
