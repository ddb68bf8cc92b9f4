// These tests run the real main on a simulated machine.
import server/scenarios { CommandResult, run_command, write_file }

const two_fields = `
  {
    "salt_limit_g_per_l": 1,
    "canal": {"capacity_liters": 100000, "empty_m": 0, "full_m": 1, "level_m": 0,
              "gate_liters_per_minute": 500, "loss_liters_per_day": 2400},
    "pumps": [{"name": "North", "liters_per_minute": 100}],
    "fields": [
      {"name": "Ông Sáu", "pump": "North", "stage": "tillering", "area_m2": 2400,
       "depth_mm": 32, "min_mm": 30, "max_mm": 50, "loss_mm_per_day": 10},
      {"name": "Bà Tư", "pump": "North", "stage": "flowering", "area_m2": 2400,
       "depth_mm": 52, "min_mm": 50, "max_mm": 80, "loss_mm_per_day": 10}
    ]
  }
  `

// One fresh high tide in the evening, and then a day on which the river is higher still, but salty.
fn river() -> Text {
  var text = """
    date,hour,height_m,salt_g_per_l
    2027-02-01,20,0.00,0.2
    2027-02-01,21,0.40,0.3
    2027-02-01,22,0.60,0.5
    2027-02-01,23,0.45,0.9

    """
  for hour in 0..24 { text.add("2027-02-02,{hour},0.90,1.0\n") }
  text
}

fn with_tool(scene: fn()) {
  forecast = river()
  files: [(Str, [u8])] = [("coop.json", two_fields), ("river.csv", forecast)]
  scenarios.run(main, autostart: false, files: files, scene)
}

const printed_plan = """
  Water plan from 2027-02-01 20:00 to 2027-02-03 00:00

  FIRST SHORTAGE: 2027-02-02
  Field    Stage      Depth (mm)  Wanted
  Ông Sáu  tillering        29.0   30-50

  GATE TIMES
  Open              Close             Liters  Canal at close
  2027-02-01 21:00  2027-02-01 23:00  45,100          0.45 m

  PUMPING TURNS
  Start             Stop   Pump   Field    Liters
  2027-02-02 00:00  03:52  North  Bà Tư    23,200
  2027-02-02 03:52  07:21  North  Ông Sáu  20,900

  FIELD DEPTHS (mm)
  Field    Stage      Wanted  Start  Lowest   End  Days short  First short
  Ông Sáu  tillering   30-50   32.0    29.0  29.0           1  2027-02-02
  Bà Tư    flowering   50-80   52.0    50.0  50.0           0  -

  WATER ACCOUNT (liters)
                       Start      In  Pumped out    Lost      End
  Canal                    0  45,100      44,100   1,000        0
  Ông Sáu             76,800  20,900           0  28,000   69,700
  Bà Tư              124,800  23,200           0  28,000  120,000
  Whole cooperative  201,600  45,100           0  57,000  189,700

  """

test "the plan is printed" with scenarios {
  with_tool(() => {
    expect run_command("coop.json river.csv") == CommandResult { stdout: printed_plan }
  })
}

test "a mistake in a file exits with 1, and a missing file with 2" with scenarios {
  with_tool(() => {
    write_file("empty.csv", "date,hour,height_m,salt_g_per_l\n")
    expect run_command("coop.json empty.csv")
      == CommandResult { exit_code: 1, stderr: "water-turns: empty.csv: there are no readings\n" }

    write_file("twice.json", two_fields.replace("Ông Sáu", "Bà Tư"))
    expect run_command("twice.json river.csv") == CommandResult {
      exit_code: 1,
      stderr: "water-turns: twice.json: two fields are named \"Bà Tư\"\n",
    }

    expect run_command("coop.json x")
      == CommandResult { exit_code: 2, stderr: "water-turns: x: no such file or folder\n" }
  })
}

test "a mistake in a pump's limits exits with 1, and names the pump" with scenarios {
  (limits, message) = each(
    (`"hours": ["06:00-06:00"]`, `the span "06:00-06:00" must not end when it starts`),
    (
      `"outages": [{"from": "2027-02-01 16:30", "until": "2027-02-01 07:30"}]`,
      "the outage from 2027-02-01 16:30 must end after it starts",
    ),
    (`"min_turn_minutes": 0`, "min_turn_minutes must be a whole number from 1 to 1440"),
    (`"min_turn_minutes": 7.5`, "min_turn_minutes must be a whole number from 1 to 1440"),
  )
  with_tool(() => {
    write_file("coop.json", two_fields.replace(": 100}", ": 100, {limits}}"))
    expect run_command("coop.json river.csv") == CommandResult {
      exit_code: 1,
      stderr: "water-turns: coop.json: pump \"North\": {message}\n",
    }
  })
}

test "seedlings that want 0-30 mm are a mistake in the file, and not a field to drain"
    with scenarios {
  seedlings = two_fields
    .replace("flowering", "seedling")
    .replace(`"min_mm": 50, "max_mm": 80`, `"min_mm": 0, "max_mm": 30`)
  with_tool(() => {
    write_file("coop.json", seedlings)
    expect run_command("coop.json river.csv") == CommandResult {
      exit_code: 1,
      stderr: "water-turns: coop.json: field \"Bà Tư\": "
        + "a min_mm of 0 means draining, and a seedling field can't be drained\n",
    }
  })
}

test "a wrong command line exits with 2" with scenarios {
  (arguments, count) = each(("", "few"), ("coop.json", "few"), ("coop.json river.csv x", "many"))
  with_tool(() => {
    expect run_command(arguments) == CommandResult {
      exit_code: 2,
      stderr: "water-turns: too {count} arguments for COOPERATIVE RIVER: expected 2 (see --help)\n",
    }
  })
}

// The canal runs from 0 to 1 m, and loses `leak` liters a day.
fn cooperative_file(
  capacity: Int,
  level: Str,
  gate_rate: Int,
  leak: Int = 0,
  pumps: Str = "",
  fields: [Text] = [],
) -> Text {
  """
    \{"salt_limit_g_per_l": 1,
     "canal": \{"capacity_liters": {capacity}, "empty_m": 0, "full_m": 1, "level_m": {level},
       "gate_liters_per_minute": {gate_rate}, "loss_liters_per_day": {leak}},
     "pumps": [{pumps}], "fields": [{fields.join(",")}]}
    """
}

// The field wants at least 30 mm, and loses 10 a day.
fn field_entry(name: Str, stage: Str, area: Int, depth: Int, max: Int, pump: Str = "P") -> Text {
  """
    \{"name": "{name}", "pump": "{pump}", "stage": "{stage}", "area_m2": {area},
     "depth_mm": {depth}, "min_mm": 30, "max_mm": {max}, "loss_mm_per_day": 10}
    """
}

const slow_pump = `{"name": "P", "liters_per_minute": 100}`

// Each reading is a height and salt, as they're written in the file.
fn river_file(readings: [Str]) -> Text {
  var text = "date,hour,height_m,salt_g_per_l\n"
  for at, reading in readings { text.add("2027-02-0{1 + at / 24},{at % 24},{reading}\n") }
  text
}

fn salty_river_file(hours: Size) -> Text { river_file(List.filled(hours, "0.80,3.000"[..])) }

fn expect_result(cooperative: Str, forecast: Str, expected: CommandResult) {
  files: [(Str, [u8])] = [("coop.json", cooperative), ("river.csv", forecast)]
  scenarios.run(main, autostart: false, files: files, () => {
    expect run_command("coop.json river.csv") == expected
  })
}

fn one_hectare_file(name: Str, stage: Str, max: Int) -> Text {
  pumps = `{"name": "North", "liters_per_minute": 1000}`
  fields = [field_entry(name, stage, 10_000, 30, max, pump: "north ")]
  cooperative_file(1_000_000, "1", 10_000, pumps: pumps, fields: fields)
}

test "a spreadsheet's export is planned, with a pump's name in other capitals" with scenarios {
  var export = "\u{feff}note,hour,date,salt_g_per_l,height_m\r\n"
  for hour in 0..24 {
    note = if hour == 6 { `"dawn, calm"` } else { "" }
    export.add("{note},{hour},2027-02-01,3,0.8\r\n")
    if hour % 12 == 11 { export.add(",,,,\r\n") }
  }

  expect_result(one_hectare_file("Bà Tư", "flowering", 60), export, CommandResult {
    stdout: """
      Water plan from 2027-02-01 00:00 to 2027-02-02 00:00

      NO SHORTAGE: no field runs short in this forecast.

      GATE TIMES
      None.

      PUMPING TURNS
      Start             Stop   Pump   Field   Liters
      2027-02-01 00:00  01:40  North  Bà Tư  100,000

      FIELD DEPTHS (mm)
      Field  Stage      Wanted  Start  Lowest   End  Days short  First short
      Bà Tư  flowering   30-60   30.0    30.0  30.0           0  -

      WATER ACCOUNT (liters)
                             Start       In  Pumped out     Lost        End
      Canal              1,000,000        0     100,000        0    900,000
      Bà Tư                300,000  100,000           0  100,000    300,000
      Whole cooperative  1,300,000        0           0  100,000  1,200,000

      """,
  })
}

test "the gate is shut on both sides of a reading that's at the salt limit" with scenarios {
  forecast = river_file(["0.90,0.999", "0.90,0.999", "0.90,1.000", "0.90,0.000", "0.90,0.000"])
  expect_result(cooperative_file(100_000, "0", 100), forecast, CommandResult {
    stdout: """
      Water plan from 2027-02-01 00:00 to 2027-02-01 05:00

      NO SHORTAGE: no field runs short in this forecast.

      GATE TIMES
      Open              Close             Liters  Canal at close
      2027-02-01 00:00  2027-02-01 01:00   6,000          0.06 m
      2027-02-01 03:00  2027-02-01 04:00   6,000          0.12 m

      PUMPING TURNS
      None.

      FIELD DEPTHS (mm)
      None.

      WATER ACCOUNT (liters)
                         Start      In  Pumped out  Lost     End
      Canal                  0  12,000           0     0  12,000
      Whole cooperative      0  12,000           0     0  12,000

      """,
  })
}

test "two rows of the gate times that touch are printed with one hold" with scenarios {
  forecast = river_file(["1.20,0.000", "0.99,0.000", "1.20,0.000", "1.20,0.000", "0.20,0.000"])
  expect_result(cooperative_file(1_000_000, "0.2", 20_000, leak: 24_000), forecast, CommandResult {
    stdout: """
      Water plan from 2027-02-01 00:00 to 2027-02-01 05:00

      NO SHORTAGE: no field runs short in this forecast.

      GATE TIMES
      Open              Close              Liters  Canal at close
      2027-02-01 00:00  2027-02-01 01:00  790,000          0.99 m
      2027-02-01 01:00  2027-02-01 03:00   12,000          1.00 m

      HOLD THE CANAL AT 1.00 m
      From              Until
      2027-02-01 00:40  2027-02-01 03:00

      PUMPING TURNS
      None.

      FIELD DEPTHS (mm)
      None.

      WATER ACCOUNT (liters)
                           Start       In  Pumped out   Lost      End
      Canal              200,000  802,000           0  5,000  997,000
      Whole cooperative  200,000  802,000           0  5,000  997,000

      """,
  })
}

test "a field that starts too deep sinks, and one that starts too low isn't short" with scenarios {
  fields = [
    field_entry("Deep", "tillering", 1000, 120, 80),
    field_entry("Low", "booting", 1000, 10, 80),
  ]
  cooperative = cooperative_file(100_000, "1", 10_000, pumps: slow_pump, fields: fields)
  expect_result(cooperative, salty_river_file(48), CommandResult {
    stdout: """
      Water plan from 2027-02-01 00:00 to 2027-02-03 00:00

      NO SHORTAGE: no field runs short in this forecast.

      GATE TIMES
      None.

      PUMPING TURNS
      Start             Stop   Pump  Field  Liters
      2027-02-01 00:00  05:00  P     Low    30,000
      2027-02-02 00:00  01:40  P     Low    10,000

      FIELD DEPTHS (mm)
      Field  Stage      Wanted  Start  Lowest    End  Days short  First short
      Deep   tillering   30-80  120.0   100.0  100.0           0  -
      Low    booting     30-80   10.0    30.0   30.0           0  -

      WATER ACCOUNT (liters)
                           Start      In  Pumped out    Lost      End
      Canal              100,000       0      40,000       0   60,000
      Deep               120,000       0           0  20,000  100,000
      Low                 10,000  40,000           0  20,000   30,000
      Whole cooperative  230,000       0           0  40,000  190,000

      """,
  })
}

test "the drier field gets its water first, though the turns are as listed" with scenarios {
  fields = [
    field_entry("Wide", "tillering", 4000, 30, 80),
    field_entry("Small", "tillering", 1000, 25, 80),
  ]
  cooperative = cooperative_file(100_000, "0.2", 10_000, pumps: slow_pump, fields: fields)
  expect_result(cooperative, salty_river_file(24), CommandResult {
    stdout: """
      Water plan from 2027-02-01 00:00 to 2027-02-02 00:00

      FIRST SHORTAGE: 2027-02-01
      Field  Stage      Depth (mm)  Wanted
      Wide   tillering        21.2   30-80

      GATE TIMES
      None.

      PUMPING TURNS
      Start             Stop   Pump  Field  Liters
      2027-02-01 00:00  00:50  P     Wide    5,000
      2027-02-01 00:50  03:20  P     Small  15,000

      FIELD DEPTHS (mm)
      Field  Stage      Wanted  Start  Lowest   End  Days short  First short
      Wide   tillering   30-80   30.0    21.2  21.2           1  2027-02-01
      Small  tillering   30-80   25.0    30.0  30.0           0  -

      WATER ACCOUNT (liters)
                           Start      In  Pumped out    Lost      End
      Canal               20,000       0      20,000       0        0
      Wide               120,000   5,000           0  40,000   85,000
      Small               25,000  15,000           0  10,000   30,000
      Whole cooperative  165,000       0           0  50,000  115,000

      """,
  })
}

test "a gap in the forecast exits with 1, and names the line" with scenarios {
  forecast = salty_river_file(6).replace("2027-02-01,3,0.80,3.000\n", "")
  expect_result(one_hectare_file("Bà Tư", "flowering", 60), forecast, CommandResult {
    exit_code: 1,
    stderr: "water-turns: river.csv: line 5: each reading must be one hour after the one before\n",
  })
}

test "a wanted range that's too narrow exits with 1, and names the field" with scenarios {
  expect_result(one_hectare_file("Narrow", "tillering", 40), salty_river_file(6), CommandResult {
    exit_code: 1,
    stderr: "water-turns: coop.json: field \"Narrow\": max_mm must be at least 11 above min_mm, "
      + "to hold a day's loss and a minute's pumping\n",
  })
}

test "the largest and smallest amounts are planned without overflow" {
  (capacity, area, rate) = each(
    ("1000000000000", "10000000", "100000000"),
    ("1000000000000", "1", "1"),
    ("1", "10000000", "100000000"),
  )
  text = two_fields
    .replace(`"capacity_liters": 100000`, "\"capacity_liters\": {capacity}")
    .replace(`"empty_m": 0, "full_m": 1`, `"empty_m": -100, "full_m": 100`)
    .replace(`_per_day": 2400`, "_per_day\": {each("0", "1000000000000")}")
    .replace(`"area_m2": 2400`, "\"area_m2\": {area}")
    .replace(`_per_minute": 500`, "_per_minute\": {rate}")
    .replace(`_per_minute": 100}`, "_per_minute\": {rate}}")
    .replace(`"max_mm": 80, "loss_mm_per_day": 10`, `"max_mm": 1000, "loss_mm_per_day": 900`)
  plan = schedule(Cooperative.parse(text), Forecast.parse(river().replace("0.60", "100")))
  expect report(plan, diagnose(plan)).contains("Whole cooperative")
}

// Changes one byte of a file, or cuts the file off there.
fn damage(text: Str, position: u16, new_byte: u8?) -> List<u8> {
  var bytes = copy text.bytes
  at = Int(position) % bytes.size
  if new_byte is some(byte) { bytes[at] = byte } else { bytes.truncate(at) }
  bytes
}

test "a damaged file gives a whole plan or one line that names the file" (
  is_river: Bool,
  position: u16,
  new_byte: u8?,
) with scenarios {
  (name, text) = if is_river { ("river.csv", river()) } else { ("coop.json", Text(two_fields)) }
  damaged = damage(text, position, new_byte)
  with_tool(() => {
    write_file(name, damaged)
    result = run_command("coop.json river.csv")
    if result.exit_code == 0 {
      expect result.stdout.contains("Whole cooperative") and result.stderr == ""
    } else {
      expect result.exit_code == if damaged.utf8() is none { 2 } else { 1 }
      expect result.stdout == "" and result.stderr.lines().size == 1
      expect result.stderr.starts_with("water-turns: {name}: ")
    }
  })
}
