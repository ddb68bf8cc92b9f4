// These tests run the real main on a simulated machine.
import server/scenarios { CommandResult, run_command, write_file }

const two_fields = `
  {
    "salt_limit_g_per_l": 1,
    "canal": {"capacity_liters": 100000, "empty_m": 0, "full_m": 1, "level_m": 0,
              "gate_liters_per_minute": 500, "loss_liters_per_day": 2400},
    "pumps": [{"name": "North", "liters_per_minute": 100}],
    "fields": [
      {"name": "Ông Sáu", "pump": "North", "stage": "tillering", "area_m2": 2400,
       "depth_mm": 32, "min_mm": 30, "max_mm": 50, "loss_mm_per_day": 10},
      {"name": "Bà Tư", "pump": "North", "stage": "flowering", "area_m2": 2400,
       "depth_mm": 52, "min_mm": 50, "max_mm": 80, "loss_mm_per_day": 10}
    ]
  }
  `

// One fresh high tide in the evening, and then a day on which the river is higher still, but salty.
fn river() -> Text {
  var text = """
    date,hour,height_m,salt_g_per_l
    2027-02-01,20,0.00,0.2
    2027-02-01,21,0.40,0.3
    2027-02-01,22,0.60,0.5
    2027-02-01,23,0.45,0.9

    """
  for hour in 0..24 { text.add("2027-02-02,{hour},0.90,1.0\n") }
  text
}

fn with_tool(scene: fn()) {
  forecast = river()
  files: [(Str, [u8])] = [("coop.json", two_fields), ("river.csv", forecast)]
  scenarios.run(main, autostart: false, files: files, scene)
}

const printed_plan = """
  Water plan from 2027-02-01 20:00 to 2027-02-03 00:00

  FIRST SHORTAGE: 2027-02-02
  Field    Stage      Depth (mm)  Wanted
  Ông Sáu  tillering        29.0   30-50

  GATE TIMES
  Open              Close             Liters  Canal at close
  2027-02-01 21:00  2027-02-01 23:00  45,100          0.45 m

  PUMPING TURNS
  Start             Stop   Pump   Field    Liters
  2027-02-02 00:00  03:52  North  Bà Tư    23,200
  2027-02-02 03:52  07:21  North  Ông Sáu  20,900

  FIELD DEPTHS (mm)
  Field    Stage      Wanted  Start  Lowest   End  Days short  First short
  Ông Sáu  tillering   30-50   32.0    29.0  29.0           1  2027-02-02
  Bà Tư    flowering   50-80   52.0    50.0  50.0           0  -

  WATER ACCOUNT (liters)
                       Start      In  Pumped out    Lost      End
  Canal                    0  45,100      44,100   1,000        0
  Ông Sáu             76,800  20,900           0  28,000   69,700
  Bà Tư              124,800  23,200           0  28,000  120,000
  Whole cooperative  201,600  45,100           0  57,000  189,700

  """

test "the plan is printed" with scenarios {
  with_tool(() => {
    expect run_command("coop.json river.csv") == CommandResult { stdout: printed_plan }
  })
}

test "a mistake in a file exits with 1, and a missing file with 2" with scenarios {
  with_tool(() => {
    write_file("empty.csv", "date,hour,height_m,salt_g_per_l\n")
    expect run_command("coop.json empty.csv")
      == CommandResult { exit_code: 1, stderr: "water-turns: empty.csv: there are no readings\n" }

    write_file("twice.json", two_fields.replace("Ông Sáu", "Bà Tư"))
    expect run_command("twice.json river.csv") == CommandResult {
      exit_code: 1,
      stderr: "water-turns: twice.json: two fields are named \"Bà Tư\"\n",
    }

    expect run_command("coop.json x")
      == CommandResult { exit_code: 2, stderr: "water-turns: x: no such file or folder\n" }
  })
}

test "a mistake in a pump's limits exits with 1, and names the pump" with scenarios {
  (limits, message) = each(
    (`"hours": ["06:00-06:00"]`, `the span "06:00-06:00" must not end when it starts`),
    (
      `"outages": [{"from": "2027-02-01 16:30", "until": "2027-02-01 07:30"}]`,
      "the outage from 2027-02-01 16:30 must end after it starts",
    ),
    (`"min_turn_minutes": 0`, "min_turn_minutes must be a whole number from 1 to 1440"),
    (`"min_turn_minutes": 7.5`, "min_turn_minutes must be a whole number from 1 to 1440"),
  )
  with_tool(() => {
    write_file("coop.json", two_fields.replace(": 100}", ": 100, {limits}}"))
    expect run_command("coop.json river.csv") == CommandResult {
      exit_code: 1,
      stderr: "water-turns: coop.json: pump \"North\": {message}\n",
    }
  })
}

test "seedlings that want 0-30 mm are a mistake in the file, and not a field to drain"
    with scenarios {
  seedlings = two_fields
    .replace("flowering", "seedling")
    .replace(`"min_mm": 50, "max_mm": 80`, `"min_mm": 0, "max_mm": 30`)
  with_tool(() => {
    write_file("coop.json", seedlings)
    expect run_command("coop.json river.csv") == CommandResult {
      exit_code: 1,
      stderr: "water-turns: coop.json: field \"Bà Tư\": "
        + "a min_mm of 0 means draining, and a seedling field can't be drained\n",
    }
  })
}

test "a wrong command line exits with 2" with scenarios {
  (arguments, count) = each(("", "few"), ("coop.json", "few"), ("coop.json river.csv x", "many"))
  with_tool(() => {
    expect run_command(arguments) == CommandResult {
      exit_code: 2,
      stderr: "water-turns: too {count} arguments for COOPERATIVE RIVER: expected 2 (see --help)\n",
    }
  })
}

test "the largest and smallest amounts are planned without overflow" {
  (capacity, area, rate) = each(
    ("1000000000000", "10000000", "100000000"),
    ("1000000000000", "1", "1"),
    ("1", "10000000", "100000000"),
  )
  text = two_fields
    .replace(`"capacity_liters": 100000`, "\"capacity_liters\": {capacity}")
    .replace(`"empty_m": 0, "full_m": 1`, `"empty_m": -100, "full_m": 100`)
    .replace(`_per_day": 2400`, "_per_day\": {each("0", "1000000000000")}")
    .replace(`"area_m2": 2400`, "\"area_m2\": {area}")
    .replace(`_per_minute": 500`, "_per_minute\": {rate}")
    .replace(`_per_minute": 100}`, "_per_minute\": {rate}}")
    .replace(`"max_mm": 80, "loss_mm_per_day": 10`, `"max_mm": 1000, "loss_mm_per_day": 900`)
  plan = schedule(Cooperative.parse(text), Forecast.parse(river().replace("0.60", "100")))
  expect report(plan).contains("Whole cooperative")
}

// Changes one byte of a file, or cuts the file off there.
fn damage(text: Str, position: u16, new_byte: u8?) -> List<u8> {
  var bytes = copy text.bytes
  at = Int(position) % bytes.size
  if new_byte is some(byte) { bytes[at] = byte } else { bytes.truncate(at) }
  bytes
}

test "a damaged file gives a whole plan or one line that names the file" (
  is_river: Bool,
  position: u16,
  new_byte: u8?,
) with scenarios {
  (name, text) = if is_river { ("river.csv", river()) } else { ("coop.json", Text(two_fields)) }
  damaged = damage(text, position, new_byte)
  with_tool(() => {
    write_file(name, damaged)
    result = run_command("coop.json river.csv")
    if result.exit_code == 0 {
      expect result.stdout.contains("Whole cooperative") and result.stderr == ""
    } else {
      expect result.exit_code == if damaged.utf8() is none { 2 } else { 1 }
      expect result.stdout == "" and result.stderr.lines().size == 1
      expect result.stderr.starts_with("water-turns: {name}: ")
    }
  })
}
