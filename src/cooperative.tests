import ./samples { PumpOption }

const sample = `
  {
    "salt_limit_g_per_l": 1.5,
    "canal": {"capacity_liters": 900000, "empty_m": -0.5, "full_m": 1.3, "level_m": 0.2,
              "gate_liters_per_minute": 5000, "loss_liters_per_day": 100},
    "pumps": [{"name": "North", "liters_per_minute": 900}, {"name": "South", "liters_per_minute": 500}],
    "fields": [
      {"name": "Bà Tư", "pump": "south", "stage": "flowering", "area_m2": 1001,
       "depth_mm": 40, "min_mm": 30, "max_mm": 80, "loss_mm_per_day": 6.5},
      {"name": "Ông Sáu", "pump": "North", "stage": "ripening", "area_m2": 2000,
       "depth_mm": 10, "min_mm": 0, "max_mm": 0, "loss_mm_per_day": 5}
    ]
  }
  `

fn refusal(from: Str, to: Str) -> Text {
  _ = Cooperative.parse(sample.replace(from, to)) catch e { return "{e}" }
  "accepted"
}

test "each field is matched with its pump, whatever the capitals" {
  cooperative = Cooperative.parse(sample)
  expect cooperative.pump_of_field == [1, 0]
  expect cooperative.rate_for(0) == 500
}

test "depths become liters, and a loss is rounded up" {
  field = Cooperative.parse(sample).fields[0]
  expect (field.start_liters(), field.min_liters(), field.max_liters()) == (40_040, 30_030, 80_080)
  expect field.loss_in(24) == 6507 and field.loss_in(6) == 1627
}

test "names have to be there, and to differ" {
  expect refusal("Ông Sáu", "bà tư ") == `two fields are named "bà tư "`
  expect refusal(`"South"`, `"north"`) == `two pumps are named "north"`
  expect refusal("Ông Sáu", " ") == "a field has a blank name"
  expect refusal("south", "East") == `field "Bà Tư": there is no pump named "East"`
}

test "a wanted range has to hold a day's loss and a minute's pumping" {
  expect refusal(`"max_mm": 80`, `"max_mm": 37`) == "accepted"
  expect refusal(`"max_mm": 80`, `"max_mm": 36`)
    .starts_with(`field "Bà Tư": max_mm must be at least 7 above min_mm`)

  // The day's loss alone would still fit in 7 mm.
  expect refusal(`"max_mm": 80, "loss_mm_per_day": 6.5`, `"max_mm": 37, "loss_mm_per_day": 6.6`)
    .starts_with(`field "Bà Tư": max_mm must be at least 8 above min_mm`)
}

test "only a field that isn't at a sensitive stage may be drained" {
  expect refusal("ripening", each("ripening", "tillering")) == "accepted"
  expect refusal(`"min_mm": 30`, `"min_mm": 1`) == "accepted"

  stage = each("seedling", "booting", "flowering")
  expect refusal("ripening", stage)
    == "field \"Ông Sáu\": a min_mm of 0 means draining, and a {stage} field can't be drained"
}

test "a name that the file shouldn't have is refused, even if none is missing" {
  (beside, line, column) = each(
    (`"empty_m"`, `"canal": line 3`, 40),
    (`"pumps"`, "line 5", 3),
    (`"liters_per_minute": 900`, `"pumps[0]": line 5`, 31),
    (`"depth_mm": 10`, `"fields[1]": line 10`, 6),
  )
  expect refusal(beside, `"rain_mm": 3, ` + beside)
    == "{line}: the name at column {column} isn't allowed here"
}

test "a value that makes no sense is refused by its name" {
  (from, to, message) = each(
    (`"max_mm": 80`, `"max_mm": 20`, "min_mm must not be above max_mm"),
    (`"full_m": 1.3`, `"full_m": -0.5`, "empty_m must be below full_m"),
    (`"level_m": 0.2`, `"level_m": 1.31`, "level_m must be between empty_m and full_m"),
    ("900000", "0", "canal.capacity_liters"),
    ("1001", "0", "fields[0].area_m2"),
    ("6.5", "-1", "fields[0].loss_mm_per_day"),
    ("flowering", "blooming", "fields[0].stage"),
    (": 500}", ": 0}", "pumps[1].liters_per_minute"),
    ("loss_liters_per_day", "loss_litres_per_day", "loss_lit"),
  )
  expect refusal(from, to).contains(message)
}

test "a depth may be up to a meter" {
  expect refusal(`"max_mm": 80`, `"max_mm": 1000`) == "accepted"
  expect refusal(`"max_mm": 80`, `"max_mm": 1001`).contains("fields[0].max_mm")
}

fn limit_refusal(members: Str) -> Text { refusal(": 500}", ": 500, {members}}") }

fn outage_refusal(times: [(Text, Text)]) -> Text { limit_refusal(PumpOption.outages(times).json()) }

test "a span may cross midnight, or end there" {
  span = each("22:00-02:00", "22:00-00:00", "00:00-24:00", "23:59-24:00", "00:01-00:00")
  expect limit_refusal("\"hours\": [\"{span}\"]") == "accepted"
}

test "a malformed or impossible span is refused by its pump's name" {
  span = each(
    "",
    "06:00",
    "6:00-07:00",
    "06:00-7:00",
    "06:0-07:00",
    "06:00 - 07:00",
    "+6:00-07:00",
    "06:00-07:00-08:00",
    "06:00:00-07:00",
    "06.00-07.00",
    "06:60-08:00",
    "06:00-24:01",
    "06:00-25:00",
    "24:00-02:00",
    "24:00-24:00",
  )
  expect limit_refusal("\"hours\": [\"05:00-05:30\", \"{span}\"]")
    == "pump \"South\": \"{span}\" isn't a span of hours, such as \"05:30-09:30\""
}

test "a span with equal ends is refused" {
  span = each("06:00-06:00", "00:00-00:00")
  expect limit_refusal("\"hours\": [\"{span}\"]")
    == "pump \"South\": the span \"{span}\" must not end when it starts"
}

test "hours that aren't a list of spans are refused" {
  expect limit_refusal(`"hours": ` + each(`"06:00-07:00"`, "null", "[6]", "[null]", `{}`))
    == `pump "South": hours must be a list, such as ["05:30-09:30"]`
}

test "an outage may be a minute long, or lie in any year" {
  times: List<(Text, Text)> = [
    ("2028-02-29 23:59", "2028-03-01 00:00"),
    ("0000-01-01 00:00", "9999-12-31 23:59"),
  ]
  expect outage_refusal(times) == "accepted"
}

test "a malformed or impossible time in an outage is refused by its pump's name" {
  written = each(
    "",
    "2027-02-02",
    "07:30",
    "2027-02-02T07:30",
    "2027-02-02  07:30",
    "2027-2-2 07:30",
    "2027-02-02 7:30",
    "2027-02-02 07:30:00",
    "2027-02-29 07:30",
    "2027-13-01 07:30",
    "2027-02-02 07:60",
    "2027-02-02 24:00",
  )
  (from, until) = each((written, "2030-01-01 00:00"), ("2020-01-01 00:00", written))
  expect outage_refusal([(from, until)])
    == "pump \"South\": \"{written}\" isn't a date and time, such as \"2027-02-02 07:30\""
}

test "an outage has to end after it starts" {
  until = each("2027-02-01 07:30", "2027-02-01 16:30", "2027-01-31 18:00")
  expect outage_refusal([("2027-02-01 16:30", until)])
    == `pump "South": the outage from 2027-02-01 16:30 must end after it starts`
}

test "outages that aren't a list with just those two names are refused" {
  written = each(
    "null",
    `["2027-02-02 07:30"]`,
    `[{"from": "2027-02-02 07:30"}]`,
    `[{"from": 7, "until": 16}]`,
    `{"from": "2027-02-02 07:30", "until": "2027-02-02 16:30"}`,
    `[{"from": "2027-02-02 07:30", "until": "2027-02-02 16:30", "why": "repairs"}]`,
  )
  expect limit_refusal(`"outages": ` + written)
    == `pump "South": outages must be a list, and each must have just a "from" and an "until"`
}

test "a daily limit is a whole number from 0 to 1440" {
  expect limit_refusal(`"max_minutes_per_day": ` + each("0", "1440")) == "accepted"

  written = each("-1", "1441", "7.5", "99999999999999999999", `"480"`, "null", "[480]")
  expect limit_refusal(`"max_minutes_per_day": ` + written)
    == `pump "South": max_minutes_per_day must be a whole number from 0 to 1440`
}

test "a least length for turns is a whole number from 1 to 1440" {
  expect limit_refusal(`"min_turn_minutes": ` + each("1", "1440")) == "accepted"

  written = each("0", "-1", "1441", "7.5", "99999999999999999999", `"15"`, "null", "true", "[15]")
  expect limit_refusal(`"min_turn_minutes": ` + written)
    == `pump "South": min_turn_minutes must be a whole number from 1 to 1440`
}
