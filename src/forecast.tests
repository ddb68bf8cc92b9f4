const header = "date,hour,height_m,salt_g_per_l\n"

fn refusal(rows: Str) -> Text {
  _ = Forecast.parse(header + rows) catch e { return "{e}" }
  "accepted"
}

test "a forecast is split into days at midnight" {
  forecast = Forecast.parse(header + "2027-02-28,22,1,0\n2027-02-28,23,1,0\n2027-03-01,0,-0.35,4.2")
  expect forecast.days.map(day => "{day.date} {day.first}..{day.end}")
    == ["2027-02-28 0..2", "2027-03-01 2..3"]
  expect [0, 1, 2].map(hour => Int(forecast.day_of(hour))) == [0, 0, 1]
  expect forecast.readings[2].height == -0.35 and forecast.readings[2].salt == 4.2
  expect time.format(forecast.start()) == "2027-02-28T22:00:00.000Z"
  expect forecast.end() - forecast.start() == 3h
}

test "a spreadsheet's export is read" {
  text = "\u{feff}note,hour,date,salt_g_per_l,height_m\r\nhigh, 6, 2027-02-01, 0.5, 1.2\r\n,,,,\r\n"
  expect Forecast.parse(text).readings.map(reading => reading.height.text()) == ["1.20"]
}

test "a gap, a repeat or a step back in time is refused" {
  next = each("2027-02-01,8", "2027-02-01,6", "2027-02-01,5", "2027-02-02,7")
  expect refusal("2027-02-01,6,1,0\n{next},1,0\n")
    == "line 3: each reading must be one hour after the one before"
}

test "a forecast with no readings is refused" { expect refusal("") == "there are no readings" }

test "a bad cell is refused with its line and column" {
  (row, column) = each(
    ("2027-02-01,6,1,", "salt_g_per_l"),
    ("2027-02-01,6,1,-0.1", "salt_g_per_l"),
    ("2027-02-01,6,120,0", "height_m"),
    ("2027-02-01,24,1,0", "hour"),
    ("2027-02-30,6,1,0", "date"),
  )
  expect refusal(row).contains("line 2") and refusal(row).contains(column)
}

test "a row that lacks only some of its cells isn't skipped as blank" {
  (row, column) = each((",7,1,0", "date"), (",,,0", "date"), ("2027-02-01,,,", "hour"))
  message = refusal("2027-02-01,6,1,0\n{row}\n")
  expect message.contains("line 3") and message.contains(column)
}

type Row { height: Level, salt: Salt, follows_blank: Bool }
type Rows = List<Row> where it.size > 0

// A forecast that was cut short would hide a shortage on its last days.
test "every reading is kept as written, wherever there are blank rows" (
  first_hour: time.Hour,
  rows: Rows,
) {
  new_years_eve = time.Date.parse("2027-12-31") else panic("that's a date")
  var text = Text(header), written = List<Reading>()
  for at, row in rows {
    date = new_years_eve.plus_days((first_hour + at) / 24) else panic("a forecast is short")
    hour = (first_hour + at) % 24
    if row.follows_blank { text.add([",,,\n", "\n", " , , , \n"][at % 3]) }
    text.add("{date},{hour},{row.height},{row.salt}\n")
    written.push(Reading { date, hour, height: row.height, salt: row.salt })
  }

  expect Forecast.parse(text).readings == written
}

test "a blank row is ignored above the header, and however many cells it has" {
  (above, below) = each((",,,\n", ""), ("", "  \n"), ("", ",\n"), ("", ",,,,,,\n"))
  expect Forecast.parse(above + header + "2027-02-01,6,1,0\n" + below).readings.size == 1
}

test "extra columns are ignored, even if two have the same name" {
  text = "date,hour,height_m,quality,salt_g_per_l,quality\n2027-02-01,6,1.2,good,0.5,poor\n"
  expect Forecast.parse(text).readings.map(reading => reading.salt.text()) == ["0.500"]
}

type Few = Int where 0 <= it <= 5
type Clutter = blank_row(above: Few, commas: Few, cell: Few) | column(before: Few, name: Few)

test "no blank rows or extra columns change what's read" (clutter: List<Clutter>) {
  plain = header + "2027-02-01,23,1.2,0.5\n2027-02-02,0,-0.3,4\n"
  var rows = csv.rows(plain, ',')
  for extra in clutter {
    :column(before, name) = extra else continue
    at = min(before, rows[0].size)
    rows[0].insert(at, ["note", "quality", " note", "", " ", "salt"][name])
    rows[1].insert(at, "7")
    rows[2].insert(at, "\"two,\n,,,\nlines\"")
  }

  var lines = rows.map(row => row.join(","))
  for extra in clutter {
    :blank_row(above, commas, cell) = extra else continue
    blank = Text(["", " ", "\t", "\u{a0}", `""`, `" "`][cell])
    lines.insert(min(above, lines.size), List.filled(commas + 1, blank).join(","))
  }

  text = each("", "\u{feff}") + lines.join(each("\n", "\r\n"))
  expect Forecast.parse(text).readings == Forecast.parse(plain).readings
}

test "a column that's read can't appear twice" {
  name = each("date", "hour", "height_m", "salt_g_per_l")
  text = "date,hour,height_m,salt_g_per_l,{each("", " ")}{name}\n2027-02-01,6,1,0,4\n"
  expect Forecast.parse(text) fails ForecastError.repeated_column(name: name)
}

// A decimal comma adds a cell, and would otherwise have a salt of 0,9 read as 0.
test "a row that isn't sound CSV is refused with its line, counting blank ones" {
  (row, problem) = each(
    ("2027-02-01,7,1,0,9", "a row has a different number of cells than the header"),
    ("2027-02-01,7,1", "a row has a different number of cells than the header"),
    ("2027-02-01,7,1,\"0", "a quote isn't closed"),
  )
  expect refusal(" \n2027-02-01,6,1,0\n,,,,,\n{row}\n") == "{problem}, on line 5"
}
