// The river forecast, which has a reading for every hour. The plan covers the hour that follows
// each reading, and the other modules refer to an hour by the position of its reading.
import csv
import time
import ./units { Level, Salt }

pub data Reading { date: time.Date, hour: time.Hour, height: Level, salt: Salt }

Reading is csv.Csv { height as "height_m", salt as "salt_g_per_l" }

// The forecast's hours on one date are `first..end`. Its first and last days may be partial.
pub data Day { date: time.Date, first: Size, end: Size } where first < end <= first + 24

pub fn Day.hours(self) -> Int { @end - @first }

pub type Forecast { pub readonly readings: List<Reading>, pub readonly days: List<Day> }
  claim is_hourly(@readings) and are_days_of(@days, @readings)

// Each reading is one hour after the one before.
spec fn is_hourly(readings: [Reading]) -> Bool {
  every at, reading in readings { reading.hour_number() == readings[0].hour_number() + at }
}

spec fn Reading.hour_number(self) -> Int { 24 * @date.day_number() + @hour }

// The days cover all the readings, are split at midnight, and have their readings' dates.
spec fn are_days_of(days: [Day], readings: [Reading]) -> Bool {
  start = readings.first() else return false
  days.size == (start.hour + readings.size + 23) / 24 and every at, day in days {
    day.first == max(24 * at - start.hour, 0)
      and day.end == min(24 * (at + 1) - start.hour, readings.size)
      and day.date.day_number() == start.date.day_number() + at
  }
}

pub type ForecastError = empty | not_hourly(line: Int) | repeated_column(name: Text)

ForecastError is Shown {
  fn text(self) -> Text {
    match self {
      :empty => "there are no readings"
      :not_hourly(line) => "line {line}: each reading must be one hour after the one before"
      :repeated_column(name) => "two columns are named {name}"
    }
  }
}

// Times are the cooperative's own. They're kept as if they were UTC, and never converted.
fn Reading.moment(self) -> Moment { @date.start_of_day() + 1h * @hour }

pub fn Forecast.start(self) -> Moment { @readings[0].moment() }

pub fn Forecast.start_of(self, hour: Size) -> Moment { @start() + 1h * hour }

pub fn Forecast.end(self) -> Moment { @start_of(@readings.size) }

// Returns when the forecast starts, in minutes since 1970 began.
pub fn Forecast.first_minute(self) -> Int {
  claim every at, reading in @readings {
    result + 60 * at == 1440 * reading.date.day_number() + 60 * reading.hour
  }

  1440 * @readings[0].date.day_number() + 60 * @readings[0].hour
}

// Returns the position in `days` of the day that this hour is in.
pub fn Forecast.day_of(self, hour: Size) -> Size { (@readings[0].hour + hour) / 24 }

// A gap is refused and not filled in, since a guess at the salt could open the gate on salty water.
pub fn Forecast.parse(text: Str) -> Forecast {
  header_rules = csv.HeaderRules { duplicate_names: :first }  // Extra columns may share a name.
  var rows = csv.named_line_reader_with(csv.Options { header_rules }), readings = List<Reading>()
  for line in text.lines() {
    // The reader skips an empty line, but still counts it.
    outcome = rows.add_line(if not rows.is_mid_row() and is_blank_row(line) { "" } else { line })
    check_outcome(outcome, rows.error_line())
    if outcome is not :row { continue }

    if readings.is_empty() { check_columns(rows.names) }
    reading = rows.decode<Reading>(csv.RecordOptions { trim_cells: true })
    if readings.last() is some(previous) and reading.moment() - previous.moment() != 1h {
      fail ForecastError.not_hourly(line: rows.line)
    }

    readings.push(reading)
  }

  last_outcome = rows.end()
  check_outcome(last_outcome, rows.error_line())
  if readings.is_empty() { fail ForecastError.empty }
  Forecast { days: split_into_days(readings), readings }
}

// A spreadsheet's blank row is ",,,".
fn is_blank_row(line: Str) -> Bool {
  rows = csv.rows(line, ',') catch csv.ParseError(_) { return false }
  rows.all(row => row.all(cell => cell.is_blank()))
}

fn check_outcome(outcome: csv.LineResult, line: Int) {
  if outcome is :invalid(kind) { fail csv.ParseError { line, kind } }
}

// With two columns of salt, there'd be no telling which to believe.
fn check_columns(names: [Text]) {
  for needed in csv.column_names<Reading>() {
    if names.count(name => name.trim() == needed) > 1 {
      fail ForecastError.repeated_column(name: needed)
    }
  }
}

fn split_into_days(readings: [Reading]) -> List<Day> {
  proved require readings.size > 0 and is_hourly(readings)
  claim are_days_of(result, readings)

  var days = List<Day>(), first = 0
  spec start = readings[0]
  for at, reading in readings {
    invariant days.size == (start.hour + at + if at == readings.size { 23 } else { 0 }) / 24
    invariant at == readings.size or first == max(24 * days.size - start.hour, 0)

    if reading.hour == 23 or at == readings.size - 1 {
      days.push(Day { date: reading.date, first, end: at + 1 })
      first = at + 1
    }
  }

  days
}
