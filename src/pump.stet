// A pump, and the limits on when it may run.
import json { Json, RawJson }
import time
import ./units { LitersPerMinute }

pub type MinutesInDay = Int where 0 <= it <= 1440
pub type TurnMinutes = Int where 1 <= it <= 1440

// The minutes `from..until` after each midnight. It crosses midnight if `until` is the smaller.
pub data Span { from: MinutesInDay, until: MinutesInDay } where from < 1440, from != until

pub fn Span.covers(self, clock: Int) -> Bool {
  claim if 0 <= clock < 1440 { result == @includes(clock) }

  if @from < @until { @from <= clock < @until } else { clock >= @from or clock < @until }
}

// The minutes `from..until`, counted from when 1970 began.
pub data Outage { from: Int, until: Int } where from < until

pub data Limits {
  hours: List<Span> = [Span { from: 0, until: 1440 }],
  outages: List<Outage> = [],
  daily_limit: MinutesInDay? = none,
}

// `limits` is none if the file gives the pump none of their names. `min_turn` is only a
// preference, and is 1 if the file gives none.
pub data Pump { name: Text, rate: LitersPerMinute, limits: Limits?, min_turn: TurnMinutes }

// Whether this minute, counted from when 1970 began, is within the hours and outside the outages.
pub spec fn Pump.may_run(self, minute: Int) -> Bool {
  if @limits is some(limits) { limits.allow(minute) } else { true }
}

pub spec fn Limits.allow(self, minute: Int) -> Bool {
  (any span in @hours { span.includes(minute.floor_mod(1440)) })
    and every outage in @outages { not outage.includes(minute) }
}

pub spec fn Outage.includes(self, minute: Int) -> Bool { @from <= minute < @until }

// A span that ends earlier than it starts runs on into the next day.
pub spec fn Span.includes(self, clock: Int) -> Bool {
  end = if @until < @from { @until + 1440 } else { @until }
  @from <= clock < end or @from <= clock + 1440 < end
}

pub fn Pump.daily_limit(self) -> MinutesInDay? { (try @limits).daily_limit }

// A pump as it's written in the file. Its optional names are read afterward, so that the message
// for any mistake in them can name the pump.
pub data PumpEntry {
  name: Text,
  rate: LitersPerMinute,
  hours: RawJson?,
  outages: RawJson?,
  daily_limit: RawJson?,
  min_turn: RawJson?,
}

pub PumpEntry is Json {
  rate as "liters_per_minute"
  daily_limit as "max_minutes_per_day"
  min_turn as "min_turn_minutes"
}

data OutageEntry { from: Text, until: Text }

OutageEntry is Json

pub type PumpMistake =
  | malformed_hours
  | malformed_span(Text)
  | equal_ends(Text)
  | malformed_outages
  | malformed_time(Text)
  | early_end(from: Text)
  | bad_daily_limit
  | bad_min_turn

PumpMistake is Shown {
  fn text(self) -> Text {
    match self {
      :malformed_hours => `hours must be a list, such as ["05:30-09:30"]`
      :malformed_span(span) => "\"{span}\" isn't a span of hours, such as \"05:30-09:30\""
      :equal_ends(span) => "the span \"{span}\" must not end when it starts"
      :malformed_outages =>
        `outages must be a list, and each must have just a "from" and an "until"`
      :malformed_time(text) => "\"{text}\" isn't a date and time, such as \"2027-02-02 07:30\""
      :early_end(from) => "the outage from {from} must end after it starts"
      :bad_daily_limit => "max_minutes_per_day must be a whole number from 0 to 1440"
      :bad_min_turn => "min_turn_minutes must be a whole number from 1 to 1440"
    }
  }
}

pub fn PumpEntry.read_limits(self) -> Limits? {
  if @hours is none and @outages is none and @daily_limit is none { return none }

  var limits = Limits {}
  if @hours is some(hours) { limits.hours = read_hours(hours) }
  if @outages is some(outages) { limits.outages = read_outages(outages) }
  if @daily_limit is some(minutes) { limits.daily_limit = read_daily_limit(minutes) }
  limits
}

pub fn PumpEntry.read_min_turn(self) -> TurnMinutes {
  written = @min_turn else return 1
  json.decode_strict<TurnMinutes>(written.text()) catch _ { fail PumpMistake.bad_min_turn }
}

fn read_hours(written: RawJson) -> List<Span> {
  spans = json.decode_strict<List<Text>>(written.text()) catch _ {
    fail PumpMistake.malformed_hours
  }

  spans.map(span => parse_span(span))
}

fn parse_span(text: Str) -> Span {
  (start, some(end)) = text.cut('-') else fail PumpMistake.malformed_span(text)
  from = parse_clock(start) else fail PumpMistake.malformed_span(text)
  until = if end == "24:00" {
    1440
  } else {
    parse_clock(end) else fail PumpMistake.malformed_span(text)
  }

  if from == until { fail PumpMistake.equal_ends(text) }
  Span { from, until }
}

fn read_outages(written: RawJson) -> List<Outage> {
  entries = json.decode_strict<List<OutageEntry>>(written.text()) catch _ {
    fail PumpMistake.malformed_outages
  }

  entries.map(entry => parse_outage(entry))
}

fn parse_outage(entry: OutageEntry) -> Outage {
  from = parse_date_and_time(entry.from) else fail PumpMistake.malformed_time(entry.from)
  until = parse_date_and_time(entry.until) else fail PumpMistake.malformed_time(entry.until)
  if until <= from { fail PumpMistake.early_end(from: entry.from) }
  Outage { from, until }
}

fn read_daily_limit(written: RawJson) -> MinutesInDay {
  json.decode_strict<MinutesInDay>(written.text()) catch _ { fail PumpMistake.bad_daily_limit }
}

// Reads a time as GATE TIMES writes it, as the minutes since 1970 began.
fn parse_date_and_time(text: Str) -> Int? {
  (date, some(clock)) = text.cut(' ') else return none
  1440 * (try time.Date.parse(date)).day_number() + try parse_clock(clock)
}

// Reads a time from 00:00 to 23:59, as the minutes since midnight.
fn parse_clock(text: Str) -> Int? {
  (hour_digits, some(minute_digits)) = text.cut(':') else return none
  if hour_digits.size != 2 or minute_digits.size != 2 { return none }
  hour = try hour_digits.parse_digits(10)
  minute = try minute_digits.parse_digits(10)
  if hour < 24 and minute < 60 { 60 * Int(hour) + Int(minute) } else { none }
}
