// Small seasons for the tests to generate.
import time
import ./field { Stage }
import ./samples { Plot, PumpOption, Setup, clock, date_of }
import ./units { FineMillimeters }

pub type Few = Int where 0 <= it <= 5
pub type Percent = Int where 0 <= it <= 100

pub type Grower {
  stage: Stage,
  pump: Bool,
  size: Few,
  depth: Percent,
  min: Few,
  slack: Few,
  loss: Few,
  loss_tenths: Few,
}

// The river stays the same for one to sixteen hours.
pub type Stretch { length: Few, height: Few, salt: Few }

// A span of a pump's hours, from a minute long to all but a minute of the day.
pub type Shift { hour: time.Hour, minute: Few, length: Few }

// An outage, from a minute to three days long, which may begin on the day before the season.
pub type PowerCut { day: Few, hour: time.Hour, minute: Few, length: Few }

pub type Restriction { shifts: [Shift; 2]?, cuts: [PowerCut; 2]?, diesel: Few? }

pub data Season {
  date: Few,
  first_hour: time.Hour,
  salt_limit: Few,
  capacity: Few,
  empty: Few,
  depth: Few,
  level: Percent,
  gate: Few,
  leak: Few,
  pumps: [Few; 2],
  restrictions: [Restriction; 2],
  growers: [Grower; 4],
  stretches: [Stretch; 12],
}

// A season may run into a new month, a leap day or a new year.
pub fn Season.first_day(self) -> time.Date {
  date_of(
    ["2027-02-01", "2027-01-31", "2027-02-27", "2027-04-29", "2028-02-28", "2027-12-30"][@date]
  )
}

pub fn Season.date_of_day(self, day: Int) -> time.Date {
  @first_day().plus_days(day) else panic("a season is short")
}

// The canal may lie above the datum, across it or wholly below it.
pub fn Season.setup(self) -> Setup {
  empty_cm = [0, -40, -1, 35, -125, -310][@empty]
  depth_cm = [100, 150, 7, 64, 233, 99][@depth]
  Setup {
    salt_limit_mg: [1000, 2000, 1, 750, 4000, 1501][@salt_limit],
    capacity: [977, 5003, 20_000, 61_001, 150_000, 900_000][@capacity],
    empty_cm,
    full_cm: empty_cm + depth_cm,
    level_cm: empty_cm + depth_cm * @level / 100,
    gate_rate: [3, 17, 60, 200, 1000, 9000][@gate],
    canal_loss: [0, 1, 100, 999, 5000, 40_000][@leak],
    pump_rates: @pumps.map(pump => [3, 11, 30, 70, 200, 500][pump]),
    pump_options: @restrictions.map(restriction => @options_for(restriction)),
    plots: @growers.map(grower => grower.plot()),
  }
}

fn Grower.plot(self) -> Plot {
  loss = FineMillimeters.units(30 * @loss + [0, 5, 1, 3, 7, 9][@loss_tenths])

  // A sensitive field can't be drained, so it wants a shallow depth in place of none.
  least = if @min == 0 and @stage.is_sensitive { 5 } else { 10 * @min }
  Plot {
    stage: @stage,
    pump: if @pump { 1 } else { 0 },
    area: 500 + 333 * @size,
    depth: @depth / 2,
    min: least,
    max: least + loss.units.ceil_div(10) + 1 + 9 * @slack,
    loss,
  }
}

const minutes_past = [0, 30, 1, 59, 20, 45]

fn Shift.start(self) -> Int { 60 * @hour + minutes_past[@minute] }

fn Shift.minutes(self) -> Int { [600, 200, 60, 25, 1, 1439][@length] }

// This is in minutes since the season's first day began.
fn PowerCut.start(self) -> Int { 1440 * (@day - 1) + 60 * @hour + minutes_past[@minute] }

fn PowerCut.end(self) -> Int { @start() + [2000, 1440, 4320, 400, 15, 1][@length] }

fn Restriction.daily_limit(self) -> Int? {
  @diesel.map(diesel => [135, 480, 60, 7, 0, 1440][diesel])
}

fn Season.date_and_time(self, minute: Int) -> Text {
  "{@date_of_day(minute.floor_div(1440))} {clock(minute.floor_mod(1440))}"
}

fn Season.options_for(self, restriction: Restriction) -> List<PumpOption> {
  var options = List<PumpOption>()
  if restriction.shifts is some(shifts) {
    spans = shifts.map(shift => {
      "{clock(shift.start())}-{clock((shift.start() + shift.minutes() - 1) % 1440 + 1)}"
    })

    options.push(:hours(spans))
  }

  if restriction.cuts is some(cuts) {
    times = cuts.map(cut => (@date_and_time(cut.start()), @date_and_time(cut.end())))
    options.push(:outages(times))
  }

  if restriction.daily_limit() is some(limit) { options.push(:daily_limit(limit)) }
  options
}

// Whether this minute, counted from when the first day began, is within the forecast and the
// pump's hours, and outside its outages.
pub fn Season.allows(self, pump: Int, minute: Int) -> Bool {
  restriction = @restrictions[pump]
  if restriction.shifts is some(shifts)
      and shifts.all(shift => (minute - shift.start()).floor_mod(1440) >= shift.minutes()) {
    return false
  }

  if restriction.cuts is some(cuts) and cuts.any(cut => cut.start() <= minute < cut.end()) {
    return false
  }

  0 <= minute / 60 - @first_hour < @stretches.sum(stretch => stretch.hours())
}

pub fn Season.allowed_in(self, pump: Int, hour: Int) -> Int {
  var minutes = 0
  for minute in 60 * hour..60 * hour + 60 {
    if @allows(pump, minute) { minutes += 1 }
  }

  minutes
}

pub fn Season.daily_limit(self, pump: Int) -> Int { @restrictions[pump].daily_limit() else 1440 }

pub fn Season.without_limits(self) -> Season {
  Season { ..self, restrictions: [Restriction { shifts: none, cuts: none, diesel: none }; 2] }
}

// Has the test run twice, so that limits don't crowd out the files that have none.
pub fn Season.with_and_without_limits(self) -> Season { each(self, @without_limits()) }

// The seasons' pumps are slow, so their turns are often short only of the longer lengths.
pub type MinTurns { lengths: [Few; 2] }

pub fn MinTurns.of(self, pump: Int) -> Int? { [none, 15, 40, 150, 400, 1440][@lengths[pump]] }

pub const no_min_turns = MinTurns { lengths: [0, 0] }

pub fn MinTurns.added_to(self, take setup: Setup) -> Setup {
  for pump in 0..@lengths.size {
    if @of(pump) is some(minutes) { setup = setup.with_options([:min_turn(minutes)], pump) }
  }

  setup
}

fn Stretch.hours(self) -> Int { 1 + 3 * @length }

// The heights are spread over and beyond the canal's, and the salt lies around the limit.
pub fn Season.river(self) -> List<(Int, Int)> {
  setup = @setup()
  limit = setup.salt_limit_mg
  @stretches.flat_map(stretch => {
    percent = [120, 100, 70, 33, 0, -20][stretch.height]
    height = setup.empty_cm + (setup.full_cm - setup.empty_cm) * percent / 100
    salt = [0, limit / 2, limit - 1, limit - 1, limit, 4 * limit][stretch.salt]
    List.filled(stretch.hours(), (height, salt))
  })
}

pub fn Season.days(self) -> Size { (@first_hour + @river().size).ceil_div(24) }

pub fn Season.print(self, setup: Setup) -> Text { setup.print(@river(), @first_hour, @first_day()) }

// Makes a season in which weak tides decide the outcome: well-watered fields with room to spare, a
// full canal that doesn't leak, fresh tides that are below it, and then a salty spell.
pub fn Season.with_weak_tides(take self) -> Season {
  for edit tide in @stretches[..4] {
    tide = Stretch { ..tide, height: 2 + tide.height / 4, salt: 0 }
  }

  for edit spell in @stretches[4..] { spell = Stretch { length: 5, height: 0, salt: 5 } }
  for edit grower in @growers {
    grower = Grower {
      ..grower,
      depth: 100,
      min: 5,
      slack: 5 - grower.slack,
      loss: 1 + grower.loss / 2,
    }
  }

  Season {
    ..self,
    capacity: 3,
    level: 100,
    gate: 5 - @gate,
    leak: 0,
    pumps: [5 - @pumps[0], 5 - @pumps[1]],
  }
}

// Makes a season of short, fresh stretches, in which the river often turns while the gate is open.
pub fn Season.with_quick_tides(take self) -> Season {
  for edit tide in @stretches { tide = Stretch { ..tide, length: tide.length / 4, salt: 0 } }
  self
}

// Makes a season in which all the fields compete for one pump's time.
pub fn Season.on_one_pump(take self) -> Season {
  for edit grower in @growers { grower.pump = false }
  self
}
