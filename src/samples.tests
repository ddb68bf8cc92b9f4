// Builds cooperatives, forecasts and their plans for the tests.
import time
import ./cooperative { Cooperative }
import ./diagnosis { diagnose }
import ./field { Stage }
import ./forecast { Forecast }
import ./plan { Plan }
import ./report { report }
import ./scheduler { schedule }
import ./units { FineMillimeters }

// A field, with its depths in millimeters. At the usual area, a millimeter is 1,000 liters.
pub data Plot {
  stage: Stage = :tillering,
  pump: Int = 0,
  area: Int = 1000,
  depth: Int = 30,
  min: Int = 30,
  max: Int = 80,
  loss: FineMillimeters = 10,
}

// A pump of 1,000 liters a minute gives this a millimeter in ten minutes.
pub const hectare = Plot { area: 10_000, max: 60 }

// One of the names that a pump may have in the file.
pub type PumpOption =
  | hours(List<Text>)
  | outages(List<(Text, Text)>)
  | daily_limit(Int)
  | min_turn(Int)

// Writes it as a member of the pump's JSON.
pub fn PumpOption.json(self) -> Text {
  match self {
    :hours(spans) => "\"hours\": [{spans.map(span => "\"{span}\"").join(", ")}]"
    :outages(times) => {
      entries = times.map(((from, until)) => "\{\"from\": \"{from}\", \"until\": \"{until}\"}")
      "\"outages\": [{entries.join(", ")}]"
    }
    :daily_limit(minutes) => "\"max_minutes_per_day\": {minutes}"
    :min_turn(minutes) => "\"min_turn_minutes\": {minutes}"
  }
}

// Unless a test says otherwise, the salt limit is 1 g/L, and the canal runs from 0 to 1 m.
pub data Setup {
  salt_limit_mg: Int = 1000,
  capacity: Int = 100_000,
  empty_cm: Int = 0,
  full_cm: Int = 100,
  level_cm: Int = 0,
  gate_rate: Int = 1000,
  canal_loss: Int = 0,
  pump_rates: List<Int> = [100],
  pump_options: List<List<PumpOption>> = [],  // Any pumps beyond these have none.
  plots: List<Plot> = [],
}

pub fn Setup.with_plots(self, plots: [Plot]) -> Setup { Setup { ..self, plots } }

// Adds these to the options that the pump already has.
pub fn Setup.with_options(take self, options: [PumpOption], pump: Size = 0) -> Setup {
  @pump_options.grow_to(pump + 1, [])
  @pump_options[pump].extend(options)
  self
}

pub fn full_canal(plots: [Plot]) -> Setup {
  Setup { capacity: 1_000_000, level_cm: 100, gate_rate: 10_000, pump_rates: [2000], plots }
}

pub const one_hectare = Setup { ..full_canal([hectare]), pump_rates: [1000] }

pub fn Setup.cooperative(self) -> Cooperative {
  var pumps = List<Text>(), fields = List<Text>()
  for at, rate in @pump_rates {
    var members: List<Text> = ["\"name\": \"P{at}\"", "\"liters_per_minute\": {rate}"]
    if @pump_options.get(at) is some(options) { members += options.map(option => option.json()) }
    pumps.push("\{{members.join(", ")}}")
  }

  for at, plot in @plots {
    fields.push("""
      \{"name": "F{at}", "pump": "P{plot.pump}", "stage": "{plot.stage.name}",
       "area_m2": {plot.area}, "depth_mm": {plot.depth}, "min_mm": {plot.min},
       "max_mm": {plot.max}, "loss_mm_per_day": {plot.loss}}
      """)
  }

  Cooperative.parse("""
    \{"salt_limit_g_per_l": {@salt_limit_mg}e-3,
     "canal": \{"capacity_liters": {@capacity}, "empty_m": {@empty_cm}e-2,
       "full_m": {@full_cm}e-2, "level_m": {@level_cm}e-2,
       "gate_liters_per_minute": {@gate_rate}, "loss_liters_per_day": {@canal_loss}},
     "pumps": [{pumps.join(",")}], "fields": [{fields.join(",")}]}
    """)
}

pub fn Setup.plan(
  self,
  river: [(Int, Int)],
  first_hour: Int = 0,
  first_day: time.Date = february_1,
) -> Plan {
  schedule(@cooperative(), river_of(river, first_hour, first_day))
}

pub fn Setup.print(
  self,
  river: [(Int, Int)],
  first_hour: Int = 0,
  first_day: time.Date = february_1,
) -> Text {
  plan = @plan(river, first_hour, first_day)
  report(plan, diagnose(plan))
}

// Returns what each field is given on each day, in thousands of liters.
pub fn given(plan: Plan) -> List<List<Int>> {
  plan.fields.map(account => account.days.map(day => day.pumped / 1000))
}

pub fn clock(minute: Int) -> Text { "{(minute / 60).zero_pad(2)}:{(minute % 60).zero_pad(2)}" }

pub fn fresh(days: Size) -> List<(Int, Int)> { List.filled(24 * days, (150, 200)) }

pub fn salty(days: Size) -> List<(Int, Int)> { List.filled(24 * days, (150, 4000)) }

// The river is fresh, but lower than a full canal.
pub fn weak_tide(hours: Size) -> List<(Int, Int)> { List.filled(hours, (60, 200)) }

pub fn date_of(text: Str) -> time.Date { time.Date.parse(text) else panic("{text} isn't a date") }

const february_1 = date_of("2027-02-01")

// Each reading is a height in centimeters and salt in mg/L.
pub fn river_of(
  readings: [(Int, Int)],
  first_hour: Int = 0,
  first_day: time.Date = february_1,
) -> Forecast {
  var text = "date,hour,height_m,salt_g_per_l\n"
  for at, reading in readings {
    hour = first_hour + at
    date = first_day.plus_days(hour / 24) else panic("a test's forecast is short")
    text.add("{date},{hour % 24},{reading.0}e-2,{reading.1}e-3\n")
  }

  Forecast.parse(text)
}
