// Words the plan, and any diagnosis of its shortage, for the water manager.
import unicode
import zone
import ./diagnosis { Diagnosis }
import ./field { Field }
import ./gate_times { openings }
import ./keeper
import ./plan { Plan }
import ./pump_time
import ./units { FineMillimeters, Liters }

pub fn report(plan: Plan, diagnosis: Diagnosis?) -> Text {
  forecast = plan.forecast
  sections: List<Text?> = [
    "Water plan from {date_and_time(forecast.start())} to {date_and_time(forecast.end())}\n",
    first_shortage(plan),
    gate_rows(plan),
    keeper_times(plan),
    pumping_turns(plan),
    pump_times(plan, diagnosis),
    field_depths(plan),
    water_account(plan),
  ]
  sections.filter_map(text => text).join("\n")
}

fn first_shortage(plan: Plan) -> Text {
  day = plan.first_shortage() else return "NO SHORTAGE: no field runs short in this forecast.\n"
  var rows: List<List<Text>> = [["Field", "Stage", "Depth (mm)", "Wanted"]]
  for at in plan.short_fields(day) {
    field = plan.cooperative.fields[at]
    liters = plan.fields[at].days[day].end
    rows.push([field.name, field.stage.name, depth(field, liters), wanted(field)])
  }

  section("FIRST SHORTAGE: {plan.forecast.days[day].date}", rows, [:left, :left, :right, :right])
}

fn gate_rows(plan: Plan) -> Text {
  hours = plan.canal.hours
  var rows: List<List<Text>> = [["Open", "Close", "Liters", "Canal at close"]]
  for opening in openings(plan) {
    // The gate is shut in the forecast's last hour, so an hour follows every opening.
    level = plan.cooperative.canal.level_with(hours[opening.end].stored)
    rows.push([
      date_and_time(plan.forecast.start_of(opening.first)),
      date_and_time(plan.forecast.start_of(opening.end)),
      hours[opening.first..opening.end].sum(hour => hour.let_in).with_commas(),
      "{level} m",
    ])
  }

  section("GATE TIMES", rows, [:left, :left, :right, :right])
}

// Returns none if the keeper is never needed.
fn keeper_times(plan: Plan) -> Text? {
  holds = keeper.holds(plan)
  if holds.is_empty() { return none }

  var rows: List<List<Text>> = [["From", "Until"]]
  for hold in holds {
    rows.push([
      date_and_time(plan.forecast.start() + 1m * hold.start),
      date_and_time(plan.forecast.start() + 1m * hold.end),
    ])
  }

  section("HOLD THE CANAL AT {plan.cooperative.canal.full} m", rows, [:left, :left])
}

fn pumping_turns(plan: Plan) -> Text {
  cooperative = plan.cooperative
  var rows: List<List<Text>> = [["Start", "Stop", "Pump", "Field", "Liters"]]
  for turn in plan.turns {
    stop = zone.format("%H:%M", plan.forecast.start() + 1m * turn.end)
    rows.push([
      date_and_time(plan.forecast.start() + 1m * turn.start),
      if stop == "00:00" { "24:00" } else { stop },
      cooperative.pumps[cooperative.pump_of_field[turn.field]].name,
      cooperative.fields[turn.field].name,
      turn.liters(cooperative).with_commas(),
    ])
  }

  section("PUMPING TURNS", rows, [:left, :left, :left, :left, :right])
}

// Returns none if no pump has limits.
fn pump_times(plan: Plan, diagnosis: Diagnosis?) -> Text? {
  if not plan.cooperative.has_limits() { return none }

  var rows: List<List<Text>> = [["Pump", "Allowed", "Used"]]
  for at, pump in plan.cooperative.pumps {
    rows.push([
      pump.name,
      pump_time.allowed(plan, at).with_commas(),
      pump_time.used(plan, at).with_commas(),
    ])
  }

  section("PUMP TIME (minutes)", rows, [:left, :right, :right]) + last_line(diagnosis)
}

fn last_line(diagnosis: Diagnosis?) -> Str {
  match diagnosis {
    none => ""
    some(:kept_without_limits) => "Without these limits, no field would run short.\n"
    some(:short_anyway) => "Even without these limits, a field would run short.\n"
  }
}

fn field_depths(plan: Plan) -> Text {
  var rows: List<List<Text>> = [
    ["Field", "Stage", "Wanted", "Start", "Lowest", "End", "Days short", "First short"],
  ]
  for at, field in plan.cooperative.fields {
    account = plan.fields[at]
    lowest = account.days.map(day => day.end).min() else panic("a forecast has a day")
    short_days = plan.short_days(at)
    rows.push([
      field.name,
      field.stage.name,
      wanted(field),
      depth(field, account.start),
      depth(field, lowest),
      depth(field, account.end),
      "{short_days.size}",
      if short_days.first() is some(day) { "{plan.forecast.days[day].date}" } else { "-" },
    ])
  }

  section("FIELD DEPTHS (mm)", rows, [:left, :left, :right, :right, :right, :right, :right])
}

// In each row, Start + In = Pumped out + Lost + End.
fn water_account(plan: Plan) -> Text {
  canal = plan.canal
  var rows: List<List<Text>> = [
    ["", "Start", "In", "Pumped out", "Lost", "End"],
    account_row("Canal", [canal.start, canal.let_in(), canal.pumped(), canal.lost(), canal.end]),
  ]
  for at, field in plan.fields {
    name = plan.cooperative.fields[at].name
    rows.push(account_row(name, [field.start, field.pumped(), 0, field.lost(), field.end]))
  }

  // What's pumped stays within the cooperative, so it's neither in nor out of the whole.
  start = canal.start + plan.fields.sum(field => field.start)
  lost = canal.lost() + plan.fields.sum(field => field.lost())
  end = canal.end + plan.fields.sum(field => field.end)
  rows.push(account_row("Whole cooperative", [start, canal.let_in(), 0, lost, end]))
  section("WATER ACCOUNT (liters)", rows, [:left, :right, :right, :right, :right, :right])
}

fn account_row(name: Str, amounts: [Int]) -> List<Text> {
  var row: List<Text> = [name]
  for liters in amounts { row.push(liters.with_commas()) }
  row
}

// The first row has the columns' headings.
fn section(title: Str, rows: [List<Text>], alignments: [unicode.Align]) -> Text {
  body = if rows.size > 1 { unicode.format_table(rows, alignments) } else { "None.\n" }
  "{title}\n{body}"
}

// This rounds down, so that a field that's short never appears to be at its least depth.
fn depth(field: Field, liters: Liters) -> Text {
  FineMillimeters.units(liters * 10 / field.area).text()
}

fn wanted(field: Field) -> Text { "{field.min_depth}-{field.max_depth}" }

fn date_and_time(moment: Moment) -> Text { zone.format("%Y-%m-%d %H:%M", moment) }
