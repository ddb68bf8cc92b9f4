// Words the plan for the water manager.
import unicode
import zone
import ./canal_account { CanalAccount }
import ./cooperative { Cooperative }
import ./forecast { Forecast }

pub fn report(cooperative: Cooperative, forecast: Forecast, canal: CanalAccount) -> Text {
  sections: List<Text> = [
    "Water plan from {date_and_time(forecast.start())} to {date_and_time(forecast.end())}\n",
    gate_times(cooperative, forecast, canal),
    field_depths(cooperative),
  ]
  sections.join("\n")
}

fn gate_times(cooperative: Cooperative, forecast: Forecast, canal: CanalAccount) -> Text {
  var rows: List<List<Text>> = [["Open", "Close", "Liters", "Canal at close"]]
  for opening in canal.openings() {
    // The gate is shut in the forecast's last hour, so an hour follows every opening.
    level = cooperative.canal.level_with(canal.hours[opening.end].stored)
    rows.push([
      date_and_time(forecast.start_of(opening.first)),
      date_and_time(forecast.start_of(opening.end)),
      canal.hours[opening.first..opening.end].sum(hour => hour.let_in).with_commas(),
      "{level} m",
    ])
  }

  section("GATE TIMES", rows, [:left, :left, :right, :right])
}

fn field_depths(cooperative: Cooperative) -> Text {
  var rows: List<List<Text>> = [["Field", "Stage", "Wanted", "Start"]]
  for field in cooperative.fields {
    rows.push([
      field.name,
      field.stage.name,
      "{field.min_depth}-{field.max_depth}",
      "{field.start_depth}",
    ])
  }

  section("FIELD DEPTHS (mm)", rows, [:left, :left, :right, :right])
}

// The first row has the columns' headings.
fn section(title: Str, rows: [List<Text>], alignments: [unicode.Align]) -> Text {
  body = if rows.size > 1 { unicode.format_table(rows, alignments) } else { "None.\n" }
  "{title}\n{body}"
}

fn date_and_time(moment: Moment) -> Text { zone.format("%Y-%m-%d %H:%M", moment) }
