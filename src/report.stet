// Words the plan for the water manager.
import unicode
import zone
import ./cooperative { Cooperative }
import ./forecast { Forecast }

pub fn report(cooperative: Cooperative, forecast: Forecast) -> Text {
  sections: List<Text> = [
    "Water plan from {date_and_time(forecast.start())} to {date_and_time(forecast.end())}\n",
    field_depths(cooperative),
  ]
  sections.join("\n")
}

fn field_depths(cooperative: Cooperative) -> Text {
  var rows: List<List<Text>> = [["Field", "Stage", "Wanted", "Start"]]
  for field in cooperative.fields {
    rows.push([
      field.name,
      field.stage.name,
      "{field.min_depth}-{field.max_depth}",
      "{field.start_depth}",
    ])
  }

  section("FIELD DEPTHS (mm)", rows, [:left, :left, :right, :right])
}

// The first row has the columns' headings.
fn section(title: Str, rows: [List<Text>], alignments: [unicode.Align]) -> Text {
  body = if rows.size > 1 { unicode.format_table(rows, alignments) } else { "None.\n" }
  "{title}\n{body}"
}

fn date_and_time(moment: Moment) -> Text { zone.format("%Y-%m-%d %H:%M", moment) }
