// Words the plan for the water manager.
import zone
import ./forecast { Forecast }

pub fn report(forecast: Forecast) -> Text {
  "Water plan from {date_and_time(forecast.start())} to {date_and_time(forecast.end())}\n"
}

fn date_and_time(moment: Moment) -> Text { zone.format("%Y-%m-%d %H:%M", moment) }
