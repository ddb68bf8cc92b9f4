// Pumping turns, and the water that they move.
import ./cooperative { Cooperative }
import ./forecast { Forecast }

// The field's pump serves it for the minutes `start..end`, counted from the start of the forecast.
pub data Turn { field: Size, start: Size, end: Size } where start < end

pub fn Turn.liters(self, cooperative: Cooperative) -> Int {
  claim result == volume(cooperative, self)

  (@end - @start) * cooperative.rate_for(@field)
}

pub spec fn volume(cooperative: Cooperative, turn: Turn) -> Int {
  pump = cooperative.pump_of_field.get(turn.field) else return 0
  (turn.end - turn.start) * (cooperative.pumps.get(pump)?.rate else 0)
}

// Panics unless the turns are in order, each lies within one day, and no pump has two at once.
pub fn check_timetable(cooperative: Cooperative, forecast: Forecast, turns: [Turn]) {
  var free_at = List.filled(cooperative.pumps.size, 0), latest_start = 0
  for turn in turns {
    pump = cooperative.pump_of_field[turn.field]
    if turn.start < latest_start { panic("turns are in order of their start") }
    if turn.start < free_at[pump] { panic("a pump serves one field at a time") }
    if turn.end > 60 * forecast.days[forecast.day_of(turn.start / 60)].end {
      panic("a turn ends on the day that it starts")
    }

    latest_start = turn.start
    free_at[pump] = turn.end
  }
}

// Returns what the turns take from the canal in each hour.
pub fn draws(cooperative: Cooperative, forecast: Forecast, turns: [Turn]) -> List<Int> {
  claim result.size == forecast.readings.size
  claim result.sum() == turns.sum(turn => volume(cooperative, turn))

  var by_hour = List.filled(forecast.readings.size, 0)
  for turn in turns {
    rate = cooperative.rate_for(turn.field)
    spec before = by_hour.sum()
    for minute in turn.start..turn.end {
      invariant by_hour.sum() == before + (minute - turn.start) * rate

      by_hour[minute / 60] += rate
    }
  }

  by_hour
}

// Returns what the turns give to each field on each day.
pub fn deliveries(cooperative: Cooperative, forecast: Forecast, turns: [Turn]) -> List<List<Int>> {
  claim result.size == cooperative.fields.size
  claim result.sum(by_day => by_day.sum()) == turns.sum(turn => volume(cooperative, turn))
  claim every field, by_day in result {
    by_day.size == forecast.days.size and by_day.sum() == volume_to(cooperative, turns, field)
  }

  var by_field = List.filled(cooperative.fields.size, List.filled(forecast.days.size, 0))
  for turn in turns {
    by_field[turn.field][forecast.day_of(turn.start / 60)] += turn.liters(cooperative)
  }

  by_field
}

pub spec fn volume_to(cooperative: Cooperative, turns: [Turn], field: Int) -> Int {
  turns.sum(turn => if turn.field == field { volume(cooperative, turn) } else { 0 })
}
