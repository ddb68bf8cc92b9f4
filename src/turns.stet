// Pumping turns, and the water that they move.
import ./allowance { Allowance }
import ./cooperative { Cooperative }
import ./forecast { Day, Forecast }

// The field's pump serves it for the minutes `start..end`, counted from the start of the forecast.
pub data Turn { field: Size, start: Size, end: Size } where start < end

pub fn Turn.liters(self, cooperative: Cooperative) -> Int {
  claim result == volume(cooperative, self)

  (@end - @start) * cooperative.rate_for(@field)
}

pub spec fn volume(cooperative: Cooperative, turn: Turn) -> Int {
  (turn.end - turn.start) * flow_to(cooperative, turn.field)
}

// The liters that a minute's pumping gives to this field.
pub spec fn flow_to(cooperative: Cooperative, field: Int) -> Int {
  pump = cooperative.pump_of_field.get(field) else return 0
  cooperative.pumps.get(pump)?.rate else 0
}

// The turns are in order, each lies within one day, and no pump has two at once.
pub spec fn is_timetable(cooperative: Cooperative, forecast: Forecast, turns: [Turn]) -> Bool {
  every at, turn in turns {
    forecast.days.any(day => 60 * day.first <= turn.start and turn.end <= 60 * day.end)
      and every earlier in 0..at { may_follow(cooperative, turns[earlier], turn) }
  }
}

spec fn may_follow(cooperative: Cooperative, earlier: Turn, later: Turn) -> Bool {
  pumps = cooperative.pump_of_field
  later.start
    >= if pumps.get(earlier.field) == pumps.get(later.field) { earlier.end } else { earlier.start }
}

// Panics unless the turns make a timetable.
pub fn check_timetable(cooperative: Cooperative, forecast: Forecast, turns: [Turn]) {
  claim is_timetable(cooperative, forecast, turns)

  var free_at = List.filled(cooperative.pumps.size, 0), latest_start = 0
  for at, turn in turns {
    invariant every earlier in turns[..at] {
      earlier.start <= latest_start
        and cooperative.pump_of_field.get(earlier.field) is some(used)
        and used < free_at.size
        and earlier.end <= free_at[used]
    }

    pump = cooperative.pump_of_field[turn.field]
    if turn.start < latest_start { panic("turns are in order of their start") }
    if turn.start < free_at[pump] { panic("a pump serves one field at a time") }
    if turn.end > 60 * forecast.days[forecast.day_of(turn.start / 60)].end {
      panic("a turn ends on the day that it starts")
    }

    latest_start = turn.start
    free_at[pump] = turn.end
  }
}

// The pump doesn't run outside its hours, in an outage, or beyond its daily limit.
pub spec fn keeps_limits(
  cooperative: Cooperative,
  forecast: Forecast,
  turns: [Turn],
  at: Int,
) -> Bool {
  pump = cooperative.pumps.get(at) else return true
  (every turn in turns {
    cooperative.pump_of_field.get(turn.field) != at
      or every minute in turn.start..turn.end { pump.may_run(forecast.first_minute() + minute) }
  })
    and if pump.limits is some(limits) and limits.daily_limit is some(limit) {
      every day in forecast.days { minutes_on(cooperative, turns, at, day) <= limit }
    } else {
      true
    }
}

spec fn minutes_on(cooperative: Cooperative, turns: [Turn], pump: Int, day: Day) -> Int {
  turns.sum(turn => {
    if cooperative.pump_of_field.get(turn.field) == pump
        and 60 * day.first <= turn.start < 60 * day.end {
      turn.end - turn.start
    } else {
      0
    }
  })
}

// Panics unless this pump keeps to its limits.
pub fn check_limits(cooperative: Cooperative, forecast: Forecast, turns: [Turn], pump: Size) {
  proved require is_timetable(cooperative, forecast, turns)
  claim keeps_limits(cooperative, forecast, turns, pump)

  limits = cooperative.pumps[pump].limits else return
  allowance = Allowance.of(cooperative.pumps[pump], forecast)
  var used = List.filled(forecast.days.size, 0)
  for done, turn in turns {
    invariant every at, day in forecast.days {
      used[at] == minutes_on(cooperative, turns[..done], pump, day)
    }

    if cooperative.pump_of_field[turn.field] != pump { continue }
    for minute in turn.start..turn.end {
      if not allowance.has(minute) { panic("a pump runs only when it's allowed to") }
    }

    used[forecast.day_of(turn.start / 60)] += turn.end - turn.start
  }

  if limits.daily_limit is some(limit) and used.any(minutes => minutes > limit) {
    panic("a pump keeps to its daily limit")
  }
}

// Returns what the turns take from the canal in each hour.
pub fn draws(cooperative: Cooperative, forecast: Forecast, turns: [Turn]) -> List<Int> {
  claim result.size == forecast.readings.size
  claim result.sum() == turns.sum(turn => volume(cooperative, turn))
  claim every hour, liters in result { liters == volume_in(cooperative, turns, hour) }

  var by_hour = List.filled(forecast.readings.size, 0)
  for at, turn in turns {
    invariant every hour, liters in by_hour { liters == volume_in(cooperative, turns[..at], hour) }

    rate = cooperative.rate_for(turn.field)
    spec before = by_hour.sum()
    for minute in turn.start..turn.end {
      invariant by_hour.sum() == before + (minute - turn.start) * rate
      invariant every hour, liters in by_hour {
        liters
          == volume_in(cooperative, turns[..at], hour) + minutes_in(hour, turn.start, minute) * rate
      }

      by_hour[minute / 60] += rate
    }
  }

  by_hour
}

pub spec fn volume_in(cooperative: Cooperative, turns: [Turn], hour: Int) -> Int {
  turns.sum(turn => minutes_in(hour, turn.start, turn.end) * flow_to(cooperative, turn.field))
}

// How many of the minutes `start..end` are in this hour.
spec fn minutes_in(hour: Int, start: Int, end: Int) -> Int {
  max(min(end, 60 * hour + 60) - max(start, 60 * hour), 0)
}

// Returns what the turns give to each field on each day.
pub fn deliveries(cooperative: Cooperative, forecast: Forecast, turns: [Turn]) -> List<List<Int>> {
  proved require is_timetable(cooperative, forecast, turns)
  claim result.size == cooperative.fields.size
  claim result.sum(by_day => by_day.sum()) == turns.sum(turn => volume(cooperative, turn))
  claim every field, by_day in result {
    by_day.size == forecast.days.size and by_day.sum() == volume_to(cooperative, turns, field)
  }

  claim every field, by_day in result {
    every at, day in forecast.days { by_day[at] == volume_on(cooperative, turns, field, day) }
  }

  var by_field = List.filled(cooperative.fields.size, List.filled(forecast.days.size, 0))
  for done, turn in turns {
    invariant every field, by_day in by_field {
      by_day.size == forecast.days.size and every at, day in forecast.days {
        by_day[at] == volume_on(cooperative, turns[..done], field, day)
      }
    }

    prove every at, day in forecast.days {
      (60 * day.first <= turn.start < 60 * day.end) == (at == forecast.day_of(turn.start / 60))
    }

    by_field[turn.field][forecast.day_of(turn.start / 60)] += turn.liters(cooperative)
  }

  by_field
}

pub spec fn volume_to(cooperative: Cooperative, turns: [Turn], field: Int) -> Int {
  turns.sum(turn => if turn.field == field { volume(cooperative, turn) } else { 0 })
}

pub spec fn volume_on(cooperative: Cooperative, turns: [Turn], field: Int, day: Day) -> Int {
  turns.sum(turn => {
    if turn.field == field and 60 * day.first <= turn.start < 60 * day.end {
      volume(cooperative, turn)
    } else {
      0
    }
  })
}
