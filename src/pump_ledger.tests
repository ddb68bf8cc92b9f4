import ./samples { river_of }
import ./seasons { Percent, Season }

type PumpIndex = Int where 0 <= it <= 1
type Change = book(Source) | move_up | move_from_next_day | divide
type Step { change: Change, pump: PumpIndex, day: u8, minutes: Percent, is_sensitive: Bool }

test "after any change, the canal is drawn on for just the minutes that are booked" (
  season: Season,
  steps: [Step; 12],
) {
  cooperative = season.setup().cooperative()
  forecast = river_of(season.river(), season.first_hour, season.first_day())
  var ledger = PumpLedger.new(cooperative, forecast)
  for step in steps {
    (pump, day) = (step.pump, Int(step.day) % forecast.days.size)
    match step.change {
      :book(source) =>
        _ = ledger.book(pump, ledger.whole_day(day), step.minutes, source, step.is_sensitive)
      :move_up => _ = ledger.move_up(pump, day)
      :divide => ledger.divide(pump, day, step.minutes)
      :move_from_next_day => {
        var changes = List.filled(forecast.days.size, 0)
        changes[day] = step.minutes
        if day + 1 < changes.size { changes[day + 1] = -step.minutes }
        before = copy ledger
        if ledger.move_minutes(pump, day, changes, step.is_sensitive) < step.minutes {
          expect ledger == before
        }
      }
    }

    var afresh = Supply.new(cooperative, forecast)
    for at, by_hour in ledger.minutes {
      for hour, minutes in by_hour {
        afresh.draw(hour, minutes.total() * cooperative.pumps[at].rate)
      }
    }

    expect ledger.supply == afresh
  }
}
