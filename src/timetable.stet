// Lays the bookings out as pumping turns.
import time
import ./bookings { Bookings }
import ./forecast { Day }
import ./turns { Turn }

// Each day, a pump serves its sensitive fields first, and finishes one field before the next.
pub fn timetable(bookings: Bookings) -> List<Turn> {
  cooperative = bookings.cooperative
  in_order = List
    .filled_by(cooperative.fields.size, field => Size(field))
    .sorted_by(field => not cooperative.fields[field].stage.is_sensitive)

  var turns = List<Turn>()
  for at, day in bookings.forecast.days {
    var spells = bookings.pump_minutes.map(minutes => running_spells(minutes, day))
    for field in in_order {
      edit free = spells[cooperative.pump_of_field[field]]
      var minutes = bookings.paddies[field].booked[at] / cooperative.rate_for(field)
      while minutes > 0 {
        spell = free.pop_front() else panic("a pump is booked for as long as its fields are")
        end = min(spell.start + minutes, spell.end)
        turns.push(Turn { field, start: spell.start, end })
        minutes -= end - spell.start
        if end < spell.end { free.push_front(Spell { start: end, end: spell.end }) }
      }
    }
  }

  turns.sort_by(turn => (turn.start, cooperative.pump_of_field[turn.field]))
  turns
}

// A pump runs without a break for the minutes `start..end`.
data Spell { start: Size, end: Size }

// Minutes that begin a spell are put at the end of their hour if the next hour has some too, which
// saves stopping the pump.
fn running_spells(minutes: [Int], day: Day) -> Deque<Spell> {
  var spells = Deque<Spell>()
  for hour in day.first..day.end {
    if minutes[hour] == 0 { continue }
    if edit spells.last() is some(last) and last.end == 60 * hour {
      last.end += minutes[hour]
    } else {
      runs_on = hour + 1 < day.end and minutes[hour + 1] > 0
      start = if runs_on { 60 * (hour + 1) - minutes[hour] } else { 60 * hour }
      spells.push_back(Spell { start, end: start + minutes[hour] })
    }
  }

  spells
}

test "a pump's minutes are joined across the hour where they can be" {
  day = Day { date: time.date(Moment.epoch()), first: 0, end: 7 }
  spells = running_spells([20, 60, 5, 10, 0, 15, 0], day)
  expect spells.map(spell => "{spell.start}..{spell.end}") == ["40..125", "180..190", "300..315"]
}
