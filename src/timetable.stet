// Lays the bookings out as pumping turns.
import ./allowance { Allowance, MinutesInHour }
import ./bookings { Bookings }
import ./cooperative { Cooperative }
import ./forecast { Day }
import ./turns { Turn, flow_to, volume_on, volume_to }

// Each day, a pump serves its sensitive fields first, and finishes one field before the next.
pub fn timetable(bookings: Bookings) -> List<Turn> {
  // On every day, each field's turns pump just what it booked.
  claim every field, paddy in bookings.paddies {
    every at, day in bookings.forecast.days {
      volume_on(bookings.cooperative, result, field, day) == paddy.booked[at]
    }
  }

  cooperative = bookings.cooperative
  in_order = cooperative.serving_order()
  var turns = List<Turn>()
  for today in 0..bookings.forecast.days.size {
    invariant every field, paddy in bookings.paddies {
      every at, day in bookings.forecast.days {
        volume_on(cooperative, turns, field, day) == if at < today { paddy.booked[at] } else { 0 }
      }
    }

    more = turns_on(bookings, today, in_order)
    prove every field, paddy in bookings.paddies {
      every at, day in bookings.forecast.days {
        volume_on(cooperative, more, field, day) == if at == today { paddy.booked[at] } else { 0 }
      }
    }

    turns.append(more)
  }

  turns.sort_by(turn => (turn.start, cooperative.pump_of_field[turn.field]))
  turns
}

fn turns_on(bookings: Bookings, today: Size, in_order: [Size]) -> List<Turn> {
  proved require today < bookings.forecast.days.size
  proved require every field in 0..bookings.paddies.size {
    in_order.count(each => each == field) == 1
  }

  claim every turn in result {
    is_within(bookings.forecast.days[today], turn.start, turn.end)
  }

  claim every field, paddy in bookings.paddies {
    volume_to(bookings.cooperative, result, field) == paddy.booked[today]
  }

  cooperative = bookings.cooperative
  day = bookings.forecast.days[today]
  var turns = List<Turn>()
  var spells = List.filled_by(cooperative.pumps.size, pump => {
    minutes = bookings.ledger.minutes_by_hour(pump, today)
    running_spells(minutes, bookings.ledger.allowances.value[pump], day)
  })

  for at, field in in_order {
    invariant every free in spells { are_within(day, free) }
    invariant every other, paddy in bookings.paddies {
      volume_to(cooperative, turns, other)
        == in_order[..at].count(each => each == other) * paddy.booked[today]
    }

    minutes = bookings.paddies[field].booked[today] / cooperative.rate_for(field)
    more = take_turns(edit spells[cooperative.pump_of_field[field]], day, field, minutes)
    proof volume_of_one_field(cooperative, more, field)
    turns.append(more)
  }

  turns
}

proof fn volume_of_one_field(cooperative: Cooperative, turns: [Turn], field: Size) {
  require every turn in turns { turn.field == field }
  claim volume_to(cooperative, turns, field)
    == turns.sum(turn => turn.end - turn.start) * flow_to(cooperative, field)
  claim every other: Size { other == field or volume_to(cooperative, turns, other) == 0 }
}

// Gives the field the first of its pump's free minutes on this day.
fn take_turns(edit free: Deque<Spell>, day: Day, field: Size, minutes: Size) -> List<Turn> {
  proved require are_within(day, free)
  claim are_within(day, free)
  claim every turn in result { turn.field == field and is_within(day, turn.start, turn.end) }
  claim result.sum(turn => turn.end - turn.start) == minutes

  var turns = List<Turn>(), left = minutes
  while left > 0 {
    invariant turns.sum(turn => turn.end - turn.start) + left == minutes

    spell = free.pop_front() else panic("a pump is booked for as long as its fields are")
    end = min(spell.start + left, spell.end)
    turns.push(Turn { field, start: spell.start, end })
    left -= end - spell.start
    if end < spell.end { free.push_front(Spell { start: end, end: spell.end }) }
  }

  turns
}

// A pump runs without a break for the minutes `start..end`.
data Spell { start: Size, end: Size }

spec fn is_within(day: Day, start: Int, end: Int) -> Bool {
  60 * day.first <= start and end <= 60 * day.end
}

spec fn are_within(day: Day, spells: Deque<Spell>) -> Bool {
  every spell in spells.items() { is_within(day, spell.start, spell.end) }
}

// `minutes` has an item for each of the day's hours. An hour's minutes are the first that are
// allowed, but a start is put off where the pump can then run on into the next hour, which saves
// stopping it.
fn running_spells(minutes: [MinutesInHour], allowance: Allowance, day: Day) -> Deque<Spell> {
  claim are_within(day, result)

  var spells = Deque<Spell>()
  for hour in day.first..day.end {
    at = hour - day.first
    if minutes[at] == 0 { continue }
    end = 60 * (hour + 1)
    runs_on =
      hour + 1 < day.end and minutes[at + 1] > 0 and allowance.has(end - 1) and allowance.has(end)
    var left = minutes[at], delay = if runs_on { allowance.minutes_in(hour) - left } else { 0 }
    for minute in 60 * hour..end {
      if left == 0 { break }
      if not allowance.has(minute) { continue }
      if edit spells.last() is some(last) and last.end == minute {
        last.end += 1
        left -= 1
      } else if delay > 0 {
        delay -= 1
      } else {
        spells.push_back(Spell { start: minute, end: minute + 1 })
        left -= 1
      }
    }
  }

  spells
}
