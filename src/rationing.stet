// The ways to give the canal's water out to a group of fields. None takes anything from a booking
// that's already made, so the fields that book first can't be harmed by those that come later.
import ./bookings { Bookings, Group, changes_only, leaves_none_shorter }
import ./pump_ledger { Source, Window }

// The ways to serve a group. Pumping a tide's surplus early saves the canal's water for a salty
// spell, but takes pump time that another field may need then, so none of these is always the best.
// Pumping stored water early lowers the canal for a weak tide, but that may not replace it all.
pub table Approach | prefers_surplus: Bool | pumps_early: Bool | fills_daily: Bool {
  keep_full        | true                  | false             | true
  store_ahead      | true                  | false             | false
  just_in_time     | false                 | false             | false
  make_room        | false                 | true              | false
}

// A way to serve a group a day at a time, without going back to pump on an earlier day.
pub type Routine = daily_needs | fill(Filling)

// A way to simply fill the fields, whatever they'll need. They take their water in rounds, of a day
// or of an hour, with sensitive fields first.
pub data Filling { round: Round, order: Order, source: Source }

pub table Round | hours: Size {
  day           | 24
  hour          | 1
}

pub type Order = neediest_first | as_listed

const with_surplus = Filling { round: :day, order: :neediest_first, source: :surplus }

// Keeps the group's fields at their least depth for as long as the water lasts.
pub fn serve(edit bookings: Bookings, group: Group, approach: Approach) {
  claim leaves_none_shorter(old bookings.paddies, bookings.paddies)
  claim every at, paddy in old bookings.paddies {
    group.includes(paddy.stage) or bookings.paddies[at] == paddy
  }

  claim if group is :others {
    bookings.liter_days_short(:sensitive) == (old bookings).liter_days_short(:sensitive)
  }

  members = bookings.members(group)
  for day in 0..bookings.forecast.days.size {
    if approach.prefers_surplus { meet_needs(edit bookings, members, day, :surplus) }
    if approach.pumps_early { meet_needs_early(edit bookings, members, day) }
    meet_needs(edit bookings, members, day, :unbooked)
    if approach.fills_daily { fill(edit bookings, members, day, with_surplus) }
  }
}

pub fn follow(edit bookings: Bookings, group: Group, routine: Routine) {
  claim leaves_none_shorter(old bookings.paddies, bookings.paddies)
  claim every at, paddy in old bookings.paddies {
    group.includes(paddy.stage) or bookings.paddies[at] == paddy
  }

  claim if group is :others {
    bookings.liter_days_short(:sensitive) == (old bookings).liter_days_short(:sensitive)
  }

  members = bookings.members(group)
  for day in 0..bookings.forecast.days.size {
    match routine {
      :daily_needs => meet_daily_needs(edit bookings, members, day)
      :fill(filling) => fill(edit bookings, members, day, filling)
    }
  }
}

// Fills the fields with the surplus that's left, in case the forecast is wrong or a salty spell
// follows it. It's the last booking, since a field that's booked full has no room on earlier days.
pub fn top_up(edit bookings: Bookings) {
  claim every group: Group {
    bookings.liter_days_short(group) <= (old bookings).liter_days_short(group)
  }

  follow(edit bookings, :everyone, :fill(with_surplus))
}

pub fn served(take bookings: Bookings, group: Group, approach: Approach) -> Bookings {
  serve(edit bookings, group, approach)
  bookings
}

pub fn followed(take bookings: Bookings, group: Group, routine: Routine) -> Bookings {
  follow(edit bookings, group, routine)
  bookings
}

// Pumping ahead is wasted on a field that dries out anyway, and the others may need that water.
pub fn served_if_it_helps(take bookings: Bookings, group: Group) -> Bookings {
  claim result.has_files_of(old bookings)
  claim every any_group: Group {
    result.liter_days_short(any_group) <= (old bookings).liter_days_short(any_group)
  }

  claim identical(result, old bookings)
    or result.liter_days_short(group) < (old bookings).liter_days_short(group)

  ahead = served(bookings, group, :just_in_time)
  if ahead.shortfall(group) < bookings.shortfall(group) { return ahead }

  // Such a field is the driest, so it may have taken all the time that would have helped another.
  if ahead.paddies == bookings.paddies { return bookings }
  var singly = copy bookings
  serve_singly(edit singly, group)
  if singly.shortfall(group) >= bookings.shortfall(group) { return bookings }

  // No pump may stand idle on a day that its field is short, even if that field dries out.
  prove singly.liter_days_short(group) < bookings.liter_days_short(group)
  spec before = singly
  follow(edit singly, group, :daily_needs)
  prove singly.liter_days_short(group) <= before.liter_days_short(group)
  singly
}

// Meets what needs it can for one field at a time, and keeps the bookings only where they leave
// that field less short.
fn serve_singly(edit bookings: Bookings, group: Group) {
  claim leaves_none_shorter(old bookings.paddies, bookings.paddies)
  claim every at, paddy in old bookings.paddies {
    group.includes(paddy.stage) or bookings.paddies[at] == paddy
  }

  for field in bookings.members(group) {
    before = bookings.paddies[field].total_shortfall()

    // This only saves the copy.
    if before == 0 or not could_give_more(bookings, field) { continue }
    var tried = copy bookings
    for day in 0..bookings.forecast.days.size { meet_need(edit tried, field, day, :unbooked) }
    if tried.paddies[field].total_shortfall() < before { bookings = tried }
  }
}

// Whether there's a day on which the field has room for a minute more, and its pump could run it.
fn could_give_more(bookings: Bookings, field: Size) -> Bool {
  first = bookings.paddies[field].first_day_with_room(bookings.rate_for(field))
  any day in first..bookings.forecast.days.size {
    bookings.ledger.could_run_longer(bookings.pump_of(field), day)
  }
}

fn fill(edit bookings: Bookings, members: [Size], day: Size, filling: Filling) {
  claim changes_only(members, old bookings.paddies, bookings.paddies)

  in_order = match filling.order {
    :neediest_first => bookings.neediest_first(members, day)
    :as_listed => copy members
  }

  whole_day = bookings.forecast.days[day]
  var rooms = in_order.map(field => Int(bookings.paddies[field].room(day)))
  for first in whole_day.first..whole_day.end by filling.round.hours {
    window = Window { day, first, end: min(first + filling.round.hours, whole_day.end) }
    for at, field in in_order {
      rate = bookings.rate_for(field)
      if rooms[at] >= rate {
        rooms[at] -= rate * bookings.book_minutes(field, window, rooms[at] / rate, filling.source)
      }
    }
  }
}

fn meet_daily_needs(edit bookings: Bookings, members: [Size], day: Size) {
  claim changes_only(members, old bookings.paddies, bookings.paddies)

  for field in bookings.neediest_first(members, day) {
    if bookings.paddies[field].shortfall(day) > 0 {
      _ = book(edit bookings, field, day, bookings.paddies[field].lack(day), :unbooked)
    }
  }
}

fn meet_needs(edit bookings: Bookings, members: [Size], day: Size, source: Source) {
  claim changes_only(members, old bookings.paddies, bookings.paddies)

  for field in bookings.neediest_first(members, day) {
    meet_need(edit bookings, field, day, source)
  }
}

// What can't be pumped on the day itself is pumped earlier, and waits in the field.
fn meet_need(edit bookings: Bookings, field: Size, day: Size, source: Source) {
  claim changes_only([field], old bookings.paddies, bookings.paddies)

  for earlier in reverse 0..day + 1 {
    if bookings.paddies[field].shortfall(day) == 0 { return }

    // If the pump wasn't the limit, the need is met or the field is full, and earlier days can't
    // help.
    if book(edit bookings, field, earlier, bookings.paddies[field].lack(day), source) { return }
  }
}

// Pumps what the fields will need on this day as early as they have room for it. That keeps the
// canal low for the tides, and gives no field water that it won't use.
fn meet_needs_early(edit bookings: Bookings, members: [Size], day: Size) {
  claim changes_only(members, old bookings.paddies, bookings.paddies)

  for field in bookings.neediest_first(members, day) {
    first = bookings.paddies[field].first_day_with_room(bookings.rate_for(field))
    for earlier in first..day + 1 {
      if bookings.paddies[field].shortfall(day) == 0 { break }
      _ = book(edit bookings, field, earlier, bookings.paddies[field].lack(day), :before_last_tide)
    }
  }
}

// Books the day's first free minutes, for this many liters or as many as the field has room for.
// Returns false if the pump runs out of time or water first.
fn book(edit bookings: Bookings, field: Size, day: Size, liters: Int, source: Source) -> Bool {
  claim changes_only([field], old bookings.paddies, bookings.paddies)

  if bookings.ledger.is_spent(bookings.pump_of(field), day, source) { return false }

  rate = bookings.rate_for(field)
  wanted = min(liters.ceil_div(rate), bookings.paddies[field].room(day) / rate)
  bookings.book_minutes(field, Window.whole_day(bookings.forecast, day), wanted, source) == wanted
}
