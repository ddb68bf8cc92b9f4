// The pump time and canal water that are booked for the fields.
import ./cooperative { Cooperative }
import ./field { Stage }
import ./forecast { Forecast }
import ./paddy { Paddy }
import ./pump_ledger { PumpLedger, Source, Window }
import ./turns { flow_to }
import ./units { Liters, LitersPerMinute }

pub type Group = sensitive | others | everyone

pub table Group.includes(self, stage: Stage) -> Bool {
  :sensitive | _ => stage.is_sensitive
  :others    | _ => not stage.is_sensitive
  :everyone  | _ => true
}

// A field books its water by the day, in its paddy, and its pump's minutes by the hour, in the
// ledger.
pub type Bookings {
  pub readonly cooperative: Cooperative,
  pub readonly forecast: Forecast,
  pub readonly paddies: List<Paddy>,
  pub readonly ledger: PumpLedger,
}
  claim @paddies.size == @cooperative.fields.size
    and every field, paddy in @paddies { paddy.is_for(@cooperative.fields[field], @forecast) }

  claim every field, paddy in @paddies {
    are_whole_minutes(paddy.booked, flow_to(@cooperative, field))
  }

pub spec fn are_whole_minutes(booked: [Liters], rate: Int) -> Bool {
  every liters in booked { liters == 0 or (rate > 0 and liters % rate == 0) }
}

pub fn Bookings.new(cooperative: Cooperative, forecast: Forecast) -> Bookings {
  Bookings {
    cooperative,
    forecast,
    paddies: cooperative.fields.map(field => Paddy.new(field, forecast)),
    ledger: PumpLedger.new(cooperative, forecast),
  }
}

pub spec fn Bookings.has_files_of(self, other: Bookings) -> Bool {
  @cooperative == other.cooperative and @forecast == other.forecast
}

pub spec fn Bookings.is_sensitive_part_of(self, whole: Bookings) -> Bool {
  @cooperative.is_sensitive_part_of(whole.cooperative) and @forecast == whole.forecast
}

// Returns new bookings that have just the sensitive fields' part of these.
pub fn Bookings.only_sensitive(self) -> Bookings {
  var kept = Bookings.new(@cooperative, @forecast)
  for field in @members(:sensitive) { kept.paddies[field] = @paddies[field] }
  kept.ledger.book_sensitive_as_in(@ledger)
  kept
}

// These bookings are for a file with only the sensitive fields of `whole`. Returns them with its
// other fields, which have booked nothing.
pub fn Bookings.within(self, take whole: Cooperative) -> Bookings {
  proved require @cooperative.is_sensitive_part_of(whole)
  claim result.cooperative == old whole and result.forecast == @forecast
  claim result.liter_days_short(:sensitive) == @liter_days_short(:sensitive)

  var paddies = List<Paddy>(), kept = 0
  for at, field in whole.fields {
    invariant kept == whole.sensitive_before(at) and kept <= @paddies.size and paddies.size == at
    invariant liter_days_short_in(paddies, :sensitive)
      == liter_days_short_in(@paddies[..kept], :sensitive)

    if field.stage.is_sensitive {
      paddies.push(@paddies[kept])
      kept += 1
    } else {
      paddies.push(Paddy.new(field, @forecast))
    }
  }

  Bookings { ..self, cooperative: whole, paddies }
}

// Gives the field this many of the minutes that others can spare on this day. `neighbors` has all
// the fields on its pump, in the order that they're to give theirs up.
pub fn Bookings.hand_over(edit self, neighbors: [Size], field: Size, day: Size, minutes: Size) {
  claim leaves_none_shorter(old @paddies, @paddies)

  pump = @cooperative.pump_of_field[field]
  rate = @cooperative.rate_for(field)
  var left = minutes
  for giver in neighbors {
    left -= @paddies[giver].give_up(day, left, @cooperative.rate_for(giver))
  }

  if left > 0 { panic("a field is only offered minutes that are spare") }
  @paddies[field].add(day, minutes * rate)

  sensitive = neighbors.sum(at => {
    if @paddies[at].stage.is_sensitive { @paddies[at].booked[day] / rate } else { 0 }
  })

  @ledger.divide(pump, day, sensitive)
}

// Moves the pump's minutes on this day into the first hours that have water for them. Returns
// whether they moved.
pub fn Bookings.move_up(edit self, pump: Size, day: Size) -> Bool {
  claim @paddies == old @paddies

  @ledger.move_up(pump, day)
}

// Lengthens each turn that's shorter than its pump's `min_turn`, in the timetable's order.
pub fn Bookings.lengthen_turns(edit self) {
  claim @has_files_of(old self)
  claim leaves_none_shorter(old @paddies, @paddies)
  claim every group: Group {
    @liter_days_short(group) <= (old self).liter_days_short(group)
  }

  in_order = @members(:everyone)
  for day in 0..@forecast.days.size {
    for field in in_order {
      minutes = @paddies[field].booked[day] / @cooperative.rate_for(field)
      min_turn = @cooperative.pumps[@cooperative.pump_of_field[field]].min_turn
      if 0 < minutes < min_turn { @lengthen(field, day, min_turn - minutes) }
    }
  }
}

// Gives the field the most of the wanted minutes that leave it no shorter, that it has room for on
// this day, and that its pump has the time and the water for. They come off its later turns.
fn Bookings.lengthen(edit self, field: Size, day: Size, wanted: Size) {
  claim changes_only([field], old @paddies, @paddies)

  rate = @cooperative.rate_for(field)
  var extra = min(wanted, @paddies[field].room_on(day) / rate)
  while extra > 0 {
    var longer = copy @paddies[field]
    longer.lengthen(day, extra, rate)

    // A field that dries out before its next turn loses the water that it's given sooner. Fewer
    // minutes may do no harm, and each one fewer saves at most its liters on each later day.
    harm = longer.total_shortfall() - @paddies[field].total_shortfall()
    if harm > 0 {
      extra -= harm.ceil_div(rate * (@forecast.days.size - day))
      continue
    }

    changes = List.filled_by(longer.booked.size, at => {
      (longer.booked[at] - @paddies[field].booked[at]) / rate
    })

    found = @ledger.move_minutes(
      @cooperative.pump_of_field[field],
      day,
      changes,
      longer.stage.is_sensitive,
    )
    if found == extra {
      @paddies[field] = longer
      return
    }

    extra = found
  }
}

pub fn Bookings.pump_of(self, field: Size) -> Size { @cooperative.pump_of_field[field] }

pub fn Bookings.rate_for(self, field: Size) -> LitersPerMinute { @cooperative.rate_for(field) }

// Adds up, over all the days, how many liters the group's fields are below their least depths.
pub fn Bookings.shortfall(self, group: Group) -> Int {
  claim result == @liter_days_short(group)

  @paddies.sum(paddy => if group.includes(paddy.stage) { paddy.total_shortfall() } else { 0 })
}

pub spec fn Bookings.liter_days_short(self, group: Group) -> Int {
  claim result >= 0

  liter_days_short_in(@paddies, group)
}

spec fn liter_days_short_in(paddies: [Paddy], group: Group) -> Int {
  paddies.sum(paddy => if group.includes(paddy.stage) { paddy.liter_days_short() } else { 0 })
}

pub spec fn leaves_none_shorter(before: [Paddy], after: [Paddy]) -> Bool {
  after.size == before.size and every at, paddy in before {
    after[at].stage == paddy.stage and after[at].liter_days_short() <= paddy.liter_days_short()
  }
}

// Whether `before` and `after` differ only in these fields' water, and only for the better.
pub spec fn changes_only(fields: [Size], before: [Paddy], after: [Paddy]) -> Bool {
  leaves_none_shorter(before, after)
    and every at, paddy in before { fields.has(at) or after[at] == paddy }
}

// Books the first free minutes in the window, and returns how many it found.
pub fn Bookings.book_minutes(
  edit self,
  field: Size,
  window: Window,
  wanted: Int,
  source: Source,
) -> Int {
  claim changes_only([field], old @paddies, @paddies)

  pump = @cooperative.pump_of_field[field]
  booked = @ledger.book(pump, window, wanted, source, @paddies[field].stage.is_sensitive)
  if booked > 0 {
    @paddies[field].add(window.day, booked * @cooperative.rate_for(field))
  }

  booked
}

// Returns the group's fields in the order that they're served. A field with no least depth is being
// drained, and is left out.
pub fn Bookings.members(self, group: Group) -> List<Size> {
  claim every at in result { at < @paddies.size and group.includes(@paddies[at].stage) }
  claim every at, field in @cooperative.fields {
    result.has(at) == (group.includes(field.stage) and field.min_depth > 0)
  }

  @cooperative.serving_order().filter(at => {
    group.includes(@paddies[at].stage) and @cooperative.fields[at].min_depth > 0
  })
}

// Sensitive fields come first, and then the driest. That goes by depth and not by liters, so that a
// large field doesn't always come before a small one.
pub fn Bookings.neediest_first(self, members: [Size], day: Size) -> List<Size> {
  claim every at in result { members.has(at) }

  members.sorted_by(at => {
    field = @cooperative.fields[at]
    (not field.stage.is_sensitive, -F64(@paddies[at].lack(day)) / F64(field.area))
  })
}
