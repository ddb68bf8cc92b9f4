// The pump time and canal water that are booked for the fields.
import ./cooperative { Cooperative }
import ./field { Stage }
import ./forecast { Forecast }
import ./paddy { Paddy }
import ./pump_ledger { PumpLedger, Source, Window }
import ./turns { flow_to }
import ./units { Liters }

pub type Group = sensitive | others | everyone

pub table Group.includes(self, stage: Stage) -> Bool {
  :sensitive | _ => stage.is_sensitive
  :others    | _ => not stage.is_sensitive
  :everyone  | _ => true
}

// A field books its water by the day, in its paddy, and its pump's minutes by the hour, in the
// ledger.
pub type Bookings {
  pub readonly cooperative: Cooperative,
  pub readonly forecast: Forecast,
  pub readonly paddies: List<Paddy>,
  pub readonly ledger: PumpLedger,
}
  claim @paddies.size == @cooperative.fields.size
    and every field, paddy in @paddies { paddy.is_for(@cooperative.fields[field], @forecast) }

  claim every field, paddy in @paddies {
    are_whole_minutes(paddy.booked, flow_to(@cooperative, field))
  }

pub spec fn are_whole_minutes(booked: [Liters], rate: Int) -> Bool {
  every liters in booked { liters == 0 or (rate > 0 and liters % rate == 0) }
}

pub fn Bookings.new(cooperative: Cooperative, forecast: Forecast) -> Bookings {
  Bookings {
    cooperative,
    forecast,
    paddies: cooperative.fields.map(field => Paddy.new(field, forecast)),
    ledger: PumpLedger.new(cooperative, forecast),
  }
}

pub spec fn Bookings.has_files_of(self, other: Bookings) -> Bool {
  @cooperative == other.cooperative and @forecast == other.forecast
}

pub spec fn Bookings.is_sensitive_part_of(self, whole: Bookings) -> Bool {
  @cooperative.is_sensitive_part_of(whole.cooperative) and @forecast == whole.forecast
}

// Returns new bookings that have just the sensitive fields' part of these.
pub fn Bookings.only_sensitive(self) -> Bookings {
  var kept = Bookings.new(@cooperative, @forecast)
  for field in @members(:sensitive) { kept.paddies[field] = @paddies[field] }
  kept.ledger.book_sensitive_as_in(@ledger)
  kept
}

// These bookings are for a file with only the sensitive fields of `whole`. Returns them with its
// other fields, which have booked nothing.
pub fn Bookings.within(self, take whole: Cooperative) -> Bookings {
  proved require @cooperative.is_sensitive_part_of(whole)
  claim result.cooperative == old whole and result.forecast == @forecast
  claim result.liter_days_short(:sensitive) == @liter_days_short(:sensitive)

  var paddies = List<Paddy>(), kept = 0
  for at, field in whole.fields {
    invariant kept == whole.sensitive_before(at) and kept <= @paddies.size and paddies.size == at
    invariant liter_days_short_in(paddies, :sensitive)
      == liter_days_short_in(@paddies[..kept], :sensitive)

    if field.stage.is_sensitive {
      paddies.push(@paddies[kept])
      kept += 1
    } else {
      paddies.push(Paddy.new(field, @forecast))
    }
  }

  Bookings { ..self, cooperative: whole, paddies }
}

// Gives the minutes that a field can spare to the others on its pump that are short. Each pump runs
// just when it did. The sensitive fields have the first call on them for the whole forecast, since
// a field that spares minutes on one day has fewer to spare on the rest.
pub fn Bookings.share_spare_minutes(edit self) {
  claim @has_files_of(old self)
  claim leaves_none_shorter(old @paddies, @paddies)
  claim every group: Group {
    @liter_days_short(group) <= (old self).liter_days_short(group)
  }

  // A field that's been helped may have minutes to spare, or no longer dry out.
  while @share_with(:sensitive) or @share_with(:others) {}
}

// Goes through the days once, and returns whether any of the group's fields gained.
fn Bookings.share_with(edit self, group: Group) -> Bool {
  claim leaves_none_shorter(old @paddies, @paddies)

  short = @members(group).filter(field => @paddies[field].total_shortfall() > 0)
  if short.is_empty() { return false }

  var has_gained = false
  for day in 0..@forecast.days.size {
    var spare = List.filled(@cooperative.pumps.size, 0)
    for field, paddy in @paddies {
      spare[@cooperative.pump_of_field[field]] += paddy.spare(day) / @cooperative.rate_for(field)
    }

    offered = short.filter(at => spare[@cooperative.pump_of_field[at]] > 0)
    for field in @neediest_first(offered, day) {
      pump = @cooperative.pump_of_field[field]
      minutes = @paddies[field].minutes_that_help(day, spare[pump], @cooperative.rate_for(field))
      if minutes == 0 { continue }
      @hand_over(field, day, minutes)
      spare[pump] -= minutes
      has_gained = true
    }
  }

  has_gained
}

// Gives the field this many of the minutes that its pump's other fields can spare on this day. The
// sensitive ones are the last to give theirs up.
fn Bookings.hand_over(edit self, field: Size, day: Size, minutes: Size) {
  claim leaves_none_shorter(old @paddies, @paddies)

  pump = @cooperative.pump_of_field[field]
  rate = @cooperative.rate_for(field)
  neighbors = @cooperative.fields_on(pump)
  var left = minutes
  for giver in neighbors.sorted_by(at => @paddies[at].stage.is_sensitive) {
    left -= @paddies[giver].give_up(day, left, rate)
  }

  if left > 0 { panic("a field is only offered minutes that are spare") }
  @paddies[field].add(day, minutes * rate)

  sensitive = neighbors.sum(at => {
    if @paddies[at].stage.is_sensitive { @paddies[at].booked[day] / rate } else { 0 }
  })

  @ledger.divide(pump, day, sensitive)
}

// Whether another kind of field has a minute that would leave a sensitive one less short.
pub fn Bookings.withholds_from_sensitive(self) -> Bool {
  for field in @members(:sensitive) {
    if @paddies[field].total_shortfall() == 0 { continue }
    pump = @cooperative.pump_of_field[field]
    for day in 0..@forecast.days.size {
      if @ledger.other_minutes(pump, day) > 0
          and @paddies[field].minutes_that_help(day, 1, @cooperative.rate_for(field)) > 0 {
        return true
      }
    }
  }

  false
}

// Moves each day's pumping into the first hours that have water for it. A surplus is booked for
// after its tide, to leave the stored water to the fields that book later, so this has to follow
// them all.
pub fn Bookings.start_early(edit self) {
  claim @has_files_of(old self) and @paddies == old @paddies
  claim every group: Group {
    @liter_days_short(group) == (old self).liter_days_short(group)
  }

  for day in 0..@forecast.days.size {
    if not any pump in 0..@cooperative.pumps.size { @ledger.waits_on(pump, day) } { continue }

    // Pumping before a tide can let more in. Giving that out now could break rule 6, since the
    // other fields have already booked. So where a short field could use it, the day is left as it
    // was.
    var early = copy self
    if early.bring_forward(day) and not early.leaves_water_unused() { self = early }
  }
}

// Returns whether any pumping moved. The pumps that serve a sensitive field on this day go first.
fn Bookings.bring_forward(edit self, day: Size) -> Bool {
  claim @paddies == old @paddies

  pumps = List
    .filled_by(@cooperative.pumps.size, pump => Size(pump))
    .sorted_by(pump => @ledger.sensitive_minutes(pump, day) == 0)
  var has_moved = false
  loop {
    // One pump's move can let in water that another was waiting for.
    var moves = 0
    for pump in pumps {
      if @ledger.waits_on(pump, day) and @ledger.move_up(pump, day) { moves += 1 }
    }

    if moves == 0 { return has_moved }
    has_moved = true
  }
}

// Lengthens each turn that's shorter than its pump's `min_turn`, in the timetable's order.
pub fn Bookings.lengthen_turns(edit self) {
  claim @has_files_of(old self)
  claim leaves_none_shorter(old @paddies, @paddies)
  claim every group: Group {
    @liter_days_short(group) <= (old self).liter_days_short(group)
  }

  in_order = @members(:everyone)
  for day in 0..@forecast.days.size {
    for field in in_order {
      minutes = @paddies[field].booked[day] / @cooperative.rate_for(field)
      min_turn = @cooperative.pumps[@cooperative.pump_of_field[field]].min_turn
      if 0 < minutes < min_turn { @lengthen(field, day, min_turn - minutes) }
    }
  }
}

// Gives the field the most of the wanted minutes that leave it no shorter, that it has room for on
// this day, and that its pump has the time and the water for. They come off its later turns.
fn Bookings.lengthen(edit self, field: Size, day: Size, wanted: Size) {
  claim changes_only([field], old @paddies, @paddies)

  rate = @cooperative.rate_for(field)
  var extra = min(wanted, @paddies[field].room_on(day) / rate)
  while extra > 0 {
    var longer = copy @paddies[field]
    longer.lengthen(day, extra, rate)

    // A field that dries out before its next turn loses the water that it's given sooner. Fewer
    // minutes may do no harm, and each one fewer saves at most its liters on each later day.
    harm = longer.total_shortfall() - @paddies[field].total_shortfall()
    if harm > 0 {
      extra -= harm.ceil_div(rate * (@forecast.days.size - day))
      continue
    }

    changes = List.filled_by(longer.booked.size, at => {
      (longer.booked[at] - @paddies[field].booked[at]) / rate
    })

    found = @ledger.move_minutes(
      @cooperative.pump_of_field[field],
      day,
      changes,
      longer.stage.is_sensitive,
    )
    if found == extra {
      @paddies[field] = longer
      return
    }

    extra = found
  }
}

// Whether a field ends a day short, though its pump stood idle beside unbooked water. With limited
// time, a field lives on what it stored, so the days before count too.
fn Bookings.leaves_water_unused(self) -> Bool {
  looks_back = @ledger.is_time_limited()
  for field, paddy in @paddies {
    pump = @cooperative.pump_of_field[field]
    for day in 0..@forecast.days.size {
      if paddy.shortfall(day) > 0 and @ledger.could_run_longer(pump, day) { return true }
    }

    if looks_back
        and paddy.days_to_store(@cooperative.rate_for(field))
          .any(day => @ledger.could_run_longer(pump, day)) {
      return true
    }
  }

  false
}

// Adds up, over all the days, how many liters the group's fields are below their least depths.
pub fn Bookings.shortfall(self, group: Group) -> Int {
  claim result == @liter_days_short(group)

  @paddies.sum(paddy => if group.includes(paddy.stage) { paddy.total_shortfall() } else { 0 })
}

pub spec fn Bookings.liter_days_short(self, group: Group) -> Int {
  claim result >= 0

  liter_days_short_in(@paddies, group)
}

spec fn liter_days_short_in(paddies: [Paddy], group: Group) -> Int {
  paddies.sum(paddy => if group.includes(paddy.stage) { paddy.liter_days_short() } else { 0 })
}

pub spec fn leaves_none_shorter(before: [Paddy], after: [Paddy]) -> Bool {
  after.size == before.size and every at, paddy in before {
    after[at].stage == paddy.stage and after[at].liter_days_short() <= paddy.liter_days_short()
  }
}

// Whether `before` and `after` differ only in these fields' water, and only for the better.
pub spec fn changes_only(fields: [Size], before: [Paddy], after: [Paddy]) -> Bool {
  leaves_none_shorter(before, after)
    and every at, paddy in before { fields.has(at) or after[at] == paddy }
}

// Books the first free minutes in the window, and returns how many it found.
pub fn Bookings.book_minutes(
  edit self,
  field: Size,
  window: Window,
  wanted: Int,
  source: Source,
) -> Int {
  claim changes_only([field], old @paddies, @paddies)

  pump = @cooperative.pump_of_field[field]
  booked = @ledger.book(pump, window, wanted, source, @paddies[field].stage.is_sensitive)
  if booked > 0 {
    @paddies[field].add(window.day, booked * @cooperative.rate_for(field))
  }

  booked
}

// Returns the group's fields in the order that they're served. A field with no least depth is being
// drained, and is left out.
pub fn Bookings.members(self, group: Group) -> List<Size> {
  claim every at in result { at < @paddies.size and group.includes(@paddies[at].stage) }
  claim every at, field in @cooperative.fields {
    result.has(at) == (group.includes(field.stage) and field.min_depth > 0)
  }

  @cooperative.serving_order().filter(at => {
    group.includes(@paddies[at].stage) and @cooperative.fields[at].min_depth > 0
  })
}

// Sensitive fields come first, and then the driest. That goes by depth and not by liters, so that a
// large field doesn't always come before a small one.
pub fn Bookings.neediest_first(self, members: [Size], day: Size) -> List<Size> {
  claim every at in result { members.has(at) }

  members.sorted_by(at => {
    field = @cooperative.fields[at]
    (not field.stage.is_sensitive, -F64(@paddies[at].lack(day)) / F64(field.area))
  })
}
