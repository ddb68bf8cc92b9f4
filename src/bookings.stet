// The pump time and canal water that are booked for the fields. Other modules decide what to book
// or move, and the methods here keep each field's paddy in step with its pump's minutes.
import ./cooperative { Cooperative }
import ./field { Stage }
import ./forecast { Forecast }
import ./paddy { Paddy }
import ./pump_ledger { PumpLedger, Source, Window }
import ./turns { flow_to }
import ./units { Liters, LitersPerMinute }

pub type Group = sensitive | others | everyone

pub table Group.includes(self, stage: Stage) -> Bool {
  :sensitive | _ => stage.is_sensitive
  :others    | _ => not stage.is_sensitive
  :everyone  | _ => true
}

// A field books its water by the day, in its paddy, and its pump's minutes by the hour, in the
// ledger.
pub type Bookings {
  pub readonly cooperative: Cooperative,
  pub readonly forecast: Forecast,
  pub readonly paddies: List<Paddy>,
  pub readonly ledger: PumpLedger,
}
  claim @paddies.size == @cooperative.fields.size
    and every field, paddy in @paddies { paddy.is_for(@cooperative.fields[field], @forecast) }

  claim every field, paddy in @paddies {
    are_whole_minutes(paddy.booked, flow_to(@cooperative, field))
  }

pub spec fn are_whole_minutes(booked: [Liters], rate: Int) -> Bool {
  every liters in booked { liters == 0 or (rate > 0 and liters % rate == 0) }
}

pub fn Bookings.new(cooperative: Cooperative, forecast: Forecast) -> Bookings {
  Bookings {
    cooperative,
    forecast,
    paddies: cooperative.fields.map(field => Paddy.new(field, forecast)),
    ledger: PumpLedger.new(cooperative, forecast),
  }
}

pub spec fn Bookings.has_files_of(self, other: Bookings) -> Bool {
  @cooperative == other.cooperative and @forecast == other.forecast
}

// Returns just the sensitive fields' part of these bookings. The other fields are still listed, and
// have booked nothing.
pub fn Bookings.with_others_canceled(self) -> Bookings {
  var kept = Bookings.new(@cooperative, @forecast)
  for field in @members(:sensitive) { kept.paddies[field] = @paddies[field] }
  kept.ledger.book_sensitive_as_in(@ledger)
  kept
}

// These bookings are for a file with only the sensitive fields of `whole`. Returns them with its
// other fields, which have booked nothing.
pub fn Bookings.within(self, take whole: Cooperative) -> Bookings {
  proved require @cooperative.is_sensitive_part_of(whole)
  claim result.cooperative == old whole and result.forecast == @forecast
  claim result.liter_days_short(:sensitive) == @liter_days_short(:sensitive)

  var paddies = List<Paddy>(), kept = 0
  for at, field in whole.fields {
    invariant kept == whole.sensitive_before(at) and kept <= @paddies.size and paddies.size == at
    invariant liter_days_short_in(paddies, :sensitive)
      == liter_days_short_in(@paddies[..kept], :sensitive)

    if field.stage.is_sensitive {
      paddies.push(@paddies[kept])
      kept += 1
    } else {
      paddies.push(Paddy.new(field, @forecast))
    }
  }

  Bookings { ..self, cooperative: whole, paddies }
}

// Books the first free minutes in the window, and returns how many it found.
pub fn Bookings.book_minutes(
  edit self,
  field: Size,
  window: Window,
  wanted: Int,
  source: Source,
) -> Int {
  claim changes_only([field], old @paddies, @paddies)

  booked = @ledger.book(@pump_of(field), window, wanted, source, @paddies[field].stage.is_sensitive)
  if booked > 0 { @paddies[field].add(window.day, booked * @rate_for(field)) }
  booked
}

// Gives the field this many of the minutes that others can spare on this day. `neighbors` has all
// the fields on its pump, in the order that they're to give theirs up.
pub fn Bookings.hand_over(edit self, neighbors: [Size], field: Size, day: Size, minutes: Size) {
  claim leaves_none_shorter(old @paddies, @paddies)

  rate = @rate_for(field)
  var left = minutes
  for giver in neighbors { left -= @paddies[giver].give_up(day, left, @rate_for(giver)) }

  if left > 0 { panic("a field is only offered minutes that are spare") }
  @paddies[field].add(day, minutes * rate)

  sensitive = neighbors.sum(at => {
    if @paddies[at].stage.is_sensitive { @paddies[at].booked[day] / rate } else { 0 }
  })

  @ledger.divide(@pump_of(field), day, sensitive)
}

// Moves the pump's minutes on this day into the first hours that have water for them. Returns
// whether they moved.
pub fn Bookings.move_up(edit self, pump: Size, day: Size) -> Bool {
  claim @paddies == old @paddies

  @ledger.move_up(pump, day)
}

// `longer` is the field's paddy with more minutes on this day, and no more on any later one.
// Returns how many of the extra minutes its pump has the time and the water for, and changes
// nothing unless that's all of them.
pub fn Bookings.pump_sooner(edit self, field: Size, day: Size, take longer: Paddy) -> Int {
  proved require field < @paddies.size and longer.is_for(@cooperative.fields[field], @forecast)
  proved require are_whole_minutes(longer.booked, flow_to(@cooperative, field))

  rate = @rate_for(field)
  changes = List.filled_by(longer.booked.size, at => {
    (longer.booked[at] - @paddies[field].booked[at]) / rate
  })

  found = @ledger.move_minutes(@pump_of(field), day, changes, longer.stage.is_sensitive)
  if found == changes[day] { @paddies[field] = longer }
  found
}

pub fn Bookings.pump_of(self, field: Size) -> Size { @cooperative.pump_of_field[field] }

pub fn Bookings.rate_for(self, field: Size) -> LitersPerMinute { @cooperative.rate_for(field) }

// Returns the group's fields in the order that they're served. A field with no least depth is being
// drained, and is left out.
pub fn Bookings.members(self, group: Group) -> List<Size> {
  claim every at in result { at < @paddies.size and group.includes(@paddies[at].stage) }
  claim every at, field in @cooperative.fields {
    result.has(at) == (group.includes(field.stage) and field.min_depth > 0)
  }

  @cooperative.serving_order().filter(at => {
    group.includes(@paddies[at].stage) and @cooperative.fields[at].min_depth > 0
  })
}

// Sensitive fields come first, and then the driest. That goes by depth and not by liters, so that a
// large field doesn't always come before a small one.
pub fn Bookings.neediest_first(self, members: [Size], day: Size) -> List<Size> {
  claim every at in result { members.has(at) }

  members.sorted_by(at => {
    field = @cooperative.fields[at]
    (not field.stage.is_sensitive, -F64(@paddies[at].lack(day)) / F64(field.area))
  })
}

// Adds up, over all the days, how many liters the group's fields are below their least depths.
pub fn Bookings.shortfall(self, group: Group) -> Int {
  claim result == @liter_days_short(group)

  @paddies.sum(paddy => if group.includes(paddy.stage) { paddy.total_shortfall() } else { 0 })
}

pub spec fn Bookings.liter_days_short(self, group: Group) -> Int {
  claim result >= 0

  liter_days_short_in(@paddies, group)
}

spec fn liter_days_short_in(paddies: [Paddy], group: Group) -> Int {
  paddies.sum(paddy => if group.includes(paddy.stage) { paddy.liter_days_short() } else { 0 })
}

pub spec fn leaves_none_shorter(before: [Paddy], after: [Paddy]) -> Bool {
  after.size == before.size and every at, paddy in before {
    after[at].stage == paddy.stage and after[at].liter_days_short() <= paddy.liter_days_short()
  }
}

// Whether `before` and `after` differ only in these fields' water, and only for the better.
pub spec fn changes_only(fields: [Size], before: [Paddy], after: [Paddy]) -> Bool {
  leaves_none_shorter(before, after)
    and every at, paddy in before { fields.has(at) or after[at] == paddy }
}

// No gain for the others makes up for a loss to the sensitive fields.
pub spec fn is_no_worse(one: Bookings, other: Bookings) -> Bool {
  one.liter_days_short(:sensitive) < other.liter_days_short(:sensitive)
    or (one.liter_days_short(:sensitive) == other.liter_days_short(:sensitive)
      and one.liter_days_short(:others) <= other.liter_days_short(:others))
}
