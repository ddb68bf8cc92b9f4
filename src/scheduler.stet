// Decides the order in which the fields book their water, and picks the best outcome.
import parallel
import ./bookings { Bookings, Group }
import ./cooperative { Cooperative }
import ./early_start { start_early }
import ./forecast { Forecast }
import ./lengthening { lengthen_turns }
import ./paddy { matches_account }
import ./plan { Plan }
import ./pump_ledger { Source }
import ./rationing { Approach, Filling, Order, Round, Routine, follow, serve, serve_singly, top_up }
import ./sharing { share_spare_minutes, withholds_from_sensitive }
import ./timetable { timetable }

// A way to book all the fields' water. In turn, the sensitive fields book the whole forecast before
// the others book anything. Together, they only go first on each day, or in each round.
type Strategy =
  | in_turn(sensitive: Approach, others: Approach)
  | together(Approach)
  | routine_in_turn(Routine)
  | routine_together(Routine)

// A tie goes to the earlier strategy. So stored water is pumped early only where that beats the
// first nine, and otherwise the fields are kept as full as the tides' surplus allows.
const strategies: List<Strategy> = list_strategies()

claim every sensitive: Approach, others: Approach { strategies.has(:in_turn(sensitive, others)) }

claim strategies.has(:together(:just_in_time))

claim strategies.has(:routine_in_turn(:daily_needs))
  and strategies.has(:routine_together(:daily_needs))

claim every filling: Filling {
  if filling.source is :unbooked | :before_last_tide {
    strategies.has(:routine_in_turn(:fill(filling)))
      and strategies.has(:routine_together(:fill(filling)))
  }
}

fn list_strategies() -> List<Strategy> {
  as_needed: List<Approach> = [:keep_full, :store_ahead, :just_in_time]
  var list = List<Strategy>()
  for sensitive in as_needed {
    for others in as_needed { list.push(:in_turn(sensitive, others)) }
  }

  for others in Approach.all { list.push(:in_turn(:make_room, others)) }
  for sensitive in as_needed { list.push(:in_turn(sensitive, :make_room)) }
  list.push(:together(:make_room))

  // Rationing can lose to simply filling the fields, since an empty canal or a dry field loses no
  // water. Filling them even after the last fresh tide comes second.
  for source in [Source.before_last_tide, :unbooked] {
    for round in Round.all {
      for order in Order.all {
        routine = Routine.fill(Filling { round, order, source })
        list.push(:routine_in_turn(routine))
        list.push(:routine_together(routine))
      }
    }
  }

  // Holding water back, or pumping a day ahead, can lose to just meeting the needs as they come.
  list.push(:together(:just_in_time))
  list.push(:routine_in_turn(:daily_needs))
  list.push(:routine_together(:daily_needs))
  list
}

pub fn schedule(cooperative: Cooperative, forecast: Forecast) -> Plan {
  claim result.cooperative == cooperative and result.forecast == forecast

  // Rule 6: the sensitive fields go no shorter than if they had booked, and nobody else.
  claim every approach: Approach {
    if served(Bookings.new(cooperative, forecast), :sensitive, approach) returns alone {
      result.liter_days_short(sensitive: true) <= alone.liter_days_short(:sensitive)
    }
  }

  claim every strategy in strategies {
    if strategy is :routine_in_turn(routine) {
      if followed(Bookings.new(cooperative, forecast), :sensitive, routine) returns alone {
        result.liter_days_short(sensitive: true) <= alone.liter_days_short(:sensitive)
      }
    }
  }

  // Rule 8: the plan is no worse than any of the ways to book.
  claim every strategy in strategies {
    if booked(Bookings.new(cooperative, forecast), strategy) returns outcome {
      (result.liter_days_short(sensitive: true), result.liter_days_short(sensitive: false))
        <= (outcome.liter_days_short(:sensitive), outcome.liter_days_short(:others))
    }
  }

  // These two lead to `others_cost_sensitive_fields_nothing`.
  claim if with_longer_turns(usual_bookings(cooperative.only_sensitive(), forecast)) returns alone {
    result.liter_days_short(sensitive: true) <= alone.liter_days_short(:sensitive)
  }

  claim if cooperative.is_all_sensitive() {
    with_longer_turns(usual_bookings(cooperative, forecast)) returns _
      and result.liter_days_short(sensitive: true)
        == with_longer_turns(usual_bookings(cooperative, forecast)).liter_days_short(:sensitive)
  }

  usual = usual_bookings(cooperative, forecast)
  if usual.shortfall(:sensitive) == 0 or cooperative.is_all_sensitive() {
    return plan_of(with_longer_turns(usual))
  }

  // The other fields break ties between drafts, and sharing minutes or lengthening turns helps some
  // drafts more than others. So the sensitive fields may do better in a file of their own.
  alone = usual_bookings(cooperative.only_sensitive(), forecast)
  plan_of(with_longer_turns_beside(no_shorter_than_alone(usual, alone), alone))
}

// Rule 6: taking the other fields out of the file never leaves the sensitive ones less short.
pub proof fn others_cost_sensitive_fields_nothing(cooperative: Cooperative, forecast: Forecast) {
  claim if schedule(cooperative, forecast) returns plan {
    if schedule(cooperative.only_sensitive(), forecast) returns alone {
      plan.liter_days_short(sensitive: true) <= alone.liter_days_short(sensitive: true)
    }
  }
}

// Books everything but the longer turns.
fn usual_bookings(cooperative: Cooperative, forecast: Forecast) -> Bookings {
  claim result.cooperative == cooperative and result.forecast == forecast

  finished(put_sensitive_first(best_bookings(Bookings.new(cooperative, forecast))))
}

// `alone` is for a file with only the sensitive fields. If they do better there, the others book
// around them.
fn no_shorter_than_alone(take bookings: Bookings, alone: Bookings) -> Bookings {
  proved require alone.is_sensitive_part_of(bookings)
  claim result.has_files_of(old bookings) and is_no_worse(result, old bookings)

  if alone.shortfall(:sensitive) >= bookings.shortfall(:sensitive) { return bookings }
  finished(with_others_served(alone.within(bookings.cooperative)))
}

// Lengthens the turns. If the sensitive fields then do better in `alone`, with its turns lengthened
// too, the others book around them.
fn with_longer_turns_beside(take bookings: Bookings, alone: Bookings) -> Bookings {
  proved require alone.is_sensitive_part_of(bookings)
  claim result.has_files_of(old bookings) and is_no_worse(result, old bookings)
  claim if with_longer_turns(alone) returns longer {
    result.liter_days_short(:sensitive) <= longer.liter_days_short(:sensitive)
  }

  all = with_longer_turns(bookings)
  if all.shortfall(:sensitive) == 0 { return all }
  longer = with_longer_turns(alone)
  if longer.shortfall(:sensitive) >= all.shortfall(:sensitive) { return all }

  lengthened(finished(with_others_served(longer.within(all.cooperative))))
}

fn finished(take bookings: Bookings) -> Bookings {
  claim result.has_files_of(old bookings) and is_no_worse(result, old bookings)

  loop {
    top_up(edit bookings)
    share_spare_minutes(edit bookings)

    // Sharing can leave a sensitive field with room for the others' minutes, or wet enough to gain
    // from them.
    if not withholds_from_sensitive(bookings) { break }
    before = bookings.shortfall(:sensitive)
    bookings = put_sensitive_first(bookings)
    if bookings.shortfall(:sensitive) == before { break }
  }

  start_early(edit bookings)
  bookings
}

// Pumping sooner can save water from seeping away, or let more in, so a longer turn may leave a
// sensitive field less short. If the others' turns kept that from it, they book again.
fn with_longer_turns(take bookings: Bookings) -> Bookings {
  claim result.has_files_of(old bookings) and is_no_worse(result, old bookings)

  if bookings.cooperative.pumps.all(pump => pump.min_turn == 1) { return bookings }
  all = lengthened(bookings)
  if all.shortfall(:sensitive) == 0 { return all }
  alone = lengthened(bookings.only_sensitive())
  if alone.shortfall(:sensitive) >= all.shortfall(:sensitive) { return all }

  lengthened(finished(with_others_served(alone)))
}

fn plan_of(bookings: Bookings) -> Plan {
  claim result.cooperative == bookings.cooperative and result.forecast == bookings.forecast
  claim result.liter_days_short(sensitive: true) == bookings.liter_days_short(:sensitive)
  claim result.liter_days_short(sensitive: false) == bookings.liter_days_short(:others)

  plan = Plan.of(bookings.cooperative, bookings.forecast, timetable(bookings))
  prove every at, field in bookings.cooperative.fields {
    plan.fields[at].liter_days_short(field) == bookings.paddies[at].liter_days_short()
  } by {
    matches_account(bookings.paddies[at], plan.fields[at], field, bookings.forecast)
  }

  plan
}

fn best_bookings(unbooked: Bookings) -> Bookings {
  claim result.has_files_of(unbooked)
  claim every strategy in strategies {
    if booked(unbooked, strategy) returns outcome { is_no_worse(result, outcome) }
  }

  claim every strategy in strategies {
    if strategy is :in_turn(approach, _) {
      if served(unbooked, :sensitive, approach) returns alone {
        result.liter_days_short(:sensitive) <= alone.liter_days_short(:sensitive)
      }
    }
  }

  claim every strategy in strategies {
    if strategy is :routine_in_turn(routine) {
      if followed(unbooked, :sensitive, routine) returns alone {
        result.liter_days_short(:sensitive) <= alone.liter_days_short(:sensitive)
      }
    }
  }

  first = booked(unbooked, strategies[0])
  if first.shortfall(:sensitive) == 0 and first.shortfall(:others) == 0 { return first }

  var outcomes = parallel.map(strategies[1..], strategy => booked(unbooked, strategy))
  outcomes.insert(0, first)
  prove every at, strategy in strategies {
    booked(unbooked, strategy) returns _ and outcomes[at] == booked(unbooked, strategy)
  }

  best_of(outcomes)
}

// A tie goes to the earlier outcome.
fn best_of(outcomes: [Bookings]) -> Bookings {
  claim outcomes.has(result)
  claim every outcome in outcomes { is_no_worse(result, outcome) }

  outcomes.min_by(outcome => (outcome.shortfall(:sensitive), outcome.shortfall(:others)))
    else panic("there's at least one outcome")
}

// When all the fields book together, the others may take water that a sensitive field will lack on
// a later day. If they did, it gets that water, and they book again.
fn put_sensitive_first(take bookings: Bookings) -> Bookings {
  claim result.has_files_of(old bookings) and is_no_worse(result, old bookings)

  if bookings.shortfall(:sensitive) == 0 { return bookings }
  alone = served_if_it_helps(bookings.only_sensitive(), :sensitive)
  if alone.shortfall(:sensitive) >= bookings.shortfall(:sensitive) { return bookings }

  with_others_served(alone)
}

fn with_others_served(alone: Bookings) -> Bookings {
  claim result.has_files_of(alone)
  claim result.liter_days_short(:sensitive) == alone.liter_days_short(:sensitive)

  best_of(Approach.all.map(approach => served(alone, :others, approach)))
}

// No gain for the others makes up for a loss to the sensitive fields.
spec fn is_no_worse(one: Bookings, other: Bookings) -> Bool {
  one.liter_days_short(:sensitive) < other.liter_days_short(:sensitive)
    or (one.liter_days_short(:sensitive) == other.liter_days_short(:sensitive)
      and one.liter_days_short(:others) <= other.liter_days_short(:others))
}

fn booked(take bookings: Bookings, strategy: Strategy) -> Bookings {
  claim result.has_files_of(old bookings)
  claim if strategy is :in_turn(sensitive, _) {
    result.liter_days_short(:sensitive)
      == served(old bookings, :sensitive, sensitive).liter_days_short(:sensitive)
  }

  claim if strategy is :routine_in_turn(routine) {
    result.liter_days_short(:sensitive)
      <= followed(old bookings, :sensitive, routine).liter_days_short(:sensitive)
  }

  // Completing one of rule 8's routines never makes it worse.
  claim if strategy is :routine_in_turn(routine)
      and routine is :daily_needs | :fill(Filling { source: :unbooked, .. }) {
    if followed(followed(old bookings, :sensitive, routine), :others, routine) returns plain {
      is_no_worse(result, plain)
    }
  }

  claim if strategy is :routine_together(routine) {
    is_no_worse(result, followed(old bookings, :everyone, routine))
  }

  match strategy {
    :in_turn(sensitive, others) => served(served(bookings, :sensitive, sensitive), :others, others)
    :together(approach) => served(bookings, :everyone, approach)
    :routine_in_turn(routine) => {
      first = completed(followed(bookings, :sensitive, routine), :sensitive, routine)
      completed(followed(first, :others, routine), :others, routine)
    }
    :routine_together(routine) => {
      all = followed(bookings, :everyone, routine)
      completed(completed(all, :sensitive, routine), :others, routine)
    }
  }
}

// Meets what needs it can of those that the routine left.
fn completed(take bookings: Bookings, group: Group, routine: Routine) -> Bookings {
  claim result.has_files_of(old bookings)
  claim every any_group: Group {
    result.liter_days_short(any_group) <= (old bookings).liter_days_short(any_group)
  }

  match routine {
    :daily_needs => served_if_it_helps(bookings, group)

    // On every day, each field is already full or its pump has no more time or water.
    :fill(filling) if filling.source is :unbooked => bookings
    :fill(_) => served(bookings, group, :just_in_time)
  }
}

// Pumping ahead is wasted on a field that dries out anyway, and the others may need that water.
fn served_if_it_helps(take bookings: Bookings, group: Group) -> Bookings {
  claim result.has_files_of(old bookings)
  claim every any_group: Group {
    result.liter_days_short(any_group) <= (old bookings).liter_days_short(any_group)
  }

  claim identical(result, old bookings)
    or result.liter_days_short(group) < (old bookings).liter_days_short(group)

  ahead = served(bookings, group, :just_in_time)
  if ahead.shortfall(group) < bookings.shortfall(group) { return ahead }

  // Such a field is the driest, so it may have taken all the time that would have helped another.
  if ahead.paddies == bookings.paddies { return bookings }
  var singly = copy bookings
  serve_singly(edit singly, group)
  if singly.shortfall(group) >= bookings.shortfall(group) { return bookings }

  // No pump may stand idle on a day that its field is short, even if that field dries out.
  prove singly.liter_days_short(group) < bookings.liter_days_short(group)
  spec before = singly
  follow(edit singly, group, :daily_needs)
  prove singly.liter_days_short(group) <= before.liter_days_short(group)
  singly
}

fn served(take bookings: Bookings, group: Group, approach: Approach) -> Bookings {
  serve(edit bookings, group, approach)
  bookings
}

fn followed(take bookings: Bookings, group: Group, routine: Routine) -> Bookings {
  follow(edit bookings, group, routine)
  bookings
}

fn lengthened(take bookings: Bookings) -> Bookings {
  claim result.has_files_of(old bookings) and is_no_worse(result, old bookings)

  lengthen_turns(edit bookings)
  bookings
}
