// No one way of booking the fields' water is always the best. So this makes a draft by each of 36
// methods, and keeps the one with the least shortfall.
import parallel
import ./bookings { Bookings, Group, is_no_worse }
import ./pump_ledger { Source }
import ./rationing {
  Approach, Filling, Order, Round, Routine, followed, served, served_if_it_helps,
}

// A way to book all the fields' water. In turn, the sensitive fields book the whole forecast before
// the others book anything. Together, they only go first on each day, or in each round.
pub type Method =
  | in_turn(sensitive: Approach, others: Approach)
  | together(Approach)
  | routine_in_turn(Routine)
  | routine_together(Routine)

// A tie goes to the earlier method. So stored water is pumped early only where that beats the
// first nine, and otherwise the fields are kept as full as the tides' surplus allows.
pub const methods: List<Method> = list_methods()

claim every sensitive: Approach, others: Approach { methods.has(:in_turn(sensitive, others)) }

claim methods.has(:together(:just_in_time))

claim methods.has(:routine_in_turn(:daily_needs)) and methods.has(:routine_together(:daily_needs))

claim every filling: Filling {
  if filling.source is :unbooked | :before_last_tide {
    methods.has(:routine_in_turn(:fill(filling))) and methods.has(:routine_together(:fill(filling)))
  }
}

fn list_methods() -> List<Method> {
  as_needed: List<Approach> = [:keep_full, :store_ahead, :just_in_time]
  var list = List<Method>()
  for sensitive in as_needed {
    for others in as_needed { list.push(:in_turn(sensitive, others)) }
  }

  for others in Approach.all { list.push(:in_turn(:make_room, others)) }
  for sensitive in as_needed { list.push(:in_turn(sensitive, :make_room)) }
  list.push(:together(:make_room))

  // Rationing can lose to simply filling the fields, since an empty canal or a dry field loses no
  // water. Filling them even after the last fresh tide comes second.
  for source in [Source.before_last_tide, :unbooked] {
    for round in Round.all {
      for order in Order.all {
        routine = Routine.fill(Filling { round, order, source })
        list.push(:routine_in_turn(routine))
        list.push(:routine_together(routine))
      }
    }
  }

  // Holding water back, or pumping a day ahead, can lose to just meeting the needs as they come.
  list.push(:together(:just_in_time))
  list.push(:routine_in_turn(:daily_needs))
  list.push(:routine_together(:daily_needs))
  list
}

pub fn best_draft(blank: Bookings) -> Bookings {
  claim result.has_files_of(blank)
  claim every method in methods {
    if draft(blank, method) returns other { is_no_worse(result, other) }
  }

  claim every method in methods {
    if method is :in_turn(approach, _) {
      if served(blank, :sensitive, approach) returns served_first {
        result.liter_days_short(:sensitive) <= served_first.liter_days_short(:sensitive)
      }
    }
  }

  claim every method in methods {
    if method is :routine_in_turn(routine) {
      if followed(blank, :sensitive, routine) returns served_first {
        result.liter_days_short(:sensitive) <= served_first.liter_days_short(:sensitive)
      }
    }
  }

  first = draft(blank, methods[0])
  if first.shortfall(:sensitive) == 0 and first.shortfall(:others) == 0 { return first }

  var drafts = parallel.map(methods[1..], method => draft(blank, method))
  drafts.insert(0, first)
  prove every at, method in methods {
    draft(blank, method) returns _ and drafts[at] == draft(blank, method)
  }

  best_of(drafts)
}

// Only the sensitive fields have booked so far. The others now book by whichever approach does
// best.
pub fn with_others_served(bookings: Bookings) -> Bookings {
  claim result.has_files_of(bookings)
  claim result.liter_days_short(:sensitive) == bookings.liter_days_short(:sensitive)

  best_of(Approach.all.map(approach => served(bookings, :others, approach)))
}

// A tie goes to the earlier draft.
fn best_of(drafts: [Bookings]) -> Bookings {
  claim drafts.has(result)
  claim every one in drafts { is_no_worse(result, one) }

  drafts.min_by(one => (one.shortfall(:sensitive), one.shortfall(:others)))
    else panic("there's at least one draft")
}

pub fn draft(take bookings: Bookings, method: Method) -> Bookings {
  claim result.has_files_of(old bookings)
  claim if method is :in_turn(sensitive, _) {
    result.liter_days_short(:sensitive)
      == served(old bookings, :sensitive, sensitive).liter_days_short(:sensitive)
  }

  claim if method is :routine_in_turn(routine) {
    result.liter_days_short(:sensitive)
      <= followed(old bookings, :sensitive, routine).liter_days_short(:sensitive)
  }

  // Meeting more needs after one of rule 8's routines never makes it worse.
  claim if method is :routine_in_turn(routine)
      and routine is :daily_needs | :fill(Filling { source: :unbooked, .. }) {
    if followed(followed(old bookings, :sensitive, routine), :others, routine) returns plain {
      is_no_worse(result, plain)
    }
  }

  claim if method is :routine_together(routine) {
    is_no_worse(result, followed(old bookings, :everyone, routine))
  }

  match method {
    :in_turn(sensitive, others) => served(served(bookings, :sensitive, sensitive), :others, others)
    :together(approach) => served(bookings, :everyone, approach)
    :routine_in_turn(routine) => {
      first = with_needs_met(followed(bookings, :sensitive, routine), :sensitive, routine)
      with_needs_met(followed(first, :others, routine), :others, routine)
    }
    :routine_together(routine) => {
      all = followed(bookings, :everyone, routine)
      with_needs_met(with_needs_met(all, :sensitive, routine), :others, routine)
    }
  }
}

// Meets what needs it can of those that the routine left.
fn with_needs_met(take bookings: Bookings, group: Group, routine: Routine) -> Bookings {
  claim result.has_files_of(old bookings)
  claim every any_group: Group {
    result.liter_days_short(any_group) <= (old bookings).liter_days_short(any_group)
  }

  match routine {
    :daily_needs => served_if_it_helps(bookings, group)

    // On every day, each field is already full or its pump has no more time or water.
    :fill(filling) if filling.source is :unbooked => bookings
    :fill(_) => served(bookings, group, :just_in_time)
  }
}
