// Decides the order in which the fields book their water, and picks the best draft.
import ./bookings { Bookings, is_no_worse }
import ./cooperative { Cooperative }
import ./drafts { best_draft, draft, methods, with_others_served }
import ./early_start { start_early }
import ./forecast { Forecast }
import ./lengthening { lengthen_turns }
import ./paddy { matches_account }
import ./plan { Plan }
import ./rationing { Approach, followed, served, served_if_it_helps, top_up }
import ./sharing { share_spare_minutes, withholds_from_sensitive }
import ./timetable { timetable }

pub fn schedule(cooperative: Cooperative, forecast: Forecast) -> Plan {
  claim result.cooperative == cooperative and result.forecast == forecast

  // Rule 6: the sensitive fields go no shorter than if they had booked, and nobody else.
  claim every approach: Approach {
    if served(Bookings.new(cooperative, forecast), :sensitive, approach) returns alone {
      result.liter_days_short(sensitive: true) <= alone.liter_days_short(:sensitive)
    }
  }

  claim every method in methods {
    if method is :routine_in_turn(routine) {
      if followed(Bookings.new(cooperative, forecast), :sensitive, routine) returns alone {
        result.liter_days_short(sensitive: true) <= alone.liter_days_short(:sensitive)
      }
    }
  }

  // Rule 8: the plan is no worse than any of the ways to book.
  claim every method in methods {
    if draft(Bookings.new(cooperative, forecast), method) returns drafted {
      (result.liter_days_short(sensitive: true), result.liter_days_short(sensitive: false))
        <= (drafted.liter_days_short(:sensitive), drafted.liter_days_short(:others))
    }
  }

  // These two lead to `others_cost_sensitive_fields_nothing`.
  claim if with_longer_turns(usual_bookings(cooperative.only_sensitive(), forecast)) returns alone {
    result.liter_days_short(sensitive: true) <= alone.liter_days_short(:sensitive)
  }

  claim if cooperative.is_all_sensitive() {
    with_longer_turns(usual_bookings(cooperative, forecast)) returns _
      and result.liter_days_short(sensitive: true)
        == with_longer_turns(usual_bookings(cooperative, forecast)).liter_days_short(:sensitive)
  }

  usual = usual_bookings(cooperative, forecast)
  if usual.shortfall(:sensitive) == 0 or cooperative.is_all_sensitive() {
    return plan_of(with_longer_turns(usual))
  }

  // The other fields break ties between drafts, and sharing minutes or lengthening turns helps some
  // drafts more than others. So the sensitive fields may do better in a file of their own.
  alone = usual_bookings(cooperative.only_sensitive(), forecast)
  plan_of(with_longer_turns_beside(no_shorter_than_alone(usual, alone), alone))
}

// Rule 6: taking the other fields out of the file never leaves the sensitive ones less short.
pub proof fn others_cost_sensitive_fields_nothing(cooperative: Cooperative, forecast: Forecast) {
  claim if schedule(cooperative, forecast) returns plan {
    if schedule(cooperative.only_sensitive(), forecast) returns alone {
      plan.liter_days_short(sensitive: true) <= alone.liter_days_short(sensitive: true)
    }
  }
}

// Books everything but the longer turns.
fn usual_bookings(cooperative: Cooperative, forecast: Forecast) -> Bookings {
  claim result.cooperative == cooperative and result.forecast == forecast

  finished(put_sensitive_first(best_draft(Bookings.new(cooperative, forecast))))
}

// `alone` is for a file with only the sensitive fields. If they do better there, the others book
// around them.
fn no_shorter_than_alone(take bookings: Bookings, alone: Bookings) -> Bookings {
  proved require alone.is_sensitive_part_of(bookings)
  claim result.has_files_of(old bookings) and is_no_worse(result, old bookings)

  if alone.shortfall(:sensitive) >= bookings.shortfall(:sensitive) { return bookings }
  finished(with_others_served(alone.within(bookings.cooperative)))
}

// Lengthens the turns. If the sensitive fields then do better in `alone`, with its turns lengthened
// too, the others book around them.
fn with_longer_turns_beside(take bookings: Bookings, alone: Bookings) -> Bookings {
  proved require alone.is_sensitive_part_of(bookings)
  claim result.has_files_of(old bookings) and is_no_worse(result, old bookings)
  claim if with_longer_turns(alone) returns longer {
    result.liter_days_short(:sensitive) <= longer.liter_days_short(:sensitive)
  }

  all = with_longer_turns(bookings)
  if all.shortfall(:sensitive) == 0 { return all }
  longer = with_longer_turns(alone)
  if longer.shortfall(:sensitive) >= all.shortfall(:sensitive) { return all }

  lengthened(finished(with_others_served(longer.within(all.cooperative))))
}

fn finished(take bookings: Bookings) -> Bookings {
  claim result.has_files_of(old bookings) and is_no_worse(result, old bookings)

  loop {
    top_up(edit bookings)
    share_spare_minutes(edit bookings)

    // Sharing can leave a sensitive field with room for the others' minutes, or wet enough to gain
    // from them.
    if not withholds_from_sensitive(bookings) { break }
    before = bookings.shortfall(:sensitive)
    bookings = put_sensitive_first(bookings)
    if bookings.shortfall(:sensitive) == before { break }
  }

  start_early(edit bookings)
  bookings
}

// Pumping sooner can save water from seeping away, or let more in, so a longer turn may leave a
// sensitive field less short. If the others' turns kept that from it, they book again.
fn with_longer_turns(take bookings: Bookings) -> Bookings {
  claim result.has_files_of(old bookings) and is_no_worse(result, old bookings)

  if bookings.cooperative.pumps.all(pump => pump.min_turn == 1) { return bookings }
  all = lengthened(bookings)
  if all.shortfall(:sensitive) == 0 { return all }
  alone = lengthened(bookings.only_sensitive())
  if alone.shortfall(:sensitive) >= all.shortfall(:sensitive) { return all }

  lengthened(finished(with_others_served(alone)))
}

fn plan_of(bookings: Bookings) -> Plan {
  claim result.cooperative == bookings.cooperative and result.forecast == bookings.forecast
  claim result.liter_days_short(sensitive: true) == bookings.liter_days_short(:sensitive)
  claim result.liter_days_short(sensitive: false) == bookings.liter_days_short(:others)

  plan = Plan.of(bookings.cooperative, bookings.forecast, timetable(bookings))
  prove every at, field in bookings.cooperative.fields {
    plan.fields[at].liter_days_short(field) == bookings.paddies[at].liter_days_short()
  } by {
    matches_account(bookings.paddies[at], plan.fields[at], field, bookings.forecast)
  }

  plan
}

// When all the fields book together, the others may take water that a sensitive field will lack on
// a later day. If they did, it gets that water, and they book again.
fn put_sensitive_first(take bookings: Bookings) -> Bookings {
  claim result.has_files_of(old bookings) and is_no_worse(result, old bookings)

  if bookings.shortfall(:sensitive) == 0 { return bookings }
  alone = served_if_it_helps(bookings.only_sensitive(), :sensitive)
  if alone.shortfall(:sensitive) >= bookings.shortfall(:sensitive) { return bookings }

  with_others_served(alone)
}

fn lengthened(take bookings: Bookings) -> Bookings {
  claim result.has_files_of(old bookings) and is_no_worse(result, old bookings)

  lengthen_turns(edit bookings)
  bookings
}
