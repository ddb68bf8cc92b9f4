// Takes a plan through its three stages, in this order:
//
// 1. `drafted`: the fields book their water, by whichever method leaves them least short.
// 2. `settled`: they're topped up, spare minutes are shared, and each day's turns start early.
// 3. `lengthened`: turns are lengthened, on the pumps that have a least length.
//
// At any stage, the other fields may cost the sensitive ones something, which rule 6 of NOTES.md
// forbids. So the bookings are held against a rival, in which only the sensitive fields have
// booked. If the rival leaves those less short, `rebooked_around` keeps it, and the plan catches up
// with the stages that it had passed. These checks differ only in their rival:
//
// - Within a stage, it's the same bookings with the others' canceled. Stages 1 and 2 offer the
//   sensitive fields what that frees, and stage 3 lengthens their turns with it.
// - After stages 2 and 3, it's the plan for a file that lists only them, as of the same stage.
import ./bookings { Bookings, is_no_worse }
import ./cooperative { Cooperative }
import ./drafts { best_draft, draft, methods, with_others_served }
import ./early_start { start_early }
import ./forecast { Forecast }
import ./lengthening { with_longer_turns }
import ./paddy { matches_account }
import ./plan { Plan }
import ./rationing { Approach, followed, served, served_if_it_helps, top_up }
import ./sharing { share_spare_minutes, withholds_from_sensitive }
import ./timetable { timetable }

pub fn schedule(cooperative: Cooperative, forecast: Forecast) -> Plan {
  claim result.cooperative == cooperative and result.forecast == forecast

  // Rule 6: the sensitive fields go no shorter than if they had booked, and nobody else.
  claim every approach: Approach {
    if served(Bookings.new(cooperative, forecast), :sensitive, approach) returns served_first {
      result.liter_days_short(sensitive: true) <= served_first.liter_days_short(:sensitive)
    }
  }

  claim every method in methods {
    if method is :routine_in_turn(routine) {
      if followed(Bookings.new(cooperative, forecast), :sensitive, routine) returns served_first {
        result.liter_days_short(sensitive: true) <= served_first.liter_days_short(:sensitive)
      }
    }
  }

  // Rule 8: the plan is no worse than any of the ways to book.
  claim every method in methods {
    if draft(Bookings.new(cooperative, forecast), method) returns other {
      (result.liter_days_short(sensitive: true), result.liter_days_short(sensitive: false))
        <= (other.liter_days_short(:sensitive), other.liter_days_short(:others))
    }
  }

  // These two lead to `others_cost_sensitive_fields_nothing`.
  claim if lengthened(settled(drafted(cooperative.only_sensitive(), forecast))) returns alone {
    result.liter_days_short(sensitive: true) <= alone.liter_days_short(:sensitive)
  }

  claim if cooperative.is_all_sensitive() {
    lengthened(settled(drafted(cooperative, forecast))) returns _
      and result.liter_days_short(sensitive: true)
        == lengthened(settled(drafted(cooperative, forecast))).liter_days_short(:sensitive)
  }

  var bookings = settled(drafted(cooperative, forecast))
  if bookings.shortfall(:sensitive) == 0 or cooperative.is_all_sensitive() {
    return plan_of(lengthened(bookings))
  }

  // The other fields break ties between drafts, and sharing minutes or lengthening turns helps some
  // drafts more than others. So the sensitive fields may do better in a file of their own.
  alone = settled(drafted(cooperative.only_sensitive(), forecast))
  if rebooked_around(alone.within(cooperative), bookings) is some(rebooked) {
    bookings = settled(rebooked)
  }

  bookings = lengthened(bookings)
  if bookings.shortfall(:sensitive) > 0
      and rebooked_around(lengthened(alone).within(cooperative), bookings) is some(rebooked) {
    bookings = with_longer_turns(settled(rebooked))
  }

  plan_of(bookings)
}

// Rule 6: taking the other fields out of the file never leaves the sensitive ones less short.
pub proof fn others_cost_sensitive_fields_nothing(cooperative: Cooperative, forecast: Forecast) {
  claim if schedule(cooperative, forecast) returns plan {
    if schedule(cooperative.only_sensitive(), forecast) returns alone {
      plan.liter_days_short(sensitive: true) <= alone.liter_days_short(sensitive: true)
    }
  }
}

// When all the fields book together, the others may take water that a sensitive field will lack on
// a later day.
fn drafted(cooperative: Cooperative, forecast: Forecast) -> Bookings {
  claim result.cooperative == cooperative and result.forecast == forecast
  claim if best_draft(Bookings.new(cooperative, forecast)) returns best {
    is_no_worse(result, best)
  }

  best = best_draft(Bookings.new(cooperative, forecast))
  if best.shortfall(:sensitive) == 0 { return best }
  rebooked_around(given_the_others_share(best), best) else best
}

fn settled(take bookings: Bookings) -> Bookings {
  claim result.has_files_of(old bookings) and is_no_worse(result, old bookings)

  loop {
    top_up(edit bookings)
    share_spare_minutes(edit bookings)

    // Sharing can leave a sensitive field with room for the others' minutes, or wet enough to gain
    // from them.
    if not withholds_from_sensitive(bookings) { break }
    bookings = rebooked_around(given_the_others_share(bookings), bookings) else break
  }

  start_early(edit bookings)
  bookings
}

// This is `with_longer_turns` and then its check of rule 6. Pumping sooner can save water from
// seeping away, or let more in, so a longer turn may leave a sensitive field less short. The
// others' turns may be what keeps that from it.
fn lengthened(take bookings: Bookings) -> Bookings {
  claim result.has_files_of(old bookings) and is_no_worse(result, old bookings)

  if bookings.cooperative.pumps.all(pump => pump.min_turn == 1) { return bookings }
  longer = with_longer_turns(bookings)
  if longer.shortfall(:sensitive) == 0 { return longer }
  rival = with_longer_turns(bookings.with_others_canceled())
  rebooked = rebooked_around(rival, longer) else return longer
  with_longer_turns(settled(rebooked))
}

// Rule 6. Only the sensitive fields have booked in `rival`. If it leaves them less short than
// `bookings` does, this returns it with the others booked around them.
fn rebooked_around(rival: Bookings, bookings: Bookings) -> Bookings? {
  claim (result is not none)
    == (rival.liter_days_short(:sensitive) < bookings.liter_days_short(:sensitive))
  claim if result is some(rebooked) {
    rebooked.has_files_of(rival)
      and rebooked.liter_days_short(:sensitive) == rival.liter_days_short(:sensitive)
  }

  if rival.shortfall(:sensitive) >= bookings.shortfall(:sensitive) { return none }
  with_others_served(rival)
}

// The rival in which the sensitive fields may have the time and water that the others had booked.
fn given_the_others_share(bookings: Bookings) -> Bookings {
  claim result.has_files_of(bookings)

  served_if_it_helps(bookings.with_others_canceled(), :sensitive)
}

fn plan_of(bookings: Bookings) -> Plan {
  claim result.cooperative == bookings.cooperative and result.forecast == bookings.forecast
  claim result.liter_days_short(sensitive: true) == bookings.liter_days_short(:sensitive)
  claim result.liter_days_short(sensitive: false) == bookings.liter_days_short(:others)

  plan = Plan.of(bookings.cooperative, bookings.forecast, timetable(bookings))
  prove every at, field in bookings.cooperative.fields {
    plan.fields[at].liter_days_short(field) == bookings.paddies[at].liter_days_short()
  } by {
    matches_account(bookings.paddies[at], plan.fields[at], field, bookings.forecast)
  }

  plan
}
