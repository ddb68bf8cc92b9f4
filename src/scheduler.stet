// Decides the order in which the fields book their water, and picks the best outcome.
import parallel
import ./bookings { Approach, Bookings, Filling, Group, Order, Round, Source }
import ./cooperative { Cooperative }
import ./forecast { Forecast }
import ./plan { Plan }
import ./timetable { timetable }

// A way to book all the fields' water. In turn, the sensitive fields book the whole forecast before
// the others book anything. Together, they only go first on each day, or in each round.
type Strategy =
  | in_turn(sensitive: Approach, others: Approach)
  | together(Approach)
  | fill_in_turn(Filling)
  | fill_together(Filling)

// A tie goes to the earlier strategy. So stored water is pumped early only where that gains
// something, and otherwise the fields are kept as full as the tides' surplus allows.
const strategies: List<Strategy> = list_strategies()

claim every sensitive: Approach, others: Approach { strategies.has(:in_turn(sensitive, others)) }

claim every filling: Filling {
  if filling.source is :spare {
    strategies.has(:fill_in_turn(filling)) and strategies.has(:fill_together(filling))
  }
}

fn list_strategies() -> List<Strategy> {
  as_needed: List<Approach> = [:keep_full, :store_ahead, :just_in_time]
  var list = List<Strategy>()
  for sensitive in as_needed {
    for others in as_needed { list.push(:in_turn(sensitive, others)) }
  }

  for others in Approach.all { list.push(:in_turn(:make_room, others)) }
  for sensitive in as_needed { list.push(:in_turn(sensitive, :make_room)) }
  list.push(:together(:make_room))

  // Rationing can lose to simply filling the fields, since an empty canal or a dry field loses no
  // water. Filling them even after the last fresh tide comes last of all.
  for source in [Source.before_last_tide, :spare] {
    for round in Round.all {
      for order in Order.all {
        list.push(:fill_in_turn(Filling { round, order, source }))
        list.push(:fill_together(Filling { round, order, source }))
      }
    }
  }

  list
}

pub fn schedule(take cooperative: Cooperative, take forecast: Forecast) -> Plan {
  var bookings = put_sensitive_first(best_bookings(Bookings.new(cooperative, forecast)))
  bookings.top_up()
  turns = timetable(bookings)
  Plan.of(cooperative, forecast, turns)
}

fn best_bookings(unbooked: Bookings) -> Bookings {
  claim every strategy in strategies {
    if booked(unbooked, strategy) returns outcome { is_no_worse(result, outcome) }
  }

  first = booked(unbooked, strategies[0])
  if first.shortfall(:sensitive) == 0 and first.shortfall(:others) == 0 { return first }

  var outcomes = parallel.map(strategies[1..], strategy => booked(unbooked, strategy))
  outcomes.insert(0, first)
  outcomes.min_by(outcome => (outcome.shortfall(:sensitive), outcome.shortfall(:others)))
    else panic("there's at least one strategy")
}

// When all the fields book together, the others may take water that a sensitive field will lack on
// a later day. If they did, it gets that water, and they book again.
fn put_sensitive_first(take bookings: Bookings) -> Bookings {
  claim is_no_worse(result, old bookings)

  if bookings.shortfall(:sensitive) == 0 { return bookings }
  alone = served(bookings.only_sensitive(), :sensitive, :just_in_time)
  if alone.shortfall(:sensitive) >= bookings.shortfall(:sensitive) { return bookings }

  outcomes = Approach.all.map(approach => served(alone, :others, approach))
  outcomes.min_by(outcome => outcome.shortfall(:others)) else panic("there's at least one approach")
}

// No gain for the others makes up for a loss to the sensitive fields.
spec fn is_no_worse(one: Bookings, other: Bookings) -> Bool {
  one.liter_days_short(:sensitive) < other.liter_days_short(:sensitive)
    or (one.liter_days_short(:sensitive) == other.liter_days_short(:sensitive)
      and one.liter_days_short(:others) <= other.liter_days_short(:others))
}

fn booked(take bookings: Bookings, strategy: Strategy) -> Bookings {
  claim if strategy is :in_turn(sensitive, _) {
    result.liter_days_short(:sensitive)
      == served(old bookings, :sensitive, sensitive).liter_days_short(:sensitive)
  }

  match strategy {
    :in_turn(sensitive, others) => served(served(bookings, :sensitive, sensitive), :others, others)
    :together(approach) => served(bookings, :everyone, approach)
    :fill_in_turn(filling) => {
      for group in [Group.sensitive, :others] {
        bookings.fill_early(group, filling)
        bookings.serve(group, :just_in_time)
      }

      bookings
    }
    :fill_together(filling) => {
      bookings.fill_early(:everyone, filling)
      served(served(bookings, :sensitive, :just_in_time), :others, :just_in_time)
    }
  }
}

fn served(take bookings: Bookings, group: Group, approach: Approach) -> Bookings {
  bookings.serve(group, approach)
  bookings
}
