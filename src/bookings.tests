import ./rationing { Approach, serve }
import ./samples { river_of }
import ./seasons { Season }

// Asking for a minute more either gets them all, or changes nothing. So a turn gets the most that
// it can, whether it's water, time or the field's shortfall that rules the rest out.
test "on any amount of water, a turn gets the most extra minutes that it could be given" (
  drawn: Season,
  approach: Approach,
) {
  season = drawn.with_and_without_limits()
  forecast = river_of(season.river(), season.first_hour, season.first_day())
  var planned = Bookings.new(season.setup().cooperative(), forecast)
  serve(edit planned, :everyone, approach)
  for field, paddy in planned.paddies {
    day = paddy.booked.find_where(liters => liters > 0) else continue
    var most = 0
    for wanted in 1..=40 {
      var longer = copy planned
      longer.lengthen(field, day, wanted)
      extra = (longer.paddies[field].booked[day] - paddy.booked[day])
        / planned.cooperative.rate_for(field)
      expect extra == wanted or extra == most
      most = extra
    }
  }
}
