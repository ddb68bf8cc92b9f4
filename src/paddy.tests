import ./samples { Plot, Setup, river_of, salty }

type Depth = Int where 0 <= it <= 100
type Day = Int where 0 <= it <= 2

test "the first day with room is the first on which the water fits, to the liter" (
  depth: Depth,
  day: Day,
) {
  field = Setup { plots: [Plot { depth }] }.cooperative().fields[0]
  paddy = Paddy.new(field, river_of(salty(3)))
  liters = paddy.room(day) + each(0, 1)
  if liters == 0 { return }

  fits = [0, 1, 2].find_where(at => paddy.room(at) >= liters)
  expect paddy.first_day_with_room(liters) == (fits else 3)
}
