import ./samples { PumpOption, Setup, river_of, salty }

fn spells_of(minutes: [MinutesInHour], limits: [PumpOption] = []) -> List<Text> {
  forecast = river_of(salty(1)[..minutes.size])
  allowance = Allowance.of(Setup {}.with_options(limits).cooperative().pumps[0], forecast)
  running_spells(minutes, allowance, forecast.days[0]).map(spell => "{spell.start}..{spell.end}")
}

test "a pump's minutes are joined across the hour where they can be" {
  expect spells_of([20, 60, 5, 10, 0, 15, 0]) == ["40..125", "180..190", "300..315"]
}

test "a start isn't put off if a break would stop the pump anyway" {
  expect spells_of([20, 20], [:hours(["00:10-00:59", "01:00-02:00"])]) == ["10..30", "60..80"]
  expect spells_of([20, 20], [:hours(["00:10-01:00", "01:01-02:00"])]) == ["10..30", "61..81"]
}

test "an hour's minutes are laid around its breaks, with as few starts as they can have" {
  limits: List<PumpOption> = [:hours(["00:00-00:10", "00:40-01:10", "01:40-03:00"])]
  expect spells_of([25, 0, 0], limits) == ["0..10", "40..55"]
  expect spells_of([10, 15, 5], limits) == ["50..70", "115..125"]
}
