import ./samples { Setup, one_hectare, salty }

// The hectare needs 100 minutes a day.
fn diagnosis_of(setup: Setup) -> Diagnosis? { diagnose(setup.plan(salty(1))) }

const empty_canal = Setup { ..one_hectare, level_cm: 0 }

test "a shortage is put down to the limits only if the plan without them has none" {
  expect diagnosis_of(one_hectare.with_options([:daily_limit(99)])) == :kept_without_limits
  expect diagnosis_of(empty_canal.with_options([:daily_limit(99)])) == :short_anyway
}

test "there's no diagnosis without both a shortage and a limit" {
  expect diagnosis_of(one_hectare.with_options([:daily_limit(100)])) is none
  expect diagnosis_of(empty_canal.with_options([:min_turn(15)])) is none
}
