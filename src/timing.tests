test "a shift counts the months in each period" {
  expect Timing.at(0).after_reading(:shift(-2), :quarterly) == :at(-6)
  expect Timing.at(-1).after_reading(:shift(1), :monthly) == :at(0)
}

test "a rollup's timing depends on its method" {
  expect Timing.at(-1).after_reading(:rollup(:last, :yearly), :monthly) == :at(-1)
  expect Timing.at(0).after_reading(:rollup(:average, :yearly), :quarterly)
    == :averaged(Span { first: -9, last: 0 }, 3)
  expect Timing.at(0).after_reading(:rollup(:max, :yearly), :monthly) == :various
  expect Timing.at(0).after_reading(:split(:repeat, :monthly), :yearly) == :various
}

test "only balances at one moment have a total" {
  expect of_total([:at(-1), :timeless, :at(-1)]) == :at(-1)
  expect of_total([:at(-1), :at(0)]) is none and of_total([:various, :various]) is none
  expect of_choice([:at(-1), :at(0)]) == :various
}
