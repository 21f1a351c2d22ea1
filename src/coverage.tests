fn needed(reach: Reach, target: Frequency, reader: Frequency, period: Int) -> (Int, Int) {
  span = Link { target: 0, frequency: target, reach, at: 0 }.needed(reader, period)
  (span.first, span.last)
}

test "each reach needs its own periods" {
  expect needed(:shift(-2), :monthly, :monthly, 10) == (8, 8)
  expect needed(:window(:sum, Span { first: -2, last: 1 }), :yearly, :yearly, 10) == (8, 11)
  expect needed(:rollup(:sum, :quarterly), :monthly, :quarterly, 10) == (30, 32)
  expect needed(:rollup(:last, :yearly), :quarterly, :yearly, 10) == (43, 43)
  expect needed(:split(:spread, :monthly), :quarterly, :monthly, each(30..33)) == (10, 10)
}

test "a series that skips a period has a range in several runs" {
  link = Link { target: 0, frequency: :monthly, reach: :shift(-3), at: 0 }
  (own, known) = (Span { first: 0, last: 5 }, Span { first: -2, last: 5 })
  runs: List<Run> = [Run { phase: 0, periods: own }]
  var coverage = Coverage([Schedule { frequency: :monthly, own, known, runs, links: [[link]] }])
  for period in 0..6 { coverage.compute(Cell { series: 0, period }) }

  expect coverage.range(0) == [Span { first: 1, last: 2 }, Span { first: 4, last: 5 }]
}
