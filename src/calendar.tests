type Year = Int where 1 <= it <= 9999
type MonthOfYear = Int where 0 <= it < 12

test "a period reads back as it's written" (frequency: Frequency, year: Year, month: MonthOfYear) {
  period = (year * 12 + month) / frequency.months
  expect parse_months(frequency.period_text(period)) == frequency.months_of(period)
}

test "periods are written as people write them" {
  expect Frequency.monthly.period_text(2027 * 12 - 1) == "2026-12"
  expect Frequency.quarterly.span_text(Span { first: 2027 * 4, last: 2028 * 4 + 3 })
    == "2027-Q1 to 2028-Q4"
  expect Frequency.yearly.span_text(Span.single(2027)) == "2027"
}

test "what isn't a period is refused" {
  text = each("", "27", "0000", "2027-", "2027-1", "2027-00", "2027-13", "2027-Q5", "2027-01-01")
  expect parse_months(text) is none
}

test "a partial quarter or year is left out" {
  february_to_november = Span { first: 2027 * 12 + 1, last: 2027 * 12 + 10 }
  quarters = Frequency.quarterly.periods_within(february_to_november)
  expect Frequency.quarterly.span_text(quarters) == "2027-Q2 to 2027-Q3"
  expect Frequency.yearly.periods_within(february_to_november).is_empty()
}
