import ./samples { errors, messages, summary }

test "a series takes the frequency of what it reads" {
  expect summary("x = revenue * 2").cadence == :periodic(:monthly)
  expect summary("x = y * 2\ny = sum(revenue, quarter) + hires").cadence == :periodic(:quarterly)
  expect summary("x = spread(hires, month) + revenue").cadence == :periodic(:monthly)
  expect summary("x: yearly flow = 12").cadence == :periodic(:yearly)
  expect summary("x = floor * 2").cadence == :constant
}

test "a frequency passes around a loop" {
  expect summary("x = y[-1]\ny = x + hires\nopening y").cadence == :periodic(:quarterly)
  expect summary("x = y[-1] * 2\ny: yearly flow = x\nopening y").cadence == :periodic(:yearly)
  expect messages("x = x[-1] * 2\nopening x")
    == ["undeclared: nothing says whether 'x' is monthly, quarterly or yearly"]
}

test "frequencies don't mix without a conversion" {
  expect messages("x = revenue + hires")
    == ["mixed-periods: 'hires' is quarterly, but 'revenue' is monthly"]
  expect messages("x: quarterly = revenue")
    == ["mixed-periods: 'revenue' is monthly, but 'x' is quarterly"]

  formula = each(
    "revenue / hires",
    "revenue * tax",
    "max(revenue, hires)",
    "revenue - sum(revenue, quarter)",
    "sum(revenue + hires, year)",
    "sum(revenue[-2..0]) + hires",
  )
  expect errors("x = {formula}") == "mixed-periods"
}

test "a rollup makes longer periods, and a split makes shorter ones" {
  formula = each("sum(hires, month)", "sum(hires, quarter)", "spread(revenue, year)")
  expect errors("x = {formula}") == "invalid-rollup"
}

test "a constant has no periods" {
  expect errors("x = {each("floor[-1]", "last(floor, year)", "max(floor[-1..0])")}") == "undeclared"
}

test "a mistake is reported once, and not again in the series that read it" {
  lines = "y = revenue + hires\nx = y + hires"
  expect errors(lines) == "mixed-periods" and summary(lines).cadence == :unknown
}
