import ./samples { errors, messages, summary }

test "a series takes the frequency of what it reads" {
  expect summary("x = revenue * 2").cadence == :periodic(:monthly)
  expect summary("x = y * 2\ny = sum(revenue, quarter) + hires").cadence == :periodic(:quarterly)
  expect summary("x = spread(hires, month) + revenue").cadence == :periodic(:monthly)
  expect summary("x: yearly flow = 12").cadence == :periodic(:yearly)
  expect summary("x = floor * 2").cadence == :constant
}

test "a frequency passes around a loop" {
  expect summary("x = y[-1]\ny = x + hires\nopening y").cadence == :periodic(:quarterly)
  expect summary("x = y[-1] * 2\ny: yearly flow = x\nopening y").cadence == :periodic(:yearly)
  expect messages("x = x[-1] * 2\nopening x")
    == ["undeclared: nothing says whether 'x' is monthly, quarterly or yearly"]
}

test "frequencies don't mix without a conversion" {
  expect messages("x = revenue + hires")
    == ["mixed-periods: 'hires' is quarterly, but 'revenue' is monthly"]
  expect messages("x: quarterly = revenue")
    == ["mixed-periods: 'revenue' is monthly, but 'x' is quarterly"]

  formula = each(
    "revenue / hires",
    "revenue * tax",
    "max(revenue, hires)",
    "revenue - sum(revenue, quarter)",
    "sum(revenue + hires, year)",
    "sum(revenue[-2..0]) + hires",
  )
  expect errors("x = {formula}") == "mixed-periods"
}

test "a rollup makes longer periods, and a split makes shorter ones" {
  formula = each("sum(hires, month)", "sum(hires, quarter)", "spread(revenue, year)")
  expect errors("x = {formula}") == "invalid-rollup"
}

test "a constant has no periods" {
  expect errors("x = {each("floor[-1]", "last(floor, year)", "max(floor[-1..0])")}") == "undeclared"
}

test "a mistake is reported once, and not again in the series that read it" {
  lines = "y = revenue + hires\nx = y + hires"
  expect errors(lines) == "mixed-periods" and summary(lines).cadence == :unknown
}

test "a phase that settles no frequency takes the others'" {
  lines = "x = {each("0", "x[-1] * 1.05", "tax[-1] * share")}\nx to 2027-Q1 = tax\nshare = 2%"
  expect errors(lines) == "" and summary(lines).cadence == :periodic(:quarterly)
  expect summary("input x: ratio to 2027\nx = margin").cadence == :periodic(:monthly)
}

test "a frequency that's declared on any line holds for all" {
  expect messages("x to 2027 = revenue\nx: quarterly = 0")
    == ["mixed-periods: 'revenue' is monthly, but 'x' is quarterly"]
}

test "the first line that disagrees with one above is reported" {
  heads = "timeline 2027\ninput m: monthly flow\ninput q: quarterly flow\nx: flow to 2027-03 = 0\n"
  lines = heads + each(
    "x: monthly from 2027-Q2 to 2027-Q2 = 0\nx: quarterly = 0\nx: yearly from 2027-Q4 = 0",
    "x from 2027-Q2 to 2027-Q2 = m\nx = x[-1] + q\nx from 2027-Q4 = sum(m, year)",
    "x from 2027-Q2 to 2027-Q2 = m\nx = q\nx from 2027-Q4 = y[-1]\ny: flow = x + q",
  )
  expect messages(lines) == ["mixed-periods: 'x' is quarterly here, but monthly on line 5"]
  expect summary(lines).cadence == :unknown
}

test "a phase that mixes frequencies isn't said to disagree as well" {
  expect messages("x to 2027 = hires + revenue\nx = revenue")
    == ["mixed-periods: 'hires' is quarterly, but 'revenue' is monthly"]
}
