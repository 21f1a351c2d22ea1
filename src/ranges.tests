import ./samples { errors, messages, range }

test "a shift shortens the range, and what reads it inherits that" {
  expect range("x = revenue") == "2027-01 to 2028-12"
  expect range("x = revenue[-12] + revenue[+2]") == "2028-01 to 2028-10"
  expect range("x = y[-1]\ny = average(revenue[-2..+1])") == "2027-04 to 2028-12"
  expect range("x = floor * 2") == "always"
}

test "opening and closing values lengthen a range that a shift has shortened" {
  expect range("x = revenue[-12]\nopening revenue") == "2027-12 to 2028-12"
  expect range("x = revenue[-12]\nopening revenue from 2026") == "2027-01 to 2028-12"
  expect range("x = hires[+3]\nclosing hires to 2029-08") == "2027-Q1 to 2028-Q3"
  expect range("x = revenue[+12]\nclosing revenue to 2029") == "2027-01 to 2028-12"
}

test "a rollup needs all of its parts, and last needs only the last" {
  late = "input y: monthly balance from 2027-02 to 2028-11\n"
  expect range(late + "x = average(y, quarter)") == "2027-Q2 to 2028-Q3"
  expect range(late + "x = last(y, quarter)") == "2027-Q1 to 2028-Q3"
  expect range("x = sum(revenue[-1] * 2, year)") == "2028"
}

test "a partial quarter isn't in the timeline" {
  lines = "timeline 2027-02 to 2027-10\ninput q: quarterly flow\nx = spread(q * 2, month)"
  expect range(lines, "q") == "2027-Q2 to 2027-Q3" and range(lines) == "2027-04 to 2027-09"
  expect range(lines + "\nopening q\nclosing q") == "2027-02 to 2027-10"
}

test "a series can build forward from an opening value, or back from a closing one" {
  expect range("x = x[-1] + revenue[+1]\nopening x") == "2027-01 to 2028-11"
  expect range("x = x[+1] + revenue[-1]\nclosing x") == "2027-02 to 2028-12"
  expect range("x from 2027-07 = x[-1] + revenue[-6]\nopening x") == "2027-07 to 2028-12"
}

test "a series with an error has no range, and nor has one that reads it" {
  lines = "y = sum(bank, quarter)\nx = y * 2"
  expect range(lines, "y") == "-" and range(lines) == "-"
  expect range(lines, "bank") == "2027-01 to 2028-12"
}

test "a circle through other periods is found" {
  expect messages("x: flow = y[+1] + revenue\ny = x[-1]\nopening x").first()
    == "circular: 'x' depends on itself: x in 2027-01 -> y in 2027-02 -> x in 2027-01"
  expect errors("x: flow = revenue + x[-1] + x[+1]\nopening x\nclosing x") == "circular"
}

test "a bonus on this quarter's profit is circular, and one on the last quarter's isn't" {
  lines = "x: flow = revenue - spread(bonus, month)\ntotal = sum(x, quarter)\n"
  expect errors(lines + "bonus = total * 10%") == "circular"
  expect range(lines + "bonus = total[-1] * 10%\nopening total") == "2027-01 to 2028-12"
}

test "periods that don't exist are refused" {
  lines = each(
    "input x: yearly flow from 2027-02 to 2028-11",
    "opening revenue from 2027-01",
    "opening hires from 2026-11",
    "closing hires to 2029-02",
    "opening floor",
    "x from 2028 = 3%",
  )
  expect errors(lines) == "bad-periods"
}
