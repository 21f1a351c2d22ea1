import ./samples { errors, messages, range }

test "a period needs only what its own phase reads" {
  expect messages("input x: monthly balance to 2027-03\nx = x[-1] + revenue") == []
  expect range("x = revenue[-12]\nx to 2027 = revenue") == "2027-01 to 2028-12"
  expect range("x to 2027-06 = y\nx = 0\ninput y: monthly flow from 2027-02 to 2027-03")
    == "2027-02 to 2027-03, 2027-07 to 2028-12"
}

test "an undated line covers what's left on both sides of a dated one" {
  lines = "input y: monthly flow from 2027-02 to 2028-11\nx = y\nx from 2027-06 to 2027-08 = 0"
  expect range(lines) == "2027-02 to 2028-11"
}

test "an undated line covers the quarter that a dated line has only part of" {
  expect range("input x: quarterly flow to 2027-04\nx = x[-1]") == "2027-Q1 to 2028-Q4"
}

test "opening and closing values go before the first phase and after the last" {
  lines = "y from 2028 to 2028-06 = 2\ninput y: monthly flow from 2027-07 to 2027\n"
  expect range("{lines}x = y\nopening y\nclosing y") == "2027-06 to 2028-07"
  expect errors("{lines}opening y from 2027-09") == "bad-periods"
}

test "each hole between phases is reported" {
  lines = "x from 2028-03 = 1\nx from 2027-06 to 2027 = 2\ninput x: monthly flow to 2027-04"
  expect messages(lines) == [
    "bad-periods: 'x' has no phase for 2027-05",
    "bad-periods: 'x' has no phase for 2028-01 to 2028-02",
  ]
}

test "each phase with no period is reported" {
  expect messages("x = 1\nx to 2028 = revenue")
    == ["bad-periods: 'x' has no period left for this line"]
  expect messages("x = hires\nx from 2027-05 to 2027-06 = 1")
    == ["bad-periods: 'x' is quarterly, but 2027-05 to 2027-06 has no whole quarter"]
}

test "a constant has no phases" {
  expect messages("x = 1\nx from 2028 = 2")
    == ["bad-periods: 'x' is a constant, so it has no periods"]
}

test "a formula inside a conversion is needed only for its own phase" {
  expect messages("x = sum(revenue[-3] * 2, quarter)\ninput x: quarterly flow to 2027-Q1") == []
  expect range("x = spread(hires * 2, month)\nx from 2027-02 to 2027-02 = 0")
    == "2027-01 to 2028-12"
}

test "months may come from quarters in one phase, and quarters from months in another" {
  lines = "input x: monthly flow to 2027-06\nx = spread(y, month)\ninput y: quarterly flow\n"
  expect messages("{lines}y to 2027-Q2 = sum(x, quarter)") == []
  expect errors("{lines}y to 2027-Q3 = sum(x, quarter)") == "circular"
}

test "phases are circular only in a period that they all cover" {
  lines = "input x: quarterly flow to 2027-04\nx = hires * y\ny = x / hires\ny from START = 4%"
  expect messages(lines.replace("START", "2027-04")) == []
  expect errors(lines.replace("START", "2027-05")) == "circular"
}
