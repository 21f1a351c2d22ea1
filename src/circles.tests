import ./samples { errors, messages }

test "a circle is reported once, with its steps" {
  expect messages("x = x + 1") == ["circular: 'x' depends on itself in the same period: x -> x"]
  expect messages("profit = revenue - bonus\nbonus = pool / 2\npool = profit * 10%") == [
    "circular: 'profit' depends on itself in the same period: profit -> bonus -> pool -> profit",
  ]
}

test "a window that covers its own period is a circle" {
  expect messages("x = max(x[-1..0])\nopening x")
    == ["circular: 'x' depends on itself in the same period: x -> x"]
  expect errors("x: monthly flow = average(x[-1..0])\nopening x") == "circular"
  expect errors("x: monthly flow = average(x[-1..-1])\nopening x") == ""
}

test "separate circles are each reported" {
  expect errors("a = b\nb = a\nc = d + revenue\nd = c") == "circular circular"
}

test "an earlier period breaks a circle" {
  expect errors("x = x[-1] + interest\ninterest = x[-1] * churn\nopening x") == ""
}
