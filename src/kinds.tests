import ./samples { errors, kind, messages, summary }

test "a formula's kind comes from what it reads" {
  expect kind("x = revenue * (1 - margin) - 500") == :flow
  expect kind("x = max(bank - debt, floor, 0)") == :balance
  expect kind("x = bank - bank[-1]") == :flow
  expect kind("x = bank[-1] * churn") == :flow
  expect kind("x = bank[-1] * (1 - churn) + revenue") == :balance
  expect kind("x = revenue / revenue[-12] - 1") == :ratio
  expect kind("x = churn + 1%") == :rate
  expect kind("x = bank / average(revenue[-2..0])") == :duration
  expect kind("x = sum(revenue * margin, quarter) / sum(revenue, quarter)") == :ratio
}

test "a balance is never summed by a rollup or a window" {
  expect messages("x = sum(bank, quarter)")
    == ["invalid-rollup: 'bank' is a balance, so 'sum(bank, quarter)' has no meaning"]

  lines = each(
    "x = sum(bank[-2..0])",
    "x = sum(bank * margin + revenue, year)",
    "x = sum(y, year)\ny = last(bank, quarter)",
    "x = sum(y, quarter)\ny = repeat(staff, month)",
    "x = spread(staff, month)",
  )
  expect errors(lines) == "invalid-rollup"
}

test "each bad rollup in a formula is reported" {
  expect errors("x = average(margin, quarter) * last(revenue, quarter)")
    == "invalid-rollup invalid-rollup"
}

test "kinds that don't go together are refused" {
  expect messages("x = revenue + margin") == [
    "mixed-kinds: 'revenue' is a flow and 'margin' is a ratio, so they can't be added or subtracted",
  ]
  expect messages("x = revenue * bank") == [
    "mixed-kinds: 'revenue * bank' is a flow times a balance, which isn't a balance, a flow or a ratio",
  ]
  expect errors("x = {each("min(bank, revenue)", "1 / bank", "1 + margin + bank")}")
    == "mixed-kinds"
}

test "a declaration gives numbers a kind, and can't disguise a balance" {
  expect kind("x = 21%") == :ratio
  expect kind("x: monthly flow = base * 2\nbase = 5000") == :flow
  expect kind("x: rate = margin / 12") == :rate
  expect messages("x: flow = bank")
    == ["mixed-kinds: 'x' is a flow, but its formula gives a balance"]
  expect errors(each("x: flow = margin", "x: monthly flow = floor")) == "mixed-kinds"
}

test "a named number can't be added to a flow until it has a period" {
  expect errors("rent = 5000\nx = revenue - rent") == "mixed-kinds"
  expect errors(each("x: flow = 5000", "input x: rate")) == "undeclared"
}

test "a mistake in a kind is reported once" {
  lines = "y = revenue + margin\nx = sum(y, quarter) + tax"
  expect errors(lines) == "mixed-kinds" and summary(lines).kind is none
}

test "a phase that settles no kind takes the others'" {
  (plain, settling) = (each("0", "x[-1] * 1.05", "x[-1] + 500"), "x to 2027 = revenue")
  expect kind(each("x = {plain}\n{settling}", "{settling}\nx = {plain}")) == :flow
  expect kind("x: monthly to 2027 = 2%\nx = 3%") == :ratio
  expect errors("x: monthly to 2027 = 100\nx = x[-1] * 1.05") == "undeclared"
}

test "a kind that's declared on any line holds for all" {
  expect kind("x to 2027 = base\nx: flow = revenue\nbase = 5000") == :flow
  expect kind("x to 2027 = margin\nx: rate = 3%") == :rate
  expect messages("x to 2027 = bank\nx: flow = 0")
    == ["mixed-kinds: 'x' is a flow, but its formula gives a balance"]
}

test "the first line that disagrees with one above is reported, and hides the kind" {
  lines = each(
    "x: flow to 2027-03 = 1\ninput x: monthly balance\nx: ratio from 2028 = 1",
    "x to 2027-03 = revenue\nx = bank\nx from 2028 = margin",
    "x to 2027-03 = revenue\nx = max(x[-1], bank)",
    "x to 2027-03 = revenue\nx = x[-1] * (bank / revenue)",
  )
  both = "{lines}\ny = sum(x, year) + last(x, year)"
  expect messages(both) == ["mixed-kinds: 'x' is a balance here, but a flow on line 11"]
  expect summary(both).kind is none and summary(both, "y").kind is none
}

test "a named number in a phase is still a ratio, and a ratio isn't a rate" {
  expect messages("x to 2027 = base\nx = revenue\nbase = 5000")
    == ["mixed-kinds: 'x' is a flow here, but a ratio on line 11"]
  expect messages("x to 2027 = churn\nx = {each("margin", "x[-1] / x[-2]")}")
    == ["mixed-kinds: 'x' is a ratio here, but a rate on line 11"]
}

test "plain numbers don't settle a kind that a mistake hides" {
  lines = "x to 2027 = 0\nx = revenue + margin"
  expect errors(lines) == "mixed-kinds" and summary(lines).kind is none
}
