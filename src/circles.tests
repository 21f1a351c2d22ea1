import ./samples { errors, messages, range }

test "a circle is reported once, with its steps" {
  expect messages("x = x + 1") == ["circular: 'x' depends on itself in the same period: x -> x"]
  expect messages("profit = revenue - bonus\nbonus = pool / 2\npool = profit * 10%") == [
    "circular: 'profit' depends on itself in the same period: profit -> bonus -> pool -> profit",
  ]
}

test "a window that covers its own period is a circle" {
  expect messages("x = max(x[-1..0])\nopening x")
    == ["circular: 'x' depends on itself in the same period: x -> x"]
  expect errors("x: monthly flow = average(x[-1..0])\nopening x") == "circular"
  expect errors("x: monthly flow = average(x[-1..-1])\nopening x") == ""
}

test "separate circles are each reported" {
  expect errors("a = b\nb = a\nc = d + revenue\nd = c") == "circular circular"
}

test "an earlier period breaks a circle" {
  expect errors("x = x[-1] + interest\ninterest = x[-1] * churn\nopening x") == ""
}

// Two lines that read each other, with values for all the periods that they don't cover.
fn pair(early: Str, late: Str) -> Text {
  "a: {early}\nb {late}\nclosing a to 2028\nopening b from 2027"
}

test "lines that share no period make no circle" {
  expect messages(pair("monthly flow to 2027-03 = b", "from 2027-04 = a")) == []
  expect range(pair("monthly flow to 2027-03 = b", "from 2027-04 = a"), "b") == "2027-04 to 2028-12"
  expect errors(pair("monthly flow to 2027-04 = b", "from 2027-04 = a")) == "circular"
}

test "a shared month isn't a shared quarter" {
  expect errors(pair("quarterly flow to 2027-05 = b", "from 2027-04 = a")) == ""
  expect errors(pair("flow to 2027-05 = b + hires", "from 2027-04 = a")) == ""
  expect errors(pair("flow to 2027-06 = b + hires", "from 2027-04 = a")) == "circular"
}

test "every line of a circle has to cover the period" {
  lines = "a: monthly flow = c\nb to 2027 = a\nc from PERIOD = b\nopening c from 2027\nclosing b"
  expect errors(lines.replace("PERIOD", "2028")) == ""
  expect errors(lines.replace("PERIOD", "2027-12")) == "circular"
}

test "the steps that are shown are those of a real circle" {
  lines = "a to 2027 = b + c\nb from 2028 = a\nc = d\nd = a\nopening b from 2027"
  expect messages(lines) == ["circular: 'a' depends on itself in the same period: a -> c -> d -> a"]
}

test "circles that share a line are reported once" {
  expect messages("c from 2028 = a\na = b + c\nb = a\nopening c from 2027")
    == ["circular: 'c' depends on itself in the same period: c -> a -> c"]
}

test "a loop that's no circle still needs a frequency" {
  expect errors(pair("flow to 2027 = b", "from 2028 = a")) == "undeclared"
}

test "a loop within one period is no running total" {
  added = each("bank", "floor", "sum(revenue[0..+1])")
  kind = if added.contains("revenue") { "flow" } else { "balance" }
  expect errors(pair("monthly {kind} to 2027 = b + {added}", "from 2028 = a - {added}")) == ""
}

test "the balances in a loop within one period are at the moment of those that pass into it" {
  lines = pair("monthly balance to 2027 = b + bank[+1]", "from 2028 = a")
  expect errors("{lines}\nx = b + debt[+1]") == ""
  expect errors("{lines}\nx = b + debt") == "summed-balance"
  expect errors(lines.replace("= a", "= a + debt")) == "summed-balance"

  plain = pair("monthly balance to 2027 = b", "from 2028 = a")
  expect errors("{plain}\nx = b + debt") == ""
  expect errors("{plain}\nx = b + debt[+1]") == "summed-balance"
}
