import ./samples { errors, messages }

test "balances at different moments aren't added" {
  expect messages("x = floor + bank + bank[-1]\nopening bank") == [
    "summed-balance: 'bank' and 'bank[-1]' are balances that aren't taken at one moment, "
      + "so they can't be added or subtracted",
  ]

  lines = each(
    "x = bank[-1] + revenue + bank",
    "x = bank - debt[-1]",
    "x = bank - -bank[-1]",
    "x = 1 + bank + bank[+1] * margin",
    "x = revenue / ((bank + bank[-1]) / 2)",
    "x = y + bank\ny = z * 2\nz = max(bank[-1], 0)",
    "x = last(bank, quarter) + average(bank, quarter)",
    "x = last(bank[-1], quarter) + staff",
    "x = last(average(bank[-9..0]), year) + average(staff, year)",
    "x = max(bank, bank[-1]) + min(bank, bank[-1])",
    "x = repeat(staff, month) + bank",
    "x = last(bank + bank[-1], year)",
    "x = y + y[-1]\ny: monthly balance = floor",
    "x = x[-1] + revenue\nopening x\ny = x[-1] + x",
  )
  expect errors(lines) == "summed-balance"
}

test "a flow doesn't carry a balance to another moment, however the sum is grouped" {
  lines = each(
    "x = (bank[-1] + revenue) + bank",
    "x = bank + (revenue + bank[-1])",
    "x = max(bank[-1] - revenue, 0) + bank",
    "x = (bank[-1] + (debt - debt[-1])) + bank",
    "x = y + bank\ny = bank[-1] + revenue",
    "x = y - debt\ny = bank[-1] + revenue",
    "x = last(bank[-1] + revenue, quarter) + last(bank, quarter)",
    "x = (cash[-1] + revenue) + cash\ncash = cash[-1] + revenue\nopening cash",
    "x = y + cash\ny = cash[-1] + revenue\ncash = max(y, 0)\nopening cash",
  )
  expect errors(lines) == "summed-balance"
}

test "a balance that's made from last month's flow and duration is last month's" {
  days = "\ninput days: monthly duration"
  refused = each(
    "x = (revenue * days + revenue[-1] * days[-1]) / 2",
    "x = revenue[-1] / churn[-1] + bank",
    "x = y + bank\ny = 2 * revenue[+1] * days[+1] * share\nshare = 5%",
  )
  expect errors(refused + days) == "summed-balance"

  accepted = each(
    "x = revenue[-1] * days[-1] + bank[-1]",
    "x = hires[-1] * tenure[-1] + staff[-1]\ninput tenure: quarterly duration",
    "x = revenue[+1] * days + bank",
    "x = average(revenue[-2..0]) * days + bank",
  )
  expect errors(accepted + days) == ""
}

// A share of a constant balance, and the shift of the month that it's taken in.
fn each_share() -> (Str, Str) {
  each(
    ("floor * margin", "0"),
    ("floor * margin[-1]", "-1"),
    ("margin[+1] * floor / 2", "+1"),
    ("floor / margin[-1] * half", "-1"),
    ("floor * (1 - churn[-1])", "-1"),
    ("floor * (bank[-1] / debt[-1])", "-1"),
    ("(floor * half - floor) * margin[-1]", "-1"),
    ("(floor * margin[-1]) * margin", "-1"),
    ("floor - floor * margin[-1]", "-1"),
    ("floor * margin[-1] * margin[-2]", "0"),
    ("floor * average(margin[-2..-1])", "0"),
    ("(floor + revenue) * margin[-1]", "0"),
  )
}

test "a share of a constant balance goes just where another balance of its month does" {
  set_time_limit(120s)
  (share, shift) = each_share()
  other = each("bank", "bank[-1]", "bank[+1]", "floor", "floor * margin", "floor * margin[-1]")
  formula = each(
    "x = VALUE + {other}",
    "x = {other} - max(VALUE, 0)",
    "x = last(VALUE, quarter) + last({other} + floor * 0, quarter)",
    "x = z + {other}\nz = max(z[-1], VALUE)\nopening z",
    "x = z + {other}\nz to 2027 = VALUE\nz = debt[-1]",
    "x = x[-1] + VALUE\nopening x",
  )
  lines = "{formula}\ny = {share}\nhalf = 50%\nopening margin from 2026\n"
    + "opening churn\nopening bank\nopening debt"
  expect errors(lines.replace("VALUE", each("({share})", "y")))
    == errors(lines.replace("VALUE", "debt[{shift}]"))
}

test "a constant share of a constant balance fits any moment" {
  share = each("floor * 80%", "floor * half / 2", "(floor + revenue) * half")
  other = each("bank", "bank[-1]", "average(bank[-2..0])", "max(bank[-2..0])")
  expect errors("x = {share} + {other} - y\ny = floor * half\nhalf = 50%") == ""
}

test "balances at one moment are added" {
  lines = each(
    "x = bank[-1] - debt[-1] - floor",
    "x = y[+1] + bank\ny = bank[-1]",
    "x = last(bank, quarter) + staff",
    "x = last(bank[-3], quarter) + staff[-1]",
    "x = average(bank, year) - average(debt, year)",
    "x = last(average(bank[-2..0]), quarter) - average(debt, quarter)",
    "x = y - debt[-1]\ny = bank[-1] + revenue",
    "x = bank + revenue * (debt / revenue)",
    "x = debt * bank / bank[-1] + debt",
    "x = max(x[-1], bank)\nopening x\ndrawdown = x - bank",
  )
  expect errors(lines) == ""
}

test "a running total doesn't pile up a balance" {
  expect messages("x = x[-1] + bank[-1]\nopening x\nopening bank")
    == ["summed-balance: 'x' builds on its own past, so it sums the balance 'bank[-1]' across time"]

  lines = each(
    "x = x[-1] + bank",
    "x: monthly = x[-1] + floor",
    "x = (x[-1] + revenue) + bank",
    "x = max(x[-1] * 0.9 + bank[-1], 0)",
    "x = y + bank[-1]\ny = x[-1]",
    "x = x[-1] + y\ny = max(x[-1], bank[-1])",
    "x = x[-1] + x[-2] + revenue",
    "x = y[-1]\ny = x[-1] + revenue\nopening y\nz = x + y",
  )
  expect errors("{lines}\nopening x from 2026") == "summed-balance"
}

test "a running balance doesn't hide the moment of another that passes into it" {
  lines = each(
    "y = max(y[-1], bank[-1])",
    "y = min(z, debt[-1])\nz = y[-1] + revenue",
    "y = z + revenue\nz = max(y[-1], average(bank[-1..0]))",
    "y = repeat(staff, month) * max(floor, y[-1]) / max(floor, y[-1])",
  )
  opened = "{lines}\nopening y\nopening bank\nopening debt"
  expect errors(opened) == ""
  expect errors("{opened}\nx = y + bank") == "summed-balance"
}

test "a running balance may be scaled, capped and moved by flows" {
  lines = each(
    "x = x[-1] + revenue - lost\nlost = x[-1] * margin",
    "x = x[-1] + (x[-1] + bank[-1]) * churn",
    "x = x[-1] + revenue - debt + debt[-1]",
    "x = max(x[-1] + revenue, floor)",
    "start = x[-1]\nx = start + revenue\nworth = x - debt\nwas_worth = start - debt[-1]",
  )
  expect errors("{lines}\nopening x\nopening bank\nopening debt") == ""
}

test "a cap isn't piled up by a balance that loses a share of itself" {
  expect messages("x = min(x[-1] - x[-1] * 3% + revenue, floor)\nopening x") == []
}

test "a running balance may lose a share of itself, however that's written and limited" {
  kept = each(
    "x[-1] * (1 - margin) + revenue",
    "x[-1] - x[-1] * margin + revenue",
    "x[-1] + revenue - lost",
    "(start + revenue) - start * 3%",
    "start - min(lost, start / 2)",
  )
  limit = each("floor", "bank", "bank - debt", "revenue / churn")
  limited = each(
    "x = min({kept}, {limit})",
    "x = max({limit}, y) + revenue\ny = {kept}",
    "x = y * 0.9\ny = min({kept}, {limit})",
  )
  rest = "\nstart = x[-1]\nlost = x[-1] * margin\nopening x"
  expect errors(limited + rest) == ""

  // If the limit is part of what's lost, it's taken off again in every period.
  piled = limited.replace(kept, "({kept}) - {each("min(start, {limit})", "paid")}")
  expect errors("{piled}{rest}\npaid = min(start, {limit})") == "summed-balance"
}

// README.md lists these as limits.
test "a ratio and a high-water mark don't count as another month's balance" {
  lines = each(
    "x = bank / debt + bank[-1] / debt",
    "peak = max(peak[-1], bank)\nopening peak\nx = peak + bank",
  )
  expect errors(lines) == ""
}

// README.md lists these as limits too.
test "overlapping flows, named shifts of flows and a flow times a rate aren't summed balances" {
  lines = each(
    "y = bank - bank[-12]\nx = y + y[-1]",
    "y = sum(revenue[-11..0])\nx = y + y[-1]",
    "x = sum(sum(revenue[-11..0]) * 100%, year)",
    "x = sum(revenue + revenue[-1], year)",
    "y = revenue[-1]\nz = churn[-1]\nx = y / z + revenue / churn",
    "x = sum(bank * revenue * churn / (revenue * churn), year)",
  )
  expect errors(lines) == ""
}

test "a flow isn't limited by a balance, and last month's balance plus a flow isn't this month's" {
  expect errors("x = min(revenue, bank[-1])") == "mixed-kinds"
  expect errors("x = bank - (bank[-1] + revenue)") == "summed-balance"
}

test "a summed balance is reported once" {
  expect errors("y = bank + bank[-1]\nx = y + debt") == "summed-balance"
  expect errors("y = y[-1] + bank[-1]\nopening y\nopening bank\nx = y + debt") == "summed-balance"
}

test "a balance whose phases are taken at different moments is at no fixed moment" {
  first = each("y to 2027 = debt", "input y: monthly balance to 2027")
  expect errors("{first}\ny = bank\nx = y + bank") == ""
  expect errors("{first}\ny = bank[-1]\nx = y + {each("bank", "bank[-1]")}") == "summed-balance"
  expect errors("{first}\ny = bank[-1]\nx = y + floor") == ""
}

test "a phase of plain numbers, or a constant, takes the others' moment" {
  lines = "y to 2027 = {each("500", "floor")}\ny = bank[-1]"
  expect errors("{lines}\nx = y + debt[-1]") == ""
  expect errors("{lines}\nx = y + debt") == "summed-balance"
  expect errors("y: monthly balance to 2027 = 1\ny = 2\nx = y + y[-1]") == "summed-balance"
}

test "a running balance may start from other balances, if they're at its period's end" {
  lines = "y to 2027-03 = bank[SHIFT] + debt[SHIFT]\ny = y[-1] + revenue\nx = y + bank"
  expect errors(lines.replace("SHIFT", "0")) == ""
  expect errors(lines.replace("SHIFT", "+1")) == "summed-balance"
}

test "a running total doesn't pile up a balance by way of another series' phase" {
  first = each("y to 2027 = floor", "y to 2027 = bank[-1]", "input y: monthly balance to 2027")
  expect errors("{first}\ny = x[-1] * 10%\nx: monthly = x[-1] + y\nopening x") == "summed-balance"
}

test "each phase that sums a balance is reported" {
  expect errors("x to 2027 = bank + bank[+1]\nx = debt + debt[-1]")
    == "summed-balance summed-balance"
}

// README.md gives this as a limit.
test "phases are judged together, even where only one of them is read" {
  lines = "y to 2027 = bank\ny = bank[-1]\nx to 2027 = y + debt"
  expect errors(lines) == "summed-balance"
}
