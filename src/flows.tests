import ./samples { errors, messages }

test "a change over several periods isn't summed" {
  expect messages("x = sum(bank - bank[-3], quarter)\nopening bank from 2026") == [
    "summed-balance: 'sum(bank - bank[-3], quarter)' adds up changes that overlap, "
      + "so it sums the balance 'bank' across time",
  ]

  expect errors("x = x[-1] + bank - bank[-12]\nopening x\nopening bank from 2026")
    == "summed-balance"
}

test "a long change isn't summed once it's converted or changed, and is reported once" {
  lines = each(
    "x = sum(spread(staff - staff[-4], month), year)",
    "x = sum(y - y[-12], year)",
    "x = sum(z, year)\nz = sum(y, quarter)",
    "x = sum(z, year)\nz: flow = min(z[-1], y)\nopening z",
  )
  expect errors("{lines}\ny = bank - bank[-2]\nopening bank from 2026") == "summed-balance"
}

test "a long change may be compared or spread, and what a ratio or a rate makes of it summed" {
  lines = each(
    "x = y - sum(revenue[-11..0]) - (debt - debt[-12])",
    "x = min(x[-1], y)\nopening x",
    "x = spread(staff - staff[-4], month)",
    "x = sum(y - y[-1], year)",
    "x = sum(revenue * y / bank[-12], year)",
    "x = x[-1] + y * churn\nopening x",
    "x = sum(revenue - revenue[-12], year)",
  )
  expect errors("{lines}\ny = bank - bank[-12]\nopening bank from 2026") == ""
}

// A formula, with how many times it counts `bank` for this month, for last month, and so on.
type Counted { formula: Text, counts: List<Int>, lines: Text = "" }

// A rise or a fall, with either month written first.
fn change(months: Int, way: Int) -> Counted {
  rise = List.filled_by(months + 1, ago => if ago == 0 { 1 } else { -(ago / months) })
  fall = rise.map(each => -each)
  match way {
    0 => Counted { formula: "bank - bank[-{months}]", counts: rise }
    1 => Counted { formula: "-bank[-{months}] + bank", counts: rise }
    2 => Counted { formula: "bank[-{months}] - bank", counts: fall }
    else => Counted { formula: "-bank + bank[-{months}]", counts: fall }
  }
}

fn Counted.passed_on(self, way: Int, name: Str) -> Counted {
  lines = "{@lines}{name} = {@formula}\n"
  match way {
    0 => self
    1 => Counted { ..self, formula: name, lines }
    2 => Counted { formula: "{name}[-1]", counts: [0] + @counts, lines }
    3 => Counted { ..self, formula: "revenue - ({@formula})", counts: @counts.map(each => -each) }
    4 => Counted { ..self, formula: "max({@formula}, 0)" }
    5 => Counted { ..self, formula: "margin * ({@formula}) / 2" }
    6 => Counted { ..self, formula: "({@formula}) * bank / debt" }
    else => Counted { ..self, formula: "min({name}[-1..0])", lines }
  }
}

// Whether a total of this many months in a row adds one month's `bank` to another's.
fn Counted.adds_balances(self, months: Int) -> Bool {
  var total = List.filled(@counts.size + months, 0)
  for month in 0..months {
    for ago, count in @counts { total[month + ago] += count }
  }

  total.count(each => each > 0) > 1
}

test "a total of changes is refused just when it adds one month's balance to another's" {
  set_time_limit(120s)
  counted =
    change(each(1, 2, 3, 12), each(0..4)).passed_on(each(0..8), "a").passed_on(each(0..8), "b")

  // Each starts late enough to have all the months that it needs.
  (total, months) = each(
    ("x = y", 1),
    ("x = sum(y, quarter)", 3),
    ("x = sum({counted.formula}, year)", 12),
    ("x = sum(y[-1..0])", 2),
    ("x = ytd({counted.formula})", 12),
    ("x from 2028 = x[-1] + y\nopening x", 12),
    ("x: flow from 2028 = {counted.formula} + x[-1]\nopening x", 12),
    ("x from 2028 = max(z, floor)\nz from 2028 = x[-1] * 0.9 + y\nopening x", 12),
  )

  lines = "{counted.lines}y = {counted.formula}\n{total}\nopening bank from 2026"
  expect errors(lines) == if counted.adds_balances(months) { "summed-balance" } else { "" }
}

test "a flow overlaps if any phase does, whichever periods are read" {
  (overlapping, code) =
    each(("bank - bank[-3]", "summed-balance"), ("sum(revenue[-2..0])", "invalid-rollup"))
  phases = each("y to 2027 = revenue\ny = {overlapping}", "y = {overlapping}\ny to 2027 = revenue")
  total = each("x to 2027 = sum(y, quarter)", "x to 2027 = x[-1] + y\nopening x")
  expect errors("{phases}\n{total}") == code
}

test "a phase that overlaps isn't added to the running total that follows it" {
  expect errors("x: flow to 2027 = sum(revenue[0..+1])\nx = x[-1] + revenue") == ""
}
