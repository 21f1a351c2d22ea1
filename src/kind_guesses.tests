import random
import ./samples { errors, kind, messages, summary }
import ./sketches { pick }

fn kind_with_opening(lines: Str) -> Kind? { kind("{lines}\nopening x") }

test "a running total of flows is a balance" {
  lines = each(
    "x = x[-1] + revenue",
    "x = x[-1] * 0.97 + revenue",
    "x = max((x[-1] + revenue) * (1 - churn), 0)",
    "start = x[-1]\nx = start + revenue",
    "grown = start * (1 + churn)\nstart = x[-1]\nx = grown - revenue",
    "x = x[-1] + gained\ngained = x[-1] * churn",
  )
  expect kind_with_opening(lines) == :balance
}

test "the rest of a loop follows from its balance" {
  lines = "net = revenue + interest\ninterest = x[-1] * churn\nx = x[-1] + net\nopening x"
  expect errors(lines) == ""
  expect ["net", "interest", "x"].map(name => summary(lines, name).kind) == [:flow, :flow, :balance]
}

test "what's added to a series' past, or compared with it, can settle its kind" {
  expect kind_with_opening("x = x[-1] + margin") == :ratio
  expect kind_with_opening("x = max(x[-1], revenue)") == :flow
  expect kind_with_opening("x = max(x[-1], bank)") == :balance
}

test "one less a rate is a ratio, even if part of the rate comes from the loop" {
  kept = each("1 - churn - revenue / x[-1]", "1 - lost - churn", "1 + churn + lost", "1 - lost")
  total = each("x[-1] * kept + revenue", "x[-1] * ({kept}) + revenue")
  lines = "kept = {kept}\nlost = revenue / x[-1]\nx{each(": balance", "")} = {total}"
  expect kind_with_opening(lines) == :balance
  expect summary(lines, "kept").kind == :ratio
}

test "a running total that's declared a flow is one" {
  expect kind_with_opening("x: flow = x[-1] + revenue") == :flow
}

test "a series that only grows has to be declared" {
  expect messages("y = x * 2\nx = y[-1] * (1 + margin)\nopening y")
    == ["undeclared: nothing says whether 'y' is a balance, a flow or a ratio"]
  expect kind_with_opening("x: flow = x[-1] * (1 + margin)") == :flow
}

test "a kind that's guessed is checked like one that's declared" {
  expect errors("x = x[-1] + revenue + margin\nopening x") == "mixed-kinds"
  expect errors("x = x[-1] + revenue\nopening x\ny = sum(x, year)") == "invalid-rollup"
  expect errors("x: flow = x[-1] + bank\nopening x") == "mixed-kinds"
}

test "a running total doesn't become a flow by being compared with one" {
  lines = "cash = max(cash[-1] + revenue, 2 * revenue)\nopening cash\nx = sum(cash, year)"
  expect messages(lines)
    == ["mixed-kinds: 'cash' is a running total, like a balance, but it's compared with a flow"]
}

test "a running total isn't compared with a flow by way of other series, unless it's declared one" {
  lines = each(
    "x = max(y, revenue)\ny = x[-1] + revenue",
    "x = min(1 + y * bank / debt - revenue, revenue)\ny = x[-1] * 0.97",
    "x = max(x[-1] - y, revenue)\ny = min(revenue, x[-1])",
  )
  expect errors("{lines}\nopening x") == "mixed-kinds"
  expect kind_with_opening("x: flow{lines.trim_prefix("x")}") == :flow

  // Declaring y will do only where y adds to the total, and isn't a share of it.
  expect errors("{lines.replace("\ny =", "\ny: flow =")}\nopening x")
    == if lines.ends_with("y = x[-1] + revenue") { "" } else { "mixed-kinds" }
}

test "a flow that grows up to a limit is no running total" {
  expect kind_with_opening("x = min({each("x[-1] * (1 + margin)", "x[-1] + 500")}, revenue)")
    == :flow
}

test "a loop of ratios passes, whichever line comes first" {
  (total, step) = ("x = x[-1] + y", "y = x[-1] * margin + margin")
  expect kind_with_opening(each("{total}\n{step}", "{step}\n{total}")) == :ratio
}

test "a running total is a balance, whatever its other phases give" {
  other = each("revenue", "max(x[-1], revenue)")
  total = each("x[-1] + revenue", "x[-1] * 0.97 + revenue", "y + revenue\ny = x[-1]")
  expect messages("x to 2027-03 = {other}\nx = {total}\nopening x")
    == ["mixed-kinds: 'x' is a balance here, but a flow on line 11"]
  expect kind_with_opening("x to 2027-03 = {each("0", "bank + debt")}\nx = {total}") == :balance
  expect kind_with_opening("x: flow to 2027-03 = {other}\nx = {total}") == :flow
}

test "no phase makes a flow of a running total that's scaled, or in a loop with a declared flow" {
  total = each("(x[-1] + y) * 0.9", "1 + x[-1] - y")
  lines =
    "x to 2027-03 = revenue\nx = {total}\ny: flow = {each("revenue", "x[-1] * 2%")}\nopening x"
  expect messages(lines) == ["mixed-kinds: 'x' is a balance here, but a flow on line 11"]
  expect kind_with_opening("x to 2027-03 = margin\nx = (x[-1] + x[-2]) / 2") == :ratio
}

test "the phases of a series that hands a running total on don't make it a flow" {
  lines = "y to 2027-01 = revenue\ny = x[-1]\nx = y - revenue"
  expect messages(lines) == ["mixed-kinds: 'y' is a balance here, but a flow on line 11"]
  expect summary(lines).kind == :balance
  expect errors(lines.replace("y - revenue", "y * 0.9 + revenue")) == "mixed-kinds"
}

test "a loop keeps no kind that it took from phases that disagree" {
  lines = "x to 2027-03 = revenue\nx from 2028 = bank\nx = y\ny = x[-1]\nopening x"
  expect errors("{lines}\nz = last(y, year) + sum(y, year)") == "mixed-kinds"
}

test "flows that are worked out from each other in turn are no running total" {
  lines = "x to 2027 = y + revenue\nx = revenue * 3\ny to 2027 = revenue * 2\ny = x - revenue"
  expect kind_with_opening(lines) == :flow
}

// A formula for one of x, y and z, which reads the others only in ways that make no circle.
fn random_formula(edit rng: random.Rng, own: Str, earlier: Str) -> Text {
  one = pick(edit rng, [own, "x[-1]", "y[-1]", "z[-1]", earlier])
  other = pick(edit rng, ["revenue", "margin", "bank[-1]", "x[-1]", "y[-1]", "z[-1]", earlier])
  shapes: List<Text> = [
    "{one} + {other}",
    "{own} + {other}",
    "max({one}, {other})",
    "{one} * margin + {other}",
    "{one} * churn",
    "{one} / {other}",
  ]

  pick(edit rng, shapes)
}

// The kinds of x, y and z, or none if the model is refused.
fn verdict(lines: [Text]) -> List<Kind?>? {
  text = lines.join("\n") + "\nopening x\nopening y\nopening z\nopening bank"
  if errors(text) == "" { ["x", "y", "z"].map(name => summary(text, name).kind) } else { none }
}

test "the order of lines changes neither whether a model passes nor its kinds" {
  set_time_limit(120s)
  var rng = random.new(1), passed = 0
  for _ in 0..4000 {
    var lines: List<Text> = [
      "x = {random_formula(edit rng, "x[-1]", "revenue")}",
      "y = {random_formula(edit rng, "y[-1]", "x")}",
      "z = {random_formula(edit rng, "z[-1]", "y")}",
    ]

    (written, expected) = (lines.join("; "), verdict(lines))
    if expected is not none { passed += 1 }

    // These swaps go through the other five orders.
    for step in 0..5 {
      lines.swap(step % 2, step % 2 + 1)
      expect (written, verdict(lines)) == (written, expected)
    }
  }

  expect passed >= 500
}
