// Looks for a month that's counted twice by way of a trailing total, in a model that passes.
import random
import ./findings { Code }
import ./samples { analyze, errors, messages }
import ./sketches { pick }

// A formula, with how much of `revenue` it counts for this month, for last month, and so on.
type Weighed { formula: Text, weights: List<F64>, lines: Text = "" }

fn trailing(months: Int) -> Weighed {
  Weighed { formula: "sum(revenue[-{months}..-1])", weights: [0.0] + List.filled(months, 1.0) }
}

// The weights of a value that takes these shares of this month's formula, last month's, and so on.
fn Weighed.mixed(self, shares: [F64]) -> List<F64> {
  var mix = List.filled(@weights.size + shares.size, 0.0)
  for month, share in shares {
    for ago, weight in @weights { mix[month + ago] += share * weight }
  }

  mix
}

fn Weighed.passed_on(self, way: Int, name: Str) -> Weighed {
  lines = "{@lines}{name} = {@formula}\n"
  match way {
    0 => self
    1 => Weighed { ..self, formula: name, lines }
    2 => Weighed { formula: "{name}[-1]", weights: @mixed([0.0, 1.0]), lines }
    3 => Weighed { ..self, formula: "costs - ({@formula})", weights: @mixed([-1.0]) }
    4 => Weighed { ..self, formula: "max(0, 1 + {@formula})" }
    5 => Weighed { ..self, formula: "min({name}[-1..0])", lines }
    else => Weighed { formula: "average({name}[-1..0])", weights: @mixed([0.5, 0.5]), lines }
  }
}

fn Weighed.changed(self, way: Int) -> Weighed {
  lines = "{@lines}c = {@formula}\n"
  match way {
    0 => self
    1 => Weighed { formula: "c - c[-1]", weights: @mixed([1.0, -1.0]), lines }
    2 => Weighed { formula: "c[-1] - c", weights: @mixed([-1.0, 1.0]), lines }
    3 => Weighed { formula: "c - c[-2]", weights: @mixed([1.0, 0.0, -1.0]), lines }
    else => Weighed { formula: "c[-2] - c", weights: @mixed([-1.0, 0.0, 1.0]), lines }
  }
}

// Each kind of total of y, and how many months it adds. It starts late enough to have them all.
fn each_total() -> (Str, Int) {
  each(
    ("x = y", 1),
    ("x = sum(y, quarter)", 3),
    ("x = sum(y[-1..0])", 2),
    ("x = ytd(y)", 12),
    ("x from 2028-07 = x[-1] + y\nopening x", 6),
    ("x: flow from 2028-07 = (y + x[-1]) * (1 + margin)\nopening x", 6),
    ("x from 2028-07 = max(z, floor)\nz from 2028-07 = x[-1] * 0.9 - y\nopening x", 6),
  )
}

const inputs = "input costs: monthly flow\nopening revenue from 2025"

test "a total is refused just when it counts a month's revenue more than once" {
  set_time_limit(120s)
  weighed = trailing(each(1, 2, 12))
    .passed_on(each(0..7), "a")
    .changed(each(0..5))
    .passed_on(each(0..7), "b")
  (total, months) = each_total()
  counts_twice = weighed.mixed(List.filled(months, 1.0)).any(weight => weight.abs() > 1.0)
  expect errors("{weighed.lines}y = {weighed.formula}\n{total}\n{inputs}")
    == if counts_twice { "invalid-rollup" } else { "" }
}

test "a year-to-date total is refused in just the totals that a trailing one is" {
  set_time_limit(120s)
  weighed = trailing(12).passed_on(each(0..7), "a").changed(each(0..5))
  lines = "{weighed.lines}y = {weighed.formula}\n{each_total().0}\n{inputs}"
  expect errors(lines.replace(trailing(12).formula, each("ytd(revenue)", "ytd(revenue - costs)")))
    == errors(lines)
}

test "a year-to-date total can't be spread wherever it can't be summed, though a moving total can" {
  set_time_limit(120s)
  weighed = trailing(12).passed_on(each(0..7), "a").changed(each(0..5)).passed_on(each(0..7), "b")
  moving = "{weighed.lines}y = {weighed.formula}\ninput costs: quarterly flow".replace(
    trailing(12).formula,
    "sum(hires[-1..0])",
  )
  so_far = moving.replace("sum(hires[-1..0])", each("ytd(hires)", "sum(hires[-1..0]) - ytd(costs)"))
  expect errors("{moving}\nx = spread(y, month)") == ""
  expect errors("{so_far}\nx = spread(y, month)") == errors("{so_far}\nx = sum(y[0..0])")
}

test "a spread of a year-to-date total is reported once, and not again where that's added up" {
  lines = each(
    "x = sum(spread(ytd(hires), month), year)",
    "x = x[-1] + spread(ytd(hires), month)\nopening x",
    "y = spread(ytd(hires), month)\nx = ytd(y)",
  )
  expect messages(lines) == [
    "invalid-rollup: 'spread(ytd(hires), month)' spreads a year-to-date total, so it has no meaning",
  ]
}

test "a sum of year-to-date totals names what they total, even if that's a formula" {
  expect messages("x = ytd(ytd(revenue * 2))") == [
    "invalid-rollup: 'ytd(ytd(revenue * 2))' adds up totals that overlap, "
      + "so it counts 'revenue * 2' more than once",
  ]
}

test "a trailing total that's scaled may go into any total" {
  scaled = each("a * 2%", "a / 12", "margin * (a + costs)", "costs * a / a[-1]", "a * churn")
  total = each("sum(revenue[-11..0])", "ytd(revenue)")
  expect errors("a = {total}\ny = {scaled}\n{each_total().0}\n{inputs}") == ""
}

test "a trailing total that's scaled doesn't excuse one beside it that isn't" {
  lines = "a = sum(revenue[-11..0])\ny = a * 2% + sum(costs[-1..0])\n{each_total().0}\n{inputs}"
  expect errors(lines) == if lines.contains("x = y\n") { "" } else { "invalid-rollup" }
}

test "a trailing total may cap a running total, but then that can't be added to a share of itself" {
  lines = "x: flow from 2028 = min(KEPT + revenue, sum(costs[-11..0]))\nopening x\n{inputs}"
  expect errors(lines.replace("KEPT", "x[-1] * (1 - 3%)")) == ""
  expect errors(lines.replace("KEPT", "x[-1] - x[-1] * 3%")) == "invalid-rollup"
}

test "the first trailing total is named, whatever the order of a loop's lines" (seed: u8) {
  var rng = random.new(seed)
  var lines: List<Text> = [
    "x from 2028 = x[-1] + net",
    "net = paid - sum(revenue[-2..0])",
    "paid = max(owed, sum(costs[-2..0]))",
    "owed = sum(fees[-2..0])",
    "fees from 2028 = x[-1] * churn",
  ]

  rng.shuffle(edit lines)
  expect messages("{lines.join("\n")}\nopening x\nopening fees from 2026\n{inputs}")[0]
    == "invalid-rollup: 'x' adds up totals that overlap, so it counts 'fees' more than once"
}

test "the first trailing total is named, however a running total is grouped" {
  (first, second) = ("sum(costs[-2..0])", "sum(revenue[-2..0])")
  formula = each("{first} + x[-1] + {second}", "{first} + (x[-1] + {second})")
  expect messages("x from 2028 = {formula}\nopening x\n{inputs}")
    == ["invalid-rollup: 'x' adds up totals that overlap, so it counts 'costs' more than once"]
}

test "a balance's long change is reported alone, wherever it goes in" {
  formula = each(
    "sum(a + b, quarter)",
    "sum(a, quarter) + sum(b, quarter)",
    "x[-1] + a + b",
    "x[-1] + b + sum(a[-1..0])",
    "sum(c, year)\nc = sum(b[-1..0])",
  )
  lines = "a = sum(revenue[-2..0])\nb = bank - bank[-3]\nx from 2028 = {formula}\nopening x"
  expect errors(lines) == "summed-balance"
}

// Three flows that read each other and `y`, with no share of anything and no moving total.
fn random_flows(seed: Int) -> Text {
  var rng = random.new(seed), lines = ""
  for name in ["a", "b", "c"] {
    values: List<Text> = ["y", "y[-1]", "revenue", "a[-3]", "b[-3]", "c[-3]", "{name}[-1]"]
    (one, other) = (pick(edit rng, values), pick(edit rng, values))
    shapes: List<Text> = [
      "{one} + {other}",
      "{one} - ({other} + revenue)",
      "max({one}, {other})",
      "{one} + {other} * churn",
      "y - y[-2] + {one}",
      "spread(sum({one}, quarter), month) + {other}",
    ]

    lines += "{name}: monthly flow = {pick(edit rng, shapes)}\nopening {name} from 2026\n"
  }

  lines
}

fn places(lines: Str, code: Code) -> List<Size> {
  analyze(lines).findings.filter(finding => finding.code == code).map(finding => finding.at)
}

test "a trailing total is reported at the same places as a balance's long change" {
  var reported = 0
  for seed in 0..2000 {
    lines = random_flows(seed)
    expected = places("{lines}y = bank - bank[-3]", :summed_balance)
    expect (lines, places("{lines}y = sum(revenue[-2..0])", :invalid_rollup)) == (lines, expected)
    if not expected.is_empty() { reported += 1 }
  }

  expect 500 <= reported <= 1500
}
