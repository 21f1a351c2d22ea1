// Taking off one of its own earlier values doesn't stop a series from building on its past.
import ./samples { analyze, errors, messages, summary }

// Writes three terms, each with its sign, in every order and with every grouping.
fn each_sum(take terms: List<Text>) -> Text {
  terms.swap(0, each(0..3))
  terms.swap(1, each(1..3))
  [first, second, third] = terms else panic("there are three")
  flipped = [second, third].map(term => "{if term[0] == '-' { "+" } else { "-" }}{term[1..]}")
  each(
    "{first} {second} {third}".trim_prefix("+ "),
    "({"{first} {second}".trim_prefix("+ ")}) {third}",
    "{first} + ({"{second} {third}".trim_prefix("+ ")})".trim_prefix("+ "),
    "{first} - ({flipped.join(" ").trim_prefix("+ ")})".trim_prefix("+ "),
  )
}

const openings = """
  opening x from 2025
  opening y from 2025
  opening bank from 2025
  opening revenue from 2025
  """

// The head of x's line, and a value that can't be added to its past.
fn each_piled() -> (Str, Str) {
  each(
    ("x", "bank"),
    ("x", "bank[-1] * margin"),
    ("x", "revenue / churn"),
    ("x: monthly", "floor"),
    ("x: flow", "ytd(revenue)"),
    ("x: flow", "sum(revenue[-11..0])"),
    ("x: flow", "(bank - bank[-3])"),
  )
}

test "what can't be added to a series' past can't be added to its change, however that's written" {
  set_time_limit(120s)
  (head, piled) = each_piled()
  formula = each_sum(["+ x[-1]", "+ {piled}", "- x[{each(-2, -12)}]"])
  expected = messages("{head} = x[-1] + {piled}\ny = x\n{openings}")
  expect expected.size == 1 and messages("{head} = {formula}\ny = x\n{openings}") == expected
}

test "a name, a share or a limit doesn't hide a series' own change from what's added to it" {
  (head, piled) = each_piled()
  change = "x[-1] - x[{each(-2, -12)}]"
  lines = each(
    "{piled} + y\ny = {change}",
    "{piled} + y[-1] * 0.5\ny = {change}",
    "{piled} + max({change}, 0)\ny = x",
    "{piled} + average(y[-2..0])\ny = revenue + {change}",
    "{piled} + {change.replace("x", "y")}\ny = x * margin",
    "({piled} + {change}) * 0.9\ny = x",
    "y\ny = {piled} + {change}",
    "y + {change}\ny: monthly = max({piled}, {piled})",
  )
  expect errors("{head} = {lines}\n{openings}")
    == errors("{head} = x[-1] + {piled}\ny = x\n{openings}")
}

test "a total that overlaps is where the error is placed, even beside a series' own change" {
  formula = each("x[-1] + ytd(revenue) - x[-12]", "x[-1] + (x[-1] - x[-2]) + ytd(revenue)")
  lines = "timeline 2027\ninput revenue: monthly flow\nx: flow = {formula}\nopening x from 2026"
  expect analyze(lines).findings.map(each => each.at) == [lines.cut_text("ytd").0.size]
}

test "flows that don't overlap may be added to a series' own change" {
  added = each("revenue", "(bank - bank[-1])", "ytd(revenue) * 2%", "bank * churn")
  formula = each_sum(["+ x[-1]", "+ {added}", "- x[{each(-2, -12)}]"])
  expect errors("x: flow = {formula}\ny = x\n{openings}") == ""
}

test "a running total may be moved by its own change, and by that of what it's part of" {
  lines = each(
    "x = x[-1] + (x[-1] - x[-2]) + revenue\ny = x + debt",
    "x = min(x[-1] + (x[-1] - x[-2]) + revenue, floor)\ny = x",
    "x = x[-1] + revenue - (y[-1] - y[-2]) * 50%\ny = x + bank - debt",
    "x = x[-1] + revenue + y - y[-1]\ny = max(floor - x[-1] - revenue, 0)",
    "x = bank + (x[-1] - x[-12]) * churn\ny = x",
    "x: flow = min(x[-1] + (x[-1] - x[-2]) + revenue, sum(revenue[-11..0]))\ny = x",
    "x = x[-1] + y\ny = (ytd(revenue) + x[-1] - x[-2]) * 2%",
    "x = x[-1] + (ytd(revenue) + x[-1] - x[-2]) * 2%\ny = x",
  )
  expect errors("{lines}\n{openings}") == ""
}

test "a hand-written moving total is a running total, so it's a flow only if it's declared one" {
  total = each_sum(["+ x[-1]", "+ revenue", "- x[-12]"])
  lines = each(
    "= max({total}, revenue)\ny = x",
    "= ({total}) * 0.9\nx to 2027-03 = revenue\ny = x",
    "= y + revenue\ny: flow = x[-1] - x[-12]",
    "= revenue - y\ny: flow = {each("x[-12] - x[-1]", "-x[-1] + x[-12]")}",
  )
  expect errors("x {lines}\n{openings}") == "mixed-kinds"
  expect errors("x: flow {lines}\n{openings}") == ""
}

test "a flow that follows its last change, or pays a share of its rise, is no running total" {
  lines = each(
    "x = revenue + y\ny: flow = (x[-1] - x[-2]) * 10%\n{openings}",
    "x = revenue - y\ny: flow = (x[-1] - x[-13]) * 10%\n{openings}",
  )
  expect errors(lines) == "" and summary(lines).kind == :flow
}
