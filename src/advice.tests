// Does what each help says, and checks that the checker accepts it.
import ./samples { analyze, errors }

const sum_help = "a longer period's flow is the total of its parts: use sum"
const overlap_help = "its periods overlap: convert what it's made from first"

fn rollup_help(lines: Str) -> Text {
  finding = analyze(lines).findings.first_where(each => each.message.ends_with("has no meaning"))
  finding?.help else ""
}

fn each_passed_on(name: Str) -> Text {
  each(
    "{name}",
    "{name}[-1] - revenue",
    "max({name}, 0)",
    "average({name}[-2..0])",
    "{name} - {name}[-1]",
    "{name}[-3] - {name}",
    "{name} * 2%",
    "{name} * churn",
  )
}

test "a bad rollup of a flow is told to use sum just when a sum would pass" {
  set_time_limit(120s)
  source = each(
    "revenue",
    "sum(revenue[0..0])",
    "sum(revenue[-11..0])",
    "spread(sum(hires[-1..0]), month)",
    "bank - bank[-1]",
    "bank - bank[-12]",
  )
  (value, function) = (each_passed_on("b"), each("last", "average", "min", "max"))
  lines = "x = sum({value}, quarter)\nb = {each_passed_on("a")}\na = {source}"
  expect rollup_help(lines.replace("x = sum", "x = {function}"))
    == if errors(lines) == "" { sum_help } else { overlap_help }
}

test "nor is it told to use sum when the flow that overlaps has a mistake of its own" {
  overlapping = each("sum(revenue[-11..0])", "(bank - bank[-12])")
  lines = each(
    "y = {overlapping} + hires",
    "y = sum(z[-2..0])\nz = {overlapping}",
    "y: flow = y[-1] + {overlapping}",
    "y: flow = {overlapping} + z\nz = y * 2%",
    "y: flow = {overlapping} + spread(x[-1], month)",
  )
  expect rollup_help("x: flow = last(y, quarter)\n{lines}") == overlap_help
}

test "any other bad conversion of what overlaps keeps its help" {
  expect rollup_help("x = repeat(sum(hires[-3..0]), month)")
    == "that would count the whole flow in each period: use spread"
  expect rollup_help("x = sum(bank + sum(revenue[-11..0]), year)")
    == "balances are never summed across time: use last or average"
}
