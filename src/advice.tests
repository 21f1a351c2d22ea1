// Does what each help says, and checks that the checker accepts it.
import random
import ./findings { Finding }
import ./period_worlds { random_world }
import ./samples { analyze, errors }
import ./sketches { pick }

const sum_help = "a longer period's flow is the total of its parts: use sum"
const overlap_help = "its periods overlap: convert what it's made from first"

fn rollup_help(lines: Str) -> Text {
  finding = analyze(lines).findings.first_where(each => each.message.ends_with("has no meaning"))
  finding?.help else ""
}

fn each_passed_on(name: Str) -> Text {
  each(
    "{name}",
    "{name}[-1] - revenue",
    "max({name}, 0)",
    "average({name}[-2..0])",
    "{name} - {name}[-1]",
    "{name}[-3] - {name}",
    "{name} * 2%",
    "{name} * churn",
  )
}

test "a bad rollup of a flow is told to use sum just when a sum would pass" {
  set_time_limit(120s)
  source = each(
    "revenue",
    "sum(revenue[0..0])",
    "sum(revenue[-11..0])",
    "ytd(revenue)",
    "spread(sum(hires[-1..0]), month)",
    "bank - bank[-1]",
    "bank - bank[-12]",
  )
  (value, function) = (each_passed_on("b"), each("last", "average", "min", "max"))
  lines = "x = sum({value}, quarter)\nb = {each_passed_on("a")}\na = {source}"
  expect rollup_help(lines.replace("x = sum", "x = {function}"))
    == if errors(lines) == "" { sum_help } else { overlap_help }
}

test "a flow that overlaps isn't told to use sum, even if it has a mistake of its own" {
  overlapping = each("sum(revenue[-11..0])", "(bank - bank[-12])")
  lines = each(
    "y = {overlapping} + hires",
    "y = sum(z[-2..0])\nz = {overlapping}",
    "y: flow = y[-1] + {overlapping}",
    "y: flow = {overlapping} + z\nz = y * 2%",
    "y: flow = {overlapping} + spread(x[-1], month)",
  )
  expect rollup_help("x: flow = last(y, quarter)\n{lines}") == overlap_help
}

fn error_helps(lines: Str) -> List<Text> {
  analyze(lines).findings.filter(each => each.code.is_error).map(each => each.help)
}

test "a help says to sum or spread a flow just when its periods don't overlap" {
  set_time_limit(120s)
  source = each(
    "hires",
    "sum(hires[0..0])",
    "sum(hires[-3..0])",
    "ytd(hires)",
    "staff - staff[-1]",
    "staff - staff[-4]",
  )
  passed = each_passed_on("a").replace("revenue", "hires").replace("churn", "hires / staff")
  lines = "a = {source}\nb = {passed}\nopening hires from 2026\nopening staff from 2026"
  (value, is_total) = each(
    ("b", false),
    ("b[-1]", false),
    ("max(b[-1..0])", false),
    ("sum(hires[-1..0])", true),
    ("ytd(b * hires / staff)", true),
  )
  (mistake, advice) = each(
    ("x = revenue - {value}", "convert it: spread("),
    ("x = bank / {value}", "convert it: spread("),
    ("x: yearly = {value} * 2%", "convert it: sum("),
    ("x = sum(revenue + {value}, year)", "convert it: spread("),
    ("x = repeat({value}, month)", "use spread"),
    ("x = last({value}, year)", "use sum"),
    ("y = {value}\nz = sum(y[-1..0])\nw = sum(z[-1..0])\nx = sum(w, year)", "add up '"),
  )

  overlaps = is_total or errors("{lines}\nx = sum(b, year)") != ""
  helps = error_helps("{lines}\n{mistake}")
  if advice == "add up '" {
    // Of these totals of totals, the first to be refused is told what to add up in its place.
    expect not helps.any(help => help.starts_with("add up 'z'"))
    expect helps.any(help => help.starts_with("add up 'y'")) == not overlaps
  } else {
    expect helps is [help] and if overlaps { help == overlap_help } else { help.contains(advice) }
  }
}

test "a balance is told how to convert, whatever flows are in it" {
  expect error_helps("y = bank + ytd(revenue)\nx = staff + y")
    == ["convert it: sum(y, quarter) for a flow, or last(y, quarter) for a balance or a ratio"]
}

test "a summed balance keeps its help, even if a trailing total is in it" {
  expect rollup_help("x = sum(bank + sum(revenue[-11..0]), year)")
    == "balances are never summed across time: use last or average"
}

// A model at either end of the calendar or in its middle, whose shifts often stop just inside the
// calendar or just outside it. Now and then, a mistake hides x's periods.
fn random_model(seed: Int) -> Text {
  var rng = random.new(seed)
  year = pick(edit rng, [1, 2, 2027, 9998, 9999])
  (frequency, per_year) = pick(edit rng, [("monthly", 12), ("quarterly", 4), ("yearly", 1)])
  (back, forward) = ((year - 1) * per_year, (9999 - year) * per_year)
  shifts = List.filled_by(2, _ => {
    (sign, room) = pick(edit rng, [("-", back), ("+", forward)])
    "{sign}{max(1, pick(edit rng, [1, 2, room - 1, room, room + 1, room + 2, 120_000]))}"
  })

  formulas: List<Text> = [
    "a[{shifts[0]}]",
    "a[{shifts[0]}] + a[{shifts[1]}]",
    "x[{shifts[0]}] + a[{shifts[1]}]",
    "x[{shifts[0]}] + b",
    "x[{shifts[0]}] + spread(a, year)",
    "sum(a[{shifts[0]}] + b, year)",
  ]

  part = pick(edit rng, ["", "", " from {year.zero_pad(4)}-Q2", " to {year.zero_pad(4)}-Q3"])
  "timeline {year.zero_pad(4)}\ninput a: {frequency} flow{if per_year > 1 { part } else { "" }}\n"
    + "b = a[{shifts[1]}]\nx = {pick(edit rng, formulas)}\n"
    + pick(edit rng, ["", "", "opening a\n", "closing a\n", "opening x\nclosing x\n"])
}

// Writes an `opening` or a `closing` line, in place of any that its series has.
fn with_line(model: Str, line: Str) -> Text {
  head = line.words().list()[..2].join(" ")
  "{model.lines().filter(each => not "{each} ".starts_with("{head} ")).join("\n")}\n{line}"
}

// Whether a finding's message names a period before the year 0001 or after 9999.
fn leaves_calendar(finding: Finding) -> Bool {
  periods = finding.message.cut_text(" for ").1 else ""
  periods.words().any(word => {
    word.starts_with("-")
      or (word.trim_suffix(",").cut('-').0.to_int() is some(year) and not 1 <= year <= 9999)
  })
}

test "each opening or closing line that a help gives is accepted, and fills its gap" {
  set_time_limit(120s)
  var counts = Map<Text, Int>()
  for seed in 0..2000 {
    model = random_model(seed)
    for finding in analyze(model).findings {
      if finding.help.starts_with("use a shorter shift (years run from 0001 to 9999)") {
        expect leaves_calendar(finding)
        counts.increment("{finding.code.label} has no line")
      }

      line = (finding.help.strip_prefix("write '") else continue).cut('\'').0
      mended = analyze(with_line(model, line)) catch _ { panic("'{line}' can't be parsed") }
      expect not mended.findings.any(each => each.code == :bad_periods or each == finding)
      counts.increment("{finding.code.label} has a line")
    }
  }

  expect counts.size == 6 and counts.all((_, count) => count >= 30)
}

test "each opening or closing line that a help gives a model with phases is accepted" {
  set_time_limit(120s)
  has_ytd = each(false, true)
  var written = 0
  for seed in 0..1500 {
    model = random_world(seed, has_phases: true, has_ytd).text()
    findings = analyze(model).findings
    if findings.any(finding => finding.code == :bad_periods) { continue }

    for finding in findings {
      line = (finding.help.strip_prefix("write '") else continue).cut('\'').0
      if not line.starts_with("opening") and not line.starts_with("closing") { continue }

      mended = analyze(with_line(model, line)).findings
      expect not mended.any(each => each.code == :bad_periods or each.message == finding.message)
      written += 1
    }
  }

  expect written >= 500
}
