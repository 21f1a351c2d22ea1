import ./samples { analyze, errors, messages, range }

fn advice(lines: Str) -> List<Text> { analyze(lines).findings.map(finding => finding.help) }

test "a missing opening value is reported once, however many formulas read it" {
  lines = "x = x[-1] + interest\ninterest = x[-1] * churn\ny = x * 2"
  expect messages(lines)
    == ["missing-opening: 'x' builds on its own past, but has no opening value for 2026-12"]
  expect advice(lines) == ["write 'opening x'"] and range(lines, "y") == "-"
  expect messages(lines + "\nopening x") == []
}

test "a longer lag needs more opening values" {
  lines = "x: flow = x[-1] + x[-12] * margin\nopening x"
  expect messages(lines) == [
    "missing-opening: 'x' builds on its own past, but has no opening value for 2026-01 to 2026-11",
  ]
  expect advice(lines) == ["write 'opening x from 2026-01'"]
  expect messages(lines + " from 2026-01") == []
}

test "the opening value belongs to the series that's read" {
  expect advice("start = x[-1]\nx = start + revenue\nopening start") == ["write 'opening x'"]
  expect errors("x from 2028 = x[-1] + revenue") == "missing-opening"
}

test "a missing opening value is reported beside a mistake in frequencies" {
  expect errors("x: flow = average(x[-3..-1]) + revenue + hires") == "mixed-periods missing-opening"
  expect errors("x = x[-1] + revenue - hires") == "mixed-periods missing-opening"
  expect errors("x = x[-1] * 1.1") == "undeclared missing-opening"
}

test "a reference beyond the timeline is a warning" {
  lines = "x = revenue[-1] + revenue[-12] + revenue[+1]"
  expect errors(lines) == ""
    and messages(lines) == [
      "beyond-timeline: 'x' needs 'revenue' for 2026-01 to 2026-12, beyond the start of the timeline",
      "beyond-timeline: 'x' needs 'revenue' for 2029-01, beyond the end of the timeline",
    ]

  expect advice(lines) == [
    "write 'opening revenue from 2026-01', "
      + "or accept the shorter range with 'from 2028-01' before the '='",
    "write 'closing revenue', or accept the shorter range with 'to 2028-11' before the '='",
  ]
}

test "either piece of advice silences the warning" {
  expect messages("x = revenue[-12] + revenue[+1]\nopening revenue from 2026\nclosing revenue")
    == []
  expect messages("x from 2028-01 to 2028-11 = revenue[-12] + revenue[+1]") == []
  expect messages("x from 2027-Q2 = sum(revenue[-1], quarter)") == []
}

test "a series that starts late shortens its readers without a warning" {
  lines = "input y: monthly flow from 2027-06\nx = y[-1] + revenue"
  expect messages(lines.replace("x =", "x from 2027-02 =")) == []
  expect range(lines) == "2027-07 to 2028-12"
}

test "a series with no value at all is an error, which names the cause" {
  lines = "paid = revenue[-1]\nx = x[-1] + paid\nopening x\ny = x * 2"
  expect errors(lines) == "never-defined"
  expect messages(lines).last()
    == "never-defined: 'x' has no value in any month: "
      + "2027-01 depends on 'revenue' for 2026-12, which has none"
  expect messages(lines + "\nopening revenue") == []
}

test "so is one that lacks a closing value, or whose parts never overlap" {
  expect advice("x = x[+1] + revenue").last()
    == "write 'closing x', or choose other periods with 'from' or 'to'"
  expect errors(each("x = revenue[+24]", "a to 2027 = revenue\nb from 2028 = revenue\nx = a + b"))
    == "never-defined"
}

test "a shift past the year 0001 gets no opening line" {
  expect advice("timeline 2027\ninput a: monthly flow\nb = b[-120000] + a")
    == ["use a shorter shift (years run from 0001 to 9999)"]
}
