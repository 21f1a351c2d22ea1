import ./samples { analyze, errors, messages, range }

fn advice(lines: Str) -> List<Text> { analyze(lines).findings.map(finding => finding.help) }

test "a missing opening value is reported once, however many formulas read it" {
  lines = "x = x[-1] + interest\ninterest = x[-1] * churn\ny = x * 2"
  expect messages(lines)
    == ["missing-opening: 'x' builds on its own past, but has no opening value for 2026-12"]
  expect advice(lines) == ["write 'opening x'"] and range(lines, "y") == "-"
  expect messages(lines + "\nopening x") == []
}

test "a longer lag needs more opening values" {
  lines = "x: flow = x[-1] + x[-12] * margin\nopening x"
  expect messages(lines) == [
    "missing-opening: 'x' builds on its own past, but has no opening value for 2026-01 to 2026-11",
  ]
  expect advice(lines) == ["write 'opening x from 2026-01'"]
  expect messages(lines + " from 2026-01") == []
}

test "the opening value belongs to the series that's read" {
  expect advice("start = x[-1]\nx = start + revenue\nopening start") == ["write 'opening x'"]
  expect errors("x from 2028 = x[-1] + revenue") == "missing-opening"
}

test "a missing opening value is reported beside a mistake in frequencies" {
  expect errors("x: flow = average(x[-3..-1]) + revenue + hires") == "mixed-periods missing-opening"
  expect errors("x = x[-1] + revenue - hires") == "mixed-periods missing-opening"
  expect errors("x = x[-1] * 1.1") == "undeclared missing-opening"
}

test "a reference beyond the timeline is a warning" {
  lines = "x = revenue[-1] + revenue[-12] + revenue[+1]"
  expect errors(lines) == ""
    and messages(lines) == [
      "beyond-timeline: 'x' needs 'revenue' for 2026-01 to 2026-12, beyond the start of the timeline",
      "beyond-timeline: 'x' needs 'revenue' for 2029-01, beyond the end of the timeline",
    ]

  expect advice(lines) == [
    "write 'opening revenue from 2026-01', "
      + "or accept the shorter range with 'from 2028-01' before the '='",
    "write 'closing revenue', or accept the shorter range with 'to 2028-11' before the '='",
  ]
}

test "either more values or a shorter range silences a warning about the timeline" {
  expect messages("x = revenue[-12] + revenue[+1]\nopening revenue from 2026\nclosing revenue")
    == []
  expect messages("x from 2028-01 to 2028-11 = revenue[-12] + revenue[+1]") == []
  expect messages("x from 2027-Q2 = sum(revenue[-1], quarter)") == []
}

test "a series that starts late shortens its readers without a warning" {
  lines = "input y: monthly flow from 2027-06\nx = y[-1] + revenue"
  expect messages(lines.replace("x =", "x from 2027-02 =")) == []
  expect range(lines) == "2027-07 to 2028-12"
}

test "a series with no value at all is an error, which names the cause" {
  lines = "paid = revenue[-1]\nx = x[-1] + paid\nopening x\ny = x * 2"
  expect errors(lines) == "never-defined"
  expect messages(lines).last()
    == "never-defined: 'x' has no value in any month: "
      + "2027-01 depends on 'revenue' for 2026-12, which has none"
  expect messages(lines + "\nopening revenue") == []
}

test "a series is never defined if it lacks a closing value, or its parts share no period" {
  expect advice("x = x[+1] + revenue").last()
    == "write 'closing x', or choose other periods with 'from' or 'to'"
  expect errors(each("x = revenue[+24]", "a to 2027 = revenue\nb from 2028 = revenue\nx = a + b"))
    == "never-defined"
}

test "a shift past the year 0001 gets no opening line" {
  expect advice("timeline 2027\ninput a: monthly flow\nb = b[-120000] + a")
    == ["use a shorter shift (years run from 0001 to 9999)"]
}

test "a series with phases isn't offered the shorter range" {
  expect advice("x to 2027 = revenue[-1]\nx = revenue[+1]")
    == ["write 'opening revenue'", "write 'closing revenue'"]
}

test "a series with phases is warned once, of the periods that its furthest phase needs" {
  expect messages("x = revenue[-3]\nx from 2027-02 to 2027-06 = revenue[-3]")
    == ["beyond-timeline: 'x' needs 'revenue' for 2026-10, beyond the start of the timeline"]
}

test "each phase with no value is an error, unless another is the cause" {
  lines = "input y: monthly flow from 2027-04 to 2027\nx to 2027-03 = y\n"
  early = "never-defined: 'x' has no value in any month of this phase: "
    + "2027-01 depends on 'y' for 2027-01, which has none"
  late = "never-defined: 'x' has no value in any month of this phase: "
    + "2028-01 depends on 'y' for 2028-01, which has none"
  expect messages("{lines}x = 0\nx from 2028 = y") == [early, late]
  expect messages("x = x[-1] * 2\n{lines}") == [early]
}

test "phases that each lack a value because of the other are still refused" {
  expect errors("x: monthly flow = x[+1] * 2\nx from 2027-06 to 2027-06 = x[+1]") == "never-defined"
}

test "an undated phase may have its values on just one side of a dated one" {
  expect range("input y: monthly flow from 2028\nx = y\nx from 2027-06 to 2027-06 = 0")
    == "2027-06, 2028-01 to 2028-12"
}

test "a mistake in frequencies doesn't make what follows actuals need an opening value" {
  lines = "input x: monthly balance to 2027-03\nx = x[-LAG] + revenue + hires"
  expect errors(lines.replace("LAG", "3")) == "mixed-periods"
  expect errors(lines.replace("LAG", "4")) == "mixed-periods missing-opening"
}

test "a hole hides a missing opening value" {
  expect errors("x to 2027-03 = x[-1] + revenue\nx from 2027-05 = 0") == "bad-periods"
}
