// What `ytd` may total, and which periods it needs.
import ./samples { analyze, errors, messages, range }

test "only a flow has a year-to-date total" {
  expect messages("x = ytd(bank + revenue)")
    == ["invalid-rollup: 'bank + revenue' is a balance, so 'ytd(bank + revenue)' has no meaning"]
  expect errors("x = ytd({each("bank", "staff", "margin", "churn", "bank / revenue")})")
    == "invalid-rollup"
  expect errors("x = ytd({each("bank - bank[-1]", "bank * churn", "revenue * margin")})") == ""
}

test "ytd of a constant, or of what isn't a flow, gets a moving total's errors and helps" {
  name = each("floor", "five", "bank", "margin")
  said = ["ytd({name})", "sum({name}[-2..0])"].map(total => {
    analyze("five = 5\nx = {total}").findings
      .filter(each => each.code.is_error)
      .map(each => (each.code, each.at, each.message.replace(total, ""), each.help))
  })

  expect said[0] == said[1] and not said[0].is_empty()
}

test "ytd has the frequency of what it totals, which can't be yearly" {
  formula = each("ytd(revenue) - ytd(hires)", "ytd(revenue - hires)", "ytd(revenue) * tax")
  expect errors("x = {formula}") == "mixed-periods"
  expect messages("x = ytd(sum(hires, year))")
    == ["invalid-rollup: 'sum(hires, year)' is yearly, so 'ytd(sum(hires, year))' has no meaning"]
}

test "ytd of a yearly series is reported as such, and not as a phase that disagrees" {
  phases = each("x to 2027 = revenue\nx = ytd(y)", "x = ytd(y)\nx to 2027 = revenue")
  expect messages("input y: yearly flow\n{phases}")
    == ["invalid-rollup: 'y' is yearly, so 'ytd(y)' has no meaning"]
}

test "ytd takes one formula, and can't be shifted" {
  formula = each("ytd()", "ytd(revenue, year)", "ytd(revenue[-2..0])", "ytd(revenue)[-1]")
  expect analyze("x = {formula}") fails _
}

test "a missing month spoils ytd for the rest of its year, and nothing else" {
  lines = "input z: monthly flow from 2028\ny = revenue\ny from 2027-05 to 2027-06 = z[+7]\n"
  expect range("{lines}x = ytd({each("y", "y * 2")})") == "2027-01 to 2027-04, 2028-01 to 2028-12"
}

test "ytd on a line that starts partway through a year still counts from January" {
  lines = "input y: monthly flow from 2027-02\nx from 2027-07 = ytd({each("y", "y - revenue")})"
  expect range(lines) == "2028-01 to 2028-12" and messages(lines) == []
  expect range("{lines}\nopening y") == "2027-07 to 2028-12"
}

test "ytd on an undated line may need the same months on both sides of a dated one" {
  lines = "x = ytd(revenue * 2)\nx from 2027-04 to 2027-05 = 0"
  expect range(lines) == "2027-01 to 2028-12" and messages(lines) == []
}

test "a formula inside ytd is named in a warning, and its series in the help" {
  lines = "timeline 2027-02 to 2028\ninput q: quarterly flow\nx = ytd(q * 2)"
  expect analyze(lines).findings.map(each => "{each.message}: {each.help}")
    == ["'q * 2' needs 'q' for 2027-Q1, beyond the start of the timeline: write 'opening q'"]
}

test "ytd reads its own period, so it can make a circle" {
  expect messages("x: flow = revenue - ytd(x) * 1%")
    == ["circular: 'x' depends on itself in the same period: x -> x"]
  expect messages("x: flow = ytd(revenue - x) * 1%")
    == ["circular: 'x' depends on itself in the same period: x -> revenue - x -> x"]
  expect messages("x: flow = ytd(revenue - x[-1]) * 1%\nopening x") == []
}

test "a loop through ytd that starts after January needs opening values, whatever else is wrong" {
  total = each("ytd(x)", "ytd(x - revenue)", "ytd(ytd(x * 2) * 2)")
  (mistake, code) = each(("", ""), (" + hires", "mixed-periods "))
  phase = each("", "\nx from 2028 = 0")
  lines = "x: flow from START to 2027 = revenue - y[-1] * 1%{mistake}{phase}\n"
    + "y from START = {total}\nopening y from 2026"

  expect errors(lines.replace("START", "2027-01")) == code.trim()
  expect errors(lines.replace("START", "2027-01").replace("y from 2027-01", "y from 2027-02"))
    == code.trim()

  late = lines.replace("START", "2027-04")
  expect errors(late) == "{code}missing-opening"
  expect analyze(late).findings.last()?.help
    == if mistake == "" { "write 'opening x from 2027-01'" } else { "write 'opening x'" }
  expect errors("{late}\nopening x from 2027-01") == code.trim()
}
