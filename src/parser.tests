fn refusals(statements: Str) -> List<Text> {
  _ = parse("timeline 2027\n{statements}") catch e { return e.findings.map(each => each.message) }
  []
}

test "every statement is read" {
  parsed = parse("""
    # A small model.
    timeline 2027-Q2 to 2028

    opening cash from 2026-12 = -250_000
    cash: balance = cash[-1]  # used before it's defined:
      + revenue
    input revenue: monthly flow from 2027-07 to 2028-Q1
    closing revenue
    yearly_gain = sum(
      cash - cash[-1], year
    )
    """)

  expect Frequency.monthly.span_text(parsed.timeline) == "2027-04 to 2028-12"
  [cash, revenue, gain, change] = parsed.series else panic("there are four series")
  expect cash.declared_kind() == :balance and cash.declared_frequency() is none
  expect cash.references().map(reference => reference.target) == [0, 1]
  expect cash.opening?.month == 2026 * 12 + 11 and cash.closing is none
  expect revenue.phases[0].formula is none and revenue.closing is not none
  expect Frequency.monthly.span_text(revenue.months) == "2027-07 to 2028-03"
  expect gain.references().map(reference => reference.target) == [3]
  expect change.name == "cash - cash[-1]" and not change.is_named
}

test "a model starts with its timeline" {
  expect parse(each("", "a = 1", "timeline", "timeline 2027-13", "timeline 2028 to 2027")) fails _
  expect refusals("timeline 2028") == ["a model has only one timeline"]
}

test "each bad head is reported" {
  expect refusals("a = 1\na = 2\nclosing = 3\ninput b\nc: weekly flow = 1\nd 4") == [
    "'a' is defined twice",
    "'closing' is a keyword, so it can't name a series",
    "expected the input's kind, but found the end of the line",
    "expected a frequency or a kind, such as 'monthly flow', but found 'weekly'",
    "expected '=', but found '4'",
  ]
}

test "a series has a phase for each of its lines, and is placed by the first" {
  parsed = parse("timeline 2027\na from 2027-07 = b\nb = 1\ninput a: flow from 2027-02 to 2027-Q1")
  [a, _] = parsed.series else panic("there are two series")
  expect a.phases.map(phase => phase.references.size) == [1, 0]
  expect Frequency.monthly.span_text(a.months) == "2027-02 to 2027-12"
}

test "only one line may be undated" {
  expect refusals("a = 1\na from 2027 = 2") == []
  expect refusals("a to 2027-03 = 1\na = 2\ninput a: flow") == ["'a' is defined twice"]
}

test "a dated line is told the months that it shares with the first line above that has any" {
  expect refusals("a from 2027-Q3 = 1\na = 2\na to 2027-Q1 = 3\na from 2027-03 to 2027-08 = 4")
    == ["'a' is defined twice for 2027-07 to 2027-08"]
  expect refusals("a to 2027-03 = 1\na from 2027-03 to 2027-06 = 2\na from 2027-06 = 3")
    == ["'a' is defined twice for 2027-03", "'a' is defined twice for 2027-06"]
}

test "each bad formula, opening and closing is reported" {
  expect refusals("a = b\nc = 1 2\nopening d\nopening a\nopening a\nclosing a = c") == [
    "no series is named 'b'",
    "expected the end of the statement, but found '2'",
    "no series is named 'd'",
    "'a' already has its opening values",
    "expected a number, but found 'c'",
  ]
}

test "a series lies within the timeline" {
  expect refusals("a from 2026-12 = 1") == ["'a' starts or ends beyond the timeline"]
  expect refusals("a to 2028-01 = 1") == ["'a' starts or ends beyond the timeline"]
  expect refusals("a from 2027-06 to 2027-05 = 1") == ["'a' ends before it starts"]
}

test "Windows line endings are read" {
  expect parse("timeline 2027\r\n\r\na = 1 # one\r\n  + 2\r\n").series.size == 1
}

test "old Mac line endings don't hide the model in its first comment" {
  expect parse("timeline 2027 # plan\rinput cash: monthly balance\rx = sum(cash, year)\r") fails _
}

test "whatever an editor may show as a new line is read as one, or is refused" {
  lines: List<Text> = ["timeline 2027", "a = 1", "# Next.", "b = 2", "c = 3"]
  ending = each("\n", "\r\n", "\r\r\n", "\r", "\u{b}", "\u{c}", "\u{85}", "\u{2028}", "\u{2029}")
  (odd_line, comment) = (each(0..4), each("", " # note"))
  var text = ""
  for index, line in lines {
    text += if index == odd_line { "{line}{comment}{ending}" } else { "{line}\n" }
  }

  if ending.ends_with("\n") {
    expect parse(text).series.size == 3
  } else {
    expect parse(text) fails _
  }
}

test "a statement that's indented by accident gets a hint" {
  _ = parse("timeline 2027\na = 1\n b = 2\nc = 1 2") catch e {
    expect e.findings.map(each => each.help) == ["an indented line continues the one above it", ""]
    return
  }

  panic("the model was accepted")
}
