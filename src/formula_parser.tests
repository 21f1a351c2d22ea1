fn parse(text: Str) -> Expression {
  var input = Tokens(text, Place { start: 0, end: text.size })
  var scope = Scope { indexes: Map.of_pairs([("a", 0), ("b", 1)]) }
  parsed = parse_formula(edit input, edit scope)
  if not input.is_at_end() { fail input.expected("the end") }
  parsed
}

fn outline(expression: Expression, text: Str) -> Text {
  match expression.form {
    :number | :reference(_) => expression.place.text_in(text)
    :change(one, other) => "change({one.place.text_in(text)}, {other.place.text_in(text)})"
    :sum(parts) => "sum({outlines(parts, text)})"
    :one_plus(parts) => "one_plus({outlines(parts, text)})"
    :extreme(parts) => "extreme({outlines(parts, text)})"
    :product(factors) => "product({outlines(factors.map(factor => factor.value), text)})"
  }
}

fn outlines(parts: [Expression], text: Str) -> Text {
  parts.map(part => outline(part, text)).join(", ")
}

fn shape(text: Str) -> Text { outline(parse(text), text) }

fn reads(text: Str) -> List<(Size, Reach)> {
  parse(text).references().map(reference => (reference.target, reference.reach))
}

fn refusal(text: Str) -> Text {
  _ = parse(text) catch finding { return "{finding.at}: {finding.message}" }
  "accepted"
}

test "products bind more tightly than sums" {
  expect shape("a + b * 2.5 - 1_000") == "sum(a, product(b, 2.5), 1_000)"
  expect shape("a / (100% - b)") == "product(a, one_plus(100%, b))"
  expect shape("1 * a + max(a, 0, b) # note") == "sum(product(1, a), extreme(a, 0, b))"
}

test "a series less itself in another period is a change" {
  expect shape("a - a[-1]") == "sum(change(a, a[-1]))"
  expect shape("-a[-1] + b + a") == "sum(change(a[-1], a), b)"
  expect not shape(each("a + a[-1]", "a - b[-1]", "a - a", "a - -a[-1]", "a - (-a[-1])"))
    .contains("change")
}

test "a change is quoted with its parentheses" {
  expect parse("(a) - (a[-1])").parts().map(part => part.place) == [Place { start: 0, end: 13 }]
}

fn pieces(expression: Expression) -> List<Expression> {
  expression.parts().flat_map(part => pieces(part)) + [expression]
}

test "any piece that a message could quote is a whole formula" {
  terms: List<Text> = ["a", "(a)", "((a[-1]))", "-(a)", "(b - (b[-1]))", "(a) * (2)", "max((a), b)"]
  text = "{terms[each(0..7)]} - {terms[each(0..7)]} + {terms[each(0..7)]}"
  for piece in pieces(parse(text)) { expect refusal(piece.place.text_in(text)) == "accepted" }
}

test "each reference says which periods it reads" {
  expect reads("a[-1] + b[+2]") == [(0, :shift(-1)), (1, :shift(2))]
  expect reads("average(b[-2..0])") == [(1, :window(:average, Span { first: -2, last: 0 }))]
  expect reads("max(a, year)") == [(0, :rollup(:max, :yearly))]
  expect reads("spread(b, month)") == [(1, :split(:spread, :monthly))]
}

test "a formula that's converted becomes a series of its own" {
  expect reads("sum(a - b, quarter) + sum(a[-1], quarter)")
    == [(2, :rollup(:sum, :quarterly)), (3, :rollup(:sum, :quarterly))]
}

test "a mistake is reported where it is" {
  expect refusal("a + ") == "3: expected a name, a number or '(', but found the end of the line"
  expect refusal("a * c") == "4: no series is named 'c'"
  expect refusal("total(a)") == "0: no function is named 'total'"
  expect refusal("sum(a)") == "5: expected ',', but found ')'"
  expect refusal("sum(a, week)") == "7: expected month, quarter or year, but found 'week'"
  expect refusal("a[1]") == "2: write -1 for an earlier period, or +1 for a later one"
  expect refusal("a[-2..0]") == "4: expected ']', but found '.'"
  expect refusal("sum(a[0..-2])") == "4: the earlier period comes first, as in [-2..0]"
  expect refusal("(a + b)[-1]") == "0: only a name can be shifted"
  expect refusal("a[-99999999999999999999]")
    == "2: no timeline is 99999999999999999999 periods long"
  expect refusal("(".repeat(5000)) == "0: this formula is nested too deeply"
}

// A wrong pairing would pass off two balances as a flow, and a dropped term would go unchecked.
test "pairing changes keeps every term, and joins only opposites from different periods" {
  terms: List<Text> = ["+ a", "- a", "+ a[-1]", "- a[-1]", "+ a[-2]", "- a[-2]", "+ b", "- b[-1]"]
  for choice in 0..8.pow(4) {
    text = "0 " + [1, 8, 64, 512].map(unit => terms[choice / unit % 8]).join(" ")
    parsed = parse(text)
    starts = parsed.references().map(reference => reference.place.start)
    expect starts.size == 4 and Set.of(starts).size == 4

    for part in parsed.parts() {
      :change(one, other) = part.form else continue
      expect one.target == other.target and one.reach != other.reach
      expect text[one.place.start - 2] != text[other.place.start - 2]
    }
  }
}
