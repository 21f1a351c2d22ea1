// Parses a model. The heads of all statements are read before any formula, so that a series can be
// used above the line that defines it.
import scan { LineIndex }
import ./calendar { Frequency, Span }
import ./findings { Finding }
import ./formula_parser { Scope, is_at_keyword }
import ./model { Boundary, Kind, Model, Phase, Series }
import ./tokens { Place, Tokens }

const keywords: List<Text> = ["timeline", "input", "opening", "closing", "month", "quarter", "year"]
const period_chars = ascii_set_where(c => c is 'a'..='z' | 'A'..='Z' | '0'..='9' | '-')

// An editor may show any of these as the end of a line, but a comment would run on past it.
const odd_line_breaks: List<Text> = ["\r", "\u{b}", "\u{c}", "\u{85}", "\u{2028}", "\u{2029}"]

pub data Unreadable { findings: List<Finding> }

type Side = opening | closing

// What's left of a statement once its head has been read.
type Rest = formula(series: Size, phase: Size, Tokens) | boundary(Side, Tokens)

// The months of a name's dated lines so far, even those that were duplicates.
type Dated = Map<Size, List<Span>>

pub fn parse(source: Str) -> Model {
  claim if fails Unreadable(unreadable) {
    unreadable.findings.any(finding => finding.code.is_error)
  }

  statements = split_statements(source) catch finding { fail Unreadable { findings: [finding] } }
  var first = Tokens(source, statements.first() else Place { start: 0, end: 0 })
  timeline = parse_timeline(edit first) catch finding { fail Unreadable { findings: [finding] } }

  var parsed = Model { source, timeline, series: [] }, scope = Scope { indexes: Map() }
  lines = LineIndex(source)
  var rests = List<Rest>(), problems = List<Finding>(), dated = Dated()
  for statement in statements[1..] {
    invariant every problem in problems { problem.code.is_error }

    input = Tokens(source, statement)
    rest = parse_head(input, lines, edit parsed, edit scope, edit dated) catch finding {
      problems.push(finding)
      continue
    }

    if rest is some(unread) { rests.push(unread) }
  }

  if not problems.is_empty() { fail Unreadable { findings: problems } }

  for rest in rests {
    parse_rest(rest, edit parsed, edit scope) catch finding { problems.push(finding) }
  }

  if not problems.is_empty() { fail Unreadable { findings: problems } }

  for formula in scope.unnamed {
    at = formula.place.start
    var series = Series(formula.place.text_in(source), Phase(at, lines.line_at(at), timeline))
    series.is_named = false
    series.define(0, formula)
    parsed.series.push(series)
  }

  parsed
}

// A statement takes in the lines below it that are indented further, or that start with ')'.
fn split_statements(source: Str) -> List<Place> {
  var statements = List<Place>(), statement_indent = 0, next_start = 0
  for line in source.split('\n') {
    place = Place { start: next_start, end: next_start + line.size }
    next_start = place.end + 1
    check_line_breaks(line, place.start)
    content = line.trim_start()
    if content.is_empty() or content.starts_with("#") { continue }

    indent = line.size - content.size
    continues = indent > statement_indent or content.starts_with(")")
    if continues and edit statements.last() is some(current) {
      current.end = place.end
    } else {
      statements.push(place)
      statement_indent = indent
    }
  }

  statements
}

fn check_line_breaks(line: Str, start: Size) {
  for line_break in odd_line_breaks {
    if line.cut_text(line_break) is (before, some(after)) and not after.is_blank() {
      fail Finding {
        code: :syntax,
        at: start + before.size,
        message: "this line break isn't LF or CR LF",
        help: "save the model with Unix or Windows line endings",
      }
    }
  }
}

fn parse_timeline(edit input: Tokens) -> Span {
  at = input.position()
  if not input.eat_keyword("timeline") {
    fail input.expected("'timeline'", help: "start with a line like 'timeline 2027-01 to 2028-12'")
  }

  start = parse_period(edit input)
  end = if input.eat_keyword("to") { parse_period(edit input) } else { start }
  end_statement(edit input)
  timeline = Span { first: start.first, last: end.last }
  if timeline.is_empty() {
    fail Finding { code: :syntax, at, message: "the timeline ends before it starts" }
  }

  timeline
}

fn parse_period(edit input: Tokens) -> Span {
  wanted = "a period such as 2027-03, 2027-Q1 or 2027"
  at = input.position()
  written = input.eat_run(period_chars) else fail input.expected(wanted)
  calendar.parse_months(written)
    else fail Finding { code: :syntax, at, message: "expected {wanted}, but found '{written}'" }
}

fn end_statement(edit input: Tokens) {
  if input.is_at_end() { return }

  help = if input.is_at_new_line() { "an indented line continues the one above it" } else { "" }
  fail input.expected("the end of the statement", help)
}

fn parse_head(
  take input: Tokens,
  lines: LineIndex,
  edit parsed: Model,
  edit scope: Scope,
  edit dated: Dated,
) -> Rest? {
  claim if fails Finding(finding) { finding.code.is_error }

  for side in Side.all {
    if is_at_statement(input, side.name) {
      _ = input.eat_word()
      return :boundary(side, input)
    }
  }

  if is_at_statement(input, "timeline") {
    fail Finding {
      code: :duplicate,
      at: input.position(),
      message: "a model has only one timeline",
    }
  }

  is_input = is_at_statement(input, "input") and input.eat_keyword("input")
  (name, phase) = parse_declaration(edit input, lines, parsed.timeline)
  if scope.indexes.get(name) is some(index) {
    check_duplicate(parsed.series[index], phase, edit dated.get_or_insert(index, []))
  }

  if is_input and phase.declared_kind is none {
    fail input.expected("the input's kind", help: "write it as 'input {name}: monthly flow'")
  }

  if is_input { end_statement(edit input) } else { input.need("=") }

  index = scope.indexes.get_or_insert(name, parsed.series.size)
  if index == parsed.series.size {
    parsed.series.push(Series(name, phase))
  } else {
    parsed.series[index].add(phase)
  }

  if is_input { none } else { :formula(index, parsed.series[index].phases.size - 1, input) }
}

// Refuses a line that's for the same months as one above.
fn check_duplicate(series: Series, phase: Phase, edit dated: List<Span>) {
  twice = Finding { code: :duplicate, at: phase.at, message: "'{series.name}' is defined twice" }
  if not phase.is_dated {
    if series.phases.any(above => not above.is_dated) { fail twice }
    return
  }

  if dated.is_empty() and series.phases[0].is_dated { dated.push(series.phases[0].months) }
  clash = dated.find_where(above => not above.shared_with(phase.months).is_empty())
  dated.push(phase.months)
  if clash is some(first) {
    shared = Frequency.monthly.span_text(dated[first].shared_with(phase.months))
    fail Finding { ..twice, message: "{twice.message} for {shared}" }
  }
}

// A keyword before '=' or ':' was meant as a name, and gets a clearer message as one.
fn is_at_statement(input: Tokens, keyword: Str) -> Bool {
  var ahead = copy input
  ahead.eat_keyword(keyword) and not ahead.eat("=") and not ahead.eat(":")
}

// Parses `name: monthly flow from 2027-03 to 2027-09`, where only the name is required.
fn parse_declaration(edit input: Tokens, lines: LineIndex, timeline: Span) -> (Text, Phase) {
  at = input.position()
  name = input.eat_word() else fail input.expected("a name")
  if keywords.has(name) {
    fail Finding { code: :syntax, at, message: "'{name}' is a keyword, so it can't name a series" }
  }

  var phase = Phase(at, lines.line_at(at), timeline)
  if input.eat(":") {
    phase.declared_frequency = Frequency.all.first_where(each => input.eat_keyword(each.name))
    phase.declared_kind = Kind.all.first_where(each => input.eat_keyword(each.name))
    if phase.declared_frequency is none and phase.declared_kind is none {
      fail input.expected("a frequency or a kind, such as 'monthly flow'")
    }
  }

  phase.is_dated = is_at_keyword(input, "from") or is_at_keyword(input, "to")
  if input.eat_keyword("from") { phase.months.first = parse_period(edit input).first }
  if input.eat_keyword("to") { phase.months.last = parse_period(edit input).last }
  if not timeline.has(phase.months.first) or not timeline.has(phase.months.last) {
    fail Finding {
      code: :bad_periods,
      at,
      message: "'{name}' starts or ends beyond the timeline",
      help: "for values outside it, write 'opening {name} from ...' or 'closing {name} to ...'",
    }
  }

  if phase.months.is_empty() {
    fail Finding { code: :bad_periods, at, message: "'{name}' ends before it starts" }
  }

  (name, phase)
}

fn parse_rest(take rest: Rest, edit parsed: Model, edit scope: Scope) {
  claim if fails Finding(finding) { finding.code.is_error }

  match edit rest {
    :formula(index, phase, input) => {
      formula = formula_parser.parse_formula(edit input, edit scope)
      end_statement(edit input)
      parsed.series[index].define(phase, formula)
    }
    :boundary(side, input) => parse_boundary(edit input, side, edit parsed, scope)
  }
}

// Parses what follows `opening` or `closing`. The figure is allowed for the reader's sake.
fn parse_boundary(edit input: Tokens, side: Side, edit parsed: Model, scope: Scope) {
  at = input.position()
  name = input.eat_word() else fail input.expected("a name")
  edit series = parsed.series[scope.index_of(name, at)]
  month: Int? = match side {
    :opening if input.eat_keyword("from") => parse_period(edit input).first
    :closing if input.eat_keyword("to") => parse_period(edit input).last
    else => none
  }

  if input.eat("=") {
    _ = input.eat("-")
    if input.eat_number() is none { fail input.expected("a number") }
  }

  end_statement(edit input)
  edit boundary = if side == :opening { series.opening } else { series.closing }
  if boundary is not none {
    fail Finding { code: :duplicate, at, message: "'{name}' already has its {side.name} values" }
  }

  boundary = Boundary { at, month }
}
