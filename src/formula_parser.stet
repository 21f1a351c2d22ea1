// Parses the right-hand side of a definition.
import ./calendar { Frequency, Span }
import ./findings { Finding }
import ./formula { Expression, Factor, Form, Method, Reach, Reference, Split }
import ./tokens { Place, Tokens }

// Years have four digits, so no two periods are further apart than this.
const max_offset = 120_000

pub data Scope {
  indexes: Map<Text, Size>,

  // A formula inside a conversion or `ytd`, like `a - b` in sum(a - b, quarter), becomes a series
  // with no name. These are numbered after the named ones.
  unnamed: List<Expression> = [],
}

pub fn parse_formula(edit input: Tokens, edit scope: Scope) -> Expression {
  start = input.position()
  parse_sum(edit input, edit scope) catch TooDeep(_) {
    fail Finding { code: :syntax, at: start, message: "this formula is nested too deeply" }
  }
}

fn parse_sum(edit input: Tokens, edit scope: Scope) -> Expression {
  max_depth 200
  claim if fails Finding(finding) { finding.code.is_error }

  start = input.position()
  var terms = List<Expression>(), is_negative = input.eat("-"), adds_one = false
  loop {
    starts_with_one = is_at_one(input)
    term = Expression { ..parse_product(edit input, edit scope), is_negative }
    if starts_with_one and term.form is :number and not is_negative { adds_one = true }

    terms.push(term)
    is_negative = input.eat("-")
    if not is_negative and not input.eat("+") { break }
  }

  if terms is [only] and not only.is_negative { return only }

  parts = pair_changes(terms)
  form: Form = if adds_one { :one_plus(parts) } else { :sum(parts) }
  Expression { form, place: input.place_since(start) }
}

// Whether a 1 comes next, after any opening parentheses.
fn is_at_one(input: Tokens) -> Bool {
  var ahead = copy input
  while ahead.eat("(") {}
  ahead.eat_number() == 1.0
}

// Joins each `x[a]` with a `- x[b]` from the same sum, since together they're the change in x.
fn pair_changes(terms: [Expression]) -> List<Expression> {
  var parts = List<Expression>(), unpaired = Map<(Size, Bool), List<(Size, Reference)>>()
  for term in terms {
    if term.form is :reference(this) and this.reach is :shift(offset) {
      edit opposites = unpaired.get_or_insert((this.target, not term.is_negative), [])
      if opposites.find_last_where(((_, other)) => other.reach != this.reach) is some(found) {
        (index, other) = opposites.remove(found)
        place = Place { start: parts[index].place.start, end: term.place.end }
        is_later = other.reach is :shift(earlier) and earlier < offset
        is_negative = if is_later { term.is_negative } else { not term.is_negative }
        parts[index] = Expression { form: :change(other, this), place, is_negative }
        continue
      }

      unpaired.get_or_insert((this.target, term.is_negative), []).push((parts.size, this))
    }

    parts.push(term)
  }

  parts
}

fn parse_product(edit input: Tokens, edit scope: Scope) -> Expression {
  start = input.position()
  var factors = List<Factor>(), divides = false
  loop {
    factors.push(Factor { value: parse_signed(edit input, edit scope), divides })
    divides = input.eat("/")
    if not divides and not input.eat("*") { break }
  }

  if factors is [only] { return only.value }
  Expression { form: :product(factors), place: input.place_since(start) }
}

fn parse_signed(edit input: Tokens, edit scope: Scope) -> Expression {
  start = input.position()

  // The sum of one term keeps `x - -x[-1]` from being taken for a change.
  if input.eat("-") {
    negated = Expression { ..parse_operand(edit input, edit scope), is_negative: true }
    return Expression { form: :sum([negated]), place: input.place_since(start) }
  }

  parse_operand(edit input, edit scope)
}

fn parse_operand(edit input: Tokens, edit scope: Scope) -> Expression {
  start = input.position()
  form: Form = if input.eat_number() is not none {
    :number
  } else if input.eat("(") {
    inner = parse_sum(edit input, edit scope)
    input.need(")")
    inner.form
  } else {
    name = input.eat_word() else fail input.expected("a name, a number or '('")
    if input.eat("(") {
      parse_call(edit input, edit scope, name, start)
    } else {
      target = scope.index_of(name, start)
      reach = Reach.shift(parse_shift(edit input))
      :reference(Reference { target, reach, place: input.place_since(start) })
    }
  }

  place = input.place_since(start)
  if input.eat("[") {
    fail Finding {
      code: :syntax,
      at: start,
      message: "only a name can be shifted",
      help: "give this a name on a line of its own, and shift that",
    }
  }

  Expression { form, place }
}

pub fn Scope.index_of(self, name: Str, at: Size) -> Size {
  @indexes.get(name)
    else fail Finding { code: :unknown_name, at, message: "no series is named '{name}'" }
}

fn parse_shift(edit input: Tokens) -> Int {
  if not input.eat("[") { return 0 }

  offset = parse_offset(edit input)
  if not input.eat("]") {
    fail input.expected("']'", help: "several periods go inside a function, as in sum(x[-2..0])")
  }

  offset
}

fn parse_offset(edit input: Tokens) -> Int {
  at = input.position()
  sign = if input.eat("-") { -1 } else if input.eat("+") { 1 } else { 0 }
  digits = input.eat_digits() else fail input.expected("a number of periods, such as -1")
  distance = digits.to_int()
  if distance is some(periods) and periods <= max_offset {
    if sign != 0 or periods == 0 { return sign * periods }

    message = "write -{periods} for an earlier period, or +{periods} for a later one"
    fail Finding { code: :syntax, at, message }
  }

  fail Finding { code: :syntax, at, message: "no timeline is {digits} periods long" }
}

// Parses what follows `name(`.
fn parse_call(edit input: Tokens, edit scope: Scope, name: Str, start: Size) -> Form {
  if name == "ytd" {
    totaled = parse_sum(edit input, edit scope)
    input.need(")")
    target = scope.series_for(totaled)
    return :reference(Reference { target, reach: :year_to_date, place: input.place_since(start) })
  }

  method = Method.from_name(name)
  if method is none and Split.from_name(name) is none {
    help = "there are sum, average, last, min, max, spread, repeat and ytd"
    fail Finding { code: :unknown_name, at: start, message: "no function is named '{name}'", help }
  }

  if method is some(how) and how != :last and is_at_window(input) {
    return :reference(parse_window(edit input, scope, how, start))
  }

  var arguments: List<Expression> = [parse_sum(edit input, edit scope)]
  takes_values = method == :min or method == :max
  while input.eat(",") {
    unit = Frequency.all.first_where(frequency => is_at_keyword(input, frequency.unit))
    if arguments is [converted] and unit is some(frequency) {
      _ = input.eat_word()
      input.need(")")
      reach = conversion(name, frequency)
      target = scope.series_for(converted)
      return :reference(Reference { target, reach, place: input.place_since(start) })
    }

    if not takes_values { fail input.expected("month, quarter or year") }
    arguments.push(parse_sum(edit input, edit scope))
  }

  if arguments.size == 1 {
    fail input.expected("','", help: "say what to convert to, as in {name}(x, quarter)")
  }

  input.need(")")
  :extreme(arguments)
}

pub fn is_at_keyword(input: Tokens, keyword: Str) -> Bool {
  var ahead = copy input
  ahead.eat_keyword(keyword)
}

fn conversion(function: Str, to: Frequency) -> Reach {
  if Method.from_name(function) is some(method) { return :rollup(method, to) }
  :split(Split.from_name(function) else panic("parse_call has checked the name"), to)
}

fn Scope.series_for(edit self, inner: Expression) -> Size {
  if inner.form is :reference(plain) and plain.reach == :shift(0) { return plain.target }

  @unnamed.push(inner)
  @indexes.size + @unnamed.size - 1
}

fn is_at_window(input: Tokens) -> Bool {
  var ahead = copy input
  if ahead.eat_word() is none or not ahead.eat("[") { return false }
  _ = ahead.eat("-") or ahead.eat("+")
  ahead.eat_digits() is not none and ahead.eat("..")
}

// Parses `x[-2..0])`.
fn parse_window(edit input: Tokens, scope: Scope, method: Method, start: Size) -> Reference {
  at = input.position()
  target = scope.index_of(input.eat_word() else panic("is_at_window has seen a name"), at)
  input.need("[")
  first = parse_offset(edit input)
  input.need("..")
  last = parse_offset(edit input)
  input.need("]")
  input.need(")")
  if last < first {
    fail Finding { code: :syntax, at, message: "the earlier period comes first, as in [-2..0]" }
  }

  Reference {
    target,
    reach: :window(method, Span { first, last }),
    place: input.place_since(start),
  }
}
