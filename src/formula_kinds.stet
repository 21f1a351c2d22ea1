// The kind that a formula gives, from the kinds of the series that it reads.
import ./findings { Finding, Findings }
import ./formula { Expression, Factor, Reference }
import ./kind_rules { amounts, kind_with, per_periods }
import ./model { Kind, Model, Phase, Series }
import ./tokens { Place }

// The kind of an expression, or none for a plain number. Whatever has a balance added to it or
// compared with it is a balance, and a product goes by its units.
pub spec fn kind_in(expression: Expression, kinds: [Kind?]) -> Kind? {
  match expression.form {
    :number => none
    :reference(reference) => kinds.get(reference.target) else none
    :change(one, _) => {
      kind = kinds.get(one.target) else none
      if kind == :balance { :flow } else { kind }
    }
    :sum(parts) | :extreme(parts) => leading_kind(parts.map(part => kind_in(part, kinds)))
    :one_plus(parts) => {
      kind = leading_kind(parts.map(part => kind_in(part, kinds)))
      if kind == :rate { :ratio } else { kind }
    }
    :product(factors) => {
      if every factor in factors { kind_in(factor.value, kinds) is none } { return none }
      kind_with(
        factors.sum(factor => power(factor) * amounts(kind_in(factor.value, kinds))),
        factors.sum(factor => power(factor) * per_periods(kind_in(factor.value, kinds))),
      )
    }
  }
}

spec fn leading_kind(kinds: [Kind?]) -> Kind? {
  if kinds.has(:balance) { return :balance }
  if kinds.has(:flow) { return :flow }
  if kinds.has(:ratio) { return :ratio }
  if kinds.has(:rate) { return :rate }
  if kinds.has(:duration) { :duration } else { none }
}

spec fn power(factor: Factor) -> Int {
  if factor.divides { -1 } else { 1 }
}

// Returns none for an input, for plain numbers and where a mistake hides the kind.
pub fn phase_kind(phase: Phase, model: Model, kinds: [Kind?]) -> Kind? {
  if not can_read_all(phase.references, kinds) { return none }
  kind_of(try phase.formula, model, kinds) catch _ { none }  // The check reports it.
}

// Whether all that's read has a kind, and may be read in that way.
pub fn can_read_all(references: [Reference], kinds: [Kind?]) -> Bool {
  references.all(each => kinds[each.target] is some(kind) and kind_rules.allows(each.reach, kind))
}

// Returns none for a plain number, which takes the kind of whatever it's added to or compared with.
// Every series that the expression reads has to have a kind.
pub fn kind_of(expression: Expression, model: Model, kinds: [Kind?]) -> Kind? {
  claim if succeeds { result == kind_in(expression, kinds) }
  claim if fails Finding(finding) { finding.code.is_error }

  match expression.form {
    :number => none
    :reference(reference) => kind_read(reference, kinds)
    :change(one, _) => kind_rules.change_in(kind_read(one, kinds))
    :sum(terms) => combine(with_kinds(terms, model, kinds), model, is_sum: true)
    :one_plus(terms) => {
      parts = with_kinds(terms, model, kinds)
      is_factor = not parts.is_empty() and parts.all(part => part.kind is :ratio | :rate)
      if is_factor { :ratio } else { combine(parts, model, is_sum: true) }
    }
    :extreme(choices) => combine(with_kinds(choices, model, kinds), model, is_sum: false)
    :product(factors) => kind_of_product(factors, expression.place, model, kinds)
  }
}

// The same, for an expression that's known to have a kind in all its parts.
pub fn checked_kind(expression: Expression, model: Model, kinds: [Kind?]) -> Kind? {
  claim result == kind_in(expression, kinds)

  kind_of(expression, model, kinds) catch _ { panic("its kinds have been checked") }
}

// Whether a series has no mistake so far, and its formulas have a kind in all their parts. The
// checks that come after kinds.stet look only at such series.
pub fn is_checkable(index: Int, model: Model, kinds: [Kind?], found: Findings) -> Bool {
  not found.is_faulty[index] and model.series[index].reads_only(target => kinds[target] is not none)
}

// Those of a series' formulas that have a kind in all their parts, even if another has a mistake.
pub fn formulas_with_kinds(series: Series, model: Model, kinds: [Kind?]) -> List<Expression> {
  series.phases.filter_map(phase => {
    if phase.references.any(reference => kinds[reference.target] is none) { return none }
    _ = kind_of(try phase.formula, model, kinds) catch _ { return none }
    phase.formula
  })
}

fn kind_read(reference: Reference, kinds: [Kind?]) -> Kind {
  kinds[reference.target] else panic("a formula is checked once all that it reads has a kind")
}

type Part { kind: Kind, place: Place }

// Leaves out the plain numbers.
fn with_kinds(expressions: [Expression], model: Model, kinds: [Kind?]) -> List<Part> {
  claim if succeeds {
    every kind: Kind {
      result.any(part => part.kind == kind) == expressions.any(each => kind_in(each, kinds) == kind)
    }
  }

  claim if fails Finding(finding) { finding.code.is_error }

  expressions.filter_map(each => Part { kind: try kind_of(each, model, kinds), place: each.place })
}

fn combine(parts: [Part], model: Model, is_sum: Bool) -> Kind? {
  claim if succeeds {
    (result is none or parts.any(part => part.kind == result)) and every part in parts {
      part.kind == result or (part.kind == :flow and result == :balance)
    }
  }

  first = try parts.first()
  var total = first.kind
  for part in parts[1..] {
    if part.kind == total { continue }
    if is_sum and kind_rules.add(total, part.kind) is some(kind) {
      total = kind
      continue
    }

    verb = if is_sum { "added or subtracted" } else { "compared" }
    has_ratio = first.kind == :ratio or part.kind == :ratio
    fail Finding {
      code: :mixed_kinds,
      at: part.place.start,
      message: "{model.quote(first.place)} is a {first.kind.name} and {model.quote(part.place)} "
        + "is a {part.kind.name}, so they can't be {verb}",
      help: if has_ratio { named_number_help } else { "" },
    }
  }

  total
}

const named_number_help =
  "a named number is a ratio unless it's declared, " + "as in 'rent: monthly flow = 5000'"

// The kinds above and below a product's line.
pub data Fraction { above: List<Kind>, below: List<Kind> }

// Takes the kind of each factor, and leaves out those that have none.
pub fn Fraction.new(factors: [Factor], given: [Kind?]) -> Fraction {
  require given.size == factors.size
  claim every kinds: List<Kind?> {
    if are_kinds_of(factors, given, kinds) { result.has_units_of(factors, kinds) }
  }

  var fraction = Fraction { above: [], below: [] }
  for at, factor in factors {
    invariant every kinds: List<Kind?> {
      if are_kinds_of(factors, given, kinds) { fraction.has_units_of(factors[..at], kinds) }
    }

    kind = given[at] else continue
    if factor.divides { fraction.below.push(kind) } else { fraction.above.push(kind) }
  }

  fraction
}

spec fn are_kinds_of(factors: [Factor], given: [Kind?], kinds: [Kind?]) -> Bool {
  every at, factor in factors { given.get(at) == some(kind_in(factor.value, kinds)) }
}

spec fn Fraction.has_units_of(self, factors: [Factor], kinds: [Kind?]) -> Bool {
  (@above.is_empty() and @below.is_empty())
      == (every factor in factors { kind_in(factor.value, kinds) is none })
    and @above.sum(kind => amounts(kind)) - @below.sum(kind => amounts(kind))
      == factors.sum(factor => power(factor) * amounts(kind_in(factor.value, kinds)))
    and @above.sum(kind => per_periods(kind)) - @below.sum(kind => per_periods(kind))
      == factors.sum(factor => power(factor) * per_periods(kind_in(factor.value, kinds)))
}

fn kind_of_product(factors: [Factor], place: Place, model: Model, kinds: [Kind?]) -> Kind? {
  claim if succeeds {
    result == kind_in(Expression { form: :product(factors), place }, kinds)
  }

  claim if fails Finding(finding) { finding.code.is_error }

  given = factors.map(factor => kind_of(factor.value, model, kinds))
  fraction = Fraction(factors, given)
  prove fraction.has_units_of(factors, kinds) by { prove are_kinds_of(factors, given, kinds) }
  Fraction { above, below } = take fraction
  if above.is_empty() and below.is_empty() { return none }
  if kind_rules.multiply(above, below) is some(kind) { return kind }

  top = if above.is_empty() {
    "a number"
  } else {
    above.map(kind => "a {kind.name}").join(" times ")
  }

  bottom = below.map(kind => " divided by a {kind.name}").join("")
  fail Finding {
    code: :mixed_kinds,
    at: place.start,
    message: "{model.quote(place)} is {top}{bottom}, which isn't a balance, a flow or a ratio",
    help: "a price per unit is a ratio, and an amount per head per period is a rate",
  }
}
