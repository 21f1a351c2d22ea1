// Follows a series' value into the formulas that read it. A series builds on its own past if its
// value comes back to it by way of another period.
//
// Reading a value isn't enough to carry it, since `revenue / cash` holds no cash. A sum, a `min`
// and a `max` always carry their parts. What a product or a change carries depends on the question
// that's asked, and `Way` has each answer.
import ./dependencies { Dependencies }
import ./formula { Expression, Factor, Reference }
import ./formula_kinds { Fraction, checked_kind }
import ./kind_rules
import ./model { Kind, Model }

pub type Way =
  // A product carries the amounts that it takes a share of, so `cash * margin` carries cash and
  // `cash * churn`, which is a flow, doesn't. The formula has to have a kind in all its parts.
  | shares(Changes, model: read Model, kinds: [Kind?])

  // A product carries the one factor that growth multiplies, as in `cash[-1] * (1 + interest)`, and
  // a change carries nothing. This is for guessing kinds, when a share can't yet be told from a
  // rate.
  | by_shape

  // No product carries anything, and nor does a change over one period. This is for a trailing
  // total, which stops overlapping once it's in either.
  | unscaled

// Which changes carry the series that they're changes in.
pub type Changes =
  | ignored  // None, which is to follow only the value itself.
  | long     // Those over several periods, since `x[-1] - x[-12]` can be most of a moving total.
  | all      // Every one, since whatever is added to `x[-1] - x[-2]` comes back in the next change.

// The expressions directly inside this one that it carries.
pub fn Way.parts(self, expression: Expression) -> List<Expression> {
  :product(factors) = expression.form else return expression.parts()
  match self {
    :shares(_, model, kinds) => shared_factors(factors, model, kinds)
    :by_shape => grown_factors(factors)
    :unscaled => []
  }
}

// The references whose values an expression carries, in the order that they're written.
pub fn Way.references(self, expression: Expression) -> List<Reference> {
  match expression.form {
    :number => []
    :reference(reference) => [reference]
    :change(one, other) => if @follows_change(one, other) { [one, other] } else { [] }
    :sum(parts) | :one_plus(parts) | :extreme(parts) => parts.flat_map(part => @references(part))
    :product(_) => @parts(expression).flat_map(part => @references(part))
  }
}

fn Way.follows_change(self, one: Reference, other: Reference) -> Bool {
  match self {
    :shares(:ignored, _, _) | :by_shape => false
    :shares(:long, _, _) | :unscaled => not are_adjacent(one, other)
    :shares(:all, _, _) => true
  }
}

pub fn are_adjacent(one: Reference, other: Reference) -> Bool {
  (one.reach, other.reach) is (:shift(a), :shift(b)) and (a - b).abs() == 1
}

// The amounts that a product takes a share of, because the rest of it comes to a plain ratio.
fn shared_factors(factors: [Factor], model: Model, kinds: [Kind?]) -> List<Expression> {
  given = factors.map(factor => checked_kind(factor.value, model, kinds))
  Fraction { above, below } = take Fraction(factors, given)
  whole = kind_rules.multiply(above, below) else panic("its kinds have been checked")
  if whole is not :balance | :flow or kind_rules.multiply(above, below + [whole]) != :ratio {
    return []
  }

  multiplied(factors, whole, model, kinds)
}

// The factors of one kind that are above a product's line.
fn multiplied(factors: [Factor], kind: Kind, model: Model, kinds: [Kind?]) -> List<Expression> {
  factors.filter_map(factor => {
    if factor.divides or checked_kind(factor.value, model, kinds) != kind { return none }
    factor.value
  })
}

// The balances among the parts that `:shares` gives, if the whole is a balance too. A flow that's
// added to a balance is carried as well, but has no moment and can't pile one up.
pub fn balance_parts(expression: Expression, model: Model, kinds: [Kind?]) -> List<Expression> {
  if checked_kind(expression, model, kinds) != :balance { return [] }
  if expression.form is :product(factors) { return multiplied(factors, :balance, model, kinds) }
  expression.parts().filter(part => checked_kind(part, model, kinds) == :balance)
}

// The smallest balances inside a balance. Unlike `Way.references`, this includes those that no
// series holds, because they're made on the spot, like `revenue * days`.
pub fn balance_sources(expression: Expression, model: Model, kinds: [Kind?]) -> List<Expression> {
  parts = balance_parts(expression, model, kinds)
  if not parts.is_empty() {
    return parts.flat_map(part => balance_sources(part, model, kinds))
  }

  if checked_kind(expression, model, kinds) == :balance { [expression] } else { [] }
}

// The factor that's left once those with an added 1 are set aside, if there's just one.
fn grown_factors(factors: [Factor]) -> List<Expression> {
  others = factors.filter(factor => factor.value.form is not :one_plus(_))
  if others.size > 1 { return [] }

  // If each factor has a 1, any may be the amount, as in `(staff[-1] + 1) * (1 - churn)`.
  main = if others.is_empty() { factors } else { others }
  main.filter(factor => not factor.divides).map(factor => factor.value)
}

// The terms that are added to, or subtracted from, a series' own past, innermost first. `is_own`
// says which terms hold that past, and `is_echo` which may hold just a change in it. A term that
// holds the past counts only if another does too, as in `x[-1] - x[-1] * 3%`.
pub fn Way.terms_added_to_past(
  self,
  expression: Expression,
  is_own: fn(Expression) -> Bool,
  is_echo: fn(Expression) -> Bool,
) -> List<Expression> {
  parts = @parts(expression)
  var added = parts.flat_map(part => @terms_added_to_past(part, is_own, is_echo))
  if not expression.is_sum() { return added }

  has_own = parts.map(part => is_own(part))
  has_past = List.filled_by(parts.size, at => has_own[at] or is_echo(parts[at]))
  (own_count, past_count) = (has_own.count(each => each), has_past.count(each => each))
  for at, part in parts {
    is_beside_past = past_count > if has_past[at] { 1 } else { 0 }
    if own_count > 1 or (is_beside_past and not has_own[at]) { added.push(part) }
  }

  added
}

// Which series carry which, in one way. The groups of `graph` are the loops that a value goes
// round.
pub type Loops {
  pub readonly way: Way,
  pub readonly graph: Dependencies,
  references: List<List<Reference>>,
}

// A series that isn't included carries nothing, so it's in no loop.
fn Loops.new(take way: Way, model: Model, is_included: fn(Int) -> Bool) -> Loops {
  references = List.filled_by(model.series.size, index => {
    var carried = List<Reference>()
    if not is_included(index) { return carried }

    for phase in model.series[index].phases {
      if phase.formula is some(formula) { carried += way.references(formula) }
    }

    carried
  })

  Loops { way, graph: Dependencies(references), references }
}

// The loops that a value itself goes round, whole or as a share, as in `x = x[-1] * 0.9 + net`.
pub fn feeds(model: Model, kinds: [Kind?], is_included: fn(Int) -> Bool) -> Loops {
  Loops(:shares(:ignored, model, kinds), model, is_included)
}

// The loops that a value or any change in it goes round, as in `x = cash + (x[-1] - x[-12])`. It
// looks only at series that read their own past in some way, since no others can build on it.
pub fn echoes(
  model: Model,
  kinds: [Kind?],
  dependencies: Dependencies,
  is_included: fn(Int) -> Bool,
) -> Loops {
  Loops(:shares(:all, model, kinds), model, index => {
    dependencies.builds_on_its_past(index) and is_included(index)
  })
}

// The loops that a value goes round as it stands or with growth, which needs no kinds to tell.
pub fn handovers(model: Model, dependencies: Dependencies) -> Loops {
  Loops(:by_shape, model, index => dependencies.is_recursive(index))
}

// Whether an expression carries `series`, or another member of its loop.
pub fn Loops.brings_back(self, expression: Expression, series: Int) -> Bool {
  @way.references(expression).any(each => @graph.are_grouped(each.target, series))
}

// Which series carry which with no shift.
pub fn Loops.within_one_period(self) -> Dependencies {
  Dependencies(@references.map(own => own.filter(each => each.reach == :shift(0))))
}
