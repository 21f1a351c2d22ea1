// Proposes kinds for series that depend on each other, whose formulas can't be worked out in order.
// A proposal is only a start: every formula is checked against it afterward.
import ./dependencies { Dependencies }
import ./formula { Expression, Reference }
import ./formula_kinds { Fraction, kind_of }
import ./kind_rules
import ./model { Kind, Model, Phase }

// Which series take over another's value as it stands, or with growth, as `cash[-1] * (1 + r)`
// does.
pub fn handovers(model: Model) -> Dependencies {
  Dependencies(model.series.map(series => {
    series.phases.flat_map(phase => phase.formula.map(formula => taken_over(formula)) else [])
  }))
}

// Gives kinds to some members of a loop. No total is guessed to be a balance until the formulas
// have settled all that they can, and then every total is, so the order of the lines doesn't
// matter. A total with an added 1 waits for the others, which may show that it's a ratio. The
// phases that are no part of a running total come last, so they can't make it something else.
pub fn propose(
  model: Model,
  dependencies: Dependencies,
  members: [Int],
  handed: Dependencies,
  edit known: List<Kind?>,
) {
  claim known.size == (old known).size
  claim every index, kind in old known { kind is none or known[index] == kind }

  leading = leading_formulas(model, members, handed)
  settle(model, dependencies, members, leading, edit known)
  for may_add_one in [false, true] {
    for member in members {
      if known[member] is not none { continue }

      formulas = model.series[member].formulas()
      if formulas.any(each => is_running_total(each, member, handed, may_add_one)) {
        known[member] = :balance
      }
    }

    settle(model, dependencies, members, leading, edit known)
  }

  if not leading.is_empty() { settle(model, dependencies, members, Map(), edit known) }
}

// For each member, the formulas that add to its own past, or else those that hand a running total
// on, or else all of them. It's empty if no member has a choice.
fn leading_formulas(
  model: Model,
  members: [Int],
  handed: Dependencies,
) -> Map<Int, List<Expression>> {
  var leading = Map<Int, List<Expression>>()
  if members.all(member => model.series[member].phases.size == 1) { return leading }

  for stage in handed.groups_among(members) {
    totals = stage.map(member => {
      model.series[member].formulas().filter(each => adds_to_own_past(each, member, handed))
    })

    has_total = totals.any(formulas => not formulas.is_empty())
    for at, member in stage {
      leading[member] = if not totals[at].is_empty() {
        totals[at]
      } else {
        model.series[member].formulas()
          .filter(formula => { not has_total or hands_on(formula, member, handed) })
      }
    }
  }

  leading
}

// Gives each member the kind that its formulas have to have, or just its leading ones if it has
// any.
fn settle(
  model: Model,
  dependencies: Dependencies,
  members: [Int],
  leading: Map<Int, List<Expression>>,
  edit known: List<Kind?>,
) {
  is_member = Set.of(members)
  dependencies.propagate(members, member => {
    if known[member] is not none or not is_member.has(member) { return false }

    forced = if leading.get(member) is some(formulas) {
      forced_kinds(formulas, model, known)
    } else {
      model.series[member].phases.filter_map(phase => forced_kind(try phase.formula, model, known))
    }

    known[member] = forced.first()
    known[member] is not none
  })
}

// The kind that a phase which reads series `index` gives it, while that isn't known.
pub fn own_kind(
  phase: Phase,
  index: Int,
  model: Model,
  handed: Dependencies,
  known: [Kind?],
) -> Kind? {
  formula = try phase.formula
  if not reads(formula, index) { return none }

  forced_kind(formula, model, known)
    else if is_running_total(formula, index, handed) { Kind.balance } else { none }
}

// The kind that an expression has to have, going by the kinds that are known so far.
fn forced_kind(expression: Expression, model: Model, known: [Kind?]) -> Kind? {
  if expression.references().all(reference => known[reference.target] is not none) {
    return kind_of(expression, model, known) catch _ { none }  // The check will report it.
  }

  match expression.form {
    :number | :reference(_) | :change(_, _) => none

    // A flow settles nothing, since it can be added to a flow or to a balance.
    :sum(terms) => forced_kinds(terms, model, known).first_where(kind => kind != :flow)
    :one_plus(terms) => {
      kind = try forced_kinds(terms, model, known).first_where(each => each != :flow)
      if kind == :rate { :ratio } else { kind }
    }
    :extreme(choices) => forced_kinds(choices, model, known).first()
    :product(factors) => {
      forced = factors.map(factor => forced_kind(factor.value, model, known))
      Fraction { above, below } = take Fraction(factors, forced)
      are_all_forced = above.size + below.size == factors.count(each => not is_number(each.value))
      if are_all_forced { kind_rules.multiply(above, below) } else { none }
    }
  }
}

fn forced_kinds(expressions: [Expression], model: Model, known: [Kind?]) -> List<Kind> {
  expressions.filter_map(each => forced_kind(each, model, known))
}

fn is_number(expression: Expression) -> Bool { expression.references().is_empty() }

// Whether the expression adds another series to an earlier value of series `index`.
fn is_running_total(
  expression: Expression,
  index: Int,
  handed: Dependencies,
  may_add_one: Bool = true,
) -> Bool {
  if expression.form is :one_plus(_) and not may_add_one { return false }

  parts = main_parts(expression)
  if expression.is_sum() and parts.count(term => not is_number(term)) > 1 {
    if reads(expression, index) or hands_on(expression, index, handed) { return true }
  }

  parts.any(part => is_running_total(part, index, handed, may_add_one))
}

// The same, unless series `index` is only handed around within one period, by different phases.
fn adds_to_own_past(expression: Expression, index: Int, handed: Dependencies) -> Bool {
  is_running_total(expression, index, handed)
    and (handed.builds_on_its_past(index) or reads(expression, index))
}

fn reads(expression: Expression, index: Int) -> Bool {
  expression.references().any(reference => reference.target == index)
}

// Whether the expression takes over a value that comes from series `index`.
fn hands_on(expression: Expression, index: Int, handed: Dependencies) -> Bool {
  taken_over(expression).any(reference => handed.are_grouped(reference.target, index))
}

fn taken_over(expression: Expression) -> List<Reference> {
  if expression.form is :reference(reference) { return [reference] }
  main_parts(expression).flat_map(part => taken_over(part))
}

// The parts whose values pass into the whole, unchanged but for growth.
fn main_parts(expression: Expression) -> List<Expression> {
  match expression.form {
    :number | :reference(_) | :change(_, _) => []
    :sum(parts) | :one_plus(parts) | :extreme(parts) => parts
    :product(factors) => {
      others = factors.filter(factor => factor.value.form is not :one_plus(_))
      if others.size > 1 { return [] }

      // If each factor has a 1, any may be the amount, as in `(staff[-1] + 1) * (1 - churn)`.
      main = if others.is_empty() { factors } else { others }
      main.filter(factor => not factor.divides).map(factor => factor.value)
    }
  }
}
