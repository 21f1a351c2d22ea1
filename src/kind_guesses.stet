// Proposes kinds for series that depend on each other, whose formulas can't be worked out in order.
// A proposal is only a start: every formula is checked against it afterward.
import graph { Graph }
import ./dependencies { Dependencies }
import ./formula { Expression }
import ./kind_rules
import ./kinds
import ./model { Kind, Model }

// Which series take over another's value as it stands, or with growth, as `cash[-1] * (1 + r)`
// does.
pub fn handovers(model: Model) -> Dependencies {
  Dependencies(Graph.of_lists(model.series.map(series => {
    series.formulas().flat_map(formula => taken_over(formula))
  })))
}

// Gives kinds to the members of a loop. No total is guessed to be a balance until the formulas have
// settled all that they can, and then every total is, so the order of the lines doesn't matter.
pub fn propose(
  model: Model,
  dependencies: Dependencies,
  group: [Int],
  handed: Dependencies,
  edit known: List<Kind?>,
) {
  claim known.size == (old known).size
  claim every index, kind in old known { kind is none or known[index] == kind }

  settle(model, dependencies, group, edit known)
  for member in group {
    formulas = model.series[member].formulas()
    if known[member] is none
        and formulas.any(formula => is_running_total(formula, member, handed)) {
      known[member] = :balance
    }
  }

  settle(model, dependencies, group, edit known)
}

fn settle(model: Model, dependencies: Dependencies, group: [Int], edit known: List<Kind?>) {
  dependencies.propagate(group, member => {
    if known[member] is not none { return false }
    formulas = model.series[member].formulas()
    known[member] = formulas.filter_map(formula => forced_kind(formula, model, known)).first()
    known[member] is not none
  })
}

// The kind that an expression has to have, going by the kinds that are known so far.
fn forced_kind(expression: Expression, model: Model, known: [Kind?]) -> Kind? {
  if expression.references().all(reference => known[reference.target] is not none) {
    return kinds.kind_of(expression, model, known) catch _ { none }  // The check will report it.
  }

  match expression.form {
    :number | :reference(_) | :change(_, _) => none

    // A flow settles nothing, since it can be added to a flow or to a balance.
    :sum(terms) => forced_kinds(terms, model, known).first_where(kind => kind != :flow)
    :one_plus(terms) => {
      kind = try forced_kinds(terms, model, known).first_where(each => each != :flow)
      if kind == :rate { :ratio } else { kind }
    }
    :extreme(choices) => forced_kinds(choices, model, known).first()
    :product(factors) => {
      var above = List<Kind>(), below = List<Kind>()
      for factor in factors {
        if is_number(factor.value) { continue }
        kind = try forced_kind(factor.value, model, known)
        if factor.divides { below.push(kind) } else { above.push(kind) }
      }

      kind_rules.multiply(above, below)
    }
  }
}

fn forced_kinds(expressions: [Expression], model: Model, known: [Kind?]) -> List<Kind> {
  expressions.filter_map(each => forced_kind(each, model, known))
}

fn is_number(expression: Expression) -> Bool { expression.references().is_empty() }

// Whether the expression adds another series to an earlier value of series `index`.
fn is_running_total(expression: Expression, index: Int, handed: Dependencies) -> Bool {
  parts = main_parts(expression)
  if expression.form is :sum(_) and parts.count(term => not is_number(term)) > 1 {
    if expression.references().any(reference => reference.target == index) { return true }
    if taken_over(expression).any(target => handed.are_grouped(target, index)) { return true }
  }

  parts.any(part => is_running_total(part, index, handed))
}

fn taken_over(expression: Expression) -> List<Int> {
  if expression.form is :reference(reference) { return [reference.target] }
  main_parts(expression).flat_map(part => taken_over(part))
}

// The parts whose values pass into the whole, unchanged but for growth.
fn main_parts(expression: Expression) -> List<Expression> {
  match expression.form {
    :number | :reference(_) | :change(_, _) | :one_plus(_) => []
    :sum(parts) | :extreme(parts) => parts
    :product(factors) => {
      others = factors.filter(factor => factor.value.form is not :one_plus(_))
      if others is [main] and not main.divides { [main.value] } else { [] }
    }
  }
}
