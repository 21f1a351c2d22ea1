// Finds flows that are balances in disguise, and so could be summed across time: a running total
// that was taken for a flow, and a balance's change over several periods.
import graph { Graph }
import ./dependencies { Dependencies }
import ./findings { Finding, Findings }
import ./formula { Expression, Factor, Reference }
import ./kind_rules
import ./kinds
import ./model { Kind, Model }

type Facts {
  model: read Model,
  kinds: [Kind?],

  // For each series, a balance whose change over several periods passes into it. Such changes
  // overlap, so a total of them adds up the balance itself.
  overlapped: List<Int?>,
}

pub fn check(model: Model, dependencies: Dependencies, inferred: [Kind?], edit found: Findings) {
  var facts = Facts { model, kinds: inferred, overlapped: model.series.map(_ => none) }

  // Formulas with other mistakes are left out, so that each one here has a kind in all its parts.
  formulas = List.filled_by(model.series.size, index => {
    series = model.series[index]
    is_sound = not found.is_faulty[index]
      and series.references.all(reference => inferred[reference.target] is not none)
    if is_sound { series.formula } else { none }
  })

  carries = Dependencies(Graph.of_lists(formulas.map(formula => {
    formula.map(each => facts.carried_series(each)) else []
  })))

  for group in carries.groups {
    if carries.is_recursive(group[0]) { check_loop(facts, group, formulas, carries, edit found) }
  }

  for group in dependencies.groups {
    dependencies.propagate(group, member => {
      if facts.overlapped[member] is not none { return false }
      facts.overlapped[member] = facts.overlapped_in(formulas[member] else return false)
      facts.overlapped[member] is not none
    })

    for member in group {
      formula = formulas[member] else continue
      facts.check_overlaps(member, formula, carries) catch finding {
        found.add(member, finding)
        facts.overlapped[member] = none  // It isn't reported again in the series that read it.
      }
    }
  }
}

// A running total is a balance unless it's declared a flow. If one was inferred to be a flow, that
// came from comparing it with a flow, as in `max(cash[-1] + net, 2 * costs)`.
fn check_loop(
  facts: Facts,
  group: [Int],
  formulas: [Expression?],
  carries: Dependencies,
  edit found: Findings,
) {
  all_series = facts.model.series
  is_inferred_flow = group.all(member => {
    facts.kinds[member] == :flow and all_series[member].declared_kind is none
  })

  is_total = group.any(member => {
    formula = formulas[member] else panic("a series with no formula carries nothing")
    facts.added_to_own_past(formula, member, carries).any(term => not term.references().is_empty())
  })

  if not is_inferred_flow or not is_total { return }

  total = group.first_where(member => all_series[member].opening is not none) else group[0]
  name = all_series[total].name
  found.add(total, Finding {
    code: :mixed_kinds,
    at: all_series[total].at,
    message: "'{name}' is a running total, like a balance, but it's compared with a flow",
    help: "compare it with a balance, such as a flow times a duration, "
      + "or declare it, as in '{name}: flow = ...'",
  })
}

fn Facts.check_overlaps(self, member: Int, formula: Expression, carries: Dependencies) {
  for reference in @model.series[member].references {
    if reference.reach is :window(:sum, _) | :rollup(:sum, _)
        and @overlapped[reference.target] is some(balance) {
      fail @summed_overlap(@model.quote(reference.place), reference.place.start, balance)
    }
  }

  if not carries.is_recursive(member) { return }

  for term in @added_to_own_past(formula, member, carries) {
    if @overlapped_in(term) is some(balance) {
      fail @summed_overlap("'{@model.series[member].name}'", term.place.start, balance)
    }
  }
}

fn Facts.summed_overlap(self, total: Str, at: Size, balance: Int) -> Finding {
  name = @model.series[balance].name
  Finding {
    code: :summed_balance,
    at,
    message: "{total} adds up changes that overlap, so it sums the balance '{name}' across time",
    help: "add up its change over one period, {name} - {name}[-1], or a moving average of that",
  }
}

// A balance whose change over several periods passes into an expression.
fn Facts.overlapped_in(self, expression: Expression) -> Int? {
  match expression.form {
    :reference(reference) => @overlapped[reference.target]
    :change(one, other) => {
      if are_adjacent(one, other) { return none }
      if @kinds[one.target] == :balance { one.target } else { @overlapped[one.target] }
    }
    else => @carried_parts(expression).filter_map(part => @overlapped_in(part)).first()
  }
}

fn are_adjacent(one: Reference, other: Reference) -> Bool {
  (one.reach, other.reach) is (:shift(a), :shift(b)) and (a - b).abs() == 1
}

// The terms that are added to, or subtracted from, a value that comes from `member`'s own past.
fn Facts.added_to_own_past(
  self,
  expression: Expression,
  member: Int,
  carries: Dependencies,
) -> List<Expression> {
  parts = @carried_parts(expression)
  var added = parts.flat_map(part => @added_to_own_past(part, member, carries))
  if not expression.is_sum() { return added }

  is_own = parts.map(part => @carried_series(part).any(each => carries.are_grouped(each, member)))
  own_count = is_own.count(each => each)
  for at, part in parts {
    if own_count > 1 or (own_count == 1 and not is_own[at]) { added.push(part) }
  }

  added
}

// The series whose values pass into an expression, whole or as a share.
fn Facts.carried_series(self, expression: Expression) -> List<Int> {
  if expression.form is :reference(reference) { return [reference.target] }
  @carried_parts(expression).flat_map(part => @carried_series(part))
}

fn Facts.carried_parts(self, expression: Expression) -> List<Expression> {
  if expression.form is :product(factors) { @shared_factors(factors) } else { expression.parts() }
}

// The amounts that a product takes a share of, because the rest of it comes to a plain ratio.
fn Facts.shared_factors(self, factors: [Factor]) -> List<Expression> {
  var above = List<Kind>(), below = List<Kind>(), multiplied = List<Expression>()
  for factor in factors {
    kind = @kind_of(factor.value) else continue
    if factor.divides {
      below.push(kind)
    } else {
      above.push(kind)
      multiplied.push(factor.value)
    }
  }

  whole = kind_rules.multiply(above, below) else panic("its kinds have been checked")
  if whole is not :balance | :flow or kind_rules.multiply(above, below + [whole]) != :ratio {
    return []
  }

  multiplied.filter(factor => @kind_of(factor) == whole)
}

fn Facts.kind_of(self, expression: Expression) -> Kind? {
  kinds.kind_of(expression, @model, @kinds) catch _ { panic("its kinds have been checked") }
}
