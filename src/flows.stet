// Finds flows that can't be summed across time: a running total that was taken for a flow, and
// those that overlap, as a moving total and a balance's change over several periods do. A
// year-to-date total counts as a moving total here.
part undeclared_totals

import graph
import ./dependencies { Dependencies }
import ./findings { Finding, Findings }
import ./formula { Expression, Factor, Reach, Reference }
import ./formula_kinds { Fraction }
import ./kind_rules
import ./model { Kind, Model, Phase, Series }
import ./tokens { Place }

const overlap_help = "its periods overlap: convert what it's made from first"

type Facts {
  model: read Model,
  kinds: [Kind?],

  // For each series, a balance whose change over several periods passes into it. Such changes
  // overlap, so a total of them adds up the balance itself.
  overlapped: List<Int?> = [],

  // For each series, the series of the first moving total that passes into it with no scaling.
  totaled: List<Int?> = [],

  // The series that a year-to-date total passes into with no scaling.
  has_ytd: Set<Int> = Set(),
}

fn Facts.new(model: Model, kinds: [Kind?]) -> Facts {
  unknown: List<Int?> = model.series.map(_ => none)
  Facts { model, kinds, overlapped: unknown, totaled: unknown }
}

pub fn check(model: Model, dependencies: Dependencies, inferred: [Kind?], edit found: Findings) {
  var facts = Facts(model, inferred)

  // Series with other mistakes are left out, so that each formula here has a kind in all its parts.
  formulas = List.filled_by(model.series.size, index => {
    series = model.series[index]
    is_sound =
      not found.is_faulty[index] and series.reads_only(target => inferred[target] is not none)
    if is_sound { series.formulas() } else { [] }
  })

  carries = Dependencies(formulas.map(own => own.flat_map(formula => facts.carried(formula))))

  // The loops among flows, including those that pass through a change, as in `x[-1] - x[-12]`.
  echoes = Dependencies(List.filled_by(formulas.size, index => {
    if not dependencies.builds_on_its_past(index) { return [] }

    passed = formulas[index].flat_map(formula => facts.carried(formula, :all))
    passed.filter(each => inferred[each.target] == :flow)
  }))

  for group in echoes.groups {
    if not echoes.builds_on_its_past(group[0]) { continue }

    for total in facts.undeclared_totals(Map.of(group, member => (member, formulas[member]))) {
      facts.report_total(total, edit found)
    }
  }

  passes = passes_totals(formulas)
  for group in dependencies.groups {
    facts.trace_overlaps(group, formulas, dependencies, passes)
    for member in group {
      if formulas[member].is_empty() { continue }

      var mistakes = List<Finding>()
      for phase in model.series[member].phases {
        facts.check_overlaps(member, phase, carries, echoes) catch finding {
          mistakes.push(finding)
        }
      }

      for finding in mistakes {
        found.add(member, finding)

        // It isn't reported again in the series that read it. A moving total hides no balance.
        facts.totaled[member] = none
        _ = facts.has_ytd.swap_remove(member)
        if finding.code == :summed_balance { facts.overlapped[member] = none }
      }
    }
  }
}

// Replaces each help that says to sum or spread a flow that overlaps.
pub fn mend_helps(
  model: Model,
  dependencies: Dependencies,
  inferred: [Kind?],
  edit found: Findings,
) {
  advised = found.all.map(finding => finding.to_add_up)
  if advised.all(each => each is none) { return }

  overlapping = find_overlapping(model, dependencies, inferred)
  for index, each in advised {
    (series, reach) = each else continue
    may_be_flow = inferred[series] is none or inferred[series] == :flow
    if may_be_flow and (is_moving_total(reach) or overlapping.has(series)) {
      found.set_help(index, overlap_help)
    }
  }
}

// The series that overlap in either way. Unlike `check`, it looks past other mistakes, apart from
// those that leave part of a formula with no kind.
fn find_overlapping(model: Model, dependencies: Dependencies, inferred: [Kind?]) -> Set<Int> {
  formulas = model.series.map(series => formulas_with_kinds(series, model, inferred))
  var facts = Facts(model, inferred), overlapping = Set<Int>()
  passes = passes_totals(formulas)
  for group in dependencies.groups {
    facts.trace_overlaps(group, formulas, dependencies, passes)
    overlapping.extend(
      group.filter(each => (facts.overlapped[each] else facts.totaled[each]) is not none)
    )
  }

  overlapping
}

// Those of a series' formulas that have a kind in all their parts.
fn formulas_with_kinds(series: Series, model: Model, inferred: [Kind?]) -> List<Expression> {
  series.phases.filter_map(phase => {
    if phase.references.any(reference => inferred[reference.target] is none) { return none }
    _ = formula_kinds.kind_of(try phase.formula, model, inferred) catch _ { return none }
    phase.formula
  })
}

// Which series would pass a moving total on to which.
fn passes_totals(formulas: [List<Expression>]) -> Dependencies {
  Dependencies(formulas.map(own => {
    own.flat_map(formula => unscaled(formula)).filter(each => not is_moving_total(each.reach))
  }))
}

// Works out what overlaps in a group, once that's known of the groups that it reads.
fn Facts.trace_overlaps(
  edit self,
  group: [Int],
  formulas: [List<Expression>],
  dependencies: Dependencies,
  passes: Dependencies,
) {
  dependencies.propagate(group, member => {
    if @overlapped[member] is not none { return false }
    @overlapped[member] = formulas[member].filter_map(each => @overlapped_in(each)).first()
    @overlapped[member] is not none
  })

  // A formula waits for those that pass into it, or a later total could be taken for its first.
  for stage in passes.groups_among(group) {
    passes.propagate(stage, member => {
      if @totaled[member] is not none { return false }
      @totaled[member] = formulas[member].filter_map(each => @totaled_in(each)).first()
      @totaled[member] is not none
    })
  }

  dependencies.propagate(group, member => {
    if @totaled[member] is none or @has_ytd.has(member) { return false }

    references = formulas[member].flat_map(formula => unscaled(formula))
    if references.any(each => each.reach == :year_to_date or @has_ytd.has(each.target)) {
      @has_ytd.add(member)
    }

    @has_ytd.has(member)
  })
}

fn Facts.check_overlaps(
  self,
  member: Int,
  phase: Phase,
  carries: Dependencies,
  echoes: Dependencies,
) {
  formula = phase.formula else return
  series = @model.series[member]
  sums = phase.references.filter(
    each => each.reach is :window(:sum, _) | :year_to_date | :rollup(:sum, _)
  )
  has_echo = echoes.builds_on_its_past(member)
  added = if has_echo or carries.builds_on_its_past(member) {
    @added_to_own_past(
      formula,
      part => @carried(part).any(each => carries.are_grouped(each.target, member)),
      part => has_echo
        and @carried(part, :all).any(each => echoes.are_grouped(each.target, member)),
    )
  } else {
    []
  }

  // Only one mistake is reported, and a summed balance comes first.
  for sum in sums {
    if @overlapped[sum.target] is some(balance) {
      fail @summed_overlap(@model.quote(sum.place), sum.place.start, balance)
    }
  }

  for term in added {
    if @overlapped_in(term) is some(balance) {
      fail @summed_overlap("'{series.name}'", term.place.start, balance)
    }
  }

  for sum in sums {
    if @totaled[sum.target] is some(flow) {
      fail @summed_totals(@model.quote(sum.place), sum.place.start, flow)
    }
  }

  for spread in phase.references {
    if spread.reach is :split(:spread, _) and @has_ytd.has(spread.target) {
      fail Finding {
        code: :invalid_rollup,
        at: spread.place.start,
        message: "{@model.quote(spread.place)} spreads a year-to-date total, so it has no meaning",
        help: overlap_help,
      }
    }
  }

  // The terms come innermost first, but the total that's named is the first to be written.
  if added.first_where(term => @totaled_in(term) is not none) is some(term) {
    flows = added.sorted_by(each => each.place.start).filter_map(each => @totaled_in(each))
    fail @summed_totals("'{series.name}'", term.place.start, flows[0])
  }
}

fn Facts.summed_overlap(self, total: Str, at: Size, balance: Int) -> Finding {
  name = @model.series[balance].name
  Finding {
    code: :summed_balance,
    at,
    message: "{total} adds up changes that overlap, so it sums the balance '{name}' across time",
    help: "add up its change over one period, {name} - {name}[-1], or a moving average of that",
  }
}

fn Facts.summed_totals(self, total: Str, at: Size, flow: Int) -> Finding {
  name = @model.series[flow].name
  Finding {
    code: :invalid_rollup,
    at,
    message: "{total} adds up totals that overlap, so it counts '{name}' more than once",
    help: "add up '{name}' itself, or multiply the total by the share that falls in one period",
    to_add_up: (flow, :shift(0)),
  }
}

// The series of the first moving total that passes into an expression with no scaling.
fn Facts.totaled_in(self, expression: Expression) -> Int? {
  unscaled(expression)
    .filter_map(each => if is_moving_total(each.reach) {
      Int(each.target)
    } else {
      @totaled[each.target]
    })
    .first()
}

fn is_moving_total(reach: Reach) -> Bool {
  reach == :year_to_date or (reach is :window(:sum, offsets) and offsets.first < offsets.last)
}

// The references that aren't in a product, a quotient or a change over one period.
fn unscaled(expression: Expression) -> List<Reference> {
  match expression.form {
    :number | :product(_) => []
    :reference(reference) => [reference]
    :change(one, other) => if are_adjacent(one, other) { [] } else { [one] }
    :sum(parts) | :one_plus(parts) | :extreme(parts) => parts.flat_map(part => unscaled(part))
  }
}

// A balance whose change over several periods passes into an expression.
fn Facts.overlapped_in(self, expression: Expression) -> Int? {
  match expression.form {
    :reference(reference) => @overlapped[reference.target]
    :change(one, other) => {
      if are_adjacent(one, other) { return none }
      if @kinds[one.target] == :balance { one.target } else { @overlapped[one.target] }
    }
    else => @carried_parts(expression).filter_map(part => @overlapped_in(part)).first()
  }
}

fn are_adjacent(one: Reference, other: Reference) -> Bool {
  (one.reach, other.reach) is (:shift(a), :shift(b)) and (a - b).abs() == 1
}

// The terms that are added to, or subtracted from, a value that comes from a series' own past.
// `is_own` says which terms hold that, and `is_echo` which may hold just a change in it.
fn Facts.added_to_own_past(
  self,
  expression: Expression,
  is_own: fn(Expression) -> Bool,
  is_echo: fn(Expression) -> Bool,
) -> List<Expression> {
  parts = @carried_parts(expression)
  var added = parts.flat_map(part => @added_to_own_past(part, is_own, is_echo))
  if not expression.is_sum() { return added }

  has_own = parts.map(part => is_own(part))
  has_past = List.filled_by(parts.size, at => has_own[at] or is_echo(parts[at]))
  (own_count, past_count) = (has_own.count(each => each), has_past.count(each => each))
  for at, part in parts {
    is_beside_past = past_count > if has_past[at] { 1 } else { 0 }
    if own_count > 1 or (is_beside_past and not has_own[at]) { added.push(part) }
  }

  added
}

// Which changes to look inside: none, those over several periods, or all of them.
type Changes = ignored | long | all

// The references whose values pass into an expression, whole or as a share.
fn Facts.carried(self, expression: Expression, changes: Changes = :ignored) -> List<Reference> {
  match expression.form {
    :reference(reference) => [reference]
    :change(one, other)
      if changes == :all or (changes == :long and not are_adjacent(one, other)) => [one, other]
    else => @carried_parts(expression).flat_map(part => @carried(part, changes))
  }
}

// The same, with those in every change. The expression has to have a kind in all its parts.
pub fn passed_into(expression: Expression, model: Model, kinds: [Kind?]) -> List<Reference> {
  Facts { model, kinds }.carried(expression, :all)
}

fn Facts.carried_parts(self, expression: Expression) -> List<Expression> {
  if expression.form is :product(factors) { @shared_factors(factors) } else { expression.parts() }
}

// The amounts that a product takes a share of, because the rest of it comes to a plain ratio.
fn Facts.shared_factors(self, factors: [Factor]) -> List<Expression> {
  given = factors.map(factor => @kind_of(factor.value))
  Fraction { above, below } = take Fraction(factors, given)
  whole = kind_rules.multiply(above, below) else panic("its kinds have been checked")
  if whole is not :balance | :flow or kind_rules.multiply(above, below + [whole]) != :ratio {
    return []
  }

  factors.filter(each => not each.divides and @kind_of(each.value) == whole).map(each => each.value)
}

fn Facts.kind_of(self, expression: Expression) -> Kind? {
  formula_kinds.kind_of(expression, @model, @kinds) catch _ { panic("its kinds have been checked") }
}
