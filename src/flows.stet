// Finds flows that can't be summed across time: a running total that was taken for a flow, and
// those that overlap, as a moving total and a balance's change over several periods do. A
// year-to-date total counts as a moving total here.
import ./carrying { Loops, Way, are_adjacent }
import ./dependencies { Dependencies }
import ./findings { Finding, Findings }
import ./formula { Expression, Reach }
import ./formula_kinds { formulas_with_kinds, is_checkable }
import ./model { Kind, Model, Phase }
import ./undeclared_totals

const overlap_help = "its periods overlap: convert what it's made from first"

type Facts {
  model: read Model,
  kinds: [Kind?],

  // For each series, a balance whose change over several periods passes into it. Such changes
  // overlap, so a total of them adds up the balance itself.
  overlapped: List<Int?>,

  // For each series, the series of the first moving total that passes into it with no scaling.
  totaled: List<Int?>,

  // The series that a year-to-date total passes into with no scaling.
  has_ytd: Set<Int> = Set(),
}

fn Facts.new(model: Model, kinds: [Kind?]) -> Facts {
  unknown: List<Int?> = model.series.map(_ => none)
  Facts { model, kinds, overlapped: unknown, totaled: unknown }
}

pub fn check(model: Model, dependencies: Dependencies, inferred: [Kind?], edit found: Findings) {
  var facts = Facts(model, inferred)

  formulas = List.filled_by(model.series.size, index => {
    if is_checkable(index, model, inferred, found) { model.series[index].formulas() } else { [] }
  })

  feeds = carrying.feeds(model, inferred, index => {
    dependencies.builds_on_its_past(index) and not formulas[index].is_empty()
  })

  // Only flows count, since a change that comes back by way of a balance is that balance's own.
  echoes = carrying.echoes(model, inferred, dependencies, index => {
    inferred[index] == :flow and not formulas[index].is_empty()
  })

  undeclared_totals.check(model, inferred, formulas, echoes, edit found)

  passes = passes_totals(formulas)
  for group in dependencies.groups {
    facts.trace_overlaps(group, formulas, dependencies, passes)
    for member in group {
      if formulas[member].is_empty() { continue }

      var mistakes = List<Finding>()
      for phase in model.series[member].phases {
        facts.check_overlaps(member, phase, feeds, echoes) catch finding { mistakes.push(finding) }
      }

      for finding in mistakes {
        found.add(member, finding)

        // It isn't reported again in the series that read it. A moving total hides no balance.
        facts.totaled[member] = none
        _ = facts.has_ytd.swap_remove(member)
        if finding.code == :summed_balance { facts.overlapped[member] = none }
      }
    }
  }
}

// Replaces each help that says to sum or spread a flow that overlaps.
pub fn mend_helps(
  model: Model,
  dependencies: Dependencies,
  inferred: [Kind?],
  edit found: Findings,
) {
  advised = found.all.map(finding => finding.to_add_up)
  if advised.all(each => each is none) { return }

  overlapping = find_overlapping(model, dependencies, inferred)
  for index, each in advised {
    (series, reach) = each else continue
    may_be_flow = inferred[series] is none or inferred[series] == :flow
    if may_be_flow and (is_moving_total(reach) or overlapping.has(series)) {
      found.set_help(index, overlap_help)
    }
  }
}

// The series that overlap in either way. Unlike `check`, it looks past other mistakes, apart from
// those that leave part of a formula with no kind.
fn find_overlapping(model: Model, dependencies: Dependencies, inferred: [Kind?]) -> Set<Int> {
  formulas = model.series.map(series => formulas_with_kinds(series, model, inferred))
  var facts = Facts(model, inferred), overlapping = Set<Int>()
  passes = passes_totals(formulas)
  for group in dependencies.groups {
    facts.trace_overlaps(group, formulas, dependencies, passes)
    overlapping.extend(
      group.filter(each => (facts.overlapped[each] else facts.totaled[each]) is not none)
    )
  }

  overlapping
}

// Which series would pass a moving total on to which.
fn passes_totals(formulas: [List<Expression>]) -> Dependencies {
  Dependencies(formulas.map(own => {
    own
      .flat_map(formula => Way.unscaled.references(formula))
      .filter(each => not is_moving_total(each.reach))
  }))
}

// Works out what overlaps in a group, once that's known of the groups that it reads.
fn Facts.trace_overlaps(
  edit self,
  group: [Int],
  formulas: [List<Expression>],
  dependencies: Dependencies,
  passes: Dependencies,
) {
  dependencies.propagate(group, member => {
    if @overlapped[member] is not none { return false }
    @overlapped[member] = formulas[member].filter_map(each => @overlapped_in(each)).first()
    @overlapped[member] is not none
  })

  // A formula waits for those that pass into it, or a later total could be taken for its first.
  for stage in passes.groups_among(group) {
    passes.propagate(stage, member => {
      if @totaled[member] is not none { return false }
      @totaled[member] = formulas[member].filter_map(each => @totaled_in(each)).first()
      @totaled[member] is not none
    })
  }

  dependencies.propagate(group, member => {
    if @totaled[member] is none or @has_ytd.has(member) { return false }

    references = formulas[member].flat_map(formula => Way.unscaled.references(formula))
    if references.any(each => each.reach == :year_to_date or @has_ytd.has(each.target)) {
      @has_ytd.add(member)
    }

    @has_ytd.has(member)
  })
}

fn Facts.check_overlaps(self, member: Int, phase: Phase, feeds: Loops, echoes: Loops) {
  formula = phase.formula else return
  series = @model.series[member]
  sums = phase.references.filter(
    each => each.reach is :window(:sum, _) | :year_to_date | :rollup(:sum, _)
  )
  has_echo = echoes.graph.builds_on_its_past(member)
  added = if has_echo or feeds.graph.builds_on_its_past(member) {
    feeds.way.terms_added_to_past(
      formula,
      part => feeds.brings_back(part, member),
      part => has_echo and echoes.brings_back(part, member),
    )
  } else {
    []
  }

  // Only one mistake is reported, and a summed balance comes first.
  for sum in sums {
    if @overlapped[sum.target] is some(balance) {
      fail @summed_overlap(@model.quote(sum.place), sum.place.start, balance)
    }
  }

  for term in added {
    if @overlapped_in(term) is some(balance) {
      fail @summed_overlap("'{series.name}'", term.place.start, balance)
    }
  }

  for sum in sums {
    if @totaled[sum.target] is some(flow) {
      fail @summed_totals(@model.quote(sum.place), sum.place.start, flow)
    }
  }

  for spread in phase.references {
    if spread.reach is :split(:spread, _) and @has_ytd.has(spread.target) {
      fail Finding {
        code: :invalid_rollup,
        at: spread.place.start,
        message: "{@model.quote(spread.place)} spreads a year-to-date total, so it has no meaning",
        help: overlap_help,
      }
    }
  }

  // The terms come innermost first, but the total that's named is the first to be written.
  if added.first_where(term => @totaled_in(term) is not none) is some(term) {
    flows = added.sorted_by(each => each.place.start).filter_map(each => @totaled_in(each))
    fail @summed_totals("'{series.name}'", term.place.start, flows[0])
  }
}

fn Facts.summed_overlap(self, total: Str, at: Size, balance: Int) -> Finding {
  name = @model.series[balance].name
  Finding {
    code: :summed_balance,
    at,
    message: "{total} adds up changes that overlap, so it sums the balance '{name}' across time",
    help: "add up its change over one period, {name} - {name}[-1], or a moving average of that",
  }
}

fn Facts.summed_totals(self, total: Str, at: Size, flow: Int) -> Finding {
  name = @model.series[flow].name
  Finding {
    code: :invalid_rollup,
    at,
    message: "{total} adds up totals that overlap, so it counts '{name}' more than once",
    help: "add up '{name}' itself, or multiply the total by the share that falls in one period",
    to_add_up: (flow, :shift(0)),
  }
}

// The series of the first moving total that passes into an expression with no scaling.
fn Facts.totaled_in(self, expression: Expression) -> Int? {
  Way.unscaled.references(expression)
    .filter_map(each => if is_moving_total(each.reach) {
      Int(each.target)
    } else {
      @totaled[each.target]
    })
    .first()
}

fn is_moving_total(reach: Reach) -> Bool {
  reach == :year_to_date or (reach is :window(:sum, offsets) and offsets.first < offsets.last)
}

// A balance whose change over several periods passes into an expression.
fn Facts.overlapped_in(self, expression: Expression) -> Int? {
  match expression.form {
    :reference(reference) => @overlapped[reference.target]
    :change(one, other) => {
      if are_adjacent(one, other) { return none }
      if @kinds[one.target] == :balance { one.target } else { @overlapped[one.target] }
    }
    else => Way.shares(:ignored, @model, @kinds)
      .parts(expression)
      .filter_map(part => @overlapped_in(part))
      .first()
  }
}
