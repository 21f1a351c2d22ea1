// A running total is a balance unless it's declared a flow. This finds the loops that were taken
// for flows in some other way. A flow's change over several periods counts as its past.
part of flows

type UndeclaredTotal {
  members: Set<Int>,
  undeclared: List<Int>,  // Its named members that have no declaration.
  is_compared: Bool,      // Whether it's compared with a flow, as in `max(cash[-1] + net, costs)`.
}

// Finds them among the series whose formulas are given. A declared flow that reads its own past is
// the total of any loop through it. In the loops that are left, a declaration counts only if
// nothing but declared flows adds to the total, since it may be that of a share.
fn Facts.undeclared_totals(self, formulas: Map<Int, List<Expression>>) -> List<UndeclaredTotal> {
  flows = formulas.keys().filter(member => @kinds[member] == :flow)
  if flows.all(member => @is_declared(member)) { return [] }

  carried = Map.of(
    flows,
    member => (member, formulas[member].flat_map(each => @shares(:long).references(each))),
  )
  lagged = carried.values().flatten().filter(each => each.reach != :shift(0))
  read_later = Set.of(lagged.map(each => Int(each.target)))
  rest = flows.filter(member => {
    not (@is_declared(member) and read_later.has(member) and reads_own_past(member, carried))
  })

  loops_among(rest, carried).filter_map(group => {
    members = Set.of(group)
    open = group.filter(member => not @is_declared(member))
    undeclared = open.filter(member => @model.series[member].is_named)
    adds = open.any(member => formulas[member].any(each => @is_total(each, members)))
    if undeclared.is_empty() or not adds { return none }
    if open.size < group.size and @only_takes_off(group, formulas) { return none }

    is_compared = group.any(member => formulas[member].any(each => @is_compared(each, members)))
    UndeclaredTotal { members, undeclared, is_compared }
  })
}

fn Facts.is_declared(self, index: Int) -> Bool { @model.series[index].declared_kind() is not none }

// Whether a series' value from another period passes into it, and not by way of another's.
fn reads_own_past(series: Int, carried: Map<Int, List<Reference>>) -> Bool {
  reader = graph.first_reachable(
    [series],
    member => carried[member].any(each => each.target == series and each.reach != :shift(0)),
    member => {
      present =
        carried[member].filter(each => carried.has(each.target) and reads_present(each.reach))
      present.map(each => Int(each.target))
    },
  )

  reader is not none
}

fn reads_present(reach: Reach) -> Bool {
  match reach {
    :shift(offset) => offset == 0
    :window(_, offsets) => offsets.has(0)
    :year_to_date | :rollup(_, _) | :split(_, _) => true
  }
}

// The loops that some series make among themselves, and that pass through another period.
fn loops_among(series: [Int], carried: Map<Int, List<Reference>>) -> List<List<Int>> {
  var positions = Map<Int, Size>()
  for at, member in series { positions[member] = at }

  among = Dependencies(series.map(member => {
    carried[member].filter_map(each => Reference { ..each, target: try positions.get(each.target) })
  }))

  loops = among.groups.filter(group => among.builds_on_its_past(group[0]))
  loops.map(group => group.map(at => series[at]))
}

// Whether each way around a loop subtracts just once, so that nothing builds up. That's so of
// `profit = revenue - bonus`, where the bonus is a share of last month's profit.
fn Facts.only_takes_off(self, group: [Int], formulas: Map<Int, List<Expression>>) -> Bool {
  members = Set.of(group)
  subtracting = group.count(member => {
    subtracted = formulas[member].flat_map(each => @carried_with_sign(each, is_negative: true))
    subtracted.any(each => members.has(each.target))
  })

  added = Map.of(group, member => {
    (member, formulas[member].flat_map(each => @carried_with_sign(each, is_negative: false)))
  })

  subtracting == 1 and loops_among(group, added).is_empty()
}

fn Facts.carried_with_sign(self, expression: Expression, is_negative: Bool) -> List<Reference> {
  wanted = is_negative != expression.is_negative
  parts = @shares(:long).parts(expression)
  if parts.is_empty() and not wanted { return @shares(:long).references(expression) }
  parts.flat_map(part => @carried_with_sign(part, is_negative: wanted))
}

// Whether a `min` or a `max` chooses between a value from these series and another series.
fn Facts.is_compared(self, expression: Expression, own: Set<Int>) -> Bool {
  if not @carries(expression, own) { return false }

  parts = @shares(:long).parts(expression)
  has_limit = expression.form is :extreme(_)
    and parts.any(part => not part.references().is_empty() and not @carries(part, own))
  has_limit or parts.any(part => @is_compared(part, own))
}

fn Facts.carries(self, expression: Expression, series: Set<Int>) -> Bool {
  @shares(:long).references(expression).any(each => series.has(each.target))
}

fn Facts.report_total(self, total: UndeclaredTotal, edit found: Findings) {
  all_series = @model.series
  index = total.undeclared.first_where(member => all_series[member].opening is not none)
    else total.undeclared[0]
  name = all_series[index].name
  phase = all_series[index].phases.first_where(each => {
    each.formula is some(formula) and @carries(formula, total.members)
  }) else panic("it's in the loop")

  declared = total.members.keys().first_where(member => @is_declared(member))
  (cause, advice) = if not total.is_compared and declared is some(other) {
    (
      "it's '{all_series[other].name}' that's declared a flow",
      "declare it and its shares as balances, or declare it a flow too",
    )
  } else {
    (
      "it's compared with a flow",
      "compare it with a balance, such as a flow times a duration, or declare it",
    )
  }

  found.add(index, Finding {
    code: :mixed_kinds,
    at: phase.at,
    message: "'{name}' is a running total, like a balance, but {cause}",
    help: "{advice}, as in '{name}: flow = ...'",
  })
}

// The places of a group's formulas that add to such a total, unless a comparison made it a flow.
pub fn find_mistaken_totals(group: [Int], model: Model, inferred: [Kind?]) -> Set<Place> {
  facts = Facts { model, kinds: inferred }
  formulas =
    Map.of(group, member => (member, formulas_with_kinds(model.series[member], model, inferred)))
  totals = facts.undeclared_totals(formulas).filter(total => not total.is_compared)
  Set.of(totals.flat_map(total => {
    adding = total.undeclared
      .flat_map(member => formulas[member])
      .filter(each => facts.is_total(each, total.members))
    adding.map(formula => formula.place)
  }))
}

// Whether a formula adds a series to the past of series `index`, even if it then takes a share. It
// has to have a kind in all its parts.
pub fn adds_to_itself(formula: Expression, index: Int, model: Model, kinds: [Kind?]) -> Bool {
  Facts { model, kinds }.is_total(formula, Set.of([index]))
}

fn Facts.is_total(self, formula: Expression, own: Set<Int>) -> Bool {
  added = @shares(:long).terms_added_to_past(formula, part => @carries(part, own), _ => false)
  added.any(term => not term.references().is_empty())
}
