// A running total is a balance unless it's declared a flow. This finds the loops that were taken
// for flows in some other way.
import graph
import ./carrying { Loops, Way }
import ./dependencies { Dependencies }
import ./findings { Finding, Findings }
import ./formula { Expression, Reach, Reference }
import ./formula_kinds { formulas_with_kinds }
import ./model { Kind, Model }
import ./tokens { Place }

type UndeclaredTotal {
  members: Set<Int>,
  undeclared: List<Int>,  // Its named members that have no declaration.
  is_compared: Bool,      // Whether it's compared with a flow, as in `max(cash[-1] + net, costs)`.
}

// Reports each one in the loops among flows. `formulas` has those of the series in these loops.
pub fn check(
  model: Model,
  kinds: [Kind?],
  formulas: [List<Expression>],
  echoes: Loops,
  edit found: Findings,
) {
  for group in echoes.graph.groups {
    if not echoes.graph.builds_on_its_past(group[0]) { continue }

    for total in totals_among(Map.of(group, member => (member, formulas[member])), model, kinds) {
      report(total, model, kinds, edit found)
    }
  }
}

// The places of a group's formulas that add to such a total, unless a comparison made it a flow.
pub fn find_mistaken(group: [Int], model: Model, kinds: [Kind?]) -> Set<Place> {
  formulas =
    Map.of(group, member => (member, formulas_with_kinds(model.series[member], model, kinds)))
  totals = totals_among(formulas, model, kinds).filter(total => not total.is_compared)
  Set.of(totals.flat_map(total => {
    adding = total.undeclared
      .flat_map(member => formulas[member])
      .filter(each => adds_to_past(each, total.members, model, kinds))
    adding.map(formula => formula.place)
  }))
}

// Whether a formula adds a series to the past of any of these, even if it then takes a share. It
// has to have a kind in all its parts.
pub fn adds_to_past(formula: Expression, own: Set<Int>, model: Model, kinds: [Kind?]) -> Bool {
  way = way_of_totals(model, kinds)
  added = way.terms_added_to_past(formula, part => carries(part, own, way), _ => false)
  added.any(term => not term.references().is_empty())
}

// A flow's change over several periods counts as its past, so a moving total that's written by hand
// is a running total. A flow that only follows its change over one period isn't.
fn way_of_totals(model: Model, kinds: [Kind?]) -> Way { :shares(:long, model, kinds) }

fn carries(expression: Expression, series: Set<Int>, way: Way) -> Bool {
  way.references(expression).any(each => series.has(each.target))
}

// Finds them among the series whose formulas are given. A declared flow that comes back to itself
// directly is the total of any loop through it. In the loops that are left, a declaration counts
// only if nothing but declared flows adds to the total, since it may be that of a share.
fn totals_among(
  formulas: Map<Int, List<Expression>>,
  model: Model,
  kinds: [Kind?],
) -> List<UndeclaredTotal> {
  flows = formulas.keys().filter(member => kinds[member] == :flow)
  if flows.all(member => is_declared(member, model)) { return [] }

  way = way_of_totals(model, kinds)
  carried =
    Map.of(flows, member => (member, formulas[member].flat_map(each => way.references(each))))
  lagged = carried.values().flatten().filter(each => each.reach != :shift(0))
  read_later = Set.of(lagged.map(each => Int(each.target)))
  rest = flows.filter(member => {
    not (is_declared(member, model)
      and read_later.has(member)
      and comes_back_directly(member, carried))
  })

  loops_among(rest, carried).filter_map(group => {
    members = Set.of(group)
    open = group.filter(member => not is_declared(member, model))
    undeclared = open.filter(member => model.series[member].is_named)
    adds =
      open.any(member => formulas[member].any(each => adds_to_past(each, members, model, kinds)))
    if undeclared.is_empty() or not adds { return none }
    if open.size < group.size and only_takes_off(group, formulas, way) { return none }

    is_compared = group.any(member => formulas[member].any(each => has_limit(each, members, way)))
    UndeclaredTotal { members, undeclared, is_compared }
  })
}

fn is_declared(index: Int, model: Model) -> Bool { model.series[index].declared_kind() is not none }

// Whether a series' value from another period passes into it, and not by way of another's. Every
// member of a loop builds on its past, so this is what tells the total from its shares.
fn comes_back_directly(series: Int, carried: Map<Int, List<Reference>>) -> Bool {
  reader = graph.first_reachable(
    [series],
    member => carried[member].any(each => each.target == series and each.reach != :shift(0)),
    member => {
      present =
        carried[member].filter(each => carried.has(each.target) and reads_present(each.reach))
      present.map(each => Int(each.target))
    },
  )

  reader is not none
}

fn reads_present(reach: Reach) -> Bool {
  match reach {
    :shift(offset) => offset == 0
    :window(_, offsets) => offsets.has(0)
    :year_to_date | :rollup(_, _) | :split(_, _) => true
  }
}

// The loops that some series make among themselves, and that pass through another period.
fn loops_among(series: [Int], carried: Map<Int, List<Reference>>) -> List<List<Int>> {
  var positions = Map<Int, Size>()
  for at, member in series { positions[member] = at }

  among = Dependencies(series.map(member => {
    carried[member].filter_map(each => Reference { ..each, target: try positions.get(each.target) })
  }))

  loops = among.groups.filter(group => among.builds_on_its_past(group[0]))
  loops.map(group => group.map(at => series[at]))
}

// Whether each way around a loop subtracts just once, so that nothing builds up. That's so of
// `profit = revenue - bonus`, where the bonus is a share of last month's profit.
fn only_takes_off(group: [Int], formulas: Map<Int, List<Expression>>, way: Way) -> Bool {
  members = Set.of(group)
  subtracting = group.count(member => {
    subtracted = formulas[member].flat_map(each => carried_with_sign(each, way, is_negative: true))
    subtracted.any(each => members.has(each.target))
  })

  added = Map.of(group, member => {
    (member, formulas[member].flat_map(each => carried_with_sign(each, way, is_negative: false)))
  })

  subtracting == 1 and loops_among(group, added).is_empty()
}

fn carried_with_sign(expression: Expression, way: Way, is_negative: Bool) -> List<Reference> {
  wanted = is_negative != expression.is_negative
  parts = way.parts(expression)
  if parts.is_empty() and not wanted { return way.references(expression) }
  parts.flat_map(part => carried_with_sign(part, way, is_negative: wanted))
}

// Whether a `min` or a `max` chooses between a value from these series and another series.
fn has_limit(expression: Expression, own: Set<Int>, way: Way) -> Bool {
  if not carries(expression, own, way) { return false }

  parts = way.parts(expression)
  is_limit = expression.form is :extreme(_)
    and parts.any(part => not part.references().is_empty() and not carries(part, own, way))
  is_limit or parts.any(part => has_limit(part, own, way))
}

fn report(total: UndeclaredTotal, model: Model, kinds: [Kind?], edit found: Findings) {
  index = total.undeclared.first_where(member => model.series[member].opening is not none)
    else total.undeclared[0]
  name = model.series[index].name
  phase = model.series[index].phases.first_where(each => {
    each.formula is some(formula) and carries(formula, total.members, way_of_totals(model, kinds))
  }) else panic("it's in the loop")

  declared = total.members.keys().first_where(member => is_declared(member, model))
  (cause, advice) = if not total.is_compared and declared is some(other) {
    (
      "it's '{model.series[other].name}' that's declared a flow",
      "declare it and its shares as balances, or declare it a flow too",
    )
  } else {
    (
      "it's compared with a flow",
      "compare it with a balance, such as a flow times a duration, or declare it",
    )
  }

  found.add(index, Finding {
    code: :mixed_kinds,
    at: phase.at,
    message: "'{name}' is a running total, like a balance, but {cause}",
    help: "{advice}, as in '{name}: flow = ...'",
  })
}
