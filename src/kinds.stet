// Works out whether each series is a balance, a flow or a ratio, and refuses formulas that have no
// meaning for those kinds.
import ./dependencies { Dependencies }
import ./findings { Finding, Findings }
import ./flows
import ./formula { Expression, Factor, Reach, Reference }
import ./frequencies { Cadence }
import ./kind_guesses
import ./kind_rules { amounts, kind_with, per_periods }
import ./model { Kind, Model, Phase, Series }
import ./phases
import ./tokens { Place }

// The kind of an expression, or none for a plain number. Whatever has a balance added to it or
// compared with it is a balance, and a product goes by its units.
pub spec fn kind_in(expression: Expression, kinds: [Kind?]) -> Kind? {
  match expression.form {
    :number => none
    :reference(reference) => kinds.get(reference.target) else none
    :change(one, _) => {
      kind = kinds.get(one.target) else none
      if kind == :balance { :flow } else { kind }
    }
    :sum(parts) | :extreme(parts) => leading_kind(parts.map(part => kind_in(part, kinds)))
    :one_plus(parts) => {
      kind = leading_kind(parts.map(part => kind_in(part, kinds)))
      if kind == :rate { :ratio } else { kind }
    }
    :product(factors) => {
      if every factor in factors { kind_in(factor.value, kinds) is none } { return none }
      kind_with(
        factors.sum(factor => power(factor) * amounts(kind_in(factor.value, kinds))),
        factors.sum(factor => power(factor) * per_periods(kind_in(factor.value, kinds))),
      )
    }
  }
}

spec fn leading_kind(kinds: [Kind?]) -> Kind? {
  if kinds.has(:balance) { return :balance }
  if kinds.has(:flow) { return :flow }
  if kinds.has(:ratio) { return :ratio }
  if kinds.has(:rate) { return :rate }
  if kinds.has(:duration) { :duration } else { none }
}

spec fn power(factor: Factor) -> Int {
  if factor.divides { -1 } else { 1 }
}

// Whether a phase sums and spreads only flows, converts a flow in no other way, and makes its
// series a balance or a flow if its formula gives one.
pub spec fn keeps_balances(phase: Phase, own: Kind?, kinds: [Kind?]) -> Bool {
  given = if phase.formula is some(formula) { kind_in(formula, kinds) } else { none }
  (if given == :balance or given == :flow { own == given }) and every each in phase.references {
    if each.reach.adds_up() or each.reach.converts() {
      each.reach.adds_up() == (kinds.get(each.target) == some(:flow))
    }
  }
}

pub spec fn all_keep_balances(model: Model, kinds: [Kind?]) -> Bool {
  kinds.size == model.series.size and every index, series in model.series {
    every phase in series.phases {
      keeps_balances(phase, kinds[index], kinds)
        and (phase.declared_kind is none or kinds[index] == phase.declared_kind)
    }
  }
}

// Returns each series' kind, or none where a mistake hides it.
pub fn infer(
  model: Model,
  dependencies: Dependencies,
  cadences: [Cadence],
  edit found: Findings,
) -> List<Kind?> {
  claim result.size == model.series.size
  claim if not found.has_error and not result.has(none) { all_keep_balances(model, result) }

  kinds = propose(model, dependencies, edit found)

  for index, series in model.series {
    invariant if not found.has_error and not kinds.has(none) {
      every done in 0..index {
        every phase in model.series[done].phases { keeps_balances(phase, kinds[done], kinds) }
      }
    }

    check_frequency(index, series, kinds[index], cadences[index], edit found)
    for phase in series.phases {
      check_formula(model, index, phase, kinds, cadences, edit found)
    }
  }

  for group in dependencies.groups {
    if needs_declaration(model, dependencies, group, kinds, found) is some(member) {
      found.add(member, undeclared(model.series[member]))
    }
  }

  kinds
}

// Gives each series that has no declaration the kind that its formulas suggest. One whose phases
// disagree is reported, and gets none.
fn propose(model: Model, dependencies: Dependencies, edit found: Findings) -> List<Kind?> {
  claim result.size == model.series.size
  claim if not found.has_error {
    every index, series in model.series {
      every phase in series.phases {
        phase.declared_kind is none or result[index] == phase.declared_kind
      }
    }
  }

  var kinds = model.series.map(series => series.declared_kind()), disputed = Set<Int>()
  spec declared = kinds
  for index, series in model.series {
    invariant found.has_error
      or (kinds == declared and every done in 0..index {
        every phase in model.series[done].phases {
          phase.declared_kind is none or declared[done] == phase.declared_kind
        }
      })

    if disagreement(series, series.phases.map(phase => phase.declared_kind)) is some(finding) {
      found.add(index, finding)
      disputed.add(index)
      kinds[index] = none
    }
  }

  handed = kind_guesses.handovers(model)
  spec undisputed = kinds
  spec had_error = found.has_error
  for group in dependencies.groups {
    invariant found.has_error or not had_error
    invariant kinds.size == undisputed.size
      and every index, kind in undisputed { kind is none or kinds[index] == kind }

    open = group.filter(member => kinds[member] is none and not disputed.has(member))
    prove every member in open { undisputed.get(member) == some(none) }
    propose_for(open, model, dependencies, handed, edit kinds)

    has_phases = open.any(member => kinds[member] == :flow and model.series[member].phases.size > 1)
    mistaken = if has_phases {
      flows.find_mistaken_totals(group, model, kinds)
    } else {
      Set<Place>()
    }

    agreed = open.filter(member => {
      finding = formulas_disagree(member, model, handed, mistaken, edit kinds) else return true
      found.add(member, finding)
      false
    })

    // The rest of a loop mustn't keep what it took from a series that has no kind after all.
    if agreed.size < open.size {
      for member in open {
        invariant kinds.size == undisputed.size
          and every index, kind in undisputed { kind is none or kinds[index] == kind }

        kinds[member] = none
      }

      propose_for(agreed, model, dependencies, handed, edit kinds)
    }
  }

  kinds
}

// Gives kinds to some members of one group.
fn propose_for(
  members: [Int],
  model: Model,
  dependencies: Dependencies,
  handed: Dependencies,
  edit kinds: List<Kind?>,
) {
  claim kinds.size == (old kinds).size
  claim every index, kind in old kinds { kind is none or kinds[index] == kind }

  if members.first() is some(first) and dependencies.is_recursive(first) {
    kind_guesses.propose(model, dependencies, members, handed, edit kinds)
  }

  for member in members {
    if kinds[member] is none {
      kinds[member] = series_kind(model.series[member], model, kinds)
    }
  }
}

fn disagreement(series: Series, said: [Kind?]) -> Finding? {
  phases.disagreement(series, said, :mixed_kinds, kind => "a {kind.name}")
}

// A phase that reads its own series is first asked what it gives without the series' kind, since
// that may have come from another phase. `mistaken` has the running totals that were taken for
// flows.
fn formulas_disagree(
  index: Int,
  model: Model,
  handed: Dependencies,
  mistaken: Set<Place>,
  edit kinds: List<Kind?>,
) -> Finding? {
  claim kinds == old kinds

  series = model.series[index]
  if series.phases.size == 1 { return none }

  proposed = kinds[index].take()
  alone = series.phases.map(phase => kind_guesses.own_kind(phase, index, model, handed, kinds))
  kinds[index] = proposed
  disagreement(series, List.filled_by(alone.size, at => {
    if alone[at] is not none { return alone[at] }

    // No running total becomes a flow by way of another phase.
    phase = series.phases[at]
    kind = phase_kind(phase, model, kinds)
    if kind != :flow { return kind }

    formula = try phase.formula
    is_total = mistaken.has(formula.place) or flows.adds_to_itself(formula, index, model, kinds)
    if is_total { :balance } else { :flow }
  }))
}

// A phase of plain numbers takes the others' kind, if there are others.
fn series_kind(series: Series, model: Model, kinds: [Kind?]) -> Kind? {
  if series.phases.all(phase => phase.references.is_empty()) { return :ratio }
  series.phases.filter_map(phase => phase_kind(phase, model, kinds)).first()
}

fn phase_kind(phase: Phase, model: Model, kinds: [Kind?]) -> Kind? {
  if not can_read_all(phase.references, kinds) { return none }
  kind_of(try phase.formula, model, kinds) catch _ { none }  // The check reports it.
}

// Returns a member to ask about, if a group's kinds are unknown though no mistake hides them.
fn needs_declaration(
  model: Model,
  dependencies: Dependencies,
  group: [Int],
  kinds: [Kind?],
  found: Findings,
) -> Int? {
  if group.any(member => found.is_faulty[member]) { return none }

  targets =
    group.flat_map(member => model.series[member].references().map(each => Int(each.target)))
  unknown = targets.filter(target => kinds[target] is none)
  if unknown.any(target => not dependencies.are_grouped(target, group[0])) { return none }

  // One that has an opening value is likely to be the one that the others come from.
  unknown.min_by(member => (model.series[member].opening is none, member))
}

fn undeclared(series: Series) -> Finding {
  Finding {
    code: :undeclared,
    at: series.at,
    message: "nothing says whether '{series.name}' is a balance, a flow or a ratio",
    help: "declare it, as in '{series.name}: flow = ...'",
  }
}

fn check_frequency(index: Int, series: Series, own: Kind?, cadence: Cadence, edit found: Findings) {
  kind = series.declared_kind() else return
  if own != kind { return }  // Its declarations disagree.

  if kind_rules.needs_frequency(kind) and cadence == :constant {
    found.add(index, Finding {
      code: :undeclared,
      at: series.at,
      message: "'{series.name}' is a {kind.name}, so it needs a frequency",
      help: "declare it, as in '{series.name}: monthly {kind.name}'",
    })
  }
}

fn check_formula(
  model: Model,
  index: Int,
  phase: Phase,
  kinds: [Kind?],
  cadences: [Cadence],
  edit found: Findings,
) {
  claim if old found.has_error { found.has_error }
  claim if not found.has_error and not kinds.has(none) and index < kinds.size {
    keeps_balances(phase, kinds[index], kinds)
  }

  series = model.series[index]
  for at, reference in phase.references {
    invariant found.has_error or every done in phase.references[..at] {
      if kinds.get(done.target) is some(some(kind)) { kind_rules.allows(done.reach, kind) }
    }

    if kinds[reference.target] is some(kind) and not kind_rules.allows(reference.reach, kind) {
      found.add(index, invalid_rollup(model, reference, kind))
    }
  }

  if not can_read_all(phase.references, kinds) { return }

  inferred = (formula_kind(phase, model, kinds) catch finding {
    found.add(index, finding)
    return
  }) else return

  if kinds[index] is some(given) and not can_be_called(given, inferred, phase, cadences) {
    found.add(index, Finding {
      code: :mixed_kinds,
      at: phase.at,
      message: "'{series.name}' is a {given.name}, but its formula gives a {inferred.name}",
      help: if series.declared_kind() is none {
        "its kind was inferred: try declaring it"
      } else {
        ""
      },
    })
  }
}

// Whether all that's read has a kind, and may be read in that way.
fn can_read_all(references: [Reference], kinds: [Kind?]) -> Bool {
  references.all(each => kinds[each.target] is some(kind) and kind_rules.allows(each.reach, kind))
}

// A number that has a name is a ratio. If it took any kind, as one in a formula does, the same 5000
// could be added to both a monthly and a quarterly flow.
fn formula_kind(phase: Phase, model: Model, kinds: [Kind?]) -> Kind? {
  kind_of(try phase.formula, model, kinds) else Kind.ratio
}

// A declaration may say what plain numbers stand for, or that a ratio involves the period.
fn can_be_called(declared: Kind, inferred: Kind, phase: Phase, cadences: [Cadence]) -> Bool {
  claim if inferred is :balance | :flow { result == (declared == inferred) }

  if inferred != :ratio { return declared == inferred }
  declared is :ratio | :rate | :duration
    or phase.references.all(reference => cadences[reference.target] == :constant)
}

// Returns none for a plain number, which takes the kind of whatever it's added to or compared with.
// Every series that the expression reads has to have a kind.
pub fn kind_of(expression: Expression, model: Model, kinds: [Kind?]) -> Kind? {
  claim if succeeds { result == kind_in(expression, kinds) }
  claim if fails Finding(finding) { finding.code.is_error }

  match expression.form {
    :number => none
    :reference(reference) => kind_read(reference, kinds)
    :change(one, _) => kind_rules.change_in(kind_read(one, kinds))
    :sum(terms) => combine(with_kinds(terms, model, kinds), model, is_sum: true)
    :one_plus(terms) => {
      parts = with_kinds(terms, model, kinds)
      is_factor = not parts.is_empty() and parts.all(part => part.kind is :ratio | :rate)
      if is_factor { :ratio } else { combine(parts, model, is_sum: true) }
    }
    :extreme(choices) => combine(with_kinds(choices, model, kinds), model, is_sum: false)
    :product(factors) => kind_of_product(factors, expression.place, model, kinds)
  }
}

fn kind_read(reference: Reference, kinds: [Kind?]) -> Kind {
  kinds[reference.target] else panic("a formula is checked once all that it reads has a kind")
}

type Part { kind: Kind, place: Place }

// Leaves out the plain numbers.
fn with_kinds(expressions: [Expression], model: Model, kinds: [Kind?]) -> List<Part> {
  claim if succeeds {
    every kind: Kind {
      result.any(part => part.kind == kind) == expressions.any(each => kind_in(each, kinds) == kind)
    }
  }

  claim if fails Finding(finding) { finding.code.is_error }

  expressions.filter_map(each => Part { kind: try kind_of(each, model, kinds), place: each.place })
}

fn combine(parts: [Part], model: Model, is_sum: Bool) -> Kind? {
  claim if succeeds {
    (result is none or parts.any(part => part.kind == result)) and every part in parts {
      part.kind == result or (part.kind == :flow and result == :balance)
    }
  }

  first = try parts.first()
  var total = first.kind
  for part in parts[1..] {
    if part.kind == total { continue }
    if is_sum and kind_rules.add(total, part.kind) is some(kind) {
      total = kind
      continue
    }

    verb = if is_sum { "added or subtracted" } else { "compared" }
    has_ratio = first.kind == :ratio or part.kind == :ratio
    fail Finding {
      code: :mixed_kinds,
      at: part.place.start,
      message: "{model.quote(first.place)} is a {first.kind.name} and {model.quote(part.place)} "
        + "is a {part.kind.name}, so they can't be {verb}",
      help: if has_ratio { named_number_help } else { "" },
    }
  }

  total
}

const named_number_help =
  "a named number is a ratio unless it's declared, " + "as in 'rent: monthly flow = 5000'"

fn kind_of_product(factors: [Factor], place: Place, model: Model, kinds: [Kind?]) -> Kind? {
  claim if succeeds {
    result == kind_in(Expression { form: :product(factors), place }, kinds)
  }

  claim if fails Finding(finding) { finding.code.is_error }

  var above = List<Kind>(), below = List<Kind>()
  for at, factor in factors {
    invariant (above.is_empty() and below.is_empty())
      == every done in factors[..at] { kind_in(done.value, kinds) is none }
    invariant above.sum(kind => amounts(kind)) - below.sum(kind => amounts(kind))
      == factors[..at].sum(done => power(done) * amounts(kind_in(done.value, kinds)))
    invariant above.sum(kind => per_periods(kind)) - below.sum(kind => per_periods(kind))
      == factors[..at].sum(done => power(done) * per_periods(kind_in(done.value, kinds)))

    kind = kind_of(factor.value, model, kinds) else continue
    if factor.divides { below.push(kind) } else { above.push(kind) }
  }

  if above.is_empty() and below.is_empty() { return none }
  if kind_rules.multiply(above, below) is some(kind) { return kind }

  top = if above.is_empty() {
    "a number"
  } else {
    above.map(kind => "a {kind.name}").join(" times ")
  }

  bottom = below.map(kind => " divided by a {kind.name}").join("")
  fail Finding {
    code: :mixed_kinds,
    at: place.start,
    message: "{model.quote(place)} is {top}{bottom}, which isn't a balance, a flow or a ratio",
    help: "a price per unit is a ratio, and an amount per head per period is a rate",
  }
}

fn invalid_rollup(model: Model, reference: Reference, kind: Kind) -> Finding {
  (name, text) = (model.series[reference.target].name, model.quote(reference.place))
  Finding {
    code: :invalid_rollup,
    at: reference.place.start,
    message: "'{name}' is a {kind.name}, so {text} has no meaning",
    help: rollup_help(reference.reach, kind),
    to_add_up: (reference.target, :shift(0)),
  }
}

table rollup_help(reach: Reach, kind: Kind) -> Str {
  :window(_, _) | _                  => "only a flow adds up across time: use average, min or max"
  :year_to_date | _                  => "only a flow adds up across time: use average, min or max"
  :rollup(_, _) | :balance           => "balances are never summed across time: use last or average"
  :rollup(_, _) | :flow              => "a longer period's flow is the total of its parts: use sum"
  :rollup(_, _) | :ratio             => "roll up what it's a ratio of and then divide, or use last"
  :split(_, _)  | :balance or :ratio => "only a flow can be divided among periods: use repeat"
  :split(_, _)  | :flow              => "that would count the whole flow in each period: use spread"
  _             | _                  => "it's measured in its own periods: convert what it's a ratio of, and then divide"
}
