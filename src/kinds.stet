// Works out whether each series is a balance, a flow or a ratio, and refuses formulas that have no
// meaning for those kinds.
import ./carrying { Loops }
import ./dependencies { Dependencies }
import ./findings { Finding, Findings }
import ./formula { Reach, Reference }
import ./formula_kinds { can_read_all, kind_in, kind_of, phase_kind }
import ./frequencies { Cadence }
import ./kind_guesses
import ./kind_rules
import ./model { Kind, Model, Phase, Series }
import ./phases
import ./tokens { Place }
import ./undeclared_totals

// Whether a phase sums and spreads only flows, converts a flow in no other way, and makes its
// series a balance or a flow if its formula gives one.
pub spec fn keeps_balances(phase: Phase, own: Kind?, kinds: [Kind?]) -> Bool {
  given = if phase.formula is some(formula) { kind_in(formula, kinds) } else { none }
  (if given == :balance or given == :flow { own == given }) and every each in phase.references {
    if each.reach.adds_up() or each.reach.converts() {
      each.reach.adds_up() == (kinds.get(each.target) == some(:flow))
    }
  }
}

pub spec fn all_keep_balances(model: Model, kinds: [Kind?]) -> Bool {
  kinds.size == model.series.size and every index, series in model.series {
    every phase in series.phases {
      keeps_balances(phase, kinds[index], kinds)
        and (phase.declared_kind is none or kinds[index] == phase.declared_kind)
    }
  }
}

// Returns each series' kind, or none where a mistake hides it.
pub fn infer(
  model: Model,
  dependencies: Dependencies,
  cadences: [Cadence],
  edit found: Findings,
) -> List<Kind?> {
  claim result.size == model.series.size
  claim if not found.has_error and not result.has(none) { all_keep_balances(model, result) }

  kinds = propose(model, dependencies, edit found)

  for index, series in model.series {
    invariant if not found.has_error and not kinds.has(none) {
      every done in 0..index {
        every phase in model.series[done].phases { keeps_balances(phase, kinds[done], kinds) }
      }
    }

    check_frequency(index, series, kinds[index], cadences[index], edit found)
    for phase in series.phases {
      check_formula(model, index, phase, kinds, cadences, edit found)
    }
  }

  for group in dependencies.groups {
    if needs_declaration(model, dependencies, group, kinds, found) is some(member) {
      found.add(member, undeclared(model.series[member]))
    }
  }

  kinds
}

// Gives each series that has no declaration the kind that its formulas suggest. One whose phases
// disagree is reported, and gets none.
fn propose(model: Model, dependencies: Dependencies, edit found: Findings) -> List<Kind?> {
  claim result.size == model.series.size
  claim if not found.has_error {
    every index, series in model.series {
      every phase in series.phases {
        phase.declared_kind is none or result[index] == phase.declared_kind
      }
    }
  }

  var kinds = model.series.map(series => series.declared_kind()), disputed = Set<Int>()
  spec declared = kinds
  for index, series in model.series {
    invariant found.has_error
      or (kinds == declared and every done in 0..index {
        every phase in model.series[done].phases {
          phase.declared_kind is none or declared[done] == phase.declared_kind
        }
      })

    if disagreement(series, series.phases.map(phase => phase.declared_kind)) is some(finding) {
      found.add(index, finding)
      disputed.add(index)
      kinds[index] = none
    }
  }

  handovers = carrying.handovers(model, dependencies)
  spec undisputed = kinds
  spec had_error = found.has_error
  for group in dependencies.groups {
    invariant found.has_error or not had_error
    invariant kinds.size == undisputed.size
      and every index, kind in undisputed { kind is none or kinds[index] == kind }

    open = group.filter(member => kinds[member] is none and not disputed.has(member))
    prove every member in open { undisputed.get(member) == some(none) }
    propose_for(open, model, dependencies, handovers, edit kinds)

    has_phases = open.any(member => kinds[member] == :flow and model.series[member].phases.size > 1)
    mistaken = if has_phases {
      undeclared_totals.find_mistaken(group, model, kinds)
    } else {
      Set<Place>()
    }

    agreed = open.filter(member => {
      finding = formulas_disagree(member, model, handovers, mistaken, edit kinds) else return true
      found.add(member, finding)
      false
    })

    // The rest of a loop mustn't keep what it took from a series that has no kind after all.
    if agreed.size < open.size {
      for member in open {
        invariant kinds.size == undisputed.size
          and every index, kind in undisputed { kind is none or kinds[index] == kind }

        kinds[member] = none
      }

      propose_for(agreed, model, dependencies, handovers, edit kinds)
    }
  }

  kinds
}

// Gives kinds to some members of one group.
fn propose_for(
  members: [Int],
  model: Model,
  dependencies: Dependencies,
  handovers: Loops,
  edit kinds: List<Kind?>,
) {
  claim kinds.size == (old kinds).size
  claim every index, kind in old kinds { kind is none or kinds[index] == kind }

  if members.first() is some(first) and dependencies.is_recursive(first) {
    kind_guesses.propose(model, dependencies, members, handovers, edit kinds)
  }

  for member in members {
    if kinds[member] is none {
      kinds[member] = series_kind(model.series[member], model, kinds)
    }
  }
}

fn disagreement(series: Series, said: [Kind?]) -> Finding? {
  phases.disagreement(series, said, :mixed_kinds, kind => "a {kind.name}")
}

// A phase that reads its own series is first asked what it gives without the series' kind, since
// that may have come from another phase. `mistaken` has the running totals that were taken for
// flows.
fn formulas_disagree(
  index: Int,
  model: Model,
  handovers: Loops,
  mistaken: Set<Place>,
  edit kinds: List<Kind?>,
) -> Finding? {
  claim kinds == old kinds

  series = model.series[index]
  if series.phases.size == 1 { return none }

  proposed = kinds[index].take()
  alone = series.phases.map(phase => kind_guesses.own_kind(phase, index, model, handovers, kinds))
  kinds[index] = proposed
  disagreement(series, List.filled_by(alone.size, at => {
    if alone[at] is not none { return alone[at] }

    // No running total becomes a flow by way of another phase.
    phase = series.phases[at]
    kind = phase_kind(phase, model, kinds)
    if kind != :flow { return kind }

    formula = try phase.formula
    is_total = mistaken.has(formula.place)
      or undeclared_totals.adds_to_past(formula, Set.of([index]), model, kinds)
    if is_total { :balance } else { :flow }
  }))
}

// A phase of plain numbers takes the others' kind, if there are others.
fn series_kind(series: Series, model: Model, kinds: [Kind?]) -> Kind? {
  if series.phases.all(phase => phase.references.is_empty()) { return :ratio }
  series.phases.filter_map(phase => phase_kind(phase, model, kinds)).first()
}

// Returns a member to ask about, if a group's kinds are unknown though no mistake hides them.
fn needs_declaration(
  model: Model,
  dependencies: Dependencies,
  group: [Int],
  kinds: [Kind?],
  found: Findings,
) -> Int? {
  if group.any(member => found.is_faulty[member]) { return none }

  targets =
    group.flat_map(member => model.series[member].references().map(each => Int(each.target)))
  unknown = targets.filter(target => kinds[target] is none)
  if unknown.any(target => not dependencies.are_grouped(target, group[0])) { return none }

  // One that has an opening value is likely to be the one that the others come from.
  unknown.min_by(member => (model.series[member].opening is none, member))
}

fn undeclared(series: Series) -> Finding {
  Finding {
    code: :undeclared,
    at: series.at,
    message: "nothing says whether '{series.name}' is a balance, a flow or a ratio",
    help: "declare it, as in '{series.name}: flow = ...'",
  }
}

fn check_frequency(index: Int, series: Series, own: Kind?, cadence: Cadence, edit found: Findings) {
  kind = series.declared_kind() else return
  if own != kind { return }  // Its declarations disagree.

  if kind_rules.needs_frequency(kind) and cadence == :constant {
    found.add(index, Finding {
      code: :undeclared,
      at: series.at,
      message: "'{series.name}' is a {kind.name}, so it needs a frequency",
      help: "declare it, as in '{series.name}: monthly {kind.name}'",
    })
  }
}

fn check_formula(
  model: Model,
  index: Int,
  phase: Phase,
  kinds: [Kind?],
  cadences: [Cadence],
  edit found: Findings,
) {
  claim if old found.has_error { found.has_error }
  claim if not found.has_error and not kinds.has(none) and index < kinds.size {
    keeps_balances(phase, kinds[index], kinds)
  }

  series = model.series[index]
  for at, reference in phase.references {
    invariant found.has_error or every done in phase.references[..at] {
      if kinds.get(done.target) is some(some(kind)) { kind_rules.allows(done.reach, kind) }
    }

    if kinds[reference.target] is some(kind) and not kind_rules.allows(reference.reach, kind) {
      found.add(index, invalid_rollup(model, reference, kind))
    }
  }

  if not can_read_all(phase.references, kinds) { return }

  inferred = (formula_kind(phase, model, kinds) catch finding {
    found.add(index, finding)
    return
  }) else return

  if kinds[index] is some(given) and not can_be_called(given, inferred, phase, cadences) {
    found.add(index, Finding {
      code: :mixed_kinds,
      at: phase.at,
      message: "'{series.name}' is a {given.name}, but its formula gives a {inferred.name}",
      help: if series.declared_kind() is none {
        "its kind was inferred: try declaring it"
      } else {
        ""
      },
    })
  }
}

// A number that has a name is a ratio. If it took any kind, as one in a formula does, the same 5000
// could be added to both a monthly and a quarterly flow.
fn formula_kind(phase: Phase, model: Model, kinds: [Kind?]) -> Kind? {
  kind_of(try phase.formula, model, kinds) else Kind.ratio
}

// A declaration may say what plain numbers stand for, or that a ratio involves the period.
fn can_be_called(declared: Kind, inferred: Kind, phase: Phase, cadences: [Cadence]) -> Bool {
  claim if inferred is :balance | :flow { result == (declared == inferred) }

  if inferred != :ratio { return declared == inferred }
  declared is :ratio | :rate | :duration
    or phase.references.all(reference => cadences[reference.target] == :constant)
}

fn invalid_rollup(model: Model, reference: Reference, kind: Kind) -> Finding {
  (name, text) = (model.series[reference.target].name, model.quote(reference.place))
  Finding {
    code: :invalid_rollup,
    at: reference.place.start,
    message: "'{name}' is a {kind.name}, so {text} has no meaning",
    help: rollup_help(reference.reach, kind),
    to_add_up: (reference.target, :shift(0)),
  }
}

table rollup_help(reach: Reach, kind: Kind) -> Str {
  :window(_, _) | _                  => "only a flow adds up across time: use average, min or max"
  :year_to_date | _                  => "only a flow adds up across time: use average, min or max"
  :rollup(_, _) | :balance           => "balances are never summed across time: use last or average"
  :rollup(_, _) | :flow              => "a longer period's flow is the total of its parts: use sum"
  :rollup(_, _) | :ratio             => "roll up what it's a ratio of and then divide, or use last"
  :split(_, _)  | :balance or :ratio => "only a flow can be divided among periods: use repeat"
  :split(_, _)  | :flow              => "that would count the whole flow in each period: use spread"
  _             | _                  => "it's measured in its own periods: convert what it's a ratio of, and then divide"
}
