// Checks each formula against the kinds that kind_proposals.stet gives, and refuses those that have
// no meaning for them.
import ./dependencies { Dependencies }
import ./findings { Finding, Findings }
import ./formula { Reach, Reference }
import ./formula_kinds { can_read_all, kind_in, kind_of }
import ./frequencies { Cadence }
import ./kind_proposals
import ./kind_rules
import ./model { Kind, Model, Phase, Series }

// Whether a phase sums and spreads only flows, converts a flow in no other way, and makes its
// series a balance or a flow if its formula gives one.
pub spec fn keeps_balances(phase: Phase, own: Kind?, kinds: [Kind?]) -> Bool {
  given = if phase.formula is some(formula) { kind_in(formula, kinds) } else { none }
  (if given == :balance or given == :flow { own == given }) and every each in phase.references {
    if each.reach.adds_up() or each.reach.converts() {
      each.reach.adds_up() == (kinds.get(each.target) == some(:flow))
    }
  }
}

pub spec fn all_keep_balances(model: Model, kinds: [Kind?]) -> Bool {
  kinds.size == model.series.size and every index, series in model.series {
    every phase in series.phases {
      keeps_balances(phase, kinds[index], kinds)
        and (phase.declared_kind is none or kinds[index] == phase.declared_kind)
    }
  }
}

// Returns each series' kind, or none where a mistake hides it.
pub fn infer(
  model: Model,
  dependencies: Dependencies,
  cadences: [Cadence],
  edit found: Findings,
) -> List<Kind?> {
  claim result.size == model.series.size
  claim if not found.has_error and not result.has(none) { all_keep_balances(model, result) }

  kinds = kind_proposals.propose(model, dependencies, edit found)

  for index, series in model.series {
    invariant if not found.has_error and not kinds.has(none) {
      every done in 0..index {
        every phase in model.series[done].phases { keeps_balances(phase, kinds[done], kinds) }
      }
    }

    check_frequency(index, series, kinds[index], cadences[index], edit found)
    for phase in series.phases {
      check_formula(model, index, phase, kinds, cadences, edit found)
    }
  }

  for group in dependencies.groups {
    if needs_declaration(model, dependencies, group, kinds, found) is some(member) {
      found.add(member, undeclared(model.series[member]))
    }
  }

  kinds
}

// Returns a member to ask about, if a group's kinds are unknown though no mistake hides them.
fn needs_declaration(
  model: Model,
  dependencies: Dependencies,
  group: [Int],
  kinds: [Kind?],
  found: Findings,
) -> Int? {
  if group.any(member => found.is_faulty[member]) { return none }

  targets =
    group.flat_map(member => model.series[member].references().map(each => Int(each.target)))
  unknown = targets.filter(target => kinds[target] is none)
  if unknown.any(target => not dependencies.are_grouped(target, group[0])) { return none }

  // One that has an opening value is likely to be the one that the others come from.
  unknown.min_by(member => (model.series[member].opening is none, member))
}

fn undeclared(series: Series) -> Finding {
  Finding {
    code: :undeclared,
    at: series.at,
    message: "nothing says whether '{series.name}' is a balance, a flow or a ratio",
    help: "declare it, as in '{series.name}: flow = ...'",
  }
}

fn check_frequency(index: Int, series: Series, own: Kind?, cadence: Cadence, edit found: Findings) {
  kind = series.declared_kind() else return
  if own != kind { return }  // Its declarations disagree.

  if kind_rules.needs_frequency(kind) and cadence == :constant {
    found.add(index, Finding {
      code: :undeclared,
      at: series.at,
      message: "'{series.name}' is a {kind.name}, so it needs a frequency",
      help: "declare it, as in '{series.name}: monthly {kind.name}'",
    })
  }
}

fn check_formula(
  model: Model,
  index: Int,
  phase: Phase,
  kinds: [Kind?],
  cadences: [Cadence],
  edit found: Findings,
) {
  claim if old found.has_error { found.has_error }
  claim if not found.has_error and not kinds.has(none) and index < kinds.size {
    keeps_balances(phase, kinds[index], kinds)
  }

  series = model.series[index]
  for at, reference in phase.references {
    invariant found.has_error or every done in phase.references[..at] {
      if kinds.get(done.target) is some(some(kind)) { kind_rules.allows(done.reach, kind) }
    }

    if kinds[reference.target] is some(kind) and not kind_rules.allows(reference.reach, kind) {
      found.add(index, invalid_rollup(model, reference, kind))
    }
  }

  if not can_read_all(phase.references, kinds) { return }

  inferred = (formula_kind(phase, model, kinds) catch finding {
    found.add(index, finding)
    return
  }) else return

  if kinds[index] is some(given) and not can_be_called(given, inferred, phase, cadences) {
    found.add(index, Finding {
      code: :mixed_kinds,
      at: phase.at,
      message: "'{series.name}' is a {given.name}, but its formula gives a {inferred.name}",
      help: if series.declared_kind() is none {
        "its kind was inferred: try declaring it"
      } else {
        ""
      },
    })
  }
}

// A number that has a name is a ratio. If it took any kind, as one in a formula does, the same 5000
// could be added to both a monthly and a quarterly flow.
fn formula_kind(phase: Phase, model: Model, kinds: [Kind?]) -> Kind? {
  kind_of(try phase.formula, model, kinds) else Kind.ratio
}

// A declaration may say what plain numbers stand for, or that a ratio involves the period.
fn can_be_called(declared: Kind, inferred: Kind, phase: Phase, cadences: [Cadence]) -> Bool {
  claim if inferred is :balance | :flow { result == (declared == inferred) }

  if inferred != :ratio { return declared == inferred }
  declared is :ratio | :rate | :duration
    or phase.references.all(reference => cadences[reference.target] == :constant)
}

fn invalid_rollup(model: Model, reference: Reference, kind: Kind) -> Finding {
  (name, text) = (model.series[reference.target].name, model.quote(reference.place))
  Finding {
    code: :invalid_rollup,
    at: reference.place.start,
    message: "'{name}' is a {kind.name}, so {text} has no meaning",
    help: rollup_help(reference.reach, kind),
    to_add_up: (reference.target, :shift(0)),
  }
}

table rollup_help(reach: Reach, kind: Kind) -> Str {
  :window(_, _) | _                  => "only a flow adds up across time: use average, min or max"
  :year_to_date | _                  => "only a flow adds up across time: use average, min or max"
  :rollup(_, _) | :balance           => "balances are never summed across time: use last or average"
  :rollup(_, _) | :flow              => "a longer period's flow is the total of its parts: use sum"
  :rollup(_, _) | :ratio             => "roll up what it's a ratio of and then divide, or use last"
  :split(_, _)  | :balance or :ratio => "only a flow can be divided among periods: use repeat"
  :split(_, _)  | :flow              => "that would count the whole flow in each period: use spread"
  _             | _                  => "it's measured in its own periods: convert what it's a ratio of, and then divide"
}
