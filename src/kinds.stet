// Works out whether each series is a balance, a flow or a ratio, and refuses formulas that have no
// meaning for those kinds.
import ./dependencies { Dependencies }
import ./findings { Finding, Findings }
import ./formula { Expression, Factor, Reach, Reference }
import ./frequencies { Cadence }
import ./kind_guesses
import ./kind_rules
import ./model { Kind, Model, Series }
import ./tokens { Place }

// Returns each series' kind, or none where a mistake hides it.
pub fn infer(
  model: Model,
  dependencies: Dependencies,
  cadences: [Cadence],
  edit found: Findings,
) -> List<Kind?> {
  claim result.size == model.series.size

  var kinds = model.series.map(series => series.declared_kind)
  handed = kind_guesses.handovers(model)
  for group in dependencies.groups {
    if dependencies.is_recursive(group[0]) {
      dependencies.propagate(group, member => {
        if kinds[member] is not none { return false }
        kinds[member] = kind_guesses.propose(model, member, kinds, handed)
        kinds[member] is not none
      })
    }

    for member in group {
      kind = check_series(model, member, kinds, cadences, edit found)
      if kinds[member] is none { kinds[member] = kind }
    }

    if needs_declaration(model, dependencies, group, kinds, found) is some(member) {
      found.add(member, undeclared(model.series[member]))
    }
  }

  kinds
}

// Returns a member to ask about, if a group's kinds are unknown though no mistake hides them.
fn needs_declaration(
  model: Model,
  dependencies: Dependencies,
  group: [Int],
  kinds: [Kind?],
  found: Findings,
) -> Int? {
  if group.any(member => found.is_faulty[member]) { return none }

  targets = group.flat_map(member => model.series[member].references.map(each => Int(each.target)))
  unknown = targets.filter(target => kinds[target] is none)
  if unknown.any(target => not dependencies.are_grouped(target, group[0])) { return none }

  // One that has an opening value is likely to be the one that the others come from.
  unknown.min_by(member => (model.series[member].opening is none, member))
}

fn undeclared(series: Series) -> Finding {
  Finding {
    code: :undeclared,
    at: series.at,
    message: "nothing says whether '{series.name}' is a balance, a flow or a ratio",
    help: "declare it, as in '{series.name}: flow = ...'",
  }
}

// Returns the kind that a series' formula gives it, unless that's hidden by a mistake.
fn check_series(
  model: Model,
  index: Int,
  kinds: [Kind?],
  cadences: [Cadence],
  edit found: Findings,
) -> Kind? {
  series = model.series[index]
  if kinds[index] is some(kind)
      and kind_rules.needs_frequency(kind)
      and cadences[index] == :constant {
    found.add(index, Finding {
      code: :undeclared,
      at: series.at,
      message: "'{series.name}' is a {kind.name}, so it needs a frequency",
      help: "declare it, as in '{series.name}: monthly {kind.name}'",
    })
  }

  var can_check = true
  for reference in series.references {
    match kinds[reference.target] {
      some(kind) if kind_rules.allows(reference.reach, kind) => continue
      some(kind) => found.add(index, invalid_rollup(model, reference, kind))
      none => {}
    }

    can_check = false
  }

  if not can_check { return none }

  kind = kind_of(try series.formula, model, kinds) catch finding {
    found.add(index, finding)
    return none
  }

  // A number that has a name is a ratio. If it took any kind, as one in a formula does, the same
  // 5000 could be added to both a monthly and a quarterly flow.
  inferred = kind else Kind.ratio
  if kinds[index] is some(given) and not can_be_called(given, inferred, series, cadences) {
    found.add(index, Finding {
      code: :mixed_kinds,
      at: series.at,
      message: "'{series.name}' is a {given.name}, but its formula gives a {inferred.name}",
      help: if series.declared_kind is none {
        "its kind was inferred: try declaring it"
      } else {
        ""
      },
    })
  }

  inferred
}

// A declaration may say what plain numbers stand for, or that a ratio involves the period.
fn can_be_called(declared: Kind, inferred: Kind, series: Series, cadences: [Cadence]) -> Bool {
  claim if inferred == :balance { result == (declared == :balance) }

  if inferred != :ratio { return declared == inferred }
  declared is :ratio | :rate | :duration
    or series.references.all(reference => cadences[reference.target] == :constant)
}

// Returns none for a plain number, which takes the kind of whatever it's added to or compared with.
// Every series that the expression reads has to have a kind.
pub fn kind_of(expression: Expression, model: Model, kinds: [Kind?]) -> Kind? {
  match expression.form {
    :number => none
    :reference(reference) => kind_read(reference, kinds)
    :change(one, _) => kind_rules.change_in(kind_read(one, kinds))
    :sum(terms) => combine(with_kinds(terms, model, kinds), model, is_sum: true)
    :one_plus(terms) => {
      parts = with_kinds(terms, model, kinds)
      is_factor = not parts.is_empty() and parts.all(part => part.kind is :ratio | :rate)
      if is_factor { :ratio } else { combine(parts, model, is_sum: true) }
    }
    :extreme(choices) => combine(with_kinds(choices, model, kinds), model, is_sum: false)
    :product(factors) => kind_of_product(factors, expression.place, model, kinds)
  }
}

fn kind_read(reference: Reference, kinds: [Kind?]) -> Kind {
  kinds[reference.target] else panic("a formula is checked once all that it reads has a kind")
}

type Part { kind: Kind, place: Place }

// Leaves out the plain numbers.
fn with_kinds(expressions: [Expression], model: Model, kinds: [Kind?]) -> List<Part> {
  expressions.filter_map(each => Part { kind: try kind_of(each, model, kinds), place: each.place })
}

fn combine(parts: [Part], model: Model, is_sum: Bool) -> Kind? {
  first = try parts.first()
  var total = first.kind
  for part in parts[1..] {
    if part.kind == total { continue }
    if is_sum and kind_rules.add(total, part.kind) is some(kind) {
      total = kind
      continue
    }

    verb = if is_sum { "added or subtracted" } else { "compared" }
    has_ratio = first.kind == :ratio or part.kind == :ratio
    fail Finding {
      code: :mixed_kinds,
      at: part.place.start,
      message: "{model.quote(first.place)} is a {first.kind.name} and {model.quote(part.place)} "
        + "is a {part.kind.name}, so they can't be {verb}",
      help: if has_ratio { named_number_help } else { "" },
    }
  }

  total
}

const named_number_help =
  "a named number is a ratio unless it's declared, " + "as in 'rent: monthly flow = 5000'"

fn kind_of_product(factors: [Factor], place: Place, model: Model, kinds: [Kind?]) -> Kind? {
  var above = List<Kind>(), below = List<Kind>()
  for factor in factors {
    kind = kind_of(factor.value, model, kinds) else continue
    if factor.divides { below.push(kind) } else { above.push(kind) }
  }

  if above.is_empty() and below.is_empty() { return none }
  if kind_rules.multiply(above, below) is some(kind) { return kind }

  top = if above.is_empty() {
    "a number"
  } else {
    above.map(kind => "a {kind.name}").join(" times ")
  }

  bottom = below.map(kind => " divided by a {kind.name}").join("")
  fail Finding {
    code: :mixed_kinds,
    at: place.start,
    message: "{model.quote(place)} is {top}{bottom}, which isn't a balance, a flow or a ratio",
    help: "a price per unit is a ratio, and an amount per head per period is a rate",
  }
}

fn invalid_rollup(model: Model, reference: Reference, kind: Kind) -> Finding {
  (name, text) = (model.series[reference.target].name, model.quote(reference.place))
  Finding {
    code: :invalid_rollup,
    at: reference.place.start,
    message: "'{name}' is a {kind.name}, so {text} has no meaning",
    help: rollup_help(reference.reach, kind),
  }
}

table rollup_help(reach: Reach, kind: Kind) -> Str {
  :window(_, _) | _                  => "only a flow adds up across time: use average, min or max"
  :rollup(_, _) | :balance           => "balances are never summed across time: use last or average"
  :rollup(_, _) | :flow              => "a longer period's flow is the total of its parts: use sum"
  :rollup(_, _) | :ratio             => "roll up what it's a ratio of and then divide, or use last"
  :split(_, _)  | :balance or :ratio => "only a flow can be divided among periods: use repeat"
  :split(_, _)  | :flow              => "that would count the whole flow in each period: use spread"
  _             | _                  => "it's measured in its own periods: convert what it's a ratio of, and then divide"
}
