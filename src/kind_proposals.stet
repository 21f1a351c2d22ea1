// Proposes whether each series is a balance, a flow or a ratio. It takes a declaration if there is
// one, and otherwise a guess. A series whose phases disagree is reported, and gets no kind.
import ./carrying { Loops }
import ./dependencies { Dependencies }
import ./findings { Finding, Findings }
import ./formula_kinds { phase_kind }
import ./kind_guesses
import ./model { Kind, Model, Phase, Series }
import ./phases
import ./tokens { Place }
import ./undeclared_totals

spec fn keeps_declarations(model: Model, kinds: [Kind?]) -> Bool {
  kinds.size == model.series.size and every index, series in model.series {
    every phase in series.phases {
      phase.declared_kind is none or kinds[index] == phase.declared_kind
    }
  }
}

pub fn propose(model: Model, dependencies: Dependencies, edit found: Findings) -> List<Kind?> {
  claim result.size == model.series.size
  claim if not found.has_error { keeps_declarations(model, result) }

  var kinds = declared_kinds(model, edit found)
  handovers = carrying.handovers(model, dependencies)
  for group in dependencies.groups {
    fill_in_group(group, model, dependencies, handovers, edit kinds, edit found)
  }

  kinds
}

// Each series' declared kind, or none if it has no declaration or two that disagree.
fn declared_kinds(model: Model, edit found: Findings) -> List<Kind?> {
  claim result.size == model.series.size
  claim if not found.has_error { keeps_declarations(model, result) }

  var kinds = model.series.map(series => series.declared_kind())
  spec declared = kinds
  for index, series in model.series {
    invariant found.has_error
      or (kinds == declared and every done in 0..index {
        every phase in model.series[done].phases {
          phase.declared_kind is none or declared[done] == phase.declared_kind
        }
      })

    if disagreement(series, series.phases.map(phase => phase.declared_kind)) is some(finding) {
      found.add(index, finding)
      kinds[index] = none
    }
  }

  kinds
}

// Gives a kind to each member that has no declaration, and whose phases agree on one.
fn fill_in_group(
  group: [Int],
  model: Model,
  dependencies: Dependencies,
  handovers: Loops,
  edit kinds: List<Kind?>,
  edit found: Findings,
) {
  claim kinds.size == (old kinds).size
  claim every index, kind in old kinds { kind is none or kinds[index] == kind }
  claim if old found.has_error { found.has_error }

  open = group.filter(each => kinds[each] is none and model.series[each].declared_kind() is none)
  kind_guesses.guess(open, model, dependencies, handovers, edit kinds)

  disputes = disputes_among(open, group, model, handovers, kinds)
  if disputes.is_empty() { return }

  for member, finding in disputes { found.add(member, finding) }

  // A dispute shows only once the loop has been guessed, and by then the other members may have
  // taken their kinds from the disputed one. So they're guessed again without it.
  for member in open {
    invariant kinds.size == (old kinds).size
      and every index, kind in old kinds { kind is none or kinds[index] == kind }

    kinds[member] = none
  }

  agreed = open.filter(member => not disputes.has(member))
  kind_guesses.guess(agreed, model, dependencies, handovers, edit kinds)
}

// A finding for each of the guessed members of a group whose phases give different kinds.
fn disputes_among(
  guessed: [Int],
  group: [Int],
  model: Model,
  handovers: Loops,
  kinds: [Kind?],
) -> Map<Int, Finding> {
  with_phases = guessed.filter(member => model.series[member].phases.size > 1)
  mistaken = if with_phases.any(member => kinds[member] == :flow) {
    undeclared_totals.find_mistaken(group, model, kinds)
  } else {
    Set<Place>()
  }

  var disputes = Map<Int, Finding>()
  for member in with_phases {
    series = model.series[member]
    said = series.phases.map(phase => said_by(phase, member, model, handovers, mistaken, kinds))
    if disagreement(series, said) is some(finding) { disputes[member] = finding }
  }

  disputes
}

// The kind that one phase says series `index` has. `mistaken` has the places of the running totals
// that were taken for flows.
fn said_by(
  phase: Phase,
  index: Int,
  model: Model,
  handovers: Loops,
  mistaken: Set<Place>,
  kinds: [Kind?],
) -> Kind? {
  formula = try phase.formula
  if kind_guesses.own_kind(formula, index, model, handovers, kinds) is some(kind) { return kind }

  kind = phase_kind(phase, model, kinds)
  if kind != :flow { return kind }

  // No running total becomes a flow by way of another phase.
  is_total = mistaken.has(formula.place)
    or undeclared_totals.adds_to_past(formula, Set.of([index]), model, kinds)
  if is_total { :balance } else { :flow }
}

fn disagreement(series: Series, said: [Kind?]) -> Finding? {
  phases.disagreement(series, said, :mixed_kinds, kind => "a {kind.name}")
}
