// Runs every check on a model.
import ./balances
import ./calendar { Span }
import ./circles
import ./coverage { Coverage }
import ./dependencies { Dependencies }
import ./findings { Finding, Findings }
import ./flows
import ./frequencies { Cadence }
import ./gaps
import ./guarantees
import ./kinds
import ./model { Kind, Model }
import ./overlap_helps
import ./ranges
import ./schedules

pub data Summary {
  name: Text,
  kind: Kind?,
  cadence: Cadence,

  // The runs of periods in which it's defined, of which a constant has none. It's none if there's
  // an error in the series or in one that it depends on, since its values then mean nothing.
  range: List<Span>?,
}

pub data Analysis { findings: List<Finding>, series: List<Summary> }

pub fn analyze(model: Model) -> Analysis {
  // What's listed is what was examined, and no series with a name is left out.
  spec examined = examine(model)
  claim result.findings == examined.found.all
  claim every summary in result.series {
    any index, series in model.series {
      summary.name == series.name
        and summary.kind == examined.kinds[index]
        and summary.cadence == examined.cadences[index]
        and (summary.range is none or summary.range == examined.covered.range(index))
    }
  }

  claim every series in model.series {
    if series.is_named { result.series.any(summary => summary.name == series.name) }
  }

  outcome = examine(model)
  is_spoiled = outcome.needs.with_dependents(outcome.found.is_faulty)
  var summaries = List<Summary>()
  for index, series in model.series {
    if not series.is_named { continue }

    summaries.push(Summary {
      name: series.name,
      kind: outcome.kinds[index],
      cadence: outcome.cadences[index],
      range: if is_spoiled[index] { none } else { outcome.covered.range(index) },
    })
  }

  Analysis { findings: outcome.found.all, series: summaries }
}

// All that the checks work out, for every series, with or without a name.
type Outcome {
  found: Findings,
  needs: Dependencies,
  cadences: List<Cadence>,
  kinds: List<Kind?>,
  is_running: List<Bool>,
  covered: Coverage,
}

fn examine(model: Model) -> Outcome {
  claim result.kinds.size == model.series.size
  claim guarantees.ranges_are_defined(model, result.cadences, result.covered)
  claim if not result.found.has_error { guarantees.frequencies_agree(model, result.cadences) }
  claim if not result.found.has_error { guarantees.periods_have_one_phase(model, result.cadences) }
  claim if not result.found.has_error { kinds.all_keep_balances(model, result.kinds) }
  claim if not result.found.has_error {
    guarantees.balances_are_not_summed(guarantees.Inferred {
      model,
      cadences: result.cadences,
      kinds: result.kinds,
      is_running: result.is_running,
    })
  }

  var found = Findings(model.series.size)
  needs = dependencies.of_model(model)
  cadences = frequencies.infer(model, needs, edit found)
  is_circular = circles.check_same_period(model, cadences, edit found)
  frequencies.check_undeclared(model, needs, cadences, edit found)
  inferred = kinds.infer(model, needs, cadences, edit found)
  is_running = balances.check(model, needs, inferred, cadences, edit found)
  flows.check(model, needs, inferred, edit found)
  overlap_helps.mend(model, needs, inferred, edit found)
  planned = schedules.plan(model, cadences, edit found)
  covered = ranges.compute(model, needs, planned, is_circular, edit found)
  gaps.check(model, needs, cadences, covered, edit found)
  if not found.has_error and (cadences.has(:unknown) or inferred.has(none)) {
    panic("only a mistake hides a frequency or a kind")
  }

  prove guarantees.ranges_are_defined(model, cadences, covered) by {
    faithful_ranges_are_defined(model, cadences, covered)
  }

  Outcome { found, needs, cadences, kinds: inferred, is_running, covered }
}

// This is a lemma so that its long search doesn't depend on the other checks in `examine`.
proof fn faithful_ranges_are_defined(model: Model, cadences: [Cadence], covered: Coverage) {
  require frequencies.known_ones_fit(model, cadences)
  require schedules.are_faithful(covered.schedules, model, cadences)
  claim guarantees.ranges_are_defined(model, cadences, covered)
}
