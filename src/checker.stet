// Runs every check on a model.
import ./balances
import ./calendar { Span }
import ./circles
import ./dependencies
import ./findings { Finding, Findings }
import ./frequencies { Cadence }
import ./gaps
import ./kinds
import ./model { Kind, Model }
import ./ranges
import ./schedules

pub data Summary {
  name: Text,
  kind: Kind?,
  cadence: Cadence,

  // The runs of periods in which it's defined, of which a constant has none. It's none if there's
  // an error in the series or in one that it depends on, since its values then mean nothing.
  range: List<Span>?,
}

pub data Analysis { findings: List<Finding>, series: List<Summary> }

pub fn analyze(model: Model) -> Analysis {
  var found = Findings(model.series.size)
  needs = dependencies.of_model(model)
  is_circular = circles.check_same_period(model, edit found)
  cadences = frequencies.infer(model, needs, edit found)
  inferred = kinds.infer(model, needs, cadences, edit found)
  balances.check(model, inferred, cadences, edit found)
  planned = schedules.plan(model, cadences, edit found)
  covered = ranges.compute(model, needs, planned, is_circular, edit found)
  gaps.check(model, needs, covered, edit found)

  is_spoiled = needs.with_dependents(found.is_faulty)
  var summaries = List<Summary>()
  for index, series in model.series {
    if not series.is_named { continue }

    summaries.push(Summary {
      name: series.name,
      kind: inferred[index],
      cadence: cadences[index],
      range: if is_spoiled[index] { none } else { covered.range(index) },
    })
  }

  Analysis { findings: found.all, series: summaries }
}
