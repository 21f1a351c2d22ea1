// Runs every check on a model.
import ./balances
import ./circles
import ./dependencies
import ./findings { Finding, Findings }
import ./frequencies { Cadence }
import ./kinds
import ./model { Kind, Model }

pub data Summary { name: Text, kind: Kind?, cadence: Cadence }

pub data Analysis { findings: List<Finding>, series: List<Summary> }

pub fn analyze(model: Model) -> Analysis {
  var found = Findings(model.series.size)
  needs = dependencies.of_model(model)
  circles.check_same_period(model, edit found)
  cadences = frequencies.infer(model, needs, edit found)
  inferred = kinds.infer(model, needs, cadences, edit found)
  balances.check(model, inferred, cadences, edit found)

  var summaries = List<Summary>()
  for index, series in model.series {
    if series.is_named {
      summaries.push(Summary { name: series.name, kind: inferred[index], cadence: cadences[index] })
    }
  }

  Analysis { findings: found.all, series: summaries }
}
