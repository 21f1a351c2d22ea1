// A help that says to sum or spread a flow is written before it's known whether that flow overlaps.
// This replaces the ones that would be bad advice.
import ./dependencies { Dependencies }
import ./findings { Findings }
import ./formula_kinds { formulas_with_kinds }
import ./model { Kind, Model }
import ./overlaps { is_trailing_total, overlap_help }

pub fn mend(model: Model, dependencies: Dependencies, kinds: [Kind?], edit found: Findings) {
  advised = found.all.map(finding => finding.to_add_up)
  if advised.all(each => each is none) { return }

  // Unlike flows.stet, this looks past other mistakes, and at overlaps that have been reported.
  formulas = model.series.map(series => formulas_with_kinds(series, model, kinds))
  traced = overlaps.trace(model, kinds, dependencies, formulas, (edit _, _) => {})
  for index, each in advised {
    (series, reach) = each else continue
    may_be_flow = kinds[series] is none or kinds[series] == :flow
    if may_be_flow and (is_trailing_total(reach) or traced.by_series[series].is_any()) {
      found.set_help(index, overlap_help)
    }
  }
}
