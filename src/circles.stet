// Finds values that depend on themselves.
import graph { Graph }
import ./dependencies { Dependencies }
import ./findings { Finding, Findings }
import ./formula { Reach }
import ./model { Model }

// Reports series that read each other within one period. That needs no frequencies, which such
// series often lack. Returns a flag for each series, which is set if it's on such a circle.
pub fn check_same_period(model: Model, edit found: Findings) -> List<Bool> {
  reads = Graph.of_lists(model.series.map(series => {
    series.references().filter(each => reads_own_period(each.reach)).map(each => Int(each.target))
  }))

  same_period = Dependencies(reads)
  for group in same_period.groups {
    first = group[0]
    if not same_period.is_recursive(first) { continue }

    path = reads.shortest_path(first, node => node == first) else panic("it's on a cycle")
    series = model.series[first]
    found.add(first, Finding {
      code: :circular,
      at: series.at,
      message: "'{series.name}' depends on itself in the same period: "
        + path.map(step => model.series[step].name).join(" -> "),
      help: "have one of these read an earlier period, as in {series.name}[-1]",
    })
  }

  List.filled_by(model.series.size, series => same_period.is_recursive(series))
}

fn reads_own_period(reach: Reach) -> Bool {
  match reach {
    :shift(offset) => offset == 0
    :window(_, offsets) => offsets.has(0)
    :rollup(_, _) | :split(_, _) => false
  }
}
