// Finds values that depend on themselves.
import graph { Graph }
import ./calendar { Span }
import ./dependencies { Dependencies }
import ./findings { Finding, Findings }
import ./formula { Reach, Reference }
import ./frequencies { Cadence }
import ./model { Model }
import ./phases

// A phase, with a run of months that it covers and the series that it reads in the same period.
type Line { series: Int, at: Size, months: Span, targets: List<Int> }

// Lines that all cover some month and depend on each other in it, and a path from the first line's
// series back to itself.
type Circle { lines: List<Line>, path: List<Int> }

// Reports lines that read each other within a period that they all cover. Returns a flag for each
// series, which is set if it's on such a circle.
pub fn check_same_period(model: Model, cadences: [Cadence], edit found: Findings) -> List<Bool> {
  same_period = Dependencies(model.series.map(series => {
    series.references().filter(each => reads_own_period(each.reach))
  }))

  var is_circular = List.filled(model.series.size, false), seen = Set<Size>()
  for group in same_period.groups {
    if not same_period.is_recursive(group[0]) { continue }

    lines = group.flat_map(member => lines_of(model, member, cadences[member]))
    for circle in circles_among(lines, model.timeline).sorted_by(each => each.lines[0].at) {
      if not circle.lines.any(line => seen.has(line.at)) {
        found.add(circle.path[0], explain(circle, model))
      }

      for line in circle.lines {
        seen.add(line.at)
        is_circular[line.series] = true
      }
    }
  }

  is_circular
}

// Series on a circle often lack a frequency, and then they go by their months.
fn lines_of(model: Model, index: Int, cadence: Cadence) -> List<Line> {
  series = model.series[index]
  frequency = cadence.likely_frequency(series)
  phases.lay_out(series, frequency).map(run => {
    phase = series.phases[run.phase]
    months = frequency.months_in(run.periods)
    Line { series: index, at: phase.at, months, targets: read_in_own_period(phase.references) }
  })
}

// Finds the circles in some months. Where lines would make one if they applied throughout, each
// half of the months is searched in turn, so a line's earlier circles come first.
fn circles_among(take lines: List<Line>, timeline: Span) -> List<Circle> {
  var circles = List<Circle>(), due: List<(List<Line>, Span)> = [(lines, timeline)]
  while due.pop() is some((suspects, months)) {
    for circle in take loops_among(suspects, months) {
      if circle.lines.all(line => line.months.shared_with(months) == months) {
        circles.push(circle)
      } else {
        middle = (months.first + months.last) / 2
        due.push((circle.lines, Span { ..months, first: middle + 1 }))
        due.push((circle.lines, Span { ..months, last: middle }))
      }
    }
  }

  circles
}

// The circles that there would be if each line that covers some of these months covered them all.
fn loops_among(lines: [Line], months: Span) -> List<Circle> {
  var by_node = List<List<Line>>(), nodes = Map<Int, Int>()
  for line in lines.sorted_by(each => each.at) {
    if line.months.shared_with(months).is_empty() { continue }

    if not nodes.has(line.series) {
      nodes[line.series] = by_node.size
      by_node.push([])
    }

    by_node[nodes[line.series]].push(line)
  }

  reads = Graph.of_lists(by_node.map(own => {
    own.flat_map(line => line.targets.filter_map(target => nodes.get(target)))
  }))

  components = reads.strongly_connected_components()
  groups = components.to_lists().map(members => members.sorted())
  groups.filter(group => reads.is_on_cycle(components, group[0])).map(group => {
    path = reads.shortest_path(group[0], node => node == group[0]) else panic("it's on a cycle")
    Circle {
      lines: group.flat_map(node => by_node[node]),
      path: path.map(node => by_node[node][0].series),
    }
  })
}

fn explain(circle: Circle, model: Model) -> Finding {
  names = circle.path.map(step => model.series[step].name)
  Finding {
    code: :circular,
    at: circle.lines[0].at,
    message: "'{names[0]}' depends on itself in the same period: {names.join(" -> ")}",
    help: "have one of these read an earlier period, as in {names[0]}[-1]",
  }
}

fn read_in_own_period(references: [Reference]) -> List<Int> {
  references.filter(each => reads_own_period(each.reach)).map(each => Int(each.target))
}

fn reads_own_period(reach: Reach) -> Bool {
  match reach {
    :shift(offset) => offset == 0
    :window(_, offsets) => offsets.has(0)
    :year_to_date => true
    :rollup(_, _) | :split(_, _) => false
  }
}
