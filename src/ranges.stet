// Finds the periods in which each series is defined, by visiting each period after those that it
// needs. On the way it meets any circle that passes through other periods.
import ./coverage { Cell, Coverage, Schedule }
import ./dependencies { Dependencies }
import ./findings { Finding, Findings }
import ./model { Model }

// Each cell needs the next, and the last is the first again.
type Circle { cells: List<Cell> }

// A cell that's being visited, and how far it has got through what it needs.
type Visit { cell: Cell, link: Size = 0, period_offset: Size = 0 }

// `is_circular` flags the series whose circles have been reported already.
pub fn compute(
  model: Model,
  dependencies: Dependencies,
  take schedules: List<Schedule?>,
  is_circular: [Bool],
  edit found: Findings,
) -> Coverage {
  claim result.schedules == old schedules

  var covered = Coverage(schedules)
  for group in dependencies.groups {
    if group.any(member => is_circular[member]) { continue }

    order = visiting_order(group, dependencies, covered.schedules) catch circle {
      found.add(circle.cells[0].series, explain(circle, model, covered.schedules))
      continue
    }

    for cell in order { covered.compute(cell) }
  }

  covered
}

// A depth-first search, with a stack of its own since a path can be as long as the timeline.
fn visiting_order(group: [Int], dependencies: Dependencies, schedules: [Schedule?]) -> List<Cell> {
  starts = group.flat_map(member => own_cells(member, schedules))
  if not dependencies.is_recursive(group[0]) { return starts }

  var order = List<Cell>(), is_finished = Map<Cell, Bool>(), path = List<Visit>()
  for start in starts {
    if is_finished.has(start) { continue }
    is_finished[start] = false
    path.push(Visit { cell: start })

    while edit path.last() is some(visit) {
      cell = visit.cell
      needed = visit.next_need(schedules) else {
        is_finished[cell] = true
        order.push(cell)
        _ = path.pop()
        continue
      }

      is_to_compute = dependencies.are_grouped(needed.series, cell.series)
        and schedules[needed.series] is some(schedule)
        and schedule.own.has(needed.period)
      if not is_to_compute { continue }

      match is_finished.get(needed) {
        some(true) => {}
        some(false) => fail circle_from(needed, path)
        none => {
          is_finished[needed] = false
          path.push(Visit { cell: needed })
        }
      }
    }
  }

  order
}

fn own_cells(series: Int, schedules: [Schedule?]) -> List<Cell> {
  schedule = schedules[series] else return []
  schedule.runs.flat_map(run => {
    List.filled_by(run.periods.last - run.periods.first + 1, offset => {
      Cell { series, period: run.periods.first + offset }
    })
  })
}

fn Visit.next_need(edit self, schedules: [Schedule?]) -> Cell? {
  schedule = schedules[@cell.series] else panic("only a series with a schedule has periods")
  link = try schedule.links[schedule.phase_in(@cell.period)].get(@link)
  needed = link.needed(schedule.frequency, @cell.period)
  period = needed.first + @period_offset
  if period < needed.last {
    @period_offset += 1
  } else {
    @link += 1
    @period_offset = 0
  }

  Cell { series: link.target, period }
}

fn circle_from(cell: Cell, path: [Visit]) -> Circle {
  start = path.find_where(visit => visit.cell == cell) else panic("it's unfinished, so it's there")
  Circle { cells: path[start..].map(visit => visit.cell) + [cell] }
}

fn explain(circle: Circle, model: Model, schedules: [Schedule?]) -> Finding {
  steps = circle.cells.map(cell => {
    schedule = schedules[cell.series] else panic("only a series with a schedule has periods")
    "{model.series[cell.series].name} in {schedule.frequency.period_text(cell.period)}"
  })

  start = circle.cells[0]
  series = model.series[start.series]
  schedule = schedules[start.series] else panic("only a series with a schedule has periods")
  Finding {
    code: :circular,
    at: series.phases[schedule.phase_in(start.period)].at,
    message: "'{series.name}' depends on itself: {steps.join(" -> ")}",
    help: "have one of these read an earlier period",
  }
}
