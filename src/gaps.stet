// Explains the periods that have no value: missing opening values, references beyond the timeline,
// and series that are left with nothing.
import ./calendar { Span }
import ./coverage { Cell, Coverage, Link, Schedule }
import ./dependencies { Dependencies }
import ./findings { Finding, Findings }
import ./frequencies { Cadence }
import ./hidden_openings
import ./model { Model }

type Edge = start | end

// Periods that `reader` needs from the link's target, which has no values so early or so late.
type Gap { reader: Int, link: Link, edge: Edge, periods: Span }

pub fn check(
  model: Model,
  dependencies: Dependencies,
  cadences: [Cadence],
  covered: Coverage,
  edit found: Findings,
) {
  for group in dependencies.groups {
    check_openings(model, dependencies, group, covered, edit found)
    hidden_openings.check(model, dependencies, group, cadences, covered, edit found)
    for member in group {
      check_timeline(model, dependencies, member, covered, edit found)
    }
  }

  check_never_defined(model, dependencies, covered, edit found)
}

fn gaps_of(reader: Int, edge: Edge, covered: Coverage) -> List<Gap> {
  schedule = covered.schedules[reader] else return []
  schedule.runs.flat_map(run => {
    schedule.links[run.phase].filter_map(link => {
      known = try covered.schedules[link.target]?.known
      periods = beyond(schedule.extent_of(link, run.periods), known, edge)
      if periods.is_empty() { none } else { Gap { reader, link, edge, periods } }
    })
  })
}

// The part of a span that's before the start of `limits`, or after its end.
fn beyond(span: Span, limits: Span, edge: Edge) -> Span {
  match edge {
    :start => Span { ..span, last: min(span.last, limits.first - 1) }
    :end => Span { ..span, first: max(span.first, limits.last + 1) }
  }
}

// Keeps the gap in each target that reaches furthest, since filling that fills the others.
fn furthest(gaps: [Gap]) -> List<Gap> {
  var by_target = Map<Int, Gap>()
  for gap in gaps {
    edit kept = by_target.get_or_insert(gap.link.target, gap)
    is_further = match gap.edge {
      :start => gap.periods.first < kept.periods.first
      :end => gap.periods.last > kept.periods.last
    }

    if is_further { kept = gap }
  }

  by_target.values()
}

// Series that depend on each other can't start without the earlier values that they read.
fn check_openings(
  model: Model,
  dependencies: Dependencies,
  group: [Int],
  covered: Coverage,
  edit found: Findings,
) {
  gaps = group.flat_map(member => gaps_of(member, :start, covered))
  for gap in furthest(gaps.filter(each => is_recursive(each, dependencies))) {
    found.add(gap.reader, Finding {
      code: :missing_opening,
      at: gap.link.at,
      message: "'{model.series[gap.link.target].name}' builds on its own past, but has no "
        + "opening value for {gap.link.frequency.span_text(gap.periods)}",
      help: filling_advice(model, gap.link.target, gap.periods, covered),
    })
  }
}

fn is_recursive(gap: Gap, dependencies: Dependencies) -> Bool {
  dependencies.are_grouped(gap.reader, gap.link.target)
}

fn check_timeline(
  model: Model,
  dependencies: Dependencies,
  reader: Int,
  covered: Coverage,
  edit found: Findings,
) {
  for edge in Edge.all {
    for gap in furthest(gaps_of(reader, edge, covered)) {
      if edge == :start and is_recursive(gap, dependencies) { continue }  // That's an error.

      frequency = gap.link.frequency
      outside = beyond(gap.periods, frequency.periods_within(model.timeline), edge)
      if outside.is_empty() { continue }

      found.add(reader, Finding {
        code: :beyond_timeline,
        at: gap.link.at,
        message: "'{model.series[reader].name}' needs '{model.series[gap.link.target].name}' for "
          + "{frequency.span_text(outside)}, beyond the {edge.name} of the timeline",
        help: filling_advice(model, gap.link.target, outside, covered)
          + shortening_advice(model, reader, edge, covered),
      })
    }
  }
}

// Advises the `opening` or `closing` line that would give a series these periods, which aren't its
// own, if there is such a line.
fn filling_advice(model: Model, series: Int, periods: Span, covered: Coverage) -> Text {
  (name, schedule) = (model.series[series].name, schedule_of(series, covered))
  if periods.first == schedule.own.first - 1 { return "write 'opening {name}'" }
  if periods.last == schedule.own.last + 1 { return "write 'closing {name}'" }

  (head, period) = if periods.first < schedule.own.first {
    ("opening {name} from", periods.first)
  } else {
    ("closing {name} to", periods.last)
  }

  if schedule.frequency.is_writable(period) {
    "write '{head} {schedule.frequency.period_text(period)}'"
  } else {
    "use a shorter shift (years run from 0001 to 9999)"
  }
}

fn shortening_advice(model: Model, series: Int, edge: Edge, covered: Coverage) -> Text {
  if not model.series[series].is_named or model.series[series].phases.size > 1 { return "" }

  runs = covered.range(series)
  if runs.is_empty() { return "" }

  frequency = schedule_of(series, covered).frequency
  limit = match edge {
    :start => "from {frequency.period_text(runs[0].first)}"
    :end => "to {frequency.period_text(runs[runs.size - 1].last)}"
  }

  ", or accept the shorter range with '{limit}' before the '='"
}

fn schedule_of(series: Int, covered: Coverage) -> read Schedule {
  covered.schedules[series] else panic("a series with periods has a schedule")
}

// Reports the first series on each path that has a phase with no value at all, if no other error
// explains it.
fn check_never_defined(
  model: Model,
  dependencies: Dependencies,
  covered: Coverage,
  edit found: Findings,
) {
  var is_explained = dependencies.with_dependents(found.is_faulty)
  for group in dependencies.groups {
    is_inherited = group.any(member => {
      is_explained[member]
        or not model.series[member].reads_only(target => not is_explained[target])
    })

    if not is_inherited {
      empty =
        group.first_where(member => not empty_phases(member, covered).is_empty()) else continue
      for finding in never_defined(model, empty, covered) { found.add(empty, finding) }
    }

    for member in group { is_explained[member] = true }
  }
}

// The phases that have no value in any period, each with its first period.
fn empty_phases(series: Int, covered: Coverage) -> Map<Size, Int> {
  var empty = Map<Size, Int>(), has_value = Set<Size>()
  schedule = covered.schedules[series] else return empty
  for run in schedule.runs {
    if covered.has_any(series, run.periods) {
      has_value.add(run.phase)
    } else {
      _ = empty.get_or_insert(run.phase, run.periods.first)
    }
  }

  empty.retain((phase, _) => not has_value.has(phase))
  empty
}

// Explains each empty phase, apart from those that are empty because another is.
fn never_defined(model: Model, series: Int, covered: Coverage) -> List<Finding> {
  (schedule, empty) = (schedule_of(series, covered), empty_phases(series, covered))
  findings = empty.filter_map((phase, period) => {
    start = Cell { series, period }
    cause = cause_of(start, covered, cell => {
      cell.series == series
        and schedule.phase_in(cell.period) != phase
        and empty.has(schedule.phase_in(cell.period))
    })

    explain_empty(model, start, try cause, covered)
  })

  if not findings.is_empty() { return findings }

  // Each is empty because of another, so the earliest is followed to the end.
  start = Cell { series, period: empty.values()[0] }
  cause = cause_of(start, covered, _ => false) else panic("nothing else explains it")
  [explain_empty(model, start, cause, covered)]
}

// Follows what's missing to a period that no formula covers, or returns none on meeting one that's
// explained already. This ends, as there's no circle.
fn cause_of(start: Cell, covered: Coverage, is_explained: fn(Cell) -> Bool) -> Cell? {
  var cause = start
  while schedule_of(cause.series, covered).own.has(cause.period) {
    if is_explained(cause) { return none }

    cause = covered.first_missing(schedule_of(cause.series, covered), cause.period) else {
      panic("a period that has all it needs is computed")
    }
  }

  cause
}

fn explain_empty(model: Model, start: Cell, cause: Cell, covered: Coverage) -> Finding {
  (series, schedule) = (model.series[start.series], schedule_of(start.series, covered))
  scope = if series.phases.size > 1 { " of this phase" } else { "" }
  first = schedule.frequency.period_text(start.period)
  needed = schedule_of(cause.series, covered).frequency.period_text(cause.period)
  Finding {
    code: :never_defined,
    at: series.phases[schedule.phase_in(start.period)].at,
    message: "'{series.name}' has no value in any {schedule.frequency.unit}{scope}: "
      + "{first} depends on '{model.series[cause.series].name}' for {needed}, which has none",
    help: filling_advice(model, cause.series, Span.single(cause.period), covered)
      + ", or choose other periods with 'from' or 'to'",
  }
}
