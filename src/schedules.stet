// Lays each series out on the calendar, with its opening and closing values.
import ./calendar { Frequency, Span }
import ./coverage { Link, Schedule }
import ./findings { Finding, Findings }
import ./formula { Reference }
import ./frequencies { Cadence }
import ./guarantees { has_one_phase_each, periods_have_one_phase }
import ./model { Model, Series }
import ./phases { Run }

// Whether a schedule has no period that the series doesn't.
pub spec fn has_its_periods(schedule: Schedule, series: Series) -> Bool {
  every period in schedule.known.first..=schedule.known.last {
    (schedule.own.first <= period <= schedule.own.last)
      or series.supplies(schedule.frequency, period)
  }
    and every run in schedule.runs {
      run.phase < series.phases.size and every period in run.periods.first..=run.periods.last {
        not series.is_named or series.covers(run.phase, schedule.frequency, period)
      }
    }
}

// Whether there's a link for each of these references, apart from those with no periods.
pub spec fn links_all(links: [Link], references: [Reference], cadences: [Cadence]) -> Bool {
  every each in references {
    if cadences.get(each.target) is some(:periodic(frequency)) {
      any link in links {
        link.target == each.target and link.reach == each.reach and link.frequency == frequency
      }
    }
  }
}

pub spec fn are_faithful(schedules: [Schedule?], model: Model, cadences: [Cadence]) -> Bool {
  schedules.size == model.series.size and every index, planned in schedules {
    if planned is some(schedule) {
      cadences.get(index) == :periodic(schedule.frequency)
        and has_its_periods(schedule, model.series[index])
        and schedule.links.size == model.series[index].phases.size
        and every at, links in schedule.links {
          links_all(links, model.series[index].phases[at].references, cadences)
        }
    }
  }
}

pub fn plan(model: Model, cadences: [Cadence], edit found: Findings) -> List<Schedule?> {
  claim are_faithful(result, model, cadences)
  claim if not found.has_error { periods_have_one_phase(model, cadences) }

  var schedules: List<Schedule?> = model.series.map(_ => none)
  for index, series in model.series {
    if not series.is_named { continue }

    has_periods = series.phases.size > 1
      or series.months != model.timeline
      or (series.opening else series.closing) is not none
    if cadences[index] == :constant and has_periods {
      found.add(
        index,
        bad_periods(series.at, "'{series.name}' is a constant, so it has no periods"),
      )
    }

    frequency = cadences[index].frequency() else continue
    runs = phases.lay_out(series, frequency)
    mistakes = mistakes_in(series, frequency, runs)
    for finding in mistakes { found.add(index, finding) }
    if not mistakes.is_empty() { continue }

    (own, known) = spans(series, frequency) catch finding {
      found.add(index, finding)
      continue
    }

    place(model, cadences, index, Schedule { frequency, own, known, runs }, edit schedules)
  }

  schedules
}

// Finds the periods that have no phase, and the phases that have no period.
fn mistakes_in(series: Series, frequency: Frequency, runs: [Run]) -> List<Finding> {
  proved require phases.are_laid_out(runs, series, frequency)
  claim every finding in result { finding.code.is_error }
  claim if result.is_empty() { has_one_phase_each(series, frequency) }

  name = series.name
  var mistakes = List<Finding>()
  for next in 1..runs.size {
    invariant not mistakes.is_empty()
      or every done in 1..next { runs[done].periods.first <= runs[done - 1].periods.last + 1 }

    hole = Span { first: runs[next - 1].periods.last + 1, last: runs[next].periods.first - 1 }
    if hole.is_empty() { continue }

    at = series.phases[runs[next].phase].at
    mistakes.push(bad_periods(at, "'{name}' has no phase for {frequency.span_text(hole)}"))
  }

  if series.phases.size > 1
      and series.phases.find_where(phase => not phase.is_dated) is some(undated)
      and not runs.any(run => run.phase == undated) {
    mistakes.push(
      bad_periods(series.phases[undated].at, "'{name}' has no period left for this line")
    )
  }

  if not mistakes.is_empty() { return mistakes }

  prove every period: Int {
    if runs.size > 0 and runs[0].periods.first <= period <= runs[runs.size - 1].periods.last {
      any at in 0..series.phases.size { series.covers(at, frequency, period) }
    }
  } by {
    phases.no_period_is_skipped(runs, period)
  }

  series.phases.filter_map(phase => {
    if not frequency.periods_within(phase.months).is_empty() { return none }

    months = Frequency.monthly.span_text(phase.months)
    bad_periods(
      phase.at,
      "'{name}' is {frequency.name}, but {months} has no whole {frequency.unit}",
    )
  })
}

// Schedules a series, and each unnamed one inside its formula for just the periods that it needs.
fn place(
  model: Model,
  cadences: [Cadence],
  index: Int,
  take schedule: Schedule,
  edit schedules: List<Schedule?>,
) {
  proved require are_faithful(schedules, model, cadences)
  proved require cadences.get(index) == :periodic(schedule.frequency)
  proved require model.series.get(index) is some(series) and has_its_periods(schedule, series)
  claim are_faithful(schedules, model, cadences)

  schedule.links = model.series[index].phases.map(phase => links_of(phase.references, cadences))
  for phase, links in schedule.links {
    for link in links {
      if model.series[link.target].is_named { continue }

      runs = schedule.runs.filter(run => run.phase == phase).map(run => {
        Run { phase: 0, periods: schedule.extent_of(link, run.periods) }
      })

      own = Span { first: runs[0].periods.first, last: runs[runs.size - 1].periods.last }
      inner = Schedule { frequency: link.frequency, own, known: own, runs }
      place(model, cadences, link.target, inner, edit schedules)
    }
  }

  schedules[index] = schedule
}

fn links_of(references: [Reference], cadences: [Cadence]) -> List<Link> {
  claim links_all(result, references, cadences)

  references.filter_map(each => {
    frequency = try cadences[each.target].frequency()
    Link { target: each.target, frequency, reach: each.reach, at: each.place.start }
  })
}

// Returns a series' own periods, and those together with its opening and closing ones.
fn spans(series: Series, frequency: Frequency) -> (Span, Span) {
  claim if succeeds {
    has_its_periods(Schedule { frequency, own: result.0, known: result.1, runs: [] }, series)
  }

  (name, unit) = (series.name, frequency.unit)
  own = frequency.periods_within(series.months)
  var known = own
  if series.opening is some(opening) {
    known.first = match opening.month {
      some(month) => frequency.periods_within(Span.single(month)).first
      none => own.first - 1
    }

    if known.first >= own.first {
      fail bad_periods(opening.at, "this covers no whole {unit} before '{name}' starts")
    }
  }

  if series.closing is some(closing) {
    known.last = match closing.month {
      some(month) => frequency.periods_within(Span.single(month)).last
      none => own.last + 1
    }

    if known.last <= own.last {
      fail bad_periods(closing.at, "this covers no whole {unit} after '{name}' ends")
    }
  }

  (own, known)
}

fn bad_periods(at: Size, message: Str) -> Finding { Finding { code: :bad_periods, at, message } }
