// Lays each series out on the calendar, with its opening and closing values.
import ./calendar { Frequency, Span }
import ./coverage { Link, Schedule }
import ./findings { Finding, Findings }
import ./formula { Reference }
import ./frequencies { Cadence }
import ./model { Model, Series }

// Whether a schedule has no period that the series doesn't.
pub spec fn has_its_periods(schedule: Schedule, series: Series) -> Bool {
  every period in schedule.known.first..=schedule.known.last {
    (schedule.own.first <= period <= schedule.own.last)
      or series.supplies(schedule.frequency, period)
  }
    and every period in schedule.own.first..=schedule.own.last {
      not series.is_named or series.phases.any(phase => phase.spans(schedule.frequency, period))
    }
}

// Whether there's a link for each of these references, apart from those with no periods.
pub spec fn links_all(links: [Link], references: [Reference], cadences: [Cadence]) -> Bool {
  every each in references {
    if cadences.get(each.target) is some(:periodic(frequency)) {
      any link in links {
        link.target == each.target and link.reach == each.reach and link.frequency == frequency
      }
    }
  }
}

pub spec fn are_faithful(schedules: [Schedule?], model: Model, cadences: [Cadence]) -> Bool {
  schedules.size == model.series.size and every index, planned in schedules {
    if planned is some(schedule) {
      cadences.get(index) == :periodic(schedule.frequency)
        and has_its_periods(schedule, model.series[index])
        and links_all(schedule.links, model.series[index].references(), cadences)
    }
  }
}

pub fn plan(model: Model, cadences: [Cadence], edit found: Findings) -> List<Schedule?> {
  claim are_faithful(result, model, cadences)

  var schedules: List<Schedule?> = model.series.map(_ => none)
  for index, series in model.series {
    if not series.is_named { continue }

    has_periods =
      series.months != model.timeline or (series.opening else series.closing) is not none
    if cadences[index] == :constant and has_periods {
      found.add(
        index,
        bad_periods(series.at, "'{series.name}' is a constant, so it has no periods"),
      )
    }

    frequency = cadences[index].frequency() else continue
    (own, known) = spans(series, frequency) catch finding {
      found.add(index, finding)
      continue
    }

    place(model, cadences, index, Schedule { frequency, own, known, links: [] }, edit schedules)
  }

  schedules
}

// Schedules a series, and each unnamed one inside its formula for just the periods that it needs.
fn place(
  model: Model,
  cadences: [Cadence],
  index: Int,
  take schedule: Schedule,
  edit schedules: List<Schedule?>,
) {
  proved require are_faithful(schedules, model, cadences)
  proved require cadences.get(index) == :periodic(schedule.frequency)
  proved require model.series.get(index) is some(series) and has_its_periods(schedule, series)
  claim are_faithful(schedules, model, cadences)

  references = model.series[index].references()
  for at, reference in references {
    invariant links_all(schedule.links, references[..at], cadences)

    frequency = cadences[reference.target].frequency() else continue
    (target, reach) = (reference.target, reference.reach)
    link = Link { target, frequency, reach, at: reference.place.start }
    schedule.links.push(link)
    if not model.series[target].is_named {
      own = schedule.extent_of(link)
      place(
        model,
        cadences,
        target,
        Schedule { frequency, own, known: own, links: [] },
        edit schedules,
      )
    }
  }

  schedules[index] = schedule
}

// Returns a series' own periods, and those together with its opening and closing ones.
fn spans(series: Series, frequency: Frequency) -> (Span, Span) {
  claim if succeeds {
    has_its_periods(Schedule { frequency, own: result.0, known: result.1, links: [] }, series)
  }

  (name, unit) = (series.name, frequency.unit)
  own = frequency.periods_within(series.months)
  if own.is_empty() {
    months = Frequency.monthly.span_text(series.months)
    fail bad_periods(series.at, "'{name}' is {frequency.name}, but {months} has no whole {unit}")
  }

  var known = own
  if series.opening is some(opening) {
    known.first = match opening.month {
      some(month) => frequency.periods_within(Span.single(month)).first
      none => own.first - 1
    }

    if known.first >= own.first {
      fail bad_periods(opening.at, "this covers no whole {unit} before '{name}' starts")
    }
  }

  if series.closing is some(closing) {
    known.last = match closing.month {
      some(month) => frequency.periods_within(Span.single(month)).last
      none => own.last + 1
    }

    if known.last <= own.last {
      fail bad_periods(closing.at, "this covers no whole {unit} after '{name}' ends")
    }
  }

  (own, known)
}

fn bad_periods(at: Size, message: Str) -> Finding { Finding { code: :bad_periods, at, message } }
