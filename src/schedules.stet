// Lays each series out on the calendar, with its opening and closing values.
import ./calendar { Frequency, Span }
import ./coverage { Link, Schedule }
import ./findings { Finding, Findings }
import ./frequencies { Cadence }
import ./model { Model, Series }

pub fn plan(model: Model, cadences: [Cadence], edit found: Findings) -> List<Schedule?> {
  var schedules: List<Schedule?> = model.series.map(_ => none)
  for index, series in model.series {
    if not series.is_named { continue }

    has_periods =
      series.months != model.timeline or (series.opening else series.closing) is not none
    if cadences[index] == :constant and has_periods {
      found.add(
        index,
        bad_periods(series.at, "'{series.name}' is a constant, so it has no periods"),
      )
    }

    frequency = cadences[index].frequency() else continue
    (own, known) = spans(series, frequency) catch finding {
      found.add(index, finding)
      continue
    }

    place(model, cadences, index, Schedule { frequency, own, known, links: [] }, edit schedules)
  }

  schedules
}

// Schedules a series, and each unnamed one inside its formula for just the periods that it needs.
fn place(
  model: Model,
  cadences: [Cadence],
  index: Int,
  take schedule: Schedule,
  edit schedules: List<Schedule?>,
) {
  for reference in model.series[index].references {
    frequency = cadences[reference.target].frequency() else continue
    (target, reach) = (reference.target, reference.reach)
    link = Link { target, frequency, reach, at: reference.place.start }
    schedule.links.push(link)
    if not model.series[target].is_named {
      own = schedule.extent_of(link)
      place(
        model,
        cadences,
        target,
        Schedule { frequency, own, known: own, links: [] },
        edit schedules,
      )
    }
  }

  schedules[index] = schedule
}

// Returns a series' own periods, and those together with its opening and closing ones.
fn spans(series: Series, frequency: Frequency) -> (Span, Span) {
  (name, unit) = (series.name, frequency.unit)
  own = frequency.periods_within(series.months)
  if own.is_empty() {
    months = Frequency.monthly.span_text(series.months)
    fail bad_periods(series.at, "'{name}' is {frequency.name}, but {months} has no whole {unit}")
  }

  var known = own
  if series.opening is some(opening) {
    known.first = match opening.month {
      some(month) => frequency.periods_within(Span.single(month)).first
      none => own.first - 1
    }

    if known.first >= own.first {
      fail bad_periods(opening.at, "this covers no whole {unit} before '{name}' starts")
    }
  }

  if series.closing is some(closing) {
    known.last = match closing.month {
      some(month) => frequency.periods_within(Span.single(month)).last
      none => own.last + 1
    }

    if known.last <= own.last {
      fail bad_periods(closing.at, "this covers no whole {unit} after '{name}' ends")
    }
  }

  (own, known)
}

fn bad_periods(at: Size, message: Str) -> Finding { Finding { code: :bad_periods, at, message } }
