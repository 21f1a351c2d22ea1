// Works out how often each series has a value, and refuses formulas that mix frequencies.
import ./calendar { Frequency }
import ./dependencies { Dependencies }
import ./findings { Finding, Findings }
import ./formula { Reach, Reference }
import ./model { Model, Series }

// A constant is the same at all times. A series is unknown if it, or one that it depends on, has a
// mistake in its frequencies.
pub type Cadence = constant | periodic(Frequency) | unknown

pub fn Cadence.frequency(self) -> Frequency? {
  if self is :periodic(frequency) { frequency } else { none }
}

type Misfit = cannot_reach(Reference) | mixed(Reference, wanted: Frequency, found: Frequency)

pub fn infer(model: Model, dependencies: Dependencies, edit found: Findings) -> List<Cadence> {
  var cadences = List.filled(model.series.size, Cadence.unknown)
  for group in dependencies.groups {
    if not infer_group(model, dependencies, group, edit cadences, edit found) {
      for member in group { cadences[member] = :unknown }
    }
  }

  cadences
}

// Gives each member the first frequency that it's seen to have, and then checks every formula.
// Returns whether they all fit.
fn infer_group(
  model: Model,
  dependencies: Dependencies,
  group: [Int],
  edit cadences: List<Cadence>,
  edit found: Findings,
) -> Bool {
  for member in group { cadences[member] = :constant }
  if group.any(member => reads_unknown(model.series[member], cadences)) { return false }

  dependencies.propagate(group, member => {
    if cadences[member] != :constant { return false }
    cadences[member] = :periodic(first_frequency(model.series[member], cadences) else return false)
    true
  })

  first = group[0]
  if dependencies.is_recursive(first) and cadences[first] == :constant {
    if not group.any(member => found.is_faulty[member]) {
      found.add(first, undeclared(model.series[first]))
    }

    return false
  }

  var all_fit = true
  for member in group {
    series = model.series[member]
    check_fit(series.references, cadences[member], cadences) catch misfit {
      found.add(member, explain(misfit, model, series, cadences))
      all_fit = false
    }
  }

  all_fit
}

fn reads_unknown(series: Series, cadences: [Cadence]) -> Bool {
  series.references.any(reference => cadences[reference.target] == :unknown)
}

fn first_frequency(series: Series, cadences: [Cadence]) -> Frequency? {
  series.declared_frequency
    else series.references
      .filter_map(reference => frequency_after(reference.reach, cadences[reference.target]))
      .first()
}

fn frequency_after(reach: Reach, source: Cadence) -> Frequency? {
  match reach {
    :shift(_) | :window(_, _) => source.frequency()
    :rollup(_, to) | :split(_, to) => to
  }
}

fn can_reach(reach: Reach, source: Cadence) -> Bool {
  :periodic(from) = source else return source == :constant and reach == :shift(0)
  match reach {
    :shift(_) | :window(_, _) => true
    :rollup(_, to) => from.months < to.months
    :split(_, to) => from.months > to.months
  }
}

// Whether a series whose cadence is `reader` may read one whose cadence is `source` in this way.
spec fn fits(reader: Frequency, reach: Reach, source: Cadence) -> Bool {
  match reach {
    :shift(offset) => source == :periodic(reader) or (source == :constant and offset == 0)
    :window(_, _) => source == :periodic(reader)
    :rollup(_, to) => to == reader and source is :periodic(from) and from.months < to.months
    :split(_, to) => to == reader and source is :periodic(from) and from.months > to.months
  }
}

fn check_fit(references: [Reference], own: Cadence, cadences: [Cadence]) {
  require every each in references { each.target < cadences.size }

  claim if own is :periodic(reader) {
    succeeds == every each in references { fits(reader, each.reach, cadences[each.target]) }
  }

  // Two frequencies never meet in a formula unless one of them is converted.
  claim if succeeds and own is :periodic(_) {
    every one in references {
      every other in references {
        if cadences[one.target] is :periodic(a) and cadences[other.target] is :periodic(b) {
          a == b or one.reach.converts() or other.reach.converts()
        }
      }
    }
  }

  for reference in references {
    source = cadences[reference.target]
    if not can_reach(reference.reach, source) { fail Misfit.cannot_reach(reference) }
    if frequency_after(reference.reach, source) is some(frequency) {
      wanted = own.frequency() else panic("a series takes a frequency from what it reads")
      if frequency != wanted { fail Misfit.mixed(reference, wanted, frequency) }
    }
  }
}

fn undeclared(series: Series) -> Finding {
  Finding {
    code: :undeclared,
    at: series.at,
    message: "nothing says whether '{series.name}' is monthly, quarterly or yearly",
    help: "declare it, as in '{series.name}: monthly flow = ...'",
  }
}

fn explain(misfit: Misfit, model: Model, series: Series, cadences: [Cadence]) -> Finding {
  match misfit {
    :cannot_reach(reference) => explain_reach(model, reference, cadences[reference.target])
    :mixed(reference, wanted, frequency) => {
      leader = series.references.first_where(each => {
        frequency_after(each.reach, cadences[each.target]) == wanted
      })

      other = if series.declared_frequency is none and leader is some(first) {
        "{model.quote(first.place)} is {wanted.name}"
      } else {
        "'{series.name}' is {wanted.name}"
      }

      text = reference.place.text_in(model.source)
      (of_flow, of_other) = if frequency.months < wanted.months {
        ("sum", "last")
      } else {
        ("spread", "repeat")
      }

      Finding {
        code: :mixed_periods,
        at: reference.place.start,
        message: "'{text}' is {frequency.name}, but {other}",
        help: "convert it: {of_flow}({text}, {wanted.unit}) for a flow, "
          + "or {of_other}({text}, {wanted.unit}) for a balance or a ratio",
      }
    }
  }
}

fn explain_reach(model: Model, reference: Reference, source: Cadence) -> Finding {
  at = reference.place.start
  name = model.series[reference.target].name
  :periodic(from) = source else return Finding {
    code: :undeclared,
    at,
    message: "'{name}' is a constant, so it has no periods to shift or convert",
    help: "use it as it is, or declare it monthly, quarterly or yearly",
  }

  Finding {
    code: :invalid_rollup,
    at,
    message: "'{name}' is {from.name}, so {model.quote(reference.place)} can't convert it",
    help: "sum, average, last, min and max make longer periods, "
      + "and spread and repeat make shorter ones",
  }
}
