// Finds missing `opening` lines in a loop whose periods are hidden by another mistake. There are no
// gaps to go by, so it goes by how far the formulas look back, and names no periods.
import ./calendar { Frequency }
import ./coverage { Coverage }
import ./dependencies { Dependencies }
import ./findings { Finding, Findings }
import ./formula { Reach, Reference }
import ./frequencies { Cadence }
import ./model { Model }
import ./phases

pub fn check(
  model: Model,
  dependencies: Dependencies,
  group: [Int],
  cadences: [Cadence],
  covered: Coverage,
  edit found: Findings,
) {
  has_phases = group.any(member => model.series[member].phases.size > 1)
  var reported = Set<Int>()
  for member in group.filter(each => covered.schedules[each] is none) {
    for reference in needing_openings(model, member, cadences[member], has_phases) {
      target = model.series[reference.target]
      is_missing = target.opening is none and dependencies.are_grouped(member, reference.target)
      if not is_missing or reported.has(reference.target) { continue }

      reported.add(reference.target)
      found.add(member, Finding {
        code: :missing_opening,
        at: reference.place.start,
        message: "'{target.name}' builds on its own past, but has no opening value",
        help: "write 'opening {target.name}'",
      })
    }
  }
}

// The references of series `index` that need an `opening` line, if they read its loop. `has_phases`
// says whether any series in that loop has several lines.
fn needing_openings(
  model: Model,
  index: Int,
  cadence: Cadence,
  has_phases: Bool,
) -> List<Reference> {
  // A loop with phases may start from an earlier one, as cash does from its actuals, so looking
  // back isn't enough. It has to be back to before the start.
  before_start = reaching_before_start(model, index, cadence)
  if has_phases { return before_start }

  // Any other loop has only `opening` lines to start from, so every shift or window that looks back
  // counts. A `ytd` still goes by the start, since in January it doesn't look back.
  model.series[index].references().filter(each => periods_back(each.reach) > 0) + before_start
}

// Returns the references that, in the first period of one of the series' runs, reach back before
// the start of the series that they read.
//
// The list is empty for a series whose frequency is known, since it's then a mistake in its phases
// that hides its periods. So it is for one with no name, whose periods depend on its reader's.
fn reaching_before_start(model: Model, index: Int, cadence: Cadence) -> List<Reference> {
  series = model.series[index]
  if cadence != :unknown or not series.is_named { return [] }

  frequency = cadence.likely_frequency(series)
  phases.lay_out(series, frequency).flat_map(run => {
    start = run.periods.first
    looking_back(model, series.phases[run.phase].references, frequency, start, period: start)
  })
}

// The references that, in `period`, reach back before both `start` and the series that they read.
// A formula inside a `ytd` can't have an `opening` line, so its own references stand for it.
fn looking_back(
  model: Model,
  references: [Reference],
  frequency: Frequency,
  start: Int,
  period: Int,
) -> List<Reference> {
  references.filter(each => not each.reach.converts()).flat_map(each => {
    target = model.series[each.target]
    first = if each.reach == :year_to_date {
      frequency.start_of_year(period)
    } else {
      period - periods_back(each.reach)
    }

    if not target.is_named {
      return looking_back(model, target.references(), frequency, start, period: first)
    }

    if first < start and frequency.months_of(first).first < target.months.first {
      [each]
    } else {
      []
    }
  })
}

// How far back a reference reads in every period.
fn periods_back(reach: Reach) -> Int {
  match reach {
    :shift(offset) => -offset
    :window(_, offsets) => -offsets.first
    :year_to_date | :rollup(_, _) | :split(_, _) => 0
  }
}
