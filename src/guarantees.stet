// What the checker promises of a model, in terms of its formulas and the calendar. Only claims use
// this module, and checker.stet makes them.
import ./calendar { Frequency }
import ./coverage { Coverage, needs }
import ./formula { Reference }
import ./frequencies { Cadence, fits }
import ./model { Model, Series }

// Everything in a formula has the formula's frequency, is converted to it, or is a plain constant.
pub spec fn frequencies_agree(model: Model, cadences: [Cadence]) -> Bool {
  cadences.size == model.series.size and every index, series in model.series {
    cadences[index] != :unknown and every reference: Reference {
      if series.mentions(reference) {
        cadences.get(reference.target) is some(source)
          and fits(cadences[index], reference.reach, source)
      }
    }
  }
}

// A period that's computed is one of the series' own, and has each value that its formula needs.
pub spec fn ranges_are_defined(model: Model, cadences: [Cadence], covered: Coverage) -> Bool {
  cadences.size == model.series.size and every index, series in model.series {
    every period: Int {
      if covered.is_computed(index, period) {
        cadences[index] is :periodic(frequency)
          and (not series.is_named or series.spans(frequency, period))
          and every reference: Reference {
            if series.mentions(reference) {
              has_values(model, cadences, covered, reference, frequency, period)
            }
          }
      }
    }
  }
}

// Whether all that a reference reads for one period is a constant, is computed, or is supplied by
// an `opening` or a `closing` line.
spec fn has_values(
  model: Model,
  cadences: [Cadence],
  covered: Coverage,
  reference: Reference,
  reader: Frequency,
  period: Int,
) -> Bool {
  target = model.series.get(reference.target) else return false
  cadence = cadences.get(reference.target) else return false
  :periodic(source) = cadence else return cadence == :constant
  every other: Int {
    if needs(reference.reach, source, reader, period, other) {
      covered.is_computed(reference.target, other) or target.supplies(source, other)
    }
  }
}
