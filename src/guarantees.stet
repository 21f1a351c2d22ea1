// What the checker promises of a model, in terms of its formulas and the calendar. Only claims use
// this module, and checker.stet makes them.
import ./calendar { Frequency }
import ./coverage { Coverage, is_in_year_so_far, needs }
import ./formula { Expression, Reach, Reference }
import ./formula_kinds { kind_in }
import ./frequencies { Cadence, fits }
import ./model { Kind, Model, Phase, Series }

// A series has any frequency that it's declared with. Everything in its formula has the series'
// frequency, is converted to it, or is a plain constant.
pub spec fn frequencies_agree(model: Model, cadences: [Cadence]) -> Bool {
  cadences.size == model.series.size and every index, series in model.series {
    cadences[index] != :unknown and every phase in series.phases {
      (if phase.declared_frequency is some(declared) { cadences[index] == :periodic(declared) })
        and every reference: Reference {
          if phase.mentions(reference) {
            cadences.get(reference.target) is some(source)
              and fits(cadences[index], reference.reach, source)
          }
        }
    }
  }
}

// From a named series' first period to its last, each period has exactly one phase.
pub spec fn periods_have_one_phase(model: Model, cadences: [Cadence]) -> Bool {
  every index, series in model.series {
    if series.is_named and cadences.get(index) is some(:periodic(frequency)) {
      has_one_phase_each(series, frequency)
    }
  }
}

pub spec fn has_one_phase_each(series: Series, frequency: Frequency) -> Bool {
  (every one: Int, other: Int, period: Int {
    if series.covers(one, frequency, period) and series.covers(other, frequency, period) {
      one == other
    }
  })
    and every one: Int, first: Int, other: Int, last: Int, period: Int {
      if series.covers(one, frequency, first)
          and series.covers(other, frequency, last)
          and first <= period <= last {
        any at in 0..series.phases.size { series.covers(at, frequency, period) }
      }
    }
}

// A period that's computed is covered by a phase, and has each value that the phase needs.
pub spec fn ranges_are_defined(model: Model, cadences: [Cadence], covered: Coverage) -> Bool {
  cadences.size == model.series.size and every index, series in model.series {
    every period: Int {
      if covered.is_computed(index, period) {
        cadences[index] is :periodic(frequency) and any at, phase in series.phases {
          (not series.is_named or series.covers(at, frequency, period))
            and every reference: Reference {
              if phase.mentions(reference) {
                has_values(model, cadences, covered, reference, frequency, period)
              }
            }
        }
      }
    }
  }
}

// Whether all that a reference reads for one period is a constant, is computed, or is supplied by
// an `opening` or a `closing` line.
spec fn has_values(
  model: Model,
  cadences: [Cadence],
  covered: Coverage,
  reference: Reference,
  reader: Frequency,
  period: Int,
) -> Bool {
  target = model.series.get(reference.target) else return false
  cadence = cadences.get(reference.target) else return false
  :periodic(source) = cadence else return cadence == :constant
  every other: Int {
    if needs(reference.reach, source, reader, period, other) {
      covered.is_computed(reference.target, other) or target.supplies(source, other)
    }
  }
}

// So a `ytd` has a value only where every period of its year so far has one. It needs no others.
claim every frequency: Frequency, period: Int, other: Int {
  needs(:year_to_date, frequency, frequency, period, other)
    == is_in_year_so_far(frequency, period, other)
}

// A model, and what was inferred of it. `is_running` flags the balances that build on their own
// past.
pub spec data Inferred { model: Model, cadences: [Cadence], kinds: [Kind?], is_running: [Bool] }

// Follows one route from an expression, in one period, back to an input balance or a running one,
// and returns the end of the month that it's taken at. Each step of the route chooses a term, a
// factor, or one of the periods that a reference reads and then any phase of its series, whichever
// periods that covers. It returns none for a route that leads nowhere, or into a change or a
// product that isn't a balance.
//
// An average is followed through its first period, or with `is_late` through its last.
pub spec fn moment_by(
  inferred: Inferred,
  expression: Expression,
  frequency: Frequency,
  period: Int,
  route: [Int],
  is_late: Bool,
) -> Int? {
  decreases route.size

  step = try route.first()
  match expression.form {
    :number | :change(_, _) => none
    :sum(parts) | :one_plus(parts) | :extreme(parts) => {
      moment_by(inferred, try parts.get(step), frequency, period, route[1..], is_late)
    }
    :product(factors) => {
      factor = try factors.get(step)
      if factor.divides or kind_in(expression, inferred.kinds) != :balance { return none }
      moment_by(inferred, factor.value, frequency, period, route[1..], is_late)
    }
    :reference(reference) => {
      :periodic(source) = try inferred.cadences.get(reference.target) else return none
      if not may_follow(reference.reach, source, frequency, period, step, is_late) { return none }

      series = try inferred.model.series.get(reference.target)
      phase = try series.phases.get(try route.get(1))
      if is_origin(inferred, reference.target, phase) { return (step + 1) * source.months }
      moment_by(inferred, try phase.formula, source, step, route[2..], is_late)
    }
  }
}

pub spec fn may_follow(
  reach: Reach,
  source: Frequency,
  reader: Frequency,
  period: Int,
  other: Int,
  is_late: Bool,
) -> Bool {
  beside = if is_late { other + 1 } else { other - 1 }
  needs(reach, source, reader, period, other)
    and not (reach is :window(:average, _) | :rollup(:average, _)
      and needs(reach, source, reader, period, beside))
}

pub spec fn is_origin(inferred: Inferred, index: Int, phase: Phase) -> Bool {
  if phase.formula is none { return phase.declared_kind == :balance }
  inferred.is_running.get(index) == true and inferred.kinds.get(index) == some(:balance)
}

// No route through a moving total, a `ytd`, a rollup's sum or a spread leads to a balance. And any
// two routes through different terms of a sum lead to the same month.
pub spec fn sums_no_balances(
  inferred: Inferred,
  expression: Expression,
  frequency: Frequency,
) -> Bool {
  match expression.form {
    :number | :change(_, _) => true
    :reference(reference) => if reference.reach.adds_up() {
      every period: Int, route: List<Int>, is_late: Bool {
        moment_by(inferred, expression, frequency, period, route, is_late) is none
      }
    } else {
      true
    }
    :sum(terms) | :one_plus(terms) => {
      (every term in terms { sums_no_balances(inferred, term, frequency) })
        and every i, one in terms {
          every j, other in terms { i == j or share_a_moment(inferred, one, other, frequency) }
        }
    }
    :extreme(choices) => every choice in choices { sums_no_balances(inferred, choice, frequency) }
    :product(factors) => every factor in factors {
      sums_no_balances(inferred, factor.value, frequency)
    }
  }
}

pub spec fn share_a_moment(
  inferred: Inferred,
  one: Expression,
  other: Expression,
  frequency: Frequency,
) -> Bool {
  every period: Int, is_late: Bool, route: List<Int>, other_route: List<Int> {
    first = moment_by(inferred, one, frequency, period, route, is_late)
    second = moment_by(inferred, other, frequency, period, other_route, is_late)
    first is none or second is none or first == second
  }
}

// No formula adds up balances from different moments, however many series they pass through.
pub spec fn balances_are_not_summed(inferred: Inferred) -> Bool {
  every index, series in inferred.model.series {
    every phase in series.phases {
      if phase.formula is some(formula)
          and inferred.cadences.get(index) is some(:periodic(frequency)) {
        sums_no_balances(inferred, formula, frequency)
      }
    }
  }
}
