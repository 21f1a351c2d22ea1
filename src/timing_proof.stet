// Proves that the timings which balance_timings.stet works out are true of the calendar, and so
// that a model which passes balances.stet sums no balances across time. None of this runs.
import ./calendar { Frequency }
import ./formula { Expression, Reach, Reference }
import ./formula_kinds { kind_in }
import ./frequencies { Cadence, fits }
import ./guarantees { Inferred, is_origin, may_follow, moment_by, share_a_moment, sums_no_balances }
import ./kinds { all_keep_balances }
import ./model { Kind }
import ./timing { Timing, lag_of, reads_as }

// Whether each balance that passes into an expression is a constant or has this timing, going by
// the timings of the series that it reads.
pub spec fn is_at(
  expression: Expression,
  timing: Timing,
  kinds: [Kind?],
  cadences: [Cadence],
  timings: [Timing?],
) -> Bool {
  if kind_in(expression, kinds) != :balance { return true }

  match expression.form {
    :number | :change(_, _) => true
    :reference(reference) => if cadences.get(reference.target) is some(:periodic(frequency)) {
      timings.get(reference.target) is some(some(source))
        and reads_as(source, reference.reach, frequency, timing)
    } else {
      true
    }
    :sum(parts) | :one_plus(parts) | :extreme(parts) => {
      every part in parts { is_at(part, timing, kinds, cadences, timings) }
    }
    :product(factors) => every factor in factors {
      factor.divides or is_at(factor.value, timing, kinds, cadences, timings)
    }
  }
}

// Whether the terms are all at this timing, which is a fixed one if two of them vary.
pub spec fn add_up_at(
  terms: [Expression],
  total: Timing,
  kinds: [Kind?],
  cadences: [Cadence],
  timings: [Timing?],
) -> Bool {
  (every term in terms { is_at(term, total, kinds, cadences, timings) })
    and (total != :various or every i, one in terms {
      every j, other in terms {
        i == j
          or is_at(one, :timeless, kinds, cadences, timings)
          or is_at(other, :timeless, kinds, cadences, timings)
      }
    })
}

// Whether every sum in an expression adds up at some timing.
pub spec fn sums_are_timed(
  expression: Expression,
  kinds: [Kind?],
  cadences: [Cadence],
  timings: [Timing?],
) -> Bool {
  match expression.form {
    :number | :reference(_) | :change(_, _) => true
    :sum(terms) | :one_plus(terms) => {
      (every term in terms { sums_are_timed(term, kinds, cadences, timings) })
        and any total: Timing { add_up_at(terms, total, kinds, cadences, timings) }
    }
    :extreme(choices) => every choice in choices {
      sums_are_timed(choice, kinds, cadences, timings)
    }
    :product(factors) => every factor in factors {
      sums_are_timed(factor.value, kinds, cadences, timings)
    }
  }
}

// Whether a balance has a timing that's true of each phase: its formula's, or else the end of its
// period.
pub spec fn is_settled(inferred: Inferred, timings: [Timing?], index: Int) -> Bool {
  series = inferred.model.series.get(index) else return false
  if inferred.kinds.get(index) != some(:balance)
      or inferred.cadences.get(index) is not some(:periodic(_)) {
    return true
  }

  some(some(timing)) = timings.get(index) else return false
  every phase in series.phases {
    if phase.formula is some(formula) and inferred.is_running.get(index) != true {
      is_at(formula, timing, inferred.kinds, inferred.cadences, timings)
    } else {
      timing is :at(0) | :various
    }
  }
}

pub spec fn is_checked(inferred: Inferred, timings: [Timing?]) -> Bool {
  guarantees.frequencies_agree(inferred.model, inferred.cadences)
    and all_keep_balances(inferred.model, inferred.kinds)
    and every index in 0..inferred.model.series.size { is_settled(inferred, timings, index) }
}

// Whether an expression could be part of a formula with this frequency, in a model that passes.
spec fn belongs(inferred: Inferred, expression: Expression, frequency: Frequency) -> Bool {
  every reference: Reference {
    if expression.mentions(reference) {
      inferred.cadences.get(reference.target) is some(source)
        and fits(:periodic(frequency), reference.reach, source)
        and (not reference.reach.adds_up() or inferred.kinds.get(reference.target) == some(:flow))
    }
  }
}

proof fn lag_is_right(
  reach: Reach,
  source: Frequency,
  reader: Frequency,
  period: Int,
  other: Int,
  is_late: Bool,
) {
  require fits(:periodic(reader), reach, :periodic(source))
  require may_follow(reach, source, reader, period, other, is_late)
  claim if lag_of(reach, source, is_late) is some(lag) {
    (other + 1) * source.months == (period + 1) * reader.months + lag
  }
}

// Whatever a balance passes into is a balance.
proof fn leads_to_balance(
  inferred: Inferred,
  expression: Expression,
  frequency: Frequency,
  period: Int,
  route: [Int],
  is_late: Bool,
) {
  decreases route.size
  require all_keep_balances(inferred.model, inferred.kinds)
  claim if moment_by(inferred, expression, frequency, period, route, is_late) is not none {
    kind_in(expression, inferred.kinds) == :balance
  }

  step = route.first() else return
  match expression.form {
    :number | :change(_, _) | :product(_) => {}
    :sum(parts) | :one_plus(parts) | :extreme(parts) => if parts.get(step) is some(part) {
      leads_to_balance(inferred, part, frequency, period, route[1..], is_late)
    }
    :reference(reference) => {
      some(:periodic(source)) = inferred.cadences.get(reference.target) else return
      series = inferred.model.series.get(reference.target) else return
      chosen = route.get(1) else return
      phase = series.phases.get(chosen) else return
      formula = phase.formula else return
      leads_to_balance(inferred, formula, source, step, route[2..], is_late)
    }
  }
}

// Every route from an expression leads to the month that its timing says.
proof fn timing_is_right(
  inferred: Inferred,
  timings: [Timing?],
  expression: Expression,
  timing: Timing,
  frequency: Frequency,
  period: Int,
  route: [Int],
  is_late: Bool,
) {
  decreases route.size
  require is_checked(inferred, timings), belongs(inferred, expression, frequency)
  require is_at(expression, timing, inferred.kinds, inferred.cadences, timings)
  claim if moment_by(inferred, expression, frequency, period, route, is_late) is some(moment) {
    timing == :various or timing.offset(is_late) == moment - (period + 1) * frequency.months
  }

  if moment_by(inferred, expression, frequency, period, route, is_late) is none { return }

  leads_to_balance(inferred, expression, frequency, period, route, is_late)
  (step, rest) = (route[0], route[1..])
  match expression.form {
    :number | :change(_, _) => {}
    :sum(parts) | :one_plus(parts) | :extreme(parts) => {
      timing_is_right(inferred, timings, parts[step], timing, frequency, period, rest, is_late)
    }
    :product(factors) => {
      timing_is_right(
        inferred,
        timings,
        factors[step].value,
        timing,
        frequency,
        period,
        rest,
        is_late,
      )
    }
    :reference(reference) => {
      target = reference.target
      :periodic(source) = inferred.cadences[target] else return
      own = timings[target] else return
      lag_is_right(reference.reach, source, frequency, period, step, is_late)
      phase = inferred.model.series[target].phases[route[1]]
      if is_origin(inferred, target, phase) { return }

      formula = phase.formula else return
      timing_is_right(inferred, timings, formula, own, source, step, route[2..], is_late)
    }
  }
}

proof fn same_timing_same_moment(
  inferred: Inferred,
  timings: [Timing?],
  one: Expression,
  one_timing: Timing,
  other: Expression,
  other_timing: Timing,
  frequency: Frequency,
) {
  require is_checked(inferred, timings)
  require belongs(inferred, one, frequency), belongs(inferred, other, frequency)
  require is_at(one, one_timing, inferred.kinds, inferred.cadences, timings)
  require is_at(other, other_timing, inferred.kinds, inferred.cadences, timings)
  require one_timing == :timeless
    or other_timing == :timeless
    or (one_timing == other_timing and one_timing != :various)
  claim share_a_moment(inferred, one, other, frequency)

  prove every period: Int, is_late: Bool, route: List<Int>, other_route: List<Int> {
    first = moment_by(inferred, one, frequency, period, route, is_late)
    second = moment_by(inferred, other, frequency, period, other_route, is_late)
    first is none or second is none or first == second
  } by {
    timing_is_right(inferred, timings, one, one_timing, frequency, period, route, is_late)
    timing_is_right(inferred, timings, other, other_timing, frequency, period, other_route, is_late)
  }
}

proof fn terms_share_a_moment(
  inferred: Inferred,
  timings: [Timing?],
  terms: [Expression],
  total: Timing,
  frequency: Frequency,
) {
  require is_checked(inferred, timings), every term in terms { belongs(inferred, term, frequency) }
  require add_up_at(terms, total, inferred.kinds, inferred.cadences, timings)
  claim every i, one in terms {
    every j, other in terms { i == j or share_a_moment(inferred, one, other, frequency) }
  }

  prove every i, one in terms {
    every j, other in terms {
      if i != j { share_a_moment(inferred, one, other, frequency) }
    }
  } by {
    one_timing = if is_at(one, :timeless, inferred.kinds, inferred.cadences, timings) {
      Timing.timeless
    } else {
      total
    }

    other_timing = if is_at(other, :timeless, inferred.kinds, inferred.cadences, timings) {
      Timing.timeless
    } else {
      total
    }

    same_timing_same_moment(inferred, timings, one, one_timing, other, other_timing, frequency)
  }
}

proof fn timed_sums_are_safe(
  inferred: Inferred,
  timings: [Timing?],
  expression: Expression,
  frequency: Frequency,
) {
  require is_checked(inferred, timings), belongs(inferred, expression, frequency)
  require sums_are_timed(expression, inferred.kinds, inferred.cadences, timings)
  claim sums_no_balances(inferred, expression, frequency)

  match expression.form {
    :number | :change(_, _) => {}
    :reference(reference) => if reference.reach.adds_up() {
      prove expression.mentions(reference)
      prove every period: Int, route: List<Int>, is_late: Bool {
        moment_by(inferred, expression, frequency, period, route, is_late) is none
      } by {
        leads_to_balance(inferred, expression, frequency, period, route, is_late)
      }
    }
    :sum(terms) | :one_plus(terms) => {
      prove every term in terms { sums_no_balances(inferred, term, frequency) } by {
        timed_sums_are_safe(inferred, timings, term, frequency)
      }

      prove every total: Timing {
        if add_up_at(terms, total, inferred.kinds, inferred.cadences, timings) {
          every i, one in terms {
            every j, other in terms { i == j or share_a_moment(inferred, one, other, frequency) }
          }
        }
      } by {
        terms_share_a_moment(inferred, timings, terms, total, frequency)
      }
    }
    :extreme(choices) => prove every choice in choices {
      sums_no_balances(inferred, choice, frequency)
    } by {
      timed_sums_are_safe(inferred, timings, choice, frequency)
    }
    :product(factors) => prove every factor in factors {
      sums_no_balances(inferred, factor.value, frequency)
    } by {
      timed_sums_are_safe(inferred, timings, factor.value, frequency)
    }
  }
}

pub proof fn timed_models_are_safe(inferred: Inferred, timings: [Timing?]) {
  require is_checked(inferred, timings)
  require every series in inferred.model.series {
    every phase in series.phases {
      if phase.formula is some(formula) {
        sums_are_timed(formula, inferred.kinds, inferred.cadences, timings)
      }
    }
  }

  claim guarantees.balances_are_not_summed(inferred)

  prove every index, series in inferred.model.series {
    every phase in series.phases {
      if phase.formula is some(formula)
          and inferred.cadences.get(index) is some(:periodic(frequency)) {
        sums_no_balances(inferred, formula, frequency)
      }
    }
  } by {
    if phase.formula is some(written) and inferred.cadences.get(index) is some(:periodic(own)) {
      timed_sums_are_safe(inferred, timings, written, own)
    }
  }
}

// The guarantee isn't empty: it's false of `cash + cash[-1]`.
pub proof fn two_months_are_caught(
  inferred: Inferred,
  sum: Expression,
  now: Reference,
  before: Reference,
) {
  require sum.form is :sum([one, other])
    and one.form == :reference(now)
    and other.form == :reference(before)
  require now.target == before.target, now.reach == :shift(0), before.reach == :shift(-1)
  require inferred.model.series.get(now.target) is some(series)
    and series.phases.first() is some(phase)
    and is_origin(inferred, now.target, phase)
  require inferred.cadences.get(now.target) == :periodic(:monthly)
  claim not sums_no_balances(inferred, sum, :monthly)

  :sum(terms) = sum.form else return

  // In period 1, the two terms lead to the ends of different months.
  prove moment_by(inferred, terms[0], :monthly, 1, [1, 0], false) == 2
  prove moment_by(inferred, terms[1], :monthly, 1, [0, 0], false) == 1
}
