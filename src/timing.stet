// The moment that a balance is taken at. Balances may be added only if it's the same for them all.
import ./calendar { Frequency, Span }
import ./formula { Method, Reach }

// Moments are counted in months from the end of the period whose value this is.
pub type Timing =
  | timeless  // a constant, which is true at any moment
  | at(Int)
  | averaged(Span, step: Int)  // over the moments in a span that are `step` months apart
  | various                    // at no fixed moment, like a quarter's highest balance

// Whether a balance with this timing can safely be said to have the other.
pub spec fn Timing.is_within(self, other: Timing) -> Bool {
  self == :timeless or self == other or other == :various
}

// The timing of the total of some balances, or none if that would be a sum across time.
pub fn of_total(terms: [Timing]) -> Timing? {
  // Balances can be added exactly when any two that vary with time are taken at one known moment.
  claim (result is not none) == every i, one in terms {
    every j, other in terms {
      i == j or one == :timeless or other == :timeless or (one == other and one != :various)
    }
  }

  // Adding doesn't move a balance to another moment.
  claim if result is some(total) {
    every term in terms { term == :timeless or term == total }
  }

  var total = Timing.timeless
  for term in terms {
    if term == :timeless { continue }
    if total != :timeless and (term != total or term == :various) { return none }
    total = term
  }

  total
}

// The timing of a value that may come from any of these balances.
pub fn of_choice(choices: [Timing]) -> Timing { of_total(choices) else :various }

// The moment itself, or an average's first one, or with `is_late` its last.
pub spec fn Timing.offset(self, is_late: Bool) -> Int? {
  match self {
    :timeless | :various => none
    :at(moment) => moment
    :averaged(span, _) => if is_late { span.last } else { span.first }
  }
}

// The months from the end of a period to the end of the one that it reads, if that's fixed. For an
// average, it's the first that it reads, or with `is_late` the last.
pub spec fn lag_of(reach: Reach, source: Frequency, is_late: Bool) -> Int? {
  match reach {
    :shift(offset) => offset * source.months
    :window(method, offsets) if method == :average or offsets.first == offsets.last => {
      (if is_late { offsets.last } else { offsets.first }) * source.months
    }
    :rollup(:average, to) if not is_late => source.months - to.months
    :rollup(:average | :last, _) => 0
    else => none
  }
}

// Whether it's safe to say that reading a balance with the timing `source` gives the timing
// `outcome`.
pub spec fn reads_as(source: Timing, reach: Reach, frequency: Frequency, outcome: Timing) -> Bool {
  source == :timeless or outcome == :various or every is_late: Bool {
    source.offset(is_late) is some(offset)
      and lag_of(reach, frequency, is_late) is some(lag)
      and outcome.offset(is_late) == offset + lag
  }
}

// The timing of what's read from a balance that has this timing and frequency.
pub fn Timing.after_reading(self, reach: Reach, frequency: Frequency) -> Timing {
  claim reads_as(self, reach, frequency, result)

  step = frequency.months
  match reach {
    :shift(offset) => @moved(offset * step)
    :window(_, offsets) if offsets.first == offsets.last => @moved(offsets.last * step)
    :window(method, offsets) => {
      @over(method, Span { first: offsets.first * step, last: offsets.last * step }, step)
    }
    :rollup(:last, _) => self
    :rollup(method, to) => @over(method, Span { first: step - to.months, last: 0 }, step)
    :year_to_date | :split(_, _) => :various
  }
}

fn Timing.moved(self, months: Int) -> Timing {
  match self {
    :timeless | :various => self
    :at(moment) => :at(moment + months)
    :averaged(span, step) => {
      :averaged(Span { first: span.first + months, last: span.last + months }, step)
    }
  }
}

fn Timing.over(self, method: Method, months: Span, step: Int) -> Timing {
  if method == :average and self is :at(moment) {
    return Timing.averaged(months, step).moved(moment)
  }

  :various
}
