// The moment that a balance is taken at. Balances may be added only if it's the same for them all.
import ./calendar { Frequency, Span }
import ./formula { Method, Reach }

// Moments are counted in months from the end of the period whose value this is.
pub type Timing =
  | timeless  // a constant, which is true at any moment
  | at(Int)
  | averaged(Span, step: Int)  // over the moments in a span that are `step` months apart
  | various                    // at no fixed moment, like a quarter's highest balance

// The timing of the total of some balances, or none if that would be a sum across time.
pub fn of_total(terms: [Timing]) -> Timing? {
  // Balances can be added exactly when any two that vary with time are taken at one known moment.
  claim (result is not none) == every i, one in terms {
    every j, other in terms {
      i == j or one == :timeless or other == :timeless or (one == other and one != :various)
    }
  }

  // Adding doesn't move a balance to another moment.
  claim if result is some(total) {
    every term in terms { term == :timeless or term == total }
  }

  var total = Timing.timeless
  for term in terms {
    if term == :timeless { continue }
    if total != :timeless and (term != total or term == :various) { return none }
    total = term
  }

  total
}

// The timing of a value that may come from any of these balances.
pub fn of_choice(choices: [Timing]) -> Timing { of_total(choices) else :various }

// The timing of what's read from a balance that has this timing and frequency.
pub fn Timing.after_reading(self, reach: Reach, frequency: Frequency) -> Timing {
  step = frequency.months
  match reach {
    :shift(offset) => @moved(offset * step)
    :window(method, offsets) => {
      @over(method, Span { first: offsets.first * step, last: offsets.last * step }, step)
    }
    :rollup(method, to) => @over(method, Span { first: step - to.months, last: 0 }, step)
    :split(_, _) => :various
  }
}

fn Timing.moved(self, months: Int) -> Timing {
  match self {
    :timeless | :various => self
    :at(moment) => :at(moment + months)
    :averaged(span, step) => {
      :averaged(Span { first: span.first + months, last: span.last + months }, step)
    }
  }
}

fn Timing.over(self, method: Method, months: Span, step: Int) -> Timing {
  if method == :last or months.first == months.last { return @moved(months.last) }
  if method == :average and self is :at(moment) {
    return Timing.averaged(months, step).moved(moment)
  }

  :various
}
