// What may be done with each kind of series, and what kind comes of it.
import ./formula { Reach }
import ./model { Kind }

// Whether a series of this kind may be read in this way. What's read is always of the same kind.
pub fn allows(reach: Reach, kind: Kind) -> Bool {
  // Only a flow is ever summed across time or spread over it, and a flow always may be.
  claim if reach is :window(:sum, _) | :rollup(:sum, _) | :split(:spread, _) {
    result == (kind == :flow)
  }

  // One month's flow never passes for a quarter's, or a quarter's for a month's.
  claim if result and kind == :flow and reach is :rollup(method, _) { method == :sum }
  claim if result and kind == :flow and reach is :split(how, _) { how == :spread }

  match reach {
    :shift(_) => true
    :window(method, _) => method != :sum or kind == :flow
    :rollup(_, _) | :split(_, _) => converts(reach, kind)
  }
}

// A rate or a duration is measured in its own periods, so it has no conversion.
table converts(reach: Reach, kind: Kind) -> Bool {
  :rollup(:sum, _) or :split(:spread, _) | :flow              => true
  :rollup(:sum, _) or :split(:spread, _) | _                  => false
  :rollup(:average, _)                   | :balance           => true
  :rollup(:average, _)                   | _                  => false
  _                                      | :balance or :ratio => true
  _                                      | _                  => false
}

// The kind of `a + b` or `a - b`, or none if it has no meaning. A flow moves a balance.
pub fn add(a: Kind, b: Kind) -> Kind? {
  // Adding never turns a balance into something that could be summed.
  claim if a == :balance or b == :balance { result is none or result == :balance }

  if a == b { return a }
  if (a, b) is (:balance, :flow) | (:flow, :balance) { :balance } else { none }
}

// The powers of an amount and of "per period" in a product's unit.
data Unit { amount: Int = 0, per_period: Int = 0 }

table unit_of(kind: Kind) -> Unit {
  :balance  => Unit { amount: 1 }
  :flow     => Unit { amount: 1, per_period: 1 }
  :ratio    => Unit {}
  :rate     => Unit { per_period: 1 }
  :duration => Unit { per_period: -1 }
}

// The kind of a product, given the kinds above and below its line, or none if it has no meaning.
pub fn multiply(above: [Kind], below: [Kind]) -> Kind? {
  unit = Unit {
    amount: above.sum(kind => unit_of(kind).amount) - below.sum(kind => unit_of(kind).amount),
    per_period: above.sum(kind => unit_of(kind).per_period)
      - below.sum(kind => unit_of(kind).per_period),
  }

  // A flow times a rate, such as revenue times churn, is a change in the flow. That's a flow, just
  // as `revenue - revenue[-1]` is.
  if unit == (Unit { amount: 1, per_period: 2 }) { return :flow }
  Kind.all.first_where(kind => unit_of(kind) == unit)
}

// The kind of `x - x[-1]`.
pub fn change_in(kind: Kind) -> Kind {
  if kind == :balance { :flow } else { kind }
}

// Whether values of this kind mean nothing without the length of their period.
pub fn needs_frequency(kind: Kind) -> Bool { unit_of(kind).per_period != 0 }
