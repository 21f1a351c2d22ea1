// What may be done with each kind of series, and what kind comes of it.
import ./formula { Reach }
import ./model { Kind }

// Whether a series of this kind may be read in this way. What's read is always of the same kind.
pub fn allows(reach: Reach, kind: Kind) -> Bool {
  // Only a flow is ever summed across time or spread over it, and a flow always may be.
  claim if reach is :window(:sum, _) | :year_to_date | :rollup(:sum, _) | :split(:spread, _) {
    result == (kind == :flow)
  }

  // One month's flow never passes for a quarter's, or a quarter's for a month's.
  claim if result and kind == :flow and reach is :rollup(method, _) { method == :sum }
  claim if result and kind == :flow and reach is :split(how, _) { how == :spread }

  match reach {
    :shift(_) => true
    :window(method, _) => method != :sum or kind == :flow
    :year_to_date => kind == :flow
    :rollup(_, _) | :split(_, _) => converts(reach, kind)
  }
}

// A rate or a duration is measured in its own periods, so it has no conversion.
table converts(reach: Reach, kind: Kind) -> Bool {
  :rollup(:sum, _) or :split(:spread, _) | :flow              => true
  :rollup(:sum, _) or :split(:spread, _) | _                  => false
  :rollup(:average, _)                   | :balance           => true
  :rollup(:average, _)                   | _                  => false
  _                                      | :balance or :ratio => true
  _                                      | _                  => false
}

// The kind of `a + b` or `a - b`, or none if it has no meaning. A flow moves a balance.
pub fn add(a: Kind, b: Kind) -> Kind? {
  // Adding never turns a balance into something that could be summed.
  claim if a == :balance or b == :balance { result is none or result == :balance }

  if a == b { return a }
  if (a, b) is (:balance, :flow) | (:flow, :balance) { :balance } else { none }
}

// The powers of an amount and of "per period" in a product's unit.
data Unit { amount: Int = 0, per_period: Int = 0 }

table unit_of(kind: Kind) -> Unit {
  :balance  => Unit { amount: 1 }
  :flow     => Unit { amount: 1, per_period: 1 }
  :ratio    => Unit {}
  :rate     => Unit { per_period: 1 }
  :duration => Unit { per_period: -1 }
}

// What claims say of units, apart from the table above. A plain number has no kind, and no unit.
pub spec fn amounts(kind: Kind?) -> Int {
  if kind == :balance or kind == :flow { 1 } else { 0 }
}

pub spec fn per_periods(kind: Kind?) -> Int {
  if kind == :flow or kind == :rate { 1 } else if kind == :duration { -1 } else { 0 }
}

pub spec fn kind_with(amount: Int, per_period: Int) -> Kind? {
  match (amount, per_period) {
    (1, 0) => :balance
    (1, 1) | (1, 2) => :flow
    (0, 0) => :ratio
    (0, 1) => :rate
    (0, -1) => :duration
    else => none
  }
}

// The kind of a product, given the kinds above and below its line, or none if it has no meaning.
pub fn multiply(above: [Kind], below: [Kind]) -> Kind? {
  claim result == kind_with(
    above.sum(kind => amounts(kind)) - below.sum(kind => amounts(kind)),
    above.sum(kind => per_periods(kind)) - below.sum(kind => per_periods(kind)),
  )

  // A share of a balance is a balance still, so it can't be summed either.
  claim if above.count(kind => kind == :balance) == 1
      and above.all(kind => kind is :balance | :ratio)
      and below.all(kind => kind == :ratio) {
    result == :balance
  }

  // A product can be summed across time only if something in it is measured per period.
  claim if result == :flow {
    above.any(kind => kind is :flow | :rate) or below.any(kind => kind == :duration)
  }

  unit = Unit {
    amount: above.sum(kind => unit_of(kind).amount) - below.sum(kind => unit_of(kind).amount),
    per_period: above.sum(kind => unit_of(kind).per_period)
      - below.sum(kind => unit_of(kind).per_period),
  }

  // A flow times a rate, such as revenue times churn, is a change in the flow. That's a flow, just
  // as `revenue - revenue[-1]` is.
  if unit == (Unit { amount: 1, per_period: 2 }) { return :flow }
  Kind.all.first_where(kind => unit_of(kind) == unit)
}

// The kind of `x - x[-1]`.
pub fn change_in(kind: Kind) -> Kind {
  if kind == :balance { :flow } else { kind }
}

// Whether values of this kind mean nothing without the length of their period.
pub fn needs_frequency(kind: Kind) -> Bool { unit_of(kind).per_period != 0 }
