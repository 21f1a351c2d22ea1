// Formulas, with only what the checks need: no figures exist yet, so numbers are dropped.
import ./calendar { Frequency, Span }
import ./tokens { Place }

// How several periods become one value.
pub type Method = sum | average | last | min | max

// How one period becomes several: `spread` divides its value among them, and `repeat` copies it.
pub type Split = spread | repeat

// Which periods of a series a reference reads.
pub type Reach =
  | shift(Int)                 // x, x[-1] or x[+2]
  | window(Method, Span)       // sum(x[-11..0])
  | year_to_date               // ytd(x)
  | rollup(Method, Frequency)  // sum(x, quarter)
  | split(Split, Frequency)    // spread(x, month)

pub fn Reach.converts(self) -> Bool { self is :rollup(_, _) | :split(_, _) }

// Whether it totals several periods, or divides a period's total.
pub spec fn Reach.adds_up(self) -> Bool {
  self is :window(:sum, _) | :year_to_date | :rollup(:sum, _) | :split(:spread, _)
}

// `target` is the index of a series in the model.
pub data Reference { target: Size, reach: Reach, place: Place }

// Only a term of a sum can be negative. A change is if its later value is the one subtracted.
pub data Expression { form: Form, place: Place, is_negative: Bool = false }

pub type Form =
  | number
  | reference(Reference)
  | change(Reference, Reference)  // x - x[-1]: one series, less itself in another period
  | sum(List<Expression>)         // terms that are added or subtracted
  | one_plus(List<Expression>)    // the same with an added 1, as in 1 - churn
  | product(List<Factor>)
  | extreme(List<Expression>)  // min(a, b) or max(a, b)

pub data Factor { value: Expression, divides: Bool }

pub fn Expression.is_sum(self) -> Bool { @form is :sum(_) | :one_plus(_) }

// The expressions directly inside this one.
pub fn Expression.parts(self) -> List<Expression> {
  match @form {
    :number | :reference(_) | :change(_, _) => []
    :sum(parts) | :one_plus(parts) | :extreme(parts) => parts
    :product(factors) => factors.map(factor => factor.value)
  }
}

// Whether a reference is written anywhere in this expression.
pub spec fn Expression.mentions(self, reference: Reference) -> Bool {
  match @form {
    :number => false
    :reference(only) => reference == only
    :change(one, other) => reference == one or reference == other
    :sum(parts) | :one_plus(parts) | :extreme(parts) => any part in parts {
      part.mentions(reference)
    }
    :product(factors) => any factor in factors { factor.value.mentions(reference) }
  }
}

pub fn Expression.references(self) -> List<Reference> {
  claim every reference: Reference { result.has(reference) == @mentions(reference) }

  match @form {
    :number => []
    :reference(reference) => [reference]
    :change(one, other) => [one, other]
    :sum(parts) | :one_plus(parts) | :extreme(parts) => parts.flat_map(part => part.references())
    :product(factors) => factors.flat_map(factor => factor.value.references())
  }
}
