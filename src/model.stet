// A forecast model as it was written, with its names resolved.
import ./calendar { Frequency, Span }
import ./formula { Expression, Reference }
import ./tokens { Place }

// A rate is a ratio per period, such as churn or a salary. A duration is a ratio that counts
// periods, such as runway.
pub type Kind = balance | flow | ratio | rate | duration

// An `opening` or a `closing` line. It gives the values from a series' edge out to `month`, or just
// one value if that's none.
pub data Boundary { at: Size, month: Int? }

// One line of a series' definition: an input or a formula.
pub type Phase {
  pub at: Size,
  pub line: Int,
  pub declared_frequency: Frequency? = none,
  pub declared_kind: Kind? = none,
  pub is_dated: Bool = false,  // Whether it has a `from` or a `to`.
  pub months: Span,  // The timeline, or the part of it that `from` and `to` choose.
  pub readonly formula: Expression? = none,  // An input has none.
  pub readonly references: List<Reference> = [],
}
  // The checks go by the list, so it has just what the formula has.
  claim every reference: Reference {
    @references.has(reference) == (@formula is some(written) and written.mentions(reference))
  }

pub fn Phase.new(at: Size, line: Int, months: Span) -> Phase { Phase { at, line, months } }

pub fn Phase.define(edit self, take formula: Expression) {
  @references = formula.references()
  @formula = formula
}

pub spec fn Phase.mentions(self, reference: Reference) -> Bool {
  @formula is some(written) and written.mentions(reference)
}

// Whether a period lies wholly in the months that the line is for.
pub spec fn Phase.spans(self, frequency: Frequency, period: Int) -> Bool {
  @months.first <= period * frequency.months and (period + 1) * frequency.months - 1 <= @months.last
}

pub type Series {
  pub name: Text,
  pub readonly at: Size,
  pub is_named: Bool = true,         // A formula inside a conversion or `ytd` is named by its text.
  pub readonly phases: List<Phase>,  // In the order they were written.
  pub readonly months: Span,
  pub opening: Boundary? = none,
  pub closing: Boundary? = none,
}
  // The months run from the start of the first phase to the end of the last.
  claim every phase in @phases {
    @months.first <= phase.months.first and phase.months.last <= @months.last
  }

  claim any phase in @phases { phase.months.first == @months.first }
  claim any phase in @phases { phase.months.last == @months.last }

// Whether the phase with this index covers a period. An undated one covers what the others leave.
pub spec fn Series.covers(self, index: Int, frequency: Frequency, period: Int) -> Bool {
  phase = @phases.get(index) else return false
  phase.spans(frequency, period)
    and (phase.is_dated
      or every other in @phases { not (other.is_dated and other.spans(frequency, period)) })
}

// Whether an `opening` or a `closing` line gives a period its value.
pub spec fn Series.supplies(self, frequency: Frequency, period: Int) -> Bool {
  (first, last) = (period * frequency.months, (period + 1) * frequency.months - 1)
  opens = @opening is some(opening)
    and first < @months.first
    and first >= (opening.month else @months.first - frequency.months)
  closes = @closing is some(closing)
    and last > @months.last
    and last <= (closing.month else @months.last + frequency.months)
  opens or closes
}

pub fn Series.new(name: Str, take first: Phase) -> Series {
  Series { name, at: first.at, months: first.months, phases: [first] }
}

pub fn Series.add(edit self, take phase: Phase) {
  @months.first = min(@months.first, phase.months.first)
  @months.last = max(@months.last, phase.months.last)
  @phases.push(phase)
}

pub fn Series.define(edit self, phase: Size, take formula: Expression) {
  @phases[phase].define(formula)
}

// What any of its phases reads.
pub fn Series.references(self) -> List<Reference> { @phases.flat_map(phase => phase.references) }

pub fn Series.reads_only(self, is_allowed: fn(Size) -> Bool) -> Bool {
  @phases.all(phase => phase.references.all(reference => is_allowed(reference.target)))
}

pub fn Series.formulas(self) -> List<Expression> { @phases.filter_map(phase => phase.formula) }

pub fn Series.declared_frequency(self) -> Frequency? {
  @phases.filter_map(phase => phase.declared_frequency).first()
}

pub fn Series.declared_kind(self) -> Kind? {
  @phases.filter_map(phase => phase.declared_kind).first()
}

// The named series come first, in the order of their first lines. An unnamed one comes after the
// unnamed ones that it reads.
pub data Model { source: Text, timeline: Span, series: List<Series> }

pub fn Model.quote(self, place: Place) -> Text { "'{place.text_in(@source)}'" }
