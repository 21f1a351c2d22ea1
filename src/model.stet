// A forecast model as it was written, with its names resolved.
import ./calendar { Frequency, Span }
import ./formula { Expression, Reference }
import ./tokens { Place }

// A rate is a ratio per period, such as churn or a salary. A duration is a ratio that counts
// periods, such as runway.
pub type Kind = balance | flow | ratio | rate | duration

// An `opening` or a `closing` line. It gives the values from a series' edge out to `month`, or just
// one value if that's none.
pub data Boundary { at: Size, month: Int? }

pub data Series {
  name: Text,
  at: Size,
  is_named: Bool = true,  // A formula inside a conversion has only its own text for a name.
  declared_frequency: Frequency? = none,
  declared_kind: Kind? = none,
  months: Span,                      // The timeline, or the part of it that `from` and `to` choose.
  formula: Expression? = none,       // An input has none.
  references: List<Reference> = [],  // All of those in the formula.
  opening: Boundary? = none,
  closing: Boundary? = none,
}

// The named series come first, in the order they were written. An unnamed one comes after the
// unnamed ones that it reads.
pub data Model { source: Text, timeline: Span, series: List<Series> }

pub fn Model.quote(self, place: Place) -> Text { "'{place.text_in(@source)}'" }
