// Traces the flows whose periods overlap, so that a total of them would count something twice. That
// starts at a trailing total, or at a balance's change over several periods.
import ./carrying { Way, are_adjacent }
import ./dependencies { Dependencies }
import ./formula { Expression, Reach }
import ./model { Kind, Model }

pub const overlap_help = "its periods overlap: convert what it's made from first"

// What makes a series overlap, if anything does.
pub data Overlap {
  changed_balance: Int? = none,  // A balance whose long change it carries, whole or as a share.
  totaled_series: Int? = none,   // The series of the first trailing total that it carries unscaled.
  has_ytd: Bool = false,         // Whether any of those trailing totals is a `ytd`.
}

pub fn Overlap.is_any(self) -> Bool { (@changed_balance else @totaled_series) is not none }

pub type Overlaps { model: read Model, kinds: [Kind?], pub by_series: List<Overlap> }

// A `ytd`, or a moving total of two or more periods.
pub fn is_trailing_total(reach: Reach) -> Bool {
  reach == :year_to_date or (reach is :window(:sum, offsets) and offsets.first < offsets.last)
}

// Follows the formulas that are given for each series, which have to have a kind in all their
// parts. `on_traced` is called on each series once its group is done. What it takes out of that
// series' overlap isn't passed on to later groups.
pub fn trace(
  model: Model,
  kinds: [Kind?],
  dependencies: Dependencies,
  formulas: [List<Expression>],
  on_traced: fn(edit Overlaps, Int),
) -> Overlaps {
  // Which series would pass a trailing total on to which.
  passes = Dependencies(formulas.map(own => {
    references = own.flat_map(formula => Way.unscaled.references(formula))
    references.filter(each => not is_trailing_total(each.reach))
  }))

  var traced = Overlaps { model, kinds, by_series: List.filled(formulas.size, Overlap {}) }
  for group in dependencies.groups {
    dependencies.propagate(group, member => traced.learn_change(member, formulas[member]))

    // A formula waits for those that pass into it, or a later total could be taken for its first.
    for stage in passes.groups_among(group) {
      passes.propagate(stage, member => traced.learn_total(member, formulas[member]))
    }

    dependencies.propagate(group, member => traced.learn_ytd(member, formulas[member]))
    for member in group { on_traced(edit traced, member) }
  }

  traced
}

// This and the next two each return whether they've found something new.
fn Overlaps.learn_change(edit self, series: Int, formulas: [Expression]) -> Bool {
  if @by_series[series].changed_balance is not none { return false }

  balance = formulas.filter_map(each => @changed_balance_in(each)).first()
  @by_series[series].changed_balance = balance
  balance is not none
}

fn Overlaps.learn_total(edit self, series: Int, formulas: [Expression]) -> Bool {
  if @by_series[series].totaled_series is not none { return false }

  totaled = formulas.filter_map(each => @totaled_series_in(each)).first()
  @by_series[series].totaled_series = totaled
  totaled is not none
}

fn Overlaps.learn_ytd(edit self, series: Int, formulas: [Expression]) -> Bool {
  if @by_series[series].totaled_series is none or @by_series[series].has_ytd { return false }

  references = formulas.flat_map(formula => Way.unscaled.references(formula))
  has_ytd = references.any(each => each.reach == :year_to_date or @by_series[each.target].has_ytd)
  @by_series[series].has_ytd = has_ytd
  has_ytd
}

// A balance whose change over several periods an expression carries, whole or as a share.
pub fn Overlaps.changed_balance_in(self, expression: Expression) -> Int? {
  match expression.form {
    :reference(reference) => @by_series[reference.target].changed_balance
    :change(one, other) => {
      if are_adjacent(one, other) { return none }
      if @kinds[one.target] == :balance {
        one.target
      } else {
        @by_series[one.target].changed_balance
      }
    }
    else => {
      parts = Way.shares(:long, @model, @kinds).parts(expression)
      parts.filter_map(part => @changed_balance_in(part)).first()
    }
  }
}

// The series of the first trailing total that an expression carries unscaled.
pub fn Overlaps.totaled_series_in(self, expression: Expression) -> Int? {
  totaled = Way.unscaled.references(expression).filter_map(each => {
    if is_trailing_total(each.reach) {
      Int(each.target)
    } else {
      @by_series[each.target].totaled_series
    }
  })

  totaled.first()
}
