// Finds balances that a formula sums across time, which their kinds alone don't show: either by
// adding two that are taken at different moments, or by piling one up in a running total.
import graph { Graph }
import ./dependencies { Dependencies }
import ./findings { Finding, Findings }
import ./formula { Expression, Reference }
import ./frequencies { Cadence }
import ./kinds
import ./model { Kind, Model }
import ./timing { Timing }

type Facts {
  model: read Model,
  kinds: [Kind?],
  cadences: [Cadence],
  timings: List<Timing?>,  // It's none for what isn't a balance, or is hidden by a mistake.
}

pub fn check(model: Model, inferred: [Kind?], cadences: [Cadence], edit found: Findings) {
  var facts = Facts { model, kinds: inferred, cadences, timings: model.series.map(_ => none) }

  // Formulas with other mistakes are left out, so each one here has a kind in all its parts.
  var formulas = List<Expression?>()
  for index, series in model.series {
    is_sound = not found.is_faulty[index]
      and cadences[index] != :unknown
      and series.references.all(reference => inferred[reference.target] is not none)
    formulas.push(if is_sound { series.formula } else { none })
  }

  sources = formulas.map(formula => formula.map(each => facts.sources(each)) else [])
  feeds = Dependencies(Graph.of_lists(sources.map(parts => {
    parts.filter_map(part => Int(try reference_in(part)?.target))
  })))

  for group in feeds.groups {
    if feeds.is_recursive(group[0]) {
      check_running_total(facts, group, formulas, sources, feeds, edit found)
      facts.anchor(group, sources, feeds)
    }

    feeds.propagate(group, member => {
      if facts.timings[member] is not none or found.is_faulty[member] { return false }
      facts.timings[member] = facts.series_timing(member, formulas[member])
      facts.timings[member] is not none
    })
  }

  for index, formula in formulas {
    if formula is some(sound) and not found.is_faulty[index] {
      facts.check_sums(sound) catch finding { found.add(index, finding) }
    }
  }
}

fn reference_in(expression: Expression) -> Reference? {
  if expression.form is :reference(reference) { reference } else { none }
}

fn Facts.has_kind(self, expression: Expression, kind: Kind) -> Bool {
  (kinds.kind_of(expression, @model, @kinds) catch _ { panic("its kinds have been checked") })
    == kind
}

// The balances whose values pass directly into an expression, if that's a balance too.
fn Facts.balance_parts(self, expression: Expression) -> List<Expression> {
  if not @has_kind(expression, :balance) { return [] }

  parts = if expression.form is :product(factors) {
    factors.filter(factor => not factor.divides).map(factor => factor.value)
  } else {
    expression.parts()
  }

  parts.filter(part => @has_kind(part, :balance))
}

// The smallest balances inside a balance: references, and those made like `revenue * duration`.
fn Facts.sources(self, expression: Expression) -> List<Expression> {
  if not @has_kind(expression, :balance) { return [] }

  parts = @balance_parts(expression)
  if parts.is_empty() { [expression] } else { parts.flat_map(part => @sources(part)) }
}

// A group of balances that feed each other is one running balance. It may be scaled, capped or
// moved by flows, but any other balance that's added to it would be added again in every period.
fn check_running_total(
  facts: Facts,
  group: [Int],
  formulas: [Expression?],
  sources: [List<Expression>],
  feeds: Dependencies,
  edit found: Findings,
) {
  outsiders =
    group.flat_map(member => sources[member].filter(each => not is_from(each, member, feeds)))
  outsider = outsiders.first() else return
  for member in group {
    formula = formulas[member] else panic("a series with no formula has no sources")
    if not facts.adds_to_own_past(formula, member, feeds) { continue }

    (name, other) = (facts.model.series[member].name, facts.model.quote(outsider.place))
    found.add(member, Finding {
      code: :summed_balance,
      at: formula.place.start,
      message: "'{name}' builds on its own past, so it sums the balance {other} across time",
      help: "only flows can move a running balance, and a balance times a rate is a flow",
    })
  }
}

fn is_from(source: Expression, member: Int, feeds: Dependencies) -> Bool {
  reference_in(source) is some(reference) and feeds.are_grouped(reference.target, member)
}

fn Facts.adds_to_own_past(self, expression: Expression, member: Int, feeds: Dependencies) -> Bool {
  parts = @balance_parts(expression)
  if expression.is_sum() and parts.size > 1 {
    return @sources(expression).any(source => is_from(source, member, feeds))
  }

  parts.any(part => @adds_to_own_past(part, member, feeds))
}

// The member of a running balance that's read from another period is the balance at each period's
// end. It has no fixed moment if there are several of those, or if a balance from another moment
// passes into it, as in `x = max(x[-1], cash[-1])`.
fn Facts.anchor(edit self, group: [Int], sources: [List<Expression>], feeds: Dependencies) {
  var anchors = Set<Int>(), timings: List<Timing> = [:at(0)]
  for member in group {
    for source in sources[member] {
      if not is_from(source, member, feeds) {
        if @timing_of(source) is some(outside) { timings.push(outside) }
      } else if reference_in(source) is some(reference) and reference.reach != :shift(0) {
        anchors.add(reference.target)
      }
    }
  }

  for anchor in anchors {
    @timings[anchor] = if anchors.size == 1 { timing.of_choice(timings) } else { :various }
  }
}

fn Facts.series_timing(self, index: Int, formula: Expression?) -> Timing? {
  if @kinds[index] != :balance { return none }

  if @cadences[index] == :constant { return :timeless }

  // An input, or a number that's declared a balance, is taken at the end of its period.
  if @model.series[index].formula is none or not @has_kind(try formula, :balance) { return :at(0) }
  own = try @timing_of(try formula)
  if own == :timeless { :at(0) } else { own }
}

// The timing of a balance, or none if a mistake hides it. A flow that's added doesn't change it, or
// `(cash[-1] + net) + cash` would pass.
fn Facts.timing_of(self, balance: Expression) -> Timing? {
  if reference_in(balance) is some(reference) {
    source = try @timings[reference.target]
    frequency = @cadences[reference.target].frequency() else return source
    return source.after_reading(reference.reach, frequency)
  }

  var timings = List<Timing>()
  for part in @balance_parts(balance) { timings.push(try @timing_of(part)) }
  if timings.is_empty() { return :at(@moment_made(balance)) }
  if balance.is_sum() { timing.of_total(timings) } else { timing.of_choice(timings) }
}

// A balance that's made from flows is taken at the end of the period, unless everything in it is
// shifted alike, as in `revenue[-1] * days[-1]`.
fn Facts.moment_made(self, balance: Expression) -> Int {
  shifts = balance.references().filter_map(reference => {
    frequency = try @cadences[reference.target].frequency()
    if reference.reach is :shift(offset) { offset * frequency.months } else { 0 }
  })

  first = shifts.first() else return 0
  if shifts.all(shift => shift == first) { first } else { 0 }
}

fn Facts.check_sums(self, expression: Expression) {
  for part in expression.parts() { @check_sums(part) }
  if not expression.is_sum() { return }

  var earlier: Expression? = none, total = Timing.timeless
  for term in @balance_parts(expression) {
    own = @timing_of(term) else continue
    total = timing.of_total([total, own]) else {
      first = earlier else panic("a timeless total can be added to anything")
      fail Finding {
        code: :summed_balance,
        at: term.place.start,
        message: "{@model.quote(first.place)} and {@model.quote(term.place)} are balances that "
          + "aren't taken at one moment, so they can't be added or subtracted",
        help: "write average(x[-1..0]) for an average, or x - x[-1] for a change",
      }
    }

    if earlier is none and own != :timeless { earlier = term }
  }
}
