// Works out the moment that each balance is taken at. It reports nothing.
import ./carrying { Loops }
import ./dependencies { Dependencies }
import ./findings { Findings }
import ./formula { Expression }
import ./formula_kinds { checked_kind, kind_in }
import ./frequencies { Cadence }
import ./model { Kind, Model, Phase }
import ./timing { Timing }
import ./timing_proof

pub type BalanceTimings {
  pub readonly model: read Model,
  pub readonly kinds: [Kind?],
  pub readonly cadences: [Cadence],

  // It's none for what isn't a balance, or is hidden by a mistake.
  pub readonly timings: List<Timing?>,

  // Whether each series is a balance that builds on its own past.
  pub readonly is_running: List<Bool>,
}

// A mistake in any member of a loop hides the timings of them all. `can_check` flags the series
// whose formulas have a kind and a frequency in all their parts.
pub fn work_out(
  model: Model,
  kinds: [Kind?],
  cadences: [Cadence],
  feeds: Loops,
  can_check: [Bool],
  found: Findings,
) -> BalanceTimings {
  from model, kinds, cadences

  claim identical(result.model, model) and result.kinds == kinds and result.cadences == cadences

  var timed = BalanceTimings {
    model,
    kinds,
    cadences,
    timings: model.series.map(_ => none),
    is_running: model.series.map(_ => false),
  }

  same_period = feeds.within_one_period()
  for group in feeds.graph.groups {
    if group.any(member => found.is_faulty[member]) { continue }

    first = group[0]
    if feeds.graph.is_recursive(first) {
      timed.anchor(group, feeds)
      for stage in same_period.groups_among(group) { timed.time_together(stage, same_period) }
    } else if can_check[first] or cadences[first] == :constant {
      // A constant is timeless, whatever mistake there is in what it reads.
      timed.timings[first] = timed.series_timing(first)
    }
  }

  timed
}

// Whether a series has the timing that its formulas give, if it's a balance.
pub fn BalanceTimings.is_settled(self, index: Int) -> Bool {
  if @kinds[index] != :balance { return true }

  own = @timings[index] else return false
  if @is_running[index] { return own is :at(0) | :various }
  own == @series_timing(index)
}

fn BalanceTimings.has_kind(self, expression: Expression, kind: Kind) -> Bool {
  claim result == (kind_in(expression, @kinds) == kind)

  checked_kind(expression, @model, @kinds) == kind
}

fn BalanceTimings.balance_parts(self, expression: Expression) -> List<Expression> {
  carrying.balance_parts(expression, @model, @kinds)
}

// The member of a running balance that's read from another period is the balance at each period's
// end. It has no fixed moment if there are several of those, or if a balance from another moment
// passes into it, as in `x = max(x[-1], cash[-1])`.
fn BalanceTimings.anchor(edit self, group: [Int], feeds: Loops) {
  var anchors = Set<Int>(), timings: List<Timing> = [:at(0)]
  for member in group {
    for origin in @model.series[member].formulas().flat_map(formula => @origins(formula)) {
      if origin.form is :reference(own) and feeds.graph.are_grouped(own.target, member) {
        if own.reach != :shift(0) { anchors.add(own.target) }
      } else if @timing_of(origin) is some(outside) {
        timings.push(outside)
      }
    }
  }

  for anchor in anchors {
    @is_running[anchor] = true
    @timings[anchor] = if anchors.size == 1 { timing.of_choice(timings) } else { :various }
  }
}

// The balances inside a balance that each have a moment of their own. They're its sources, except
// that a varying share of a constant, like `limit * used[-1]`, stays whole. Its moment comes from
// the share, and `limit` alone has none.
fn BalanceTimings.origins(self, expression: Expression) -> List<Expression> {
  parts = @balance_parts(expression)
  if not parts.is_empty() and not @is_varying_share(expression) {
    return parts.flat_map(part => @origins(part))
  }

  if @has_kind(expression, :balance) { [expression] } else { [] }
}

// Times the members of a loop that read each other in the same period, as lines for different
// periods may. Each starts with no moment, and takes on those that reach it. A sum that has no
// timing is left for balances.stet to report.
fn BalanceTimings.time_together(edit self, members: [Int], same_period: Dependencies) {
  untimed = members.filter(member => not @is_running[member])
  if not same_period.is_recursive(members[0]) {
    for member in untimed { @timings[member] = @series_timing(member) }
    return
  }

  for member in untimed { @timings[member] = :timeless }

  var is_hidden = false
  same_period.propagate(untimed, member => {
    if @is_running[member] { return false }

    own = @phases_timing(member)
    if own is none { is_hidden = true }
    if own is none or own == @timings[member] { return false }
    @timings[member] = own
    true
  })

  if is_hidden { return }

  for member in untimed {
    if @timings[member] == :timeless { @timings[member] = :at(0) }
  }
}

fn BalanceTimings.series_timing(self, index: Int) -> Timing? {
  if @kinds[index] != :balance { return none }

  if @cadences[index] == :constant { return :timeless }

  // A number that's declared a balance is taken at the end of its period.
  own = try @phases_timing(index)
  if own == :timeless { :at(0) } else { own }
}

fn BalanceTimings.phases_timing(self, index: Int) -> Timing? {
  claim if result is some(own) {
    every phase in @model.series[index].phases { @is_phase_at(phase, own) }
  }

  var timings = List<Timing>()
  for at, phase in @model.series[index].phases {
    invariant timings.size == at
      and every done, own in timings { @is_phase_at(@model.series[index].phases[done], own) }

    timings.push(try @phase_timing(phase))
  }

  timing.of_choice(timings)
}

// An input is taken at the end of its period.
fn BalanceTimings.phase_timing(self, phase: Phase) -> Timing? {
  formula = phase.formula else return :at(0)
  @timing_of(formula)
}

// Whether this timing is true of a phase, and so is any wider one.
spec fn BalanceTimings.is_phase_at(self, phase: Phase, timing: Timing) -> Bool {
  formula = phase.formula else return timing is :at(0) | :various
  every wider: Timing {
    if timing.is_within(wider) { @is_at(formula, wider) }
  }
}

spec fn BalanceTimings.is_at(self, expression: Expression, timing: Timing) -> Bool {
  timing_proof.is_at(expression, timing, @kinds, @cadences, @timings)
}

// The timing of an expression, or none if a mistake hides it. What isn't a balance is timeless, so
// adding a flow changes nothing. If it did, `(cash[-1] + net) + cash` would pass.
pub fn BalanceTimings.timing_of(self, expression: Expression) -> Timing? {
  claim if result is some(own) {
    every wider: Timing {
      if own.is_within(wider) { @is_at(expression, wider) }
    }
  }

  claim if result is some(total) and expression.form is :sum(terms) | :one_plus(terms) {
    timing_proof.add_up_at(terms, total, @kinds, @cadences, @timings)
  }

  if not @has_kind(expression, :balance) { return :timeless }

  match expression.form {
    :number | :change(_, _) => :timeless
    :reference(reference) => {
      source = try @timings[reference.target]
      frequency = @cadences[reference.target].frequency() else return source
      source.after_reading(reference.reach, frequency)
    }
    :sum(terms) | :one_plus(terms) => timing.of_total(try @timings_of(terms))
    :extreme(choices) => timing.of_choice(try @timings_of(choices))
    :product(_) => {
      parts = @balance_parts(expression)
      if parts.is_empty() { return :at(@moment_made(expression)) }

      own = timing.of_choice(try @timings_of(parts))
      if own == :timeless and @is_varying_share(expression) {
        :at(@moment_made(expression))
      } else {
        own
      }
    }
  }
}

// Whether a balance is a constant one times a share that varies, like `limit * used`.
fn BalanceTimings.is_varying_share(self, balance: Expression) -> Bool {
  :product(factors) = balance.form else return false
  factors.any(each => @varies(each.value) and (each.divides or not @has_kind(each.value, :balance)))
    and not carrying.balance_sources(balance, @model, @kinds).any(source => @varies(source))
}

fn BalanceTimings.varies(self, expression: Expression) -> Bool {
  expression.references().any(reference => @cadences[reference.target] != :constant)
}

fn BalanceTimings.timings_of(self, expressions: [Expression]) -> List<Timing>? {
  claim if result is some(timings) {
    timings.size == expressions.size and every at, own in timings {
      every wider: Timing {
        if own.is_within(wider) { @is_at(expressions[at], wider) }
      }
    }
  }

  var timings = List<Timing>()
  for expression in expressions { timings.push(try @timing_of(expression)) }
  timings
}

// A balance that's made from flows, or is a varying share of a constant, is taken at the end of the
// period, unless everything in it that can be shifted is shifted alike, as in
// `revenue[-1] * days[-1]`.
fn BalanceTimings.moment_made(self, balance: Expression) -> Int {
  shifts = balance.references().filter_map(reference => {
    frequency = try @cadences[reference.target].frequency()
    if reference.reach is :shift(offset) { offset * frequency.months } else { 0 }
  })

  first = shifts.first() else return 0
  if shifts.all(shift => shift == first) { first } else { 0 }
}
