// Finds balances that a formula sums across time, which their kinds alone don't show: either by
// adding two that are taken at different moments, or by piling one up in a running total.
import ./carrying { Loops }
import ./dependencies { Dependencies }
import ./findings { Finding, Findings }
import ./formula { Expression }
import ./formula_kinds { checked_kind, is_checkable, kind_in }
import ./frequencies { Cadence }
import ./guarantees { Inferred, frequencies_agree }
import ./kinds
import ./model { Kind, Model, Phase }
import ./piled_balances
import ./timing { Timing }
import ./timing_proof { is_settled, sums_are_timed }

type Facts {
  model: read Model,
  kinds: [Kind?],
  cadences: [Cadence],
  timings: List<Timing?>,  // It's none for what isn't a balance, or is hidden by a mistake.
  is_running: List<Bool>,  // Whether each series is a balance that builds on its own past.
}

// Returns a flag for each series, which is set if it's a balance that builds on its own past.
pub fn check(
  model: Model,
  dependencies: Dependencies,
  inferred: [Kind?],
  cadences: [Cadence],
  edit found: Findings,
) -> List<Bool> {
  claim if not found.has_error
      and frequencies_agree(model, cadences)
      and kinds.all_keep_balances(model, inferred) {
    guarantees.balances_are_not_summed(Inferred {
      model,
      cadences,
      kinds: inferred,
      is_running: result,
    })
  }

  can_check = List.filled_by(model.series.size, index => {
    is_checkable(index, model, inferred, found) and cadences[index] != :unknown
  })

  feeds = carrying.feeds(model, inferred, index => can_check[index] and inferred[index] == :balance)

  // Every kind counts here, since a balance's own change comes back to it as a flow.
  echoes = carrying.echoes(model, inferred, dependencies, index => can_check[index])
  piled_balances.check(model, inferred, feeds, echoes, edit found)

  facts = time_balances(model, inferred, cadences, feeds, can_check, found)
  var are_all_timed = true
  for index, series in model.series {
    invariant if are_all_timed {
      every done in model.series[..index] {
        every phase in done.phases {
          if phase.formula is some(formula) {
            sums_are_timed(formula, inferred, cadences, facts.timings)
          }
        }
      }
    }

    if not can_check[index] or found.is_faulty[index] {
      are_all_timed = false
      continue
    }

    for phase in series.phases {
      formula = phase.formula else continue
      is_timed = facts.check_sums(formula) catch finding {
        found.add(index, finding)
        false
      }

      if not is_timed { are_all_timed = false }
    }
  }

  if found.has_error { return facts.is_running }

  // The proof doesn't follow the order in which the timings were found, so it rests on this.
  if not are_all_timed { panic("only a mistake hides a timing") }
  spec all = Inferred { model, cadences, kinds: inferred, is_running: facts.is_running }
  for index in 0..model.series.size {
    invariant every done in 0..index { is_settled(all, facts.timings, done) }

    if not facts.is_settled(index) { panic("each balance has the timing of its formula") }
  }

  prove if timing_proof.is_checked(all, facts.timings) {
    guarantees.balances_are_not_summed(all)
  } by {
    timing_proof.timed_models_are_safe(all, facts.timings)
  }

  facts.is_running
}

fn Facts.is_settled(self, index: Int) -> Bool {
  if @kinds[index] != :balance { return true }

  own = @timings[index] else return false
  if @is_running[index] { return own is :at(0) | :various }
  own == @series_timing(index)
}

// Works out the timing of each balance, unless a mistake in its loop hides it.
fn time_balances(
  model: Model,
  kinds: [Kind?],
  cadences: [Cadence],
  feeds: Loops,
  can_check: [Bool],
  found: Findings,
) -> Facts {
  from model, kinds, cadences

  claim identical(result.model, model) and result.kinds == kinds and result.cadences == cadences

  var facts = Facts {
    model,
    kinds,
    cadences,
    timings: model.series.map(_ => none),
    is_running: model.series.map(_ => false),
  }

  same_period = feeds.within_one_period()
  for group in feeds.graph.groups {
    if group.any(member => found.is_faulty[member]) { continue }

    first = group[0]
    if feeds.graph.is_recursive(first) {
      facts.anchor(group, feeds)
      for stage in same_period.groups_among(group) { facts.time_together(stage, same_period) }
    } else if can_check[first] or cadences[first] == :constant {
      // A constant is timeless, whatever mistake there is in what it reads.
      facts.timings[first] = facts.series_timing(first)
    }
  }

  facts
}

fn Facts.has_kind(self, expression: Expression, kind: Kind) -> Bool {
  claim result == (kind_in(expression, @kinds) == kind)

  checked_kind(expression, @model, @kinds) == kind
}

fn Facts.balance_parts(self, expression: Expression) -> List<Expression> {
  carrying.balance_parts(expression, @model, @kinds)
}

// The member of a running balance that's read from another period is the balance at each period's
// end. It has no fixed moment if there are several of those, or if a balance from another moment
// passes into it, as in `x = max(x[-1], cash[-1])`.
fn Facts.anchor(edit self, group: [Int], feeds: Loops) {
  var anchors = Set<Int>(), timings: List<Timing> = [:at(0)]
  for member in group {
    for origin in @model.series[member].formulas().flat_map(formula => @origins(formula)) {
      if origin.form is :reference(own) and feeds.graph.are_grouped(own.target, member) {
        if own.reach != :shift(0) { anchors.add(own.target) }
      } else if @timing_of(origin) is some(outside) {
        timings.push(outside)
      }
    }
  }

  for anchor in anchors {
    @is_running[anchor] = true
    @timings[anchor] = if anchors.size == 1 { timing.of_choice(timings) } else { :various }
  }
}

// The balances inside a balance that each have a moment of their own. They're its sources, except
// that a varying share of a constant, like `limit * used[-1]`, stays whole. Its moment comes from
// the share, and `limit` alone has none.
fn Facts.origins(self, expression: Expression) -> List<Expression> {
  parts = @balance_parts(expression)
  if not parts.is_empty() and not @is_varying_share(expression) {
    return parts.flat_map(part => @origins(part))
  }

  if @has_kind(expression, :balance) { [expression] } else { [] }
}

// Times the members of a loop that read each other in the same period, as lines for different
// periods may. Each starts with no moment, and takes on those that reach it. A sum that has no
// timing is left for `check_sums` to report.
fn Facts.time_together(edit self, members: [Int], same_period: Dependencies) {
  untimed = members.filter(member => not @is_running[member])
  if not same_period.is_recursive(members[0]) {
    for member in untimed { @timings[member] = @series_timing(member) }
    return
  }

  for member in untimed { @timings[member] = :timeless }

  var is_hidden = false
  same_period.propagate(untimed, member => {
    if @is_running[member] { return false }

    own = @phases_timing(member)
    if own is none { is_hidden = true }
    if own is none or own == @timings[member] { return false }
    @timings[member] = own
    true
  })

  if is_hidden { return }

  for member in untimed {
    if @timings[member] == :timeless { @timings[member] = :at(0) }
  }
}

fn Facts.series_timing(self, index: Int) -> Timing? {
  if @kinds[index] != :balance { return none }

  if @cadences[index] == :constant { return :timeless }

  // A number that's declared a balance is taken at the end of its period.
  own = try @phases_timing(index)
  if own == :timeless { :at(0) } else { own }
}

fn Facts.phases_timing(self, index: Int) -> Timing? {
  claim if result is some(own) {
    every phase in @model.series[index].phases { @is_phase_at(phase, own) }
  }

  var timings = List<Timing>()
  for at, phase in @model.series[index].phases {
    invariant timings.size == at
      and every done, own in timings { @is_phase_at(@model.series[index].phases[done], own) }

    timings.push(try @phase_timing(phase))
  }

  timing.of_choice(timings)
}

// An input is taken at the end of its period.
fn Facts.phase_timing(self, phase: Phase) -> Timing? {
  formula = phase.formula else return :at(0)
  @timing_of(formula)
}

// Whether this timing is true of a phase, and so is any wider one.
spec fn Facts.is_phase_at(self, phase: Phase, timing: Timing) -> Bool {
  formula = phase.formula else return timing is :at(0) | :various
  every wider: Timing {
    if timing.is_within(wider) { @is_at(formula, wider) }
  }
}

spec fn Facts.is_at(self, expression: Expression, timing: Timing) -> Bool {
  timing_proof.is_at(expression, timing, @kinds, @cadences, @timings)
}

// The timing of an expression, or none if a mistake hides it. What isn't a balance is timeless, so
// adding a flow changes nothing. If it did, `(cash[-1] + net) + cash` would pass.
fn Facts.timing_of(self, expression: Expression) -> Timing? {
  claim if result is some(own) {
    every wider: Timing {
      if own.is_within(wider) { @is_at(expression, wider) }
    }
  }

  claim if result is some(total) and expression.form is :sum(terms) | :one_plus(terms) {
    timing_proof.add_up_at(terms, total, @kinds, @cadences, @timings)
  }

  if not @has_kind(expression, :balance) { return :timeless }

  match expression.form {
    :number | :change(_, _) => :timeless
    :reference(reference) => {
      source = try @timings[reference.target]
      frequency = @cadences[reference.target].frequency() else return source
      source.after_reading(reference.reach, frequency)
    }
    :sum(terms) | :one_plus(terms) => timing.of_total(try @timings_of(terms))
    :extreme(choices) => timing.of_choice(try @timings_of(choices))
    :product(_) => {
      parts = @balance_parts(expression)
      if parts.is_empty() { return :at(@moment_made(expression)) }

      own = timing.of_choice(try @timings_of(parts))
      if own == :timeless and @is_varying_share(expression) {
        :at(@moment_made(expression))
      } else {
        own
      }
    }
  }
}

// Whether a balance is a constant one times a share that varies, like `limit * used`.
fn Facts.is_varying_share(self, balance: Expression) -> Bool {
  :product(factors) = balance.form else return false
  factors.any(each => @varies(each.value) and (each.divides or not @has_kind(each.value, :balance)))
    and not carrying.balance_sources(balance, @model, @kinds).any(source => @varies(source))
}

fn Facts.varies(self, expression: Expression) -> Bool {
  expression.references().any(reference => @cadences[reference.target] != :constant)
}

fn Facts.timings_of(self, expressions: [Expression]) -> List<Timing>? {
  claim if result is some(timings) {
    timings.size == expressions.size and every at, own in timings {
      every wider: Timing {
        if own.is_within(wider) { @is_at(expressions[at], wider) }
      }
    }
  }

  var timings = List<Timing>()
  for expression in expressions { timings.push(try @timing_of(expression)) }
  timings
}

// A balance that's made from flows, or is a varying share of a constant, is taken at the end of the
// period, unless everything in it that can be shifted is shifted alike, as in
// `revenue[-1] * days[-1]`.
fn Facts.moment_made(self, balance: Expression) -> Int {
  shifts = balance.references().filter_map(reference => {
    frequency = try @cadences[reference.target].frequency()
    if reference.reach is :shift(offset) { offset * frequency.months } else { 0 }
  })

  first = shifts.first() else return 0
  if shifts.all(shift => shift == first) { first } else { 0 }
}

// Returns whether every sum has a timing, which a mistake in another series can hide.
fn Facts.check_sums(self, expression: Expression) -> Bool {
  claim if succeeds and result { sums_are_timed(expression, @kinds, @cadences, @timings) }

  var are_all_timed = true
  parts = expression.parts()
  for at, part in parts {
    invariant if are_all_timed {
      every done in parts[..at] { sums_are_timed(done, @kinds, @cadences, @timings) }
    }

    if not @check_sums(part) { are_all_timed = false }
  }

  if not expression.is_sum() or @timing_of(expression) is not none { return are_all_timed }
  if @clash_in(expression) is some(finding) { fail finding }
  false
}

// Finds two terms of a sum that aren't taken at one moment.
fn Facts.clash_in(self, sum: Expression) -> Finding? {
  var earlier: Expression? = none, total = Timing.timeless
  for term in @balance_parts(sum) {
    own = @timing_of(term) else continue
    total = timing.of_total([total, own]) else {
      first = earlier else panic("a timeless total can be added to anything")
      return Finding {
        code: :summed_balance,
        at: term.place.start,
        message: "{@model.quote(first.place)} and {@model.quote(term.place)} are balances that "
          + "aren't taken at one moment, so they can't be added or subtracted",
        help: "write average(x[-1..0]) for an average, or x - x[-1] for a change",
      }
    }

    if earlier is none and own != :timeless { earlier = term }
  }

  none
}
