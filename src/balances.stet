// Finds balances that a formula sums across time, which their kinds alone don't show: either by
// adding two that are taken at different moments, or by piling one up in a running total.
import ./carrying { Loops }
import ./dependencies { Dependencies }
import ./findings { Finding, Findings }
import ./formula { Expression, Reference }
import ./formula_kinds { checked_kind, is_checkable, kind_in }
import ./frequencies { Cadence }
import ./guarantees { Inferred, frequencies_agree }
import ./kinds
import ./model { Kind, Model, Phase }
import ./timing { Timing }
import ./timing_proof { is_settled, sums_are_timed }
import ./tokens { Place }

type Facts {
  model: read Model,
  kinds: [Kind?],
  cadences: [Cadence],
  timings: List<Timing?>,  // It's none for what isn't a balance, or is hidden by a mistake.
  is_running: List<Bool>,  // Whether each series is a balance that builds on its own past.
}

// Returns a flag for each series, which is set if it's a balance that builds on its own past.
pub fn check(
  model: Model,
  dependencies: Dependencies,
  inferred: [Kind?],
  cadences: [Cadence],
  edit found: Findings,
) -> List<Bool> {
  claim if not found.has_error
      and frequencies_agree(model, cadences)
      and kinds.all_keep_balances(model, inferred) {
    guarantees.balances_are_not_summed(Inferred {
      model,
      cadences,
      kinds: inferred,
      is_running: result,
    })
  }

  facts = time_balances(model, dependencies, inferred, cadences, edit found)
  var are_all_timed = true
  for index, series in model.series {
    invariant if are_all_timed {
      every done in model.series[..index] {
        every phase in done.phases {
          if phase.formula is some(formula) {
            sums_are_timed(formula, inferred, cadences, facts.timings)
          }
        }
      }
    }

    if not facts.is_sound(index, found) {
      are_all_timed = false
      continue
    }

    for phase in series.phases {
      formula = phase.formula else continue
      is_timed = facts.check_sums(formula) catch finding {
        found.add(index, finding)
        false
      }

      if not is_timed { are_all_timed = false }
    }
  }

  if found.has_error { return facts.is_running }

  // The proof doesn't follow the order in which the timings were found, so it rests on this.
  if not are_all_timed { panic("only a mistake hides a timing") }
  spec all = Inferred { model, cadences, kinds: inferred, is_running: facts.is_running }
  for index in 0..model.series.size {
    invariant every done in 0..index { is_settled(all, facts.timings, done) }

    if not facts.is_settled(index) { panic("each balance has the timing of its formula") }
  }

  prove if timing_proof.is_checked(all, facts.timings) {
    guarantees.balances_are_not_summed(all)
  } by {
    timing_proof.timed_models_are_safe(all, facts.timings)
  }

  facts.is_running
}

// Series with other mistakes are left out, so that each formula here has a kind in all its parts.
fn Facts.is_sound(self, index: Int, found: Findings) -> Bool {
  is_checkable(index, @model, @kinds, found) and @cadences[index] != :unknown
}

fn Facts.is_settled(self, index: Int) -> Bool {
  if @kinds[index] != :balance { return true }

  own = @timings[index] else return false
  if @is_running[index] { return own is :at(0) | :various }
  own == @series_timing(index, is_sound: true)
}

// Works out the timing of each balance, and reports the running totals that pile one up.
fn time_balances(
  model: Model,
  dependencies: Dependencies,
  inferred: [Kind?],
  cadences: [Cadence],
  edit found: Findings,
) -> Facts {
  claim identical(result.model, model) and result.kinds == inferred and result.cadences == cadences

  var facts = Facts {
    model,
    kinds: inferred,
    cadences,
    timings: model.series.map(_ => none),
    is_running: model.series.map(_ => false),
  }

  is_sound = List.filled_by(model.series.size, index => facts.is_sound(index, found))
  sources = List.filled_by(model.series.size, index => {
    if not is_sound[index] { return [] }
    model.series[index].phases.flat_map(
      phase => phase.formula.map(each => facts.sources(each)) else []
    )
  })

  references = sources.map(parts => parts.filter_map(part => reference_in(part)))
  feeds = Dependencies(references)
  same_period = Dependencies(references.map(own => own.filter(each => each.reach == :shift(0))))

  // A balance also builds on its past if its own change comes back to it, as a flow.
  echoes = carrying.echoes(model, inferred, dependencies, index => is_sound[index])

  for group in feeds.groups {
    if inferred[group[0]] == :balance and echoes.graph.builds_on_its_past(group[0]) {
      check_running_total(facts, group, sources, feeds, echoes, edit found)
    }

    if group.any(member => found.is_faulty[member]) { continue }

    if feeds.is_recursive(group[0]) {
      facts.anchor(group, sources, feeds)
      for stage in same_period.groups_among(group) { facts.time_together(stage, same_period) }
    } else {
      facts.timings[group[0]] = facts.series_timing(group[0], is_sound[group[0]])
    }
  }

  facts
}

fn reference_in(expression: Expression) -> Reference? {
  if expression.form is :reference(reference) { reference } else { none }
}

fn Facts.has_kind(self, expression: Expression, kind: Kind) -> Bool {
  claim result == (kind_in(expression, @kinds) == kind)

  checked_kind(expression, @model, @kinds) == kind
}

// The balances whose values pass directly into an expression, if that's a balance too.
fn Facts.balance_parts(self, expression: Expression) -> List<Expression> {
  if not @has_kind(expression, :balance) { return [] }

  parts = if expression.form is :product(factors) {
    factors.filter(factor => not factor.divides).map(factor => factor.value)
  } else {
    expression.parts()
  }

  parts.filter(part => @has_kind(part, :balance))
}

// The smallest balances inside a balance: references, and those made like `revenue * duration`.
fn Facts.sources(self, expression: Expression) -> List<Expression> {
  if not @has_kind(expression, :balance) { return [] }

  parts = @balance_parts(expression)
  if parts.is_empty() { [expression] } else { parts.flat_map(part => @sources(part)) }
}

// A group of balances that feed each other is one running balance. It may be scaled, capped or
// moved by flows, but any other balance that's added to it would be added again in every period.
fn check_running_total(
  facts: Facts,
  group: [Int],
  sources: [List<Expression>],
  feeds: Dependencies,
  echoes: Loops,
  edit found: Findings,
) {
  // Where another balance enters each member, within one period. A cap that entered in an earlier
  // period has become the running balance itself.
  var entries = Map<Int, Place>()
  feeds.propagate(group, member => {
    if entries.has(member) { return false }
    entries[member] = first_outsider(sources[member], member, feeds, entries) else return false
    true
  })

  for member in group {
    series = facts.model.series[member]
    for phase in series.phases {
      formula = phase.formula else continue
      outsider = facts.added_to_own_past(formula, member, feeds, echoes, entries) else continue
      (name, other) = (series.name, facts.model.quote(outsider))
      found.add(member, Finding {
        code: :summed_balance,
        at: formula.place.start,
        message: "'{name}' builds on its own past, so it sums the balance {other} across time",
        help: "only flows can move a running balance, and a balance times a rate is a flow",
      })
    }
  }
}

fn is_from(source: Expression, member: Int, feeds: Dependencies) -> Bool {
  reference_in(source) is some(reference) and feeds.are_grouped(reference.target, member)
}

// The first balance from outside `member`'s group that's among these sources, or enters one.
fn first_outsider(
  sources: [Expression],
  member: Int,
  feeds: Dependencies,
  entries: Map<Int, Place>,
) -> Place? {
  for source in sources {
    if not is_from(source, member, feeds) { return source.place }
    if reference_in(source) is some(reference)
        and reference.reach == :shift(0)
        and entries.get(reference.target) is some(place) {
      return place
    }
  }

  none
}

// Finds another balance in a sum that has `member`'s own past in it, or a change in that.
fn Facts.added_to_own_past(
  self,
  expression: Expression,
  member: Int,
  feeds: Dependencies,
  echoes: Loops,
  entries: Map<Int, Place>,
) -> Place? {
  parts = @balance_parts(expression)
  if expression.is_sum() {
    sources = @sources(expression)
    has_past = parts.size > 1 and sources.any(source => is_from(source, member, feeds))
    if has_past or expression.parts().any(term => @is_echo(term, member, echoes)) {
      return first_outsider(sources, member, feeds, entries)
    }
  }

  parts.filter_map(part => @added_to_own_past(part, member, feeds, echoes, entries)).first()
}

// Whether a term is a flow that comes from a change in `member`.
fn Facts.is_echo(self, term: Expression, member: Int, echoes: Loops) -> Bool {
  @has_kind(term, :flow) and echoes.brings_back(term, member)
}

// The member of a running balance that's read from another period is the balance at each period's
// end. It has no fixed moment if there are several of those, or if a balance from another moment
// passes into it, as in `x = max(x[-1], cash[-1])`.
fn Facts.anchor(edit self, group: [Int], sources: [List<Expression>], feeds: Dependencies) {
  var anchors = Set<Int>(), timings: List<Timing> = [:at(0)]
  for member in group {
    for source in sources[member] {
      if not is_from(source, member, feeds) {
        if @timing_of(source) is some(outside) { timings.push(outside) }
      } else if reference_in(source) is some(reference) and reference.reach != :shift(0) {
        anchors.add(reference.target)
      }
    }

    // Their sources are constants, which don't show their moments.
    shares = @model.series[member].formulas().flat_map(formula => @varying_shares(formula))
    timings += shares.filter_map(share => @timing_of(share))
  }

  for anchor in anchors {
    @is_running[anchor] = true
    @timings[anchor] = if anchors.size == 1 { timing.of_choice(timings) } else { :various }
  }
}

// Times the members of a loop that read each other in the same period, as lines for different
// periods may. Each starts with no moment, and takes on those that reach it. A sum that has no
// timing is left for `check_sums` to report.
fn Facts.time_together(edit self, members: [Int], same_period: Dependencies) {
  untimed = members.filter(member => not @is_running[member])
  if not same_period.is_recursive(members[0]) {
    for member in untimed { @timings[member] = @series_timing(member, is_sound: true) }
    return
  }

  for member in untimed { @timings[member] = :timeless }

  var is_hidden = false
  same_period.propagate(untimed, member => {
    if @is_running[member] { return false }

    own = @phases_timing(member, is_sound: true)
    if own is none { is_hidden = true }
    if own is none or own == @timings[member] { return false }
    @timings[member] = own
    true
  })

  if is_hidden { return }

  for member in untimed {
    if @timings[member] == :timeless { @timings[member] = :at(0) }
  }
}

fn Facts.series_timing(self, index: Int, is_sound: Bool) -> Timing? {
  if @kinds[index] != :balance { return none }

  if @cadences[index] == :constant { return :timeless }

  // A number that's declared a balance is taken at the end of its period.
  own = try @phases_timing(index, is_sound)
  if own == :timeless { :at(0) } else { own }
}

fn Facts.phases_timing(self, index: Int, is_sound: Bool) -> Timing? {
  claim if result is some(own) {
    every phase in @model.series[index].phases { @is_phase_at(phase, own) }
  }

  var timings = List<Timing>()
  for at, phase in @model.series[index].phases {
    invariant timings.size == at
      and every done, own in timings { @is_phase_at(@model.series[index].phases[done], own) }

    timings.push(try @phase_timing(phase, is_sound))
  }

  timing.of_choice(timings)
}

// An input is taken at the end of its period.
fn Facts.phase_timing(self, phase: Phase, is_sound: Bool) -> Timing? {
  formula = phase.formula else return :at(0)
  if is_sound { @timing_of(formula) } else { none }
}

// Whether this timing is true of a phase, and so is any wider one.
spec fn Facts.is_phase_at(self, phase: Phase, timing: Timing) -> Bool {
  formula = phase.formula else return timing is :at(0) | :various
  every wider: Timing {
    if timing.is_within(wider) { @is_at(formula, wider) }
  }
}

spec fn Facts.is_at(self, expression: Expression, timing: Timing) -> Bool {
  timing_proof.is_at(expression, timing, @kinds, @cadences, @timings)
}

// The timing of an expression, or none if a mistake hides it. What isn't a balance is timeless, so
// adding a flow changes nothing. If it did, `(cash[-1] + net) + cash` would pass.
fn Facts.timing_of(self, expression: Expression) -> Timing? {
  claim if result is some(own) {
    every wider: Timing {
      if own.is_within(wider) { @is_at(expression, wider) }
    }
  }

  claim if result is some(total) and expression.form is :sum(terms) | :one_plus(terms) {
    timing_proof.add_up_at(terms, total, @kinds, @cadences, @timings)
  }

  if not @has_kind(expression, :balance) { return :timeless }

  match expression.form {
    :number | :change(_, _) => :timeless
    :reference(reference) => {
      source = try @timings[reference.target]
      frequency = @cadences[reference.target].frequency() else return source
      source.after_reading(reference.reach, frequency)
    }
    :sum(terms) | :one_plus(terms) => timing.of_total(try @timings_of(terms))
    :extreme(choices) => timing.of_choice(try @timings_of(choices))
    :product(_) => {
      parts = @balance_parts(expression)
      if parts.is_empty() { return :at(@moment_made(expression)) }

      own = timing.of_choice(try @timings_of(parts))
      if own == :timeless and @is_varying_share(expression) {
        :at(@moment_made(expression))
      } else {
        own
      }
    }
  }
}

// Whether a balance is a constant one times a share that varies, like `limit * used`.
fn Facts.is_varying_share(self, balance: Expression) -> Bool {
  :product(factors) = balance.form else return false
  factors.any(each => @varies(each.value) and (each.divides or not @has_kind(each.value, :balance)))
    and not @sources(balance).any(source => @varies(source))
}

fn Facts.varies(self, expression: Expression) -> Bool {
  expression.references().any(reference => @cadences[reference.target] != :constant)
}

// The largest such shares that pass into an expression.
fn Facts.varying_shares(self, expression: Expression) -> List<Expression> {
  parts = @balance_parts(expression)
  if not parts.is_empty() and @is_varying_share(expression) { return [expression] }
  parts.flat_map(part => @varying_shares(part))
}

fn Facts.timings_of(self, expressions: [Expression]) -> List<Timing>? {
  claim if result is some(timings) {
    timings.size == expressions.size and every at, own in timings {
      every wider: Timing {
        if own.is_within(wider) { @is_at(expressions[at], wider) }
      }
    }
  }

  var timings = List<Timing>()
  for expression in expressions { timings.push(try @timing_of(expression)) }
  timings
}

// A balance that's made from flows, or is a varying share of a constant, is taken at the end of the
// period, unless everything in it that can be shifted is shifted alike, as in
// `revenue[-1] * days[-1]`.
fn Facts.moment_made(self, balance: Expression) -> Int {
  shifts = balance.references().filter_map(reference => {
    frequency = try @cadences[reference.target].frequency()
    if reference.reach is :shift(offset) { offset * frequency.months } else { 0 }
  })

  first = shifts.first() else return 0
  if shifts.all(shift => shift == first) { first } else { 0 }
}

// Returns whether every sum has a timing, which a mistake in another series can hide.
fn Facts.check_sums(self, expression: Expression) -> Bool {
  claim if succeeds and result { sums_are_timed(expression, @kinds, @cadences, @timings) }

  var are_all_timed = true
  parts = expression.parts()
  for at, part in parts {
    invariant if are_all_timed {
      every done in parts[..at] { sums_are_timed(done, @kinds, @cadences, @timings) }
    }

    if not @check_sums(part) { are_all_timed = false }
  }

  if not expression.is_sum() or @timing_of(expression) is not none { return are_all_timed }
  if @clash_in(expression) is some(finding) { fail finding }
  false
}

// Finds two terms of a sum that aren't taken at one moment.
fn Facts.clash_in(self, sum: Expression) -> Finding? {
  var earlier: Expression? = none, total = Timing.timeless
  for term in @balance_parts(sum) {
    own = @timing_of(term) else continue
    total = timing.of_total([total, own]) else {
      first = earlier else panic("a timeless total can be added to anything")
      return Finding {
        code: :summed_balance,
        at: term.place.start,
        message: "{@model.quote(first.place)} and {@model.quote(term.place)} are balances that "
          + "aren't taken at one moment, so they can't be added or subtracted",
        help: "write average(x[-1..0]) for an average, or x - x[-1] for a change",
      }
    }

    if earlier is none and own != :timeless { earlier = term }
  }

  none
}
