// Guesses the kinds of series that have no declaration. The formulas in a loop can't be worked out
// in order, so a guess is only a start: every formula is checked against it afterward.
import ./carrying { Loops }
import ./dependencies { Dependencies }
import ./formula { Expression }
import ./formula_kinds { Fraction, kind_of, phase_kind }
import ./kind_rules
import ./model { Kind, Model, Series }

// Gives kinds to some members of one group.
pub fn guess(
  members: [Int],
  model: Model,
  dependencies: Dependencies,
  handovers: Loops,
  edit known: List<Kind?>,
) {
  claim known.size == (old known).size
  claim every index, kind in old known { kind is none or known[index] == kind }

  if members.first() is some(first) and dependencies.is_recursive(first) {
    guess_in_loop(members, model, dependencies, handovers, edit known)
  }

  for member in members {
    if known[member] is none {
      known[member] = series_kind(model.series[member], model, known)
    }
  }
}

// A phase of plain numbers takes the others' kind, if there are others.
fn series_kind(series: Series, model: Model, known: [Kind?]) -> Kind? {
  if series.phases.all(phase => phase.references.is_empty()) { return :ratio }
  series.phases.filter_map(phase => phase_kind(phase, model, known)).first()
}

// Gives kinds to some members of a loop. No total is guessed to be a balance until the formulas
// have settled all that they can, and then every total is, so the order of the lines doesn't
// matter. A total with an added 1 waits for the others, which may show that it's a ratio. The
// phases that are no part of a running total come last, so they can't make it something else.
fn guess_in_loop(
  members: [Int],
  model: Model,
  dependencies: Dependencies,
  handovers: Loops,
  edit known: List<Kind?>,
) {
  claim known.size == (old known).size
  claim every index, kind in old known { kind is none or known[index] == kind }

  leading = leading_formulas(model, members, handovers)
  settle(model, dependencies, members, leading, edit known)
  for may_add_one in [false, true] {
    for member in members {
      if known[member] is not none { continue }

      formulas = model.series[member].formulas()
      if formulas.any(each => looks_like_total(each, member, handovers, may_add_one)) {
        known[member] = :balance
      }
    }

    settle(model, dependencies, members, leading, edit known)
  }

  if not leading.is_empty() { settle(model, dependencies, members, Map(), edit known) }
}

// For each member, the formulas that add to its own past, or else those that hand a running total
// on, or else all of them. It's empty if no member has a choice.
fn leading_formulas(model: Model, members: [Int], handovers: Loops) -> Map<Int, List<Expression>> {
  var leading = Map<Int, List<Expression>>()
  if members.all(member => model.series[member].phases.size == 1) { return leading }

  for stage in handovers.graph.groups_among(members) {
    totals = stage.map(member => {
      model.series[member].formulas()
        .filter(each => looks_like_total_over_time(each, member, handovers))
    })

    has_total = totals.any(formulas => not formulas.is_empty())
    for at, member in stage {
      leading[member] = if not totals[at].is_empty() {
        totals[at]
      } else {
        model.series[member].formulas()
          .filter(formula => not has_total or handovers.brings_back(formula, member))
      }
    }
  }

  leading
}

// Gives each member the kind that its formulas have to have, or just its leading ones if it has
// any.
fn settle(
  model: Model,
  dependencies: Dependencies,
  members: [Int],
  leading: Map<Int, List<Expression>>,
  edit known: List<Kind?>,
) {
  is_member = Set.of(members)
  dependencies.propagate(members, member => {
    if known[member] is not none or not is_member.has(member) { return false }

    clues = Clues { model, known }
    forced = if leading.get(member) is some(formulas) {
      clues.forced_kinds(formulas)
    } else {
      model.series[member].phases.filter_map(phase => clues.forced_kind(try phase.formula))
    }

    known[member] = forced.first()
    known[member] is not none
  })
}

// The kind that a formula which reads its own series gives it. What's known of that series is
// ignored, since it may have come from another phase.
pub fn own_kind(
  formula: Expression,
  index: Int,
  model: Model,
  handovers: Loops,
  known: [Kind?],
) -> Kind? {
  if not reads(formula, index) { return none }

  clues = Clues { model, known, ignored: index }
  clues.forced_kind(formula)
    else if looks_like_total(formula, index, handovers) { Kind.balance } else { none }
}

// The kinds that are known so far, apart from that of the series `ignored`.
type Clues { model: read Model, known: [Kind?], ignored: Int? = none }

fn Clues.has_kind(self, series: Int) -> Bool { @known[series] is not none and @ignored != series }

// The kind that an expression has to have.
fn Clues.forced_kind(self, expression: Expression) -> Kind? {
  if expression.references().all(reference => @has_kind(reference.target)) {
    return kind_of(expression, @model, @known) catch _ { none }  // The check will report it.
  }

  match expression.form {
    :number | :reference(_) | :change(_, _) => none

    // A flow settles nothing, since it can be added to a flow or to a balance.
    :sum(terms) => @forced_kinds(terms).first_where(kind => kind != :flow)
    :one_plus(terms) => {
      kind = try @forced_kinds(terms).first_where(each => each != :flow)
      if kind == :rate { :ratio } else { kind }
    }
    :extreme(choices) => @forced_kinds(choices).first()
    :product(factors) => {
      // Every factor but a plain number has to be forced.
      var forced = List<Kind?>()
      for factor in factors {
        forced.push(if is_number(factor.value) { none } else { try @forced_kind(factor.value) })
      }

      Fraction { above, below } = take Fraction(factors, forced)
      kind_rules.multiply(above, below)
    }
  }
}

fn Clues.forced_kinds(self, expressions: [Expression]) -> List<Kind> {
  expressions.filter_map(each => @forced_kind(each))
}

fn is_number(expression: Expression) -> Bool { expression.references().is_empty() }

// Whether the expression seems to add another series to an earlier value of series `index`. With no
// kinds to go by, a sum that reads that series at all counts, as in `x[-1] * margin + net`. The
// checks can tell a share from a rate, so they ask `Way.terms_added_to_past` instead.
fn looks_like_total(
  expression: Expression,
  index: Int,
  handovers: Loops,
  may_add_one: Bool = true,
) -> Bool {
  if expression.form is :one_plus(_) and not may_add_one { return false }

  parts = handovers.way.parts(expression)
  if expression.is_sum() and parts.count(term => not is_number(term)) > 1 {
    if reads(expression, index) or handovers.brings_back(expression, index) { return true }
  }

  parts.any(part => looks_like_total(part, index, handovers, may_add_one))
}

// The same, unless series `index` is only handed around within one period, by different phases.
fn looks_like_total_over_time(expression: Expression, index: Int, handovers: Loops) -> Bool {
  looks_like_total(expression, index, handovers)
    and (handovers.graph.builds_on_its_past(index) or reads(expression, index))
}

fn reads(expression: Expression, index: Int) -> Bool {
  expression.references().any(reference => reference.target == index)
}
