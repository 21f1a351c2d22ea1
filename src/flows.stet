// Refuses the flows that can't be summed across time: a running total that was taken for a flow,
// and a total of flows that overlap.
import ./carrying { Loops }
import ./dependencies { Dependencies }
import ./findings { Finding, Findings }
import ./formula { Expression }
import ./formula_kinds { is_checkable }
import ./model { Kind, Model, Phase }
import ./overlaps { Overlaps, overlap_help }
import ./undeclared_totals

pub fn check(model: Model, dependencies: Dependencies, kinds: [Kind?], edit found: Findings) {
  formulas = List.filled_by(model.series.size, index => {
    if is_checkable(index, model, kinds, found) { model.series[index].formulas() } else { [] }
  })

  // A running total of any kind counts here, since cash can pile up a trailing total too.
  feeds = carrying.feeds(model, kinds, index => {
    dependencies.builds_on_its_past(index) and not formulas[index].is_empty()
  })

  // Only flows count here, since a change that comes back by way of a balance is that balance's
  // own.
  echoes = carrying.echoes(model, kinds, dependencies, index => {
    kinds[index] == :flow and not formulas[index].is_empty()
  })

  undeclared_totals.check(model, kinds, formulas, echoes, edit found)
  _ = overlaps.trace(model, kinds, dependencies, formulas, (edit traced, series) => {
    if not formulas[series].is_empty() {
      check_series(model, series, feeds, echoes, edit traced, edit found)
    }
  })
}

fn check_series(
  model: Model,
  series: Int,
  feeds: Loops,
  echoes: Loops,
  edit traced: Overlaps,
  edit found: Findings,
) {
  mistakes = model.series[series].phases.filter_map(phase => {
    piled = piled_terms(try phase.formula, series, feeds, echoes)
    first_mistake(model, series, phase, piled, traced)
  })

  for finding in mistakes {
    found.add(series, finding)

    // It isn't reported again in the series that read it. A trailing total hides no balance.
    edit overlap = traced.by_series[series]
    (overlap.totaled_series, overlap.has_ytd) = (none, false)
    if finding.code == :summed_balance { overlap.changed_balance = none }
  }
}

// The terms that a formula adds to its series' own past, or to its own change, in every period.
fn piled_terms(formula: Expression, series: Int, feeds: Loops, echoes: Loops) -> List<Expression> {
  has_echo = echoes.graph.builds_on_its_past(series)
  if not has_echo and not feeds.graph.builds_on_its_past(series) { return [] }

  feeds.way.terms_added_to_past(
    formula,
    part => feeds.brings_back(part, series),
    part => has_echo and echoes.brings_back(part, series),
  )
}

// A phase gets only one error for what overlaps, and a summed balance comes first.
fn first_mistake(
  model: Model,
  series: Int,
  phase: Phase,
  piled: [Expression],
  traced: Overlaps,
) -> Finding? {
  name = model.series[series].name
  sums = phase.references.filter(
    each => each.reach is :window(:sum, _) | :year_to_date | :rollup(:sum, _)
  )

  for sum in sums {
    if traced.by_series[sum.target].changed_balance is some(balance) {
      return summed_changes(model, model.quote(sum.place), sum.place.start, balance)
    }
  }

  for term in piled {
    if traced.changed_balance_in(term) is some(balance) {
      return summed_changes(model, "'{name}'", term.place.start, balance)
    }
  }

  for sum in sums {
    if traced.by_series[sum.target].totaled_series is some(flow) {
      return summed_totals(model, model.quote(sum.place), sum.place.start, flow)
    }
  }

  for spread in phase.references {
    if spread.reach is :split(:spread, _) and traced.by_series[spread.target].has_ytd {
      return Finding {
        code: :invalid_rollup,
        at: spread.place.start,
        message: "{model.quote(spread.place)} spreads a year-to-date total, so it has no meaning",
        help: overlap_help,
      }
    }
  }

  // The terms come innermost first, but the total that's named is the first to be written.
  term = try piled.first_where(each => traced.totaled_series_in(each) is not none)
  written = piled.sorted_by(each => each.place.start)
  flows = written.filter_map(each => traced.totaled_series_in(each))
  summed_totals(model, "'{name}'", term.place.start, flows[0])
}

fn summed_changes(model: Model, total: Str, at: Size, balance: Int) -> Finding {
  name = model.series[balance].name
  Finding {
    code: :summed_balance,
    at,
    message: "{total} adds up changes that overlap, so it sums the balance '{name}' across time",
    help: "add up its change over one period, {name} - {name}[-1], or a moving average of that",
  }
}

fn summed_totals(model: Model, total: Str, at: Size, flow: Int) -> Finding {
  name = model.series[flow].name
  Finding {
    code: :invalid_rollup,
    at,
    message: "{total} adds up totals that overlap, so it counts '{name}' more than once",
    help: "add up '{name}' itself, or multiply the total by the share that falls in one period",
    to_add_up: (flow, :shift(0)),
  }
}
