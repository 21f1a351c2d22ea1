// Refuses a running balance that piles up another. A group of balances that feed each other is one
// running balance. It may be scaled, capped or moved by flows, but any other balance that's added
// to it would be added again in every period.
import ./carrying { Loops, balance_parts, balance_sources }
import ./findings { Finding, Findings }
import ./formula { Expression }
import ./formula_kinds { checked_kind }
import ./model { Kind, Model }
import ./tokens { Place }

type RunningBalance {
  model: read Model,
  kinds: [Kind?],
  feeds: read Loops,
  echoes: read Loops,

  // Where another balance enters each member, within one period. A cap that entered in an earlier
  // period has become the running balance itself.
  entries: Map<Int, Place> = Map(),
}

pub fn check(model: Model, kinds: [Kind?], feeds: Loops, echoes: Loops, edit found: Findings) {
  for group in feeds.graph.groups {
    if kinds[group[0]] != :balance or not echoes.graph.builds_on_its_past(group[0]) { continue }

    var running = RunningBalance { model, kinds, feeds, echoes }
    running.find_entries(group)
    for member in group {
      for phase in model.series[member].phases {
        formula = phase.formula else continue
        piled = running.piled_balance(formula, member) else continue
        (name, other) = (model.series[member].name, model.quote(piled))
        found.add(member, Finding {
          code: :summed_balance,
          at: formula.place.start,
          message: "'{name}' builds on its own past, so it sums the balance {other} across time",
          help: "only flows can move a running balance, and a balance times a rate is a flow",
        })
      }
    }
  }
}

fn RunningBalance.find_entries(edit self, group: [Int]) {
  sources = Map.of(group, member => {
    formulas = @model.series[member].formulas()
    (member, formulas.flat_map(formula => balance_sources(formula, @model, @kinds)))
  })

  @feeds.graph.propagate(group, member => {
    if @entries.has(member) { return false }
    @entries[member] = @first_outsider(sources[member], member) else return false
    true
  })
}

// The first balance from outside `member`'s group that's among these sources, or enters one.
fn RunningBalance.first_outsider(self, sources: [Expression], member: Int) -> Place? {
  for source in sources {
    :reference(reference) = source.form else return source.place
    if not @feeds.graph.are_grouped(reference.target, member) { return source.place }
    if reference.reach == :shift(0) and @entries.get(reference.target) is some(place) {
      return place
    }
  }

  none
}

// Finds another balance in a sum that has `member`'s own past in it, or a change in that. It can't
// go by `Way.terms_added_to_past`, since the other balance may be inside the term that holds the
// past, as `cap` is in `min(x[-1], cap) + (x[-1] - x[-2])`.
fn RunningBalance.piled_balance(self, expression: Expression, member: Int) -> Place? {
  parts = balance_parts(expression, @model, @kinds)
  if expression.is_sum() {
    has_past = parts.size > 1 and @feeds.brings_back(expression, member)
    if has_past or expression.parts().any(term => @is_echo(term, member)) {
      return @first_outsider(balance_sources(expression, @model, @kinds), member)
    }
  }

  parts.filter_map(part => @piled_balance(part, member)).first()
}

// Whether a term is a flow that comes from a change in `member`.
fn RunningBalance.is_echo(self, term: Expression, member: Int) -> Bool {
  checked_kind(term, @model, @kinds) == :flow and @echoes.brings_back(term, member)
}
