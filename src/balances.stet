// Finds balances that a formula sums across time, which their kinds alone don't show: either by
// adding two that are taken at different moments, or by piling one up in a running total, which
// is piled_balances.stet's part.
import ./balance_timings { BalanceTimings }
import ./carrying
import ./dependencies { Dependencies }
import ./findings { Finding, Findings }
import ./formula { Expression }
import ./formula_kinds { is_checkable }
import ./frequencies { Cadence }
import ./guarantees { Inferred, frequencies_agree }
import ./kinds
import ./model { Kind, Model }
import ./piled_balances
import ./timing { Timing }
import ./timing_proof { is_settled, sums_are_timed }

// Returns a flag for each series, which is set if it's a balance that builds on its own past.
pub fn check(
  model: Model,
  dependencies: Dependencies,
  inferred: [Kind?],
  cadences: [Cadence],
  edit found: Findings,
) -> List<Bool> {
  claim if not found.has_error
      and frequencies_agree(model, cadences)
      and kinds.all_keep_balances(model, inferred) {
    guarantees.balances_are_not_summed(Inferred {
      model,
      cadences,
      kinds: inferred,
      is_running: result,
    })
  }

  can_check = List.filled_by(model.series.size, index => {
    is_checkable(index, model, inferred, found) and cadences[index] != :unknown
  })

  feeds = carrying.feeds(model, inferred, index => can_check[index] and inferred[index] == :balance)

  // Every kind counts here, since a balance's own change comes back to it as a flow.
  echoes = carrying.echoes(model, inferred, dependencies, index => can_check[index])
  piled_balances.check(model, inferred, feeds, echoes, edit found)

  timed = balance_timings.work_out(model, inferred, cadences, feeds, can_check, found)
  var are_all_timed = true
  for index, series in model.series {
    invariant if are_all_timed {
      every done in model.series[..index] {
        every phase in done.phases {
          if phase.formula is some(formula) {
            sums_are_timed(formula, inferred, cadences, timed.timings)
          }
        }
      }
    }

    if not can_check[index] or found.is_faulty[index] {
      are_all_timed = false
      continue
    }

    for phase in series.phases {
      formula = phase.formula else continue
      is_timed = check_sums(formula, timed) catch finding {
        found.add(index, finding)
        false
      }

      if not is_timed { are_all_timed = false }
    }
  }

  if found.has_error { return timed.is_running }

  // The proof doesn't follow the order in which the timings were found, so it rests on this.
  if not are_all_timed { panic("only a mistake hides a timing") }
  spec all = Inferred { model, cadences, kinds: inferred, is_running: timed.is_running }
  for index in 0..model.series.size {
    invariant every done in 0..index { is_settled(all, timed.timings, done) }

    if not timed.is_settled(index) { panic("each balance has the timing of its formula") }
  }

  prove if timing_proof.is_checked(all, timed.timings) {
    guarantees.balances_are_not_summed(all)
  } by {
    timing_proof.timed_models_are_safe(all, timed.timings)
  }

  timed.is_running
}

// Returns whether every sum has a timing, which a mistake in another series can hide.
fn check_sums(expression: Expression, timed: BalanceTimings) -> Bool {
  claim if succeeds and result {
    sums_are_timed(expression, timed.kinds, timed.cadences, timed.timings)
  }

  var are_all_timed = true
  parts = expression.parts()
  for at, part in parts {
    invariant if are_all_timed {
      every done in parts[..at] {
        sums_are_timed(done, timed.kinds, timed.cadences, timed.timings)
      }
    }

    if not check_sums(part, timed) { are_all_timed = false }
  }

  if not expression.is_sum() or timed.timing_of(expression) is not none { return are_all_timed }
  if clash_in(expression, timed) is some(finding) { fail finding }
  false
}

// Finds two terms of a sum that aren't taken at one moment.
fn clash_in(sum: Expression, timed: BalanceTimings) -> Finding? {
  var earlier: Expression? = none, total = Timing.timeless
  for term in carrying.balance_parts(sum, timed.model, timed.kinds) {
    own = timed.timing_of(term) else continue
    total = timing.of_total([total, own]) else {
      first = earlier else panic("a timeless total can be added to anything")
      return Finding {
        code: :summed_balance,
        at: term.place.start,
        message: "{timed.model.quote(first.place)} and {timed.model.quote(term.place)} are balances that "
          + "aren't taken at one moment, so they can't be added or subtracted",
        help: "write average(x[-1..0]) for an average, or x - x[-1] for a change",
      }
    }

    if earlier is none and own != :timeless { earlier = term }
  }

  none
}
