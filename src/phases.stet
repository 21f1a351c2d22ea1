// Shares a series' periods out among its phases, and compares what the phases say of it.
import ./calendar { Frequency, Span }
import ./findings { Code, Finding }
import ./model { Series }

// Consecutive periods that one phase covers. `phase` is its index in the series.
pub data Run { phase: Size, periods: Span }

// Whether the runs are in order of time, and give each phase just the periods that it covers.
pub spec fn are_laid_out(runs: [Run], series: Series, frequency: Frequency) -> Bool {
  are_in_order(runs)
    and (every run in runs {
      run.phase < series.phases.size and every period: Int {
        if run.periods.has(period) { series.covers(run.phase, frequency, period) }
      }
    })
    and every at: Int, period: Int {
      if series.covers(at, frequency, period) {
        any run in runs { run.phase == at and run.periods.has(period) }
      }
    }
}

pub spec fn are_in_order(runs: [Run]) -> Bool {
  every i, one in runs {
    one.periods.first <= one.periods.last
      and every j, other in runs { i >= j or one.periods.last < other.periods.first }
  }
}

// Returns the runs in order of time. A dated phase has at most one, and an undated one has all that
// they leave. With no undated phase, there may be holes between them.
pub fn lay_out(series: Series, frequency: Frequency) -> List<Run> {
  claim are_laid_out(result, series, frequency)

  dated = dated_runs(series, frequency)
  rest = series.phases.find_where(phase => not phase.is_dated) else return dated
  if series.phases[rest + 1..].any(phase => not phase.is_dated) {
    panic("the parser refuses a second undated line")
  }

  filled(dated, Run { phase: rest, periods: frequency.periods_within(series.phases[rest].months) })
}

fn dated_runs(series: Series, frequency: Frequency) -> List<Run> {
  claim are_in_order(result)
  claim every run in result {
    series.phases.get(run.phase) is some(phase)
      and phase.is_dated
      and every period: Int { run.periods.has(period) == phase.spans(frequency, period) }
  }

  claim every at, phase in series.phases {
    every period: Int {
      if phase.is_dated and phase.spans(frequency, period) {
        any run in result { run.phase == at }
      }
    }
  }

  var runs = List<Run>()
  for at, phase in series.phases {
    periods = frequency.periods_within(phase.months)
    if phase.is_dated and not periods.is_empty() { runs.push(Run { phase: at, periods }) }
  }

  runs.sort_by_int(run => run.periods.first)
  for next, run in runs {
    if next > 0 and run.periods.first <= runs[next - 1].periods.last {
      panic("the parser refuses lines that share a month")
    }
  }

  runs
}

// Puts the parts of `rest` that the dated runs leave among them.
fn filled(dated: [Run], rest: Run) -> List<Run> {
  proved require are_in_order(dated)
  claim are_in_order(result)
  claim every run in dated { result.has(run) }
  claim every run in result {
    dated.has(run)
      or (run.phase == rest.phase and every period: Int {
        if run.periods.has(period) {
          rest.periods.has(period) and every other in dated { not other.periods.has(period) }
        }
      })
  }

  claim every period: Int {
    if rest.periods.has(period) {
      any run in result { run.periods.has(period) }
    }
  }

  var runs = List<Run>(), left = rest.periods
  for run in dated {
    before = Span { ..left, last: min(left.last, run.periods.first - 1) }
    if not before.is_empty() { runs.push(Run { ..rest, periods: before }) }
    runs.push(run)
    left.first = max(left.first, run.periods.last + 1)
  }

  if not left.is_empty() { runs.push(Run { ..rest, periods: left }) }
  runs
}

// Runs that each start where the one before ends leave no period out.
pub proof fn no_period_is_skipped(runs: [Run], period: Int) {
  decreases runs.size
  require runs.size > 0, runs[0].periods.first <= period <= runs[runs.size - 1].periods.last
  require every next in 1..runs.size { runs[next].periods.first <= runs[next - 1].periods.last + 1 }
  claim any run in runs { run.periods.first <= period <= run.periods.last }

  if period < runs[runs.size - 1].periods.first {
    no_period_is_skipped(runs[..runs.size - 1], period)
  }
}

// Takes what each phase says its series is, and reports the first that disagrees with one above.
pub fn disagreement<T: Equal + Copy>(
  series: Series,
  said: [T?],
  code: Code,
  wording: fn(T) -> Text,
) -> Finding? {
  claim if result is some(finding) { finding.code == code }
  claim if result is none {
    every one in said {
      every other in said { one is none or other is none or one == other }
    }
  }

  above = try said.find_where(each => each is not none)
  here = try said.find_where(each => each is not none and each != said[above])
  (is_here, is_above) = (wording(try said[here]), wording(try said[above]))
  Finding {
    code,
    at: series.phases[here].at,
    message: "'{series.name}' is {is_here} here, but {is_above} on line {series.phases[above].line}",
  }
}
