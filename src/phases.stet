// Shares a series' periods out among its phases, and compares what the phases say of it.
import ./calendar { Frequency, Span }
import ./findings { Code, Finding }
import ./model { Series }

// Consecutive periods that one phase covers. `phase` is its index in the series.
pub data Run { phase: Size, periods: Span }

// Returns the runs in order of time. A dated phase has at most one, and an undated one has all that
// they leave. With no undated phase, there may be holes between them.
pub fn lay_out(series: Series, frequency: Frequency) -> List<Run> {
  var dated = List<Run>(), undated: Size? = none
  for index, phase in series.phases {
    if phase.is_dated {
      periods = frequency.periods_within(phase.months)
      if not periods.is_empty() { dated.push(Run { phase: index, periods }) }
    } else {
      if undated is not none { panic("the parser refuses a second undated line") }
      undated = index
    }
  }

  dated.sort_by_int(run => run.periods.first)
  rest = undated else return dated

  var runs = List<Run>(), left = frequency.periods_within(series.phases[rest].months)
  for run in dated {
    before = Span { ..left, last: run.periods.first - 1 }
    if not before.is_empty() { runs.push(Run { phase: rest, periods: before }) }
    runs.push(run)
    left.first = run.periods.last + 1
  }

  if not left.is_empty() { runs.push(Run { phase: rest, periods: left }) }
  runs
}

// Takes what each phase says its series is, and reports the first that disagrees with one above.
pub fn disagreement<T: Equal + Copy>(
  series: Series,
  said: [T?],
  code: Code,
  wording: fn(T) -> Text,
) -> Finding? {
  above = try said.find_where(each => each is not none)
  here = try said.find_where(each => each is not none and each != said[above])
  (is_here, is_above) = (wording(try said[here]), wording(try said[above]))
  Finding {
    code,
    at: series.phases[here].at,
    message: "'{series.name}' is {is_here} here, but {is_above} on line {series.phases[above].line}",
  }
}
