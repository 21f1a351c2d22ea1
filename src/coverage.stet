// Which periods of which series have a value. Nothing outside this module can mark one as defined.
import ./calendar { Frequency, Span }
import ./formula { Reach }
import ./phases { Run }

// A reference to a series that has periods, and that series' frequency.
pub data Link { target: Size, frequency: Frequency, reach: Reach, at: Size }

pub data Schedule {
  frequency: Frequency,
  own: Span,                     // From the first period that a phase covers to the last.
  known: Span,                   // The same, widened by its opening and closing values.
  runs: List<Run>,               // In order of time. Only an unnamed series can skip periods.
  links: List<List<Link>> = [],  // What each phase reads.
}

pub data Cell { series: Size, period: Int }

// The periods that a link reads, for one period of a series whose frequency is `reader`.
pub fn Link.needed(self, reader: Frequency, period: Int) -> Span {
  claim every other: Int {
    if needs(@reach, @frequency, reader, period, other) { result.first <= other <= result.last }
  }

  // A year-to-date total reads all of its year so far, and nothing else.
  claim if @reach == :year_to_date {
    every other: Int {
      result.has(other) == is_in_year_so_far(reader, period, other)
    }
  }

  match @reach {
    :shift(offset) => Span.single(period + offset)
    :window(_, offsets) => Span { first: period + offsets.first, last: period + offsets.last }
    :year_to_date => Span { first: reader.start_of_year(period), last: period }
    :rollup(method, _) => {
      parts = @frequency.periods_within(reader.months_of(period))
      if method == :last { Span.single(parts.last) } else { parts }
    }
    :split(_, _) => Span.single((period * reader.months).floor_div(@frequency.months))
  }
}

// From the first period that a link reads to the last, over some of the series' own periods.
pub fn Schedule.extent_of(self, link: Link, periods: Span) -> Span {
  Span {
    first: link.needed(@frequency, periods.first).first,
    last: link.needed(@frequency, periods.last).last,
  }
}

// The index of the phase that covers a period.
pub fn Schedule.phase_in(self, period: Int) -> Size {
  claim any run in @runs {
    run.phase == result and run.periods.first <= period <= run.periods.last
  }

  run = @runs[@runs.partition_point(each => each.periods.last < period)]
  if not run.periods.has(period) { panic("only a series' own periods are computed") }
  run.phase
}

// Whether a reference, in `period` of its reader, needs period `other` of its source.
pub spec fn needs(
  reach: Reach,
  source: Frequency,
  reader: Frequency,
  period: Int,
  other: Int,
) -> Bool {
  (start, end) = (period * reader.months, (period + 1) * reader.months)
  (other_start, other_end) = (other * source.months, (other + 1) * source.months)
  match reach {
    :shift(offset) => other == period + offset
    :window(_, offsets) => offsets.first <= other - period <= offsets.last
    :year_to_date =>
      other <= period and (other * reader.months).floor_div(12) == start.floor_div(12)
    :rollup(:last, _) => other_end == end
    :rollup(_, _) => start <= other_start and other_end <= end
    :split(_, _) => other_start <= start and end <= other_end
  }
}

// Whether `other` is in the same calendar year as `period`, and no later. Unlike `needs`, it goes
// by the years that the two periods end in.
pub spec fn is_in_year_so_far(frequency: Frequency, period: Int, other: Int) -> Bool {
  other <= period
    and ((other + 1) * frequency.months).ceil_div(12)
      == ((period + 1) * frequency.months).ceil_div(12)
}

pub spec fn is_given(schedules: [Schedule?], series: Int, period: Int) -> Bool {
  schedules.get(series) is some(some(schedule))
    and schedule.known.first <= period <= schedule.known.last
    and not schedule.own.first <= period <= schedule.own.last
}

// A series has no schedule if it's a constant, or its frequency is unknown.
pub type Coverage { pub readonly schedules: List<Schedule?>, computed: Set<(Int, Int)> }
  // Every value that a computed period's phase needs is computed too, or is an opening or closing
  // value.
  claim every cell in @computed {
    @schedules.get(cell.0) is some(some(schedule)) and any run in schedule.runs {
      run.periods.first <= cell.1 <= run.periods.last
        and schedule.links.get(run.phase) is some(links)
        and every link in links {
          every other: Int {
            if needs(link.reach, link.frequency, schedule.frequency, cell.1, other) {
              @computed.has((link.target, other)) or is_given(@schedules, link.target, other)
            }
          }
        }
    }
  }

pub fn Coverage.new(take schedules: List<Schedule?>) -> Coverage {
  Coverage { schedules, computed: Set() }
}

pub spec fn Coverage.is_computed(self, series: Int, period: Int) -> Bool {
  @computed.has((series, period))
}

pub fn Coverage.has(self, series: Int, period: Int) -> Bool {
  schedule = @schedules[series] else return false
  @computed.has((series, period)) or (schedule.known.has(period) and not schedule.own.has(period))
}

pub fn Coverage.has_any(self, series: Int, periods: Span) -> Bool {
  for period in periods.first..=periods.last {
    if @has(series, period) { return true }
  }

  false
}

// Returns the first value that a period needs and doesn't have.
pub fn Coverage.first_missing(self, schedule: Schedule, period: Int) -> Cell? {
  claim if result is none {
    every link in schedule.links[schedule.phase_in(period)] {
      every other: Int {
        if needs(link.reach, link.frequency, schedule.frequency, period, other) {
          @computed.has((link.target, other)) or is_given(@schedules, link.target, other)
        }
      }
    }
  }

  // A period is never held back by a `ytd` for another year's value, or a later period's.
  claim if result is some(cell) {
    not @has(cell.series, cell.period) and any link in schedule.links[schedule.phase_in(period)] {
      link.target == cell.series
        and (link.reach != :year_to_date
          or is_in_year_so_far(schedule.frequency, period, cell.period))
    }
  }

  for link in schedule.links[schedule.phase_in(period)] {
    needed = link.needed(schedule.frequency, period)
    for other in needed.first..needed.last + 1 {
      if not @has(link.target, other) { return Cell { series: link.target, period: other } }
    }
  }

  none
}

// Marks a period as computed if all that it needs is there, so call it on those periods first.
pub fn Coverage.compute(edit self, cell: Cell) {
  schedule = @schedules[cell.series] else panic("only a series with a schedule has periods")
  if @first_missing(schedule, cell.period) is none { @computed.add((cell.series, cell.period)) }
}

// The runs of consecutive periods in which a series is computed.
pub fn Coverage.range(self, series: Int) -> List<Span> {
  claim every run in result {
    every period in run.first..=run.last { @computed.has((series, period)) }
  }

  claim if @schedules[series] is some(planned) {
    every period in planned.own.first..=planned.own.last {
      if @computed.has((series, period)) {
        any run in result { run.first <= period <= run.last }
      }
    }
  }

  schedule = @schedules[series] else return []
  var runs = List<Span>()
  for period in schedule.own.first..schedule.own.last + 1 {
    invariant every run in runs { run.first <= run.last }

    if not @computed.has((series, period)) { continue }

    if edit runs.last() is some(run) and run.last == period - 1 {
      run.last = period
    } else {
      runs.push(Span.single(period))
    }
  }

  runs
}
