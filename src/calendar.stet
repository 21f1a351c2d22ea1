// Months, quarters and years. A period is a number, counted from the start of the year 0 in its own
// frequency, so the period before `p` is always `p - 1`.

const last_year = 9999

pub table Frequency | months: Int | unit: Str {
  monthly           | 1           | "month"
  quarterly         | 3           | "quarter"
  yearly            | 12          | "year"
}

// The periods from `first` to `last`, both included. It's empty if `last` is less than `first`.
pub data Span { first: Int, last: Int }

pub fn Span.single(period: Int) -> Span { Span { first: period, last: period } }

pub fn Span.has(self, period: Int) -> Bool { @first <= period <= @last }

pub fn Span.is_empty(self) -> Bool { @last < @first }

pub fn Span.shared_with(self, other: Span) -> Span {
  Span { first: max(@first, other.first), last: min(@last, other.last) }
}

pub fn Frequency.months_of(self, period: Int) -> Span {
  Span { first: period * @months, last: period * @months + @months - 1 }
}

pub fn Frequency.months_in(self, periods: Span) -> Span {
  Span { first: @months_of(periods.first).first, last: @months_of(periods.last).last }
}

// Returns the periods that lie wholly inside a span of months.
pub fn Frequency.periods_within(self, months: Span) -> Span {
  claim every period: Int {
    (result.first <= period <= result.last)
      == (months.first <= period * @months and (period + 1) * @months - 1 <= months.last)
  }

  Span { first: months.first.ceil_div(@months), last: (months.last + 1).floor_div(@months) - 1 }
}

// The first period of the year that this one is in.
pub fn Frequency.start_of_year(self, period: Int) -> Int { period - period.floor_mod(12 / @months) }

// Whether a model can name this period, which has to be in the years 0001 to 9999.
pub fn Frequency.is_writable(self, period: Int) -> Bool {
  1 <= @months_of(period).first.floor_div(12) <= last_year
}

// Writes a period as a model does: 2027-03, 2027-Q1 or 2027.
pub fn Frequency.period_text(self, period: Int) -> Text {
  month = @months_of(period).first
  year = month.floor_div(12).zero_pad(4)
  match self {
    :monthly => "{year}-{(month.floor_mod(12) + 1).zero_pad(2)}"
    :quarterly => "{year}-Q{period.floor_mod(4) + 1}"
    :yearly => year
  }
}

pub fn Frequency.span_text(self, span: Span) -> Text {
  if span.first == span.last { return @period_text(span.first) }
  "{@period_text(span.first)} to {@period_text(span.last)}"
}

// Reads 2027-03, 2027-Q1 or 2027, and returns the months in it.
pub fn parse_months(text: Str) -> Span? {
  (year_digits, rest) = text.cut('-')
  year = try parse_number(year_digits, 4, last_year)
  within_year = rest else return Frequency.yearly.months_of(year)
  if within_year.strip_prefix("Q") is some(digit) {
    quarter = try parse_number(digit, 1, 4)
    return Frequency.quarterly.months_of(year * 4 + quarter - 1)
  }

  month = try parse_number(within_year, 2, 12)
  Span.single(year * 12 + month - 1)
}

fn parse_number(digits: Str, width: Int, highest: Int) -> Int? {
  number = try Int.of(try digits.parse_digits(10))
  if digits.size == width and 1 <= number <= highest { number } else { none }
}
