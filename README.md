# flowcheck

Checks the formulas of a financial forecast before any figures exist. It works out whether each
series is a balance, a flow or a ratio, how often it has a value, and in which periods. It reports
invalid rollups, mixed frequencies, missing opening values, circular definitions and references
beyond the timeline.

    stet release -o out/flowcheck
    out/flowcheck examples/startup.forecast     # or - for standard input

It exits with 0 if there are no errors (warnings are allowed), 1 if there are, 2 if the model can't
be read, and 3 if the report can't be written.

Given this as plan.forecast:

    timeline 2027
    input revenue: monthly flow
    input hiring_cost: quarterly flow

    opening cash = 500_000
    cash = cash[-1] + revenue - spread(hiring_cost, month)
    growth = revenue / revenue[-1] - 1
    quarter_cash = sum(cash, quarter)

it prints:

    plan.forecast:7:20: warning[beyond-timeline]: 'growth' needs 'revenue' for 2026-12, beyond the start of the timeline
      help: write 'opening revenue', or accept the shorter range with 'from 2027-02' before the '='
    plan.forecast:8:16: error[invalid-rollup]: 'cash' is a balance, so 'sum(cash, quarter)' has no meaning
      help: balances are never summed across time: use last or average

    SERIES        KIND     FREQUENCY  DEFINED
    revenue       flow     monthly    2027-01 to 2027-12
    hiring_cost   flow     quarterly  2027-Q1 to 2027-Q4
    cash          balance  monthly    2027-01 to 2027-12
    growth        ratio    monthly    2027-02 to 2027-12
    quarter_cash  ?        quarterly  -

    1 error, 1 warning

`?` means that an error hides the answer. `-` means that the series, or one that it depends on, has
an error, so it has no range. examples/ has two longer models.

## The model language

The timeline comes first, and the other statements in any order. `#` starts a comment, and an
indented line continues the one above. A period is written `2027-03`, `2027-Q1` or `2027`.

| Statement | Meaning |
|-|-|
| `timeline 2027-01 to 2028-12` | The periods of the forecast. |
| `input sales: monthly flow` | Figures that will be supplied: `monthly`, `quarterly` or `yearly`. With no frequency, it's a constant. |
| `profit = sales - costs` | A series, whose kind and frequency are inferred. |
| `rent: monthly flow = 4_000` | The same, with its frequency, its kind or both declared. |
| `bonus from 2027-07 to 2028 = sales * 2%` | A series for part of the timeline. An input takes `from` and `to` too, after its kind. |
| `opening cash = 500_000` | There's a value for the period before the series starts. The figure is optional. |
| `opening sales from 2026-01` | There are values from then until it starts. |
| `closing sales`, `closing sales to 2029-03` | The same, after it ends. |

A formula has numbers, names, `+ - * /`, parentheses, `min(a, b)` and `max(a, b)`, and these:

| To read | Write | Allowed for |
|-|-|-|
| an earlier or a later period | `x[-1]`, `x[+2]` | any kind |
| a moving total | `sum(x[-11..0])` | flows |
| a moving average or extreme | `average(x[-2..0])`, or `min` or `max` | any kind |
| the total for the year so far | `ytd(x)` | monthly and quarterly flows |
| a longer period's total | `sum(x, quarter)`, or `year` | flows |
| its average | `average(x, quarter)` | balances |
| its last value or extreme | `last(x, quarter)`, or `min` or `max` | balances and ratios |
| a shorter period's share | `spread(x, month)`, or `quarter` | flows |
| the same value in each shorter period | `repeat(x, month)` | balances and ratios |

In the last six rows, `x` may be a formula, as in `sum(sales - costs, year)`.

### Year-to-date totals

    ahead = ytd(revenue) - ytd(spread(budget, month))
    margin = ytd(revenue - cogs) / ytd(revenue)

`ytd(x)` totals `x` from January through the present period, and is a flow with the same frequency.
A year is never counted from partway: if `x` starts in April, its total starts next January, unless
`opening` gives the months before.

It overlaps, as a moving total does (see "Kinds"), so convert inside it. For a quarterly figure,
write `ytd(sum(revenue, quarter))`, and not a `sum` or `last` of `ytd(revenue)`. For a monthly one,
write `ytd(spread(budget, month))`: unlike a moving total, `ytd(budget)` can't be spread.

### Phases

A series may have several lines, its phases, each an input or a formula, in any order:

    input cogs: monthly flow to 2027-03
    cogs = revenue * share
    share to 2027-03 = cogs / revenue
    share = average(share[-3..-1])

A line with `from` or `to` covers the whole periods in those months. One line may be undated, and
covers all the periods that are left. Lines can't share a month, or leave a hole between them.

It's still one series, with one kind, one frequency and one row. A declaration on any line holds for
all, and a phase like `0` or `x[-1] * 1.05` takes the others' kind and frequency. `opening` and
`closing` go before the first phase and after the last.

A period needs only what its own phase reads, so cash that follows actuals needs no `opening`. Lines
that read each other in the same period are circular only if there's a period that they all cover,
so the model above is sound.

### Kinds

| Kind | What it is | Comes from |
|-|-|-|
| `balance` | an amount at a moment: cash, headcount | balance ± flow, balance × ratio, flow × duration |
| `flow` | an amount over a period: revenue, hires | `cash - cash[-1]`, flow × ratio, balance × rate, flow × rate |
| `ratio` | margin, a price per unit | flow / flow, balance / balance, `1 - rate` |
| `rate` | a ratio per period: churn, interest, a salary | flow / balance |
| `duration` | a ratio that counts periods: runway | balance / flow |

Declare churn or interest as a `rate`. As a plain `ratio`, `customers * churn` is a share of a
balance, which is still a balance and can't be summed. Rates and durations are measured in their own
periods, so they can't be converted: convert what they're made from.

A 1 that's added, also written `1.0` or `100%`, turns a rate into a ratio wherever it stands in its
sum. So `cash * (interest + 1)` is a balance.

Balances can be added or subtracted only if they're taken at the same moment, so
`(cash + cash[-1]) / 2` is refused in favor of `average(cash[-1..0])`. Adding a flow doesn't
change the moment, so `(cash[-1] + revenue) + cash` is refused too. A balance that builds on its own
past can't have another balance added to it, even as `total[-1] + cash - total[-12]`. Changes over
several periods overlap, so `sum(cash - cash[-3], quarter)` is refused as well.

A running total, like `x = x[-1] + signups`, is a flow only if you declare it one. Declaring a share
of it, such as what's lost each month, isn't enough.

A moving total of two or more periods overlaps too, so with `ltm = sum(revenue[-11..0])`, both
`sum(ltm, quarter)` and `cash = cash[-1] + ltm` are refused. It still overlaps after a name,
parentheses, a shift, adding, subtracting, `min`, `max`, a moving average, `spread`, or a change
over several periods. It stops once it's in a product, a quotient or a change over one period. So a
royalty, `ltm * 2%`, and depreciation, `sum(capex[-35..0]) / 36`, can be summed.

`ytd` is both a sum and a trailing total, here and under "Limits". So `ytd(ltm)` is refused, and so
is `cash = cash[-1] + ytd(revenue)`.

NOTES.md has the finer rules.

### Limits

These pass, though they may count something more than once:

- A trailing total in any product or quotient, whatever the figure: `sum(ltm * 100%, year)`. So
  `tax = ytd(profit) * 25%` can be summed, or paid every month. A month's tax is `profit * 25%`.
- `sold - sold[-1]`, for `sold = ytd(revenue)`. In January it takes off all of last year, so use
  `revenue` itself.
- A sum of a running total that's declared a flow, like `so_far: flow = so_far[-1] + revenue`. Write
  `ytd(revenue)`, or leave it undeclared.
- A trailing total that isn't written with `sum`: `sum(revenue + revenue[-1], year)`.
- Flows that overlap, added by hand: `ltm + ltm[-1]`, or `gain + gain[-1]` for
  `gain = cash - cash[-12]`.
- A high-water mark added to its balance: `peak + cash`, for `peak = max(peak[-1], cash)`.
- Ratios or interest from two months' balances: `cash / debt + cash[-1] / debt`.
- A balance that parentheses make a ratio on the way: `(cash[-1] / debt) * debt + cash`. Leave them
  out.
- Last month's `revenue * days` or `limit * used` added to this month's, if the shifts have names of
  their own, or only some factors are shifted, as in `revenue[-1] * days`. Name the product, and
  shift that.
- A balance that's multiplied and divided by a flow times a rate, as in
  `cash * signups * price / (signups * price)`. It's called a flow, and can be summed.
- A rate with any other number, or with a 1 that's subtracted, is still a rate. So
  `cash * (1.02 - churn)` and `cash * (churn - 1)` are called flows, and can be summed. Write
  `1 + 2% - churn` and `-(1 - churn)`.
- `repeat(1 - churn, month)` for a quarterly rate, which applies a quarter's churn every month. Make
  the input a ratio, and write `monthly_churn: rate = repeat(churn, month) / 3`.

These are refused, though they're sound:

- A series' kind and totals are judged from all of its phases together, whichever periods are read.
  It builds on its own past if any phase does, and overlaps if any phase does. A balance whose
  phases are at different moments is at no fixed moment. So with `pace to 2027 = revenue` and
  `pace = sum(revenue[-11..0])`, even a sum of `pace` that stops in 2027 is refused. Give such
  phases names of their own.
- Two averages of averages can't be added. Add first, as in `average(q_cash + q_debt, year)`.
- `customers = kept + signups`, with `kept = customers[-1] * 0.97` or another plain share, is
  `undeclared`, and the help suggests a flow. Write `customers: balance`.
- Cash with an overdraft, where `cash` and `debt` both come from `cash[-1] - debt[-1] + net`. Write
  `position = position[-1] + net`, and take both from that.
- A catch-up, `tax = ytd(profit) * 25% - paid[-1]` with `paid = ytd(tax)`. At one rate, that's
  `profit * 25%`.
- A loop that starts from actuals gets `missing-opening` if
  `growth to 2027-06 = sales / sales[-1] - 1` is in it. Start that line `from 2027-02`, and date the
  one that follows it.

Where a help says to put a `from` before the `=`, it has to go before any `to` as well.

Formulas that are nested very deeply, windows of thousands of periods, and a series with tens of
thousands of phases can take seconds.

## What's proved, and what's tested

The proofs start from a model as it was parsed, and end at what's found. Parsing it, which includes
recognizing `x - x[-1]` as a change, and printing the report are only tested. src/guarantees.stet
has the exact statements.

Proved, for every model:

- **Ranges.** A period is in a series' range only if one of its phases covers it, and each value
  that the phase needs is a constant, is defined in turn, or comes from an `opening` or a `closing`
  line. That no period is left out, with or without `ytd`, is only tested.
- **Year-to-date totals.** `ytd(x)` has a value only where `x` has one in every period of that year
  so far. It never needs `x` from another year, or from a later period. Which periods a warning
  names is only tested.
- **The table.** No named series is left out of it. That a model which passes shows every range, and
  never `-`, is only tested.
- **Errors.** A model passes just when it can be parsed and the checks find no error. Turning that
  into an exit code is only tested.

Proved, for every model that passes:

- **Phases.** From a series' first period to its last, no period is without a phase. That none has
  two is checked on every run.
- **Frequencies.** Each series has any frequency that any of its lines declares, and everything in
  its formulas has that frequency, is converted to it, or is a constant. That a flow, or a series
  with several phases, can't be a constant is only tested.
- **Kinds.** A series has any kind that any of its lines declares. If one of its formulas gives a
  balance or a flow, the series has that kind. A balance stays one when it's added to, put in `min`
  or `max`, or multiplied by a ratio. That a formula which gives a ratio makes its series a ratio,
  so that it can't be summed, is only tested.
- **Rollups.** Only a flow goes into `sum`, `ytd` or `spread`, and a flow changes frequency only by
  `sum` or `spread`.
- **Adding balances.** Balances that are added or subtracted are taken at the same month's end,
  except in a change such as `cash - cash[-1]`. That holds through other series and their phases,
  parentheses, added flows, shifts, conversions, shares, `min` and `max`. Two averages that are
  added start and end at the same moments.

Those three rules stop following a balance once it's made into a change, a ratio or a flow. A
balance times a rate is a flow, so they rely on an added 1 being recognized, which is only tested.

These parts of "balances are never summed across time" are only tested. Some mistakes get through,
and "Limits" above lists those that are known.

- Running totals, which build on their own past: finding them, and not calling an undeclared one a
  flow. The proof takes each to be a new balance at the end of its period, whatever goes into it.
- That a running total doesn't pile up another balance, as `x = x[-1] + cash[-1]` and
  `x = x[-1] + cash - x[-12]` do.
- That a trailing total, a `ytd` or a change over several periods isn't totaled again, that no help
  says to sum or spread one, and that a `ytd` isn't spread.
- The moment of a balance that's made from flows or numbers, such as `revenue * days`, or is a share
  of a constant balance, such as `limit * used`.
- That two averages cover the same moments between their ends.

Checked on every run, since the proofs rely on it: no series is inferred twice, no two lines are for
the same period, and before a model passes, each series has a frequency and a kind, and each balance
has the moment that its formulas give. If one of those failed, the checker would crash with 101 and
not pass the model. Refusing such lines first, as `duplicate`, is only tested.

Tested: all the rest, including circles, missing opening values, warnings, helps, and that sound
models pass. Ranges, frequencies, circles, gaps and sums of trailing totals are compared with a
separate, plain reading of the rules on 6,000 random models. In 20,000 more, each balance is
followed through the calendar, and none that sums one across time may pass. Both draw subtraction,
changes, products, constants, windows and formulas inside conversions, and `stet test --for 5m`
keeps drawing them. Another 4,000 get the same verdict in every order of their formulas, and in
2,000 more, each `opening` or `closing` line that a help gives is written and has to be accepted.
Nonsense formulas and damaged text are tried for crashes, and so are models of 20,000 series, a
series of 12,000 phases and a timeline of 9,999 years.

Models with phases are drawn too: 6,000 for the plain reading, 12,000 for summed balances and 1,500
for helps. That cutting a line into phases never makes a refused model pass or lengthens a range is
only tested, on 6,000 models, and so is that the order of lines changes nothing, on 4,000.

So are models with `ytd`: 6,000 for the plain reading, 6,000 for summed balances, 1,500 for helps,
6,000 for cutting a line and 4,000 for the order of lines. That moving an added 1 within its sum
changes nothing is only tested, on 6,000 models.
