# flowcheck

flowcheck checks the formulas of a financial forecast before any figures exist. It's for a founder
whose forecast mixes monthly revenue, quarterly hiring and cash on hand, and who wants to know that
they're combined correctly before an investor looks.

For each series, it works out whether that is a balance, a flow or a ratio, how often it has a
value, and in which periods. It reports invalid rollups, mixed frequencies, missing opening values,
circular definitions and references beyond the timeline.

## Checking a forecast

A forecast is a text file. This one is examples/plan.forecast, and its last line has a mistake:

    timeline 2027
    input revenue: monthly flow
    input hiring_cost: quarterly flow

    opening cash = 500_000
    cash = cash[-1] + revenue - spread(hiring_cost, month)
    growth = revenue / revenue[-1] - 1
    quarter_cash = sum(cash, quarter)

From the top of this project, build the program and then run it on that file:

    stet release -o out/flowcheck
    out/flowcheck examples/plan.forecast

The second command prints this report:

    examples/plan.forecast:7:20: warning[beyond-timeline]: 'growth' needs 'revenue' for 2026-12, beyond the start of the timeline
      help: write 'opening revenue', or accept the shorter range with 'from 2027-02' before the '='
    examples/plan.forecast:8:16: error[invalid-rollup]: 'cash' is a balance, so 'sum(cash, quarter)' has no meaning
      help: balances are never summed across time: use last or average

    SERIES        KIND     FREQUENCY  DEFINED
    revenue       flow     monthly    2027-01 to 2027-12
    hiring_cost   flow     quarterly  2027-Q1 to 2027-Q4
    cash          balance  monthly    2027-01 to 2027-12
    growth        ratio    monthly    2027-02 to 2027-12
    quarter_cash  ?        quarterly  -

    1 error, 1 warning

Each finding gives a line and a column, and most have a help that says how to mend them. Here,
writing `last(cash, quarter)` mends the error. In the table, `?` means that an error hides the
answer. `-` means that the series, or one that it depends on, has an error, so it has no range.

The program exits with 0 if there are no errors, even if there are warnings. It exits with 1 if
there are errors, with 2 if the model can't be read, and with 3 if the report can't be written. To
read a model from standard input, give `-` in place of the file. There are two longer models in
examples/.

## The model language

The timeline comes first, and the other statements may follow in any order. `#` starts a comment,
and an indented line continues the one above. A period is written `2027-03`, `2027-Q1` or `2027`.

| Statement | Meaning |
|-|-|
| `timeline 2027-01 to 2028-12` | The periods of the forecast. |
| `input sales: monthly flow` | Figures that will be supplied: `monthly`, `quarterly` or `yearly`. With no frequency, it's a constant. |
| `profit = sales - costs` | A series, whose kind and frequency are inferred. |
| `rent: monthly flow = 4_000` | The same, with its frequency, its kind or both declared. |
| `bonus from 2027-07 to 2028 = sales * 2%` | A series for part of the timeline. An input takes `from` and `to` too, after its kind. |
| `opening cash = 500_000` | There's a value for the period before the series starts. The figure is optional. |
| `opening sales from 2026-01` | There are values from then until it starts. |
| `closing sales`, `closing sales to 2029-03` | The same, after it ends. |

A formula has numbers, names, `+ - * /`, parentheses, `min(a, b)` and `max(a, b)`, and these:

| To read | Write | Allowed for |
|-|-|-|
| an earlier or a later period | `x[-1]`, `x[+2]` | any kind |
| a moving total | `sum(x[-11..0])` | flows |
| a moving average or extreme | `average(x[-2..0])`, or `min` or `max` | any kind |
| the total for the year so far | `ytd(x)` | monthly and quarterly flows |
| a longer period's total | `sum(x, quarter)`, or `year` | flows |
| its average | `average(x, quarter)` | balances |
| its last value or extreme | `last(x, quarter)`, or `min` or `max` | balances and ratios |
| a shorter period's share | `spread(x, month)`, or `quarter` | flows |
| the same value in each shorter period | `repeat(x, month)` | balances and ratios |

In the last six rows, `x` may be a formula, as in `sum(sales - costs, year)`. The last five change
the frequency, and the others keep it.

### Kinds

Every series has one of these kinds. The report shows a rate or a duration as a sort of ratio.

| Kind | What it is | Comes from |
|-|-|-|
| `balance` | an amount at a moment: cash, headcount | balance ± flow, balance × ratio, flow × duration |
| `flow` | an amount over a period: revenue, hires | `cash - cash[-1]`, flow × ratio, balance × rate, flow × rate |
| `ratio` | margin, a price per unit | flow / flow, balance / balance, `1 - rate` |
| `rate` | a ratio per period: churn, interest, a salary | flow / balance |
| `duration` | a ratio that counts periods: runway | balance / flow |

Declare churn or interest as a `rate`. As a plain `ratio`, `customers * churn` is a share of a
balance, which is still a balance and can't be summed. Rates and durations are measured in their own
periods, so they can't be converted: convert what they're made from.

A 1 that's added, also written `1.0` or `100%`, turns a rate into a ratio wherever it stands in its
sum. So `cash * (interest + 1)` is a balance.

### Adding balances

Balances can be added or subtracted only if they're taken at the same moment, so
`(cash + cash[-1]) / 2` is refused in favor of `average(cash[-1..0])`. Adding a flow doesn't change
the moment, so `(cash[-1] + revenue) + cash` is refused too.

### Running totals

A running total builds on its own past, as `x = x[-1] + signups` does. It's a balance, unless you
declare it a flow. Declaring a share of it, such as what's lost each month, isn't enough. It can't
have another balance added to it, even as `total[-1] + cash - total[-12]`.

### Flows that overlap

A flow overlaps if each of its values covers several periods, so that a total of them would count
something twice. A balance's change over several periods overlaps, so
`sum(cash - cash[-3], quarter)` is refused.

So does a trailing total, which is a `ytd` or a moving total of two or more periods. With
`ltm = sum(revenue[-11..0])`, both `sum(ltm, quarter)` and `cash = cash[-1] + ltm` are refused. A
`ytd` is a sum as well as a trailing total, so `ytd(ltm)` is refused, and so is
`cash = cash[-1] + ytd(revenue)`.

A trailing total still overlaps after a name, parentheses, a shift, adding, subtracting, `min`,
`max`, a moving average, `spread`, or a change over several periods. It stops once it's in a
product, a quotient or a change over one period. So a royalty, `ltm * 2%`, and depreciation,
`sum(capex[-35..0]) / 36`, can be summed.

### Year-to-date totals

These lines compare the year so far with its budget, and give its margin:

    ahead = ytd(revenue) - ytd(spread(budget, month))
    margin = ytd(revenue - cogs) / ytd(revenue)

`ytd(x)` totals `x` from January through the present period, and is a flow with the same frequency.
A year is never counted from partway: if `x` starts in April, its total starts next January, unless
`opening` gives the months before.

A `ytd` overlaps, so convert inside it. For a quarterly figure, write `ytd(sum(revenue, quarter))`,
and not a `sum` or `last` of `ytd(revenue)`. For a monthly one, write `ytd(spread(budget, month))`:
unlike a moving total, `ytd(budget)` can't be spread.

### Phases

A series may have several lines, its phases, each an input or a formula, in any order:

    input cogs: monthly flow to 2027-03
    cogs = revenue * share
    share to 2027-03 = cogs / revenue
    share = average(share[-3..-1])

A line with `from` or `to` covers the whole periods in those months. One line may be undated, and
covers all the periods that are left. Lines can't share a month, or leave a hole between them.

It's still one series, with one kind, one frequency and one row. A declaration on any line holds for
all, and a phase like `0` or `x[-1] * 1.05` takes the others' kind and frequency. `opening` and
`closing` go before the first phase and after the last.

A period needs only what its own phase reads, so cash that follows actuals needs no `opening`. Lines
that read each other in the same period are circular only if there's a period that they all cover,
so the model above is sound.

NOTES.md has the finer rules of the language.

## Limits

Some models pass though they may count something more than once, and some are refused though they're
sound. They're grouped here by topic, each with its way round if there is one.

### Trailing totals, and other flows that overlap

- A trailing total passes in any product or quotient, whatever the figure, as in
  `sum(ltm * 100%, year)`. So `tax = ytd(profit) * 25%` can be summed, or paid every month. A
  month's tax is `profit * 25%`.
- A catch-up is refused though it's sound, as in `tax = ytd(profit) * 25% - paid[-1]` with
  `paid = ytd(tax)`. At one rate, that's `profit * 25%`.
- `sold - sold[-1]` passes, for `sold = ytd(revenue)`. In January it takes off all of last year, so
  use `revenue` itself.
- A trailing total passes if it isn't written with `sum`, as in `sum(revenue + revenue[-1], year)`.
- Flows that overlap pass if they're added by hand, as in `ltm + ltm[-1]`, or `gain + gain[-1]` for
  `gain = cash - cash[-12]`.

### Running totals and loops

- A sum of a running total passes if the total is declared a flow, like
  `so_far: flow = so_far[-1] + revenue`. Write `ytd(revenue)`, or leave it undeclared.
- `customers = kept + signups` is refused as `undeclared`, with `kept = customers[-1] * 0.97` or
  another plain share, and the help suggests a flow. Write `customers: balance`.
- Cash with an overdraft is refused though it's sound, if `cash` and `debt` both come from
  `cash[-1] - debt[-1] + net`. Write `position = position[-1] + net`, and take both from that.
- A sound loop that starts from actuals is refused with `missing-opening` if
  `growth to 2027-06 = sales / sales[-1] - 1` is in it. Start that line `from 2027-02`, and date the
  one that follows it.

### Balances from different moments

- A high-water mark passes when it's added to its balance, as in `peak + cash` for
  `peak = max(peak[-1], cash)`.
- Ratios or interest from two months' balances pass when they're added, as in
  `cash / debt + cash[-1] / debt`.
- Last month's balance passes if parentheses make it a ratio on the way, as in
  `(cash[-1] / debt) * debt + cash`. Leave the parentheses out.
- Last month's `revenue * days` or `limit * used` passes when it's added to this month's, if the
  shifts have names of their own, or only some factors are shifted, as in `revenue[-1] * days`. Name
  the product, and shift that.
- Two averages of averages are refused when they're added, though that's sound. Add first, as in
  `average(q_cash + q_debt, year)`.

### Rates

- A rate with any number but 1, or with a 1 that's subtracted, is still a rate. So
  `cash * (1.02 - churn)` and `cash * (churn - 1)` are called flows, and a sum of them passes. Write
  `1 + 2% - churn` and `-(1 - churn)`.
- `repeat(1 - churn, month)` passes for a quarterly rate, and applies a quarter's churn every month.
  Make the input a ratio, and write `monthly_churn: rate = repeat(churn, month) / 3`.
- A balance is called a flow if it's multiplied and divided by a flow times a rate, as in
  `cash * signups * price / (signups * price)`, and a sum of it passes.

### Series with phases

- A series' kind and totals are judged from all of its phases together, whichever periods are read.
  It builds on its own past if any phase does, and overlaps if any phase does. A balance whose
  phases are at different moments is at no fixed moment. So with `pace to 2027 = revenue` and
  `pace = sum(revenue[-11..0])`, even a sound sum of `pace` that stops in 2027 is refused. Give such
  phases names of their own.

### Helps and speed

- Where a help says to put a `from` before the `=`, it has to go before any `to` as well.
- Formulas that are nested very deeply, windows of thousands of periods, and a series with tens of
  thousands of phases can take seconds.

## What's proved, and what's tested

`stet prove` checks the proofs, which hold for every model, and `stet test --scripts` runs the
tests. The proofs start from a model as it was parsed, and end at what's found. Parsing, which
includes recognizing `x - x[-1]` as a change and a 1 as added, is only tested, and so is printing
the report. src/guarantees.stet and the claims in src/checker.stet have the exact statements.

### Rules that are proved, in whole or in part

- **Errors.** It's proved that a model passes just when it can be parsed and the checks find no
  error. Turning that into an exit code is only tested.
- **The table.** It's proved that no named series is left out of it. That a model which passes shows
  every range, and never `-`, is only tested.
- **Ranges.** It's proved that a period is in a series' range only if one of its phases covers it,
  and each value that the phase needs is a constant, is defined in turn, or comes from an `opening`
  or a `closing` line. That no period is left out is only tested.
- **Year-to-date totals.** It's proved that `ytd(x)` has a value only where `x` has one in every
  period of that year so far, and never needs `x` from another year or a later period. Which periods
  a warning names is only tested.
- **Phases.** In a model that passes, it's proved that no period between a series' first and its
  last is without a phase. That none has two is checked on every run. Refusing such lines first, as
  `duplicate`, is only tested.
- **Frequencies.** In a model that passes, it's proved that each series has any frequency that any
  of its lines declares, and that everything in its formulas has that frequency, is converted to it,
  or is a constant. That a flow, or a series with several phases, can't be a constant is only
  tested.
- **Kinds.** In a model that passes, it's proved that a series has any kind that any of its lines
  declares, and that it's a balance or a flow if one of its formulas gives one. A balance stays one
  when it's added to, put in `min` or `max`, or multiplied by a ratio. That a formula which gives a
  ratio makes its series a ratio, so that it can't be summed, is only tested.
- **Rollups.** In a model that passes, it's proved that only a flow goes into `sum`, `ytd` or
  `spread`, and that a flow changes frequency only by `sum` or `spread`.
- **Adding balances.** In a model that passes, it's proved that balances which are added or
  subtracted are taken at the same month's end, except in a change such as `cash - cash[-1]`. That
  holds through other series and their phases, parentheses, added flows, shifts, conversions,
  shares, `min` and `max`. It's proved that two averages which are added start and end at the same
  moments, and only tested that they cover the same ones in between. The moment of a balance that's
  made from flows or numbers, such as `revenue * days`, or is a share of a constant one, such as
  `limit * used`, is only tested.

The last three proofs stop following a balance once it's made into a change, a ratio or a flow. A
balance times a rate is a flow, so they rely on the parser to recognize an added 1.

The proofs also rely on checks that are made on every run. No series is inferred twice, and before a
model passes, each series has a frequency and a kind, and each balance has the moment that its
formulas give. If one of those checks failed, the program would crash with 101 and not pass the
model.

### Rules that are only tested

Some mistakes get through these, and "Limits" above lists those that are known.

- **Running totals.** Finding them, not calling an undeclared one a flow, and refusing one that
  piles up another balance are only tested. The proof takes each to be a new balance at the end of
  its period, whatever goes into it.
- **Flows that overlap.** It's only tested that one isn't totaled again, that no help says to sum or
  spread one, and that a `ytd` isn't spread.
- **Everything else.** That includes circles, missing opening values, warnings, helps, and that
  sound models pass.

### How they're tested

Beside cases that are written by hand, the tests draw thousands of random models, with and without
phases and `ytd`. `stet test --for 5m` keeps drawing new ones for the first three of these tests.

- Ranges, frequencies, circles, gaps and sums of trailing totals are compared with a separate, plain
  reading of the rules.
- Each balance is followed through the calendar, and no model that sums one across time may pass.
- Cutting a line into phases must never make a refused model pass or lengthen a range, and
  reordering the lines must never change the verdict.
- Moving an added 1 within its sum must change nothing.
- Each `opening` or `closing` line that a help gives is written into the model, and has to be
  accepted.
- Nonsense formulas and damaged text must not crash the checker. Nor must very large models, which
  test/large.sh runs through the built program.
