# flowcheck

Checks the formulas of a financial forecast before any figures exist. It works out whether each
series is a balance, a flow or a ratio, how often it has a value, and in which periods. It reports
invalid rollups, mixed frequencies, missing opening values, circular definitions and references
beyond the timeline.

    stet release -o out/flowcheck
    out/flowcheck examples/startup.forecast     # or - for standard input

It exits with 0 if there are no errors (warnings are allowed), 1 if there are, 2 if the model can't
be read, and 3 if the report can't be written.

Given this as plan.forecast:

    timeline 2027
    input revenue: monthly flow
    input hiring_cost: quarterly flow

    opening cash = 500_000
    cash = cash[-1] + revenue - spread(hiring_cost, month)
    growth = revenue / revenue[-1] - 1
    quarter_cash = sum(cash, quarter)

it prints:

    plan.forecast:7:20: warning[beyond-timeline]: 'growth' needs 'revenue' for 2026-12, beyond the start of the timeline
      help: write 'opening revenue', or accept the shorter range with 'from 2027-02' before the '='
    plan.forecast:8:16: error[invalid-rollup]: 'cash' is a balance, so 'sum(cash, quarter)' has no meaning
      help: balances are never summed across time: use last or average

    SERIES        KIND     FREQUENCY  DEFINED
    revenue       flow     monthly    2027-01 to 2027-12
    hiring_cost   flow     quarterly  2027-Q1 to 2027-Q4
    cash          balance  monthly    2027-01 to 2027-12
    growth        ratio    monthly    2027-02 to 2027-12
    quarter_cash  ?        quarterly  -

    1 error, 1 warning

`?` means that an error hides the answer. `-` means that the series, or one that it depends on, has
an error, so it has no range. examples/ has two longer models.

## The model language

The timeline comes first, and the other statements in any order. `#` starts a comment, and an
indented line continues the one above. A period is written `2027-03`, `2027-Q1` or `2027`.

| Statement | Meaning |
|-|-|
| `timeline 2027-01 to 2028-12` | The periods of the forecast. |
| `input sales: monthly flow` | Figures that will be supplied: `monthly`, `quarterly` or `yearly`. With no frequency, it's a constant. |
| `profit = sales - costs` | A series, whose kind and frequency are inferred. |
| `rent: monthly flow = 4_000` | The same, with its frequency, its kind or both declared. |
| `bonus from 2027-07 to 2028 = sales * 2%` | A series for part of the timeline. An input takes `from` and `to` too, after its kind. |
| `opening cash = 500_000` | There's a value for the period before the series starts. The figure is optional. |
| `opening sales from 2026-01` | There are values from then until it starts. |
| `closing sales`, `closing sales to 2029-03` | The same, after it ends. |

A formula has numbers, names, `+ - * /`, parentheses, `min(a, b)` and `max(a, b)`, and these:

| To read | Write | Allowed for |
|-|-|-|
| an earlier or a later period | `x[-1]`, `x[+2]` | any kind |
| a moving total | `sum(x[-11..0])` | flows |
| a moving average or extreme | `average(x[-2..0])`, or `min` or `max` | any kind |
| a longer period's total | `sum(x, quarter)`, or `year` | flows |
| its average | `average(x, quarter)` | balances |
| its last value or extreme | `last(x, quarter)`, or `min` or `max` | balances and ratios |
| a shorter period's share | `spread(x, month)`, or `quarter` | flows |
| the same value in each shorter period | `repeat(x, month)` | balances and ratios |

In the last five rows, `x` may be a formula, as in `sum(sales - costs, year)`.

### Kinds

| Kind | What it is | Comes from |
|-|-|-|
| `balance` | an amount at a moment: cash, headcount | balance ± flow, balance × ratio, flow × duration |
| `flow` | an amount over a period: revenue, hires | `cash - cash[-1]`, flow × ratio, balance × rate, flow × rate |
| `ratio` | margin, a price per unit | flow / flow, balance / balance, `1 - rate` |
| `rate` | a ratio per period: churn, interest, a salary | flow / balance |
| `duration` | a ratio that counts periods: runway | balance / flow |

Declare churn or interest as a `rate`. As a plain `ratio`, `customers * churn` is a share of a
balance, which is still a balance and can't be summed. Rates and durations are measured in their own
periods, so they can't be converted: convert what they're made from.

Balances can be added or subtracted only if they're taken at the same moment, so
`(cash + cash[-1]) / 2` is refused in favor of `average(cash[-1..0])`. A balance that builds on its
own past can't have another balance added to it. NOTES.md has the finer rules.

## What's proved, and what's tested

Proved, for every input:

- **Ranges.** A period is in a series' range only if each period that its references need is
  defined too, or is an opening or closing value. Collecting the references from the formula, and
  printing the range, are only tested. So is that no period is left out.
- **Frequencies.** The check on a monthly, quarterly or yearly formula passes exactly when every
  series in it is a plain constant, has the formula's frequency or is converted to it. Inferring the
  frequencies, and running that check on each formula, are only tested.
- **Balances.** The rule for rollups lets only a flow be summed or spread, and lets a flow be
  converted in no other way. The rules for adding and for declarations never turn a balance into
  another kind. The rule for totals accepts two varying balances only at one moment. Inferring kinds
  and moments, applying those rules to formulas, and the check on running totals are only tested.

Tested: all the rest, including circles, missing opening values and warnings. Ranges, circles, gaps,
mixed frequencies and summed balances are compared with a separate, plain reading of the rules on
thousands of random models. Nonsense formulas and damaged text are tried for crashes, and so are a
model of 20,000 series and a timeline of 9,999 years.
