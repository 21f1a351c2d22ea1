# Notes

## Open questions about the spec

- **Is `profit = revenue - bonus` a running total, for `bonus: flow = profit[-1] * 10%`?** The bonus
  is a declared share that's taken off, but nothing builds up, so it passes as a flow. If the share
  is added, `profit` has to be declared too.
- **Should `x = max(x[-1] + signups - x[-12], signups)` pass undeclared?** It adds only a flow to
  its own change, which is allowed, but it's a running total, so rule 16 refuses it.

## Rules that must always hold

1. My balances are never summed across time: not by a rollup, not by adding one month's to
   another's, and not by piling them up in a running total.
   "Limits" in README.md says where that ends.
2. My monthly, quarterly and yearly series never combine unless I convert one of them.
3. A period is in a series' range only if every value that it needs is defined.
4. If a series builds on itself and I forgot its opening value, I'm told.
5. If a value depends on itself, I'm told. Depending on an earlier period of itself is fine.
6. A model with an error never passes, and no input crashes the checker.
7. A trailing total that I haven't scaled never goes into a `sum`, a `ytd` or a running total.
   A year-to-date total counts as a trailing total.
8. Every `opening` or `closing` line that a help tells me to write is accepted.
9. From a series' first period to its last, each period has exactly one phase, or I get an error.
10. Cutting a line into phases with the same formula never makes a refused model pass, and never
    lengthens a range.
11. The order of a series' lines never changes whether my model passes.
12. `ytd(revenue)` has a value only where every period of that year so far has revenue.
13. It never needs revenue from another year, or from a later period.
14. No help tells me to sum or spread a flow that overlaps.
15. Moving an added 1 within its sum never changes my kinds, or whether my model passes.
16. A running total is a flow only if I declare it one.

## Other rules

The owner has decided these:

- A reference beyond the timeline is a warning, since year-on-year growth always has one, and the
  series gets a shorter range. It's an error when a series that builds on itself can't start, or
  when a series is left with no value at all.
- `x = x[-1] + flow` is a balance, which is the stricter reading, unless it's declared a flow.
- A balance times a ratio is a balance, as a share of cash is. A balance times a `rate`, which means
  "per period", is a flow, as interest is.
- `cash[-1] + net` is this month's balance only as the definition of `cash` itself. Anywhere else it
  still holds last month's cash, so it can't be added to `cash` or `debt`. That also refuses
  `cash - (cash[-1] + net)`, which has to be written `cash - cash[-1] - net`.
- Rule 1 covers a balance's level and its change over several periods, and not a ratio or interest
  that's made from it.
- Flows that overlap may be added to each other. Only a `sum` or a running total of them is refused.
- A high-water mark, `peak = max(peak[-1], cash)`, is this month's balance, so `peak - cash` passes.
- A flow has no moment, so `revenue[-1] * days[-1]` is last month's balance only if the shifts are
  written in the product.
- A flow times a rate is a flow, as `signups * price` is.
- A flow can't be limited by a balance, so `sold = min(demand, stock[-1])` is refused. It has to be
  written `min(demand, stock[-1] * share)`, with `share: monthly rate = 100%`.
- A ratio can't be averaged over a quarter, since that weighs a small month like a large one.
- A year starts in January. There are no fiscal years.
- A running total that's capped by a trailing total overlaps too, so it can't lose a share of
  itself: `x: flow = min(x[-1] - x[-1] * 3% + signups, ltm)` is refused. It passes as
  `x[-1] * (1 - 3%)`.
- A second undated line for a name is `duplicate`, and so is a dated line that shares months with a
  dated one above. The message gives the months shared with the first such line.
- A hole between phases is reported at the phase that follows it in time. It's `bad-periods`, as is
  an undated line with no period left, and both hide other findings about that series' periods.
- If two declarations of a series disagree, or two formulas on what isn't declared, the first line
  that disagrees with one above is reported, and that column shows `?`.
- An undeclared running total is a balance, whatever its other phases give.
- Declaring a share that's added to a running total or taken off it never makes the total a flow.
  Declaring the total does, even over two lines. Where it's unclear which is the total, the model is
  refused.
- Lines that read each other in the same period are circular only if they all cover some period.
- One of several phases that has no value at all is an error. No help offers the shorter range to a
  series with several phases.
- A balance whose phases are taken at different moments is at no fixed moment. An input is at its
  period's end, and a phase of plain numbers takes the others' moment.
- A loop that never reads another period still gets `missing-opening`, if one of its series starts
  later than its reader.
- A `ytd` gets the same warnings, errors and helps for missing values as a moving total. A formula
  inside it is named as one inside a conversion is.
- `ytd` of a yearly series is `invalid-rollup`, with no help, and of a constant is `undeclared`.
- `ytd` may be a series' name.
- What overlaps because of a `ytd` can't be spread. That's `invalid-rollup`, placed at `spread`, and
  the table still shows a flow. A moving total can be spread.

The rest:

- Mistakes in syntax or names are reported alone, with no table. Those in the heads of statements
  come first, and hide those in formulas.
- A mistake in a frequency or a kind isn't reported again in the series that depend on it, and may
  hide their own mistakes of that sort until it's mended.
- A quarter or a year that's only partly in the timeline, or in a `from` or a `to`, is left out.
- A range lists a series' own periods, and not its opening or closing ones.
- `last` needs only the last part of its period. Every other rollup needs all the parts.
- Reading a series where it hasn't started or has ended, inside the timeline, shortens the reader's
  range with no warning.
- A number in a formula takes the kind of what it's added to. A named number is a ratio unless it's
  declared, so that one figure can't serve as both a monthly and a quarterly flow.
- A declaration has to agree with its formula, except that constant ratios may be declared any kind,
  and any ratio may be declared a rate or a duration.
- The running totals in a loop are all taken to be balances, unless their formulas settle another
  kind. So a running ratio that's made from another of them has to be declared, unless it alone
  adds a 1. "Limits" in README.md has a running total that isn't recognized.
- A declared flow is the total of its loop if its own past comes back to it through no other series'
  past, or if only declared flows add anything in that loop. So with `gross = mrr[-1] + new` and
  `mrr = gross * 0.97`, either may be declared. With `kept: flow = customers[-1] * 0.97` and
  `customers = kept + signups`, `customers` gets `mixed-kinds` until it's declared too.
- A loop with a declared flow in it is no running total if one series subtracts all that comes back
  to it. So `profit = revenue - bonus` is a flow, for `bonus: flow = profit[-1] * 10%`.
- An undeclared running total can't be compared with a flow, as in `max(cash[-1] + net, 2 * costs)`.
  The limit has to be a balance, such as `costs * cover` for a duration `cover`.
- A series that only grows from its own past, like `x = x[-1] * (1 + growth)`, has to be declared.
  If it has a limit, as in `min(x[-1] + 500, revenue)`, it takes the limit's kind.
- An added 1 turns a rate into a ratio only in its own sum. It may be in parentheses by itself, but
  `churn + 2 / 2` and `churn - -1` are rates.
- A series less itself in another period is a change, however far apart the two are. The change in
  a balance is a flow. `cash - debt[-1]` isn't a change, and is refused.
- A series that has its own change in a sum builds on its own past, even if the change has a name, a
  share or a limit. So another balance, or a flow that overlaps, can't be added to it. If the change
  is a flow's, over several periods, the sum is a running total that has to be declared a flow.
- A balance's change over several periods, like `cash - cash[-3]`, can't go into a `sum` or be added
  to a running total. Nor can a share of it, even `(cash - cash[-3]) / 3`, but it may be multiplied
  by a rate first.
- A formula gets one error for what overlaps in its totals, which isn't reported again in the series
  that read it. It's `summed-balance` if a balance's long change goes in. Otherwise it's
  `invalid-rollup`, and names the series of the first moving total. The spread of a `ytd` counts as
  that one error. It comes after a `sum` that overlaps, and before a running total.
- Where a help would say to sum or spread a flow that overlaps in either way, it says to convert
  what that's made from. A mistake in the kinds of its formula hides that it overlaps. A conversion
  in the wrong direction is only told which functions go which way, whatever it converts.
- A trailing total may be a running total's floor or cap, but isn't added to it, even if the two are
  then scaled together, as in `x = (x[-1] + ltm) * 0.9`.
- A change or a moving total keeps its series' frequency, however many periods it covers.
- What these notes say of a moving total or its `sum` goes for `ytd` too, but for `spread`. So `ytd`
  of anything but a flow gets a moving total's error and help, and `ytd(x)` overlaps even on a line
  for January alone.
- `ytd(x)` reads its own period, so `x` can't depend on it in that period.
- If another mistake hides a loop's frequency, its `ytd` gets `missing-opening` only where it reaches
  back before the start of what it totals.
- A flow may be added to any balance, and leaves its moment as it was, with or without a name or
  parentheses.
- A balance that builds on its own past is taken at the end of its period. It's at no fixed moment
  if a balance from another moment passes into it, as in `x = max(x[-1], cash[-1])`.
- A running balance may be capped after a share of it is added or taken off, but not before: with
  `start = min(x[-1], cap)`, write `start * (1 - loss)` and not `start - start * loss`.
- A balance that's made from flows, like `revenue[+1] * days`, is taken at the end of the period,
  unless everything in it is shifted alike, as in `revenue[-1] * days[-1]`.
- So is a share of a constant balance, with or without a name: `limit * used[-1]` is last month's. A
  constant balance, or a constant share of one, fits any moment. If a balance that varies is a
  factor too, as in `limit * cash[-1] / debt`, the product has that balance's moment.
- A balance that's at no fixed moment, such as `max(cash, quarter)` or `repeat(staff, month)`, can
  be added only to a constant one. Two averages can be added if they cover the same moments, unless
  they're averages of averages.
- A finding about one phase is on its line. One about the whole series, such as that it's a constant
  or that nothing gives its kind, is on its first line.
- A line that's refused as a duplicate still counts as a line above for those below it.
- A phase of named numbers gives a ratio, unless its series is declared. A phase that's a constant
  balance takes the others' moment, as plain numbers do.
- A phase whose own formula mixes kinds or frequencies isn't said to disagree with another as well.
  Nor is one for its `ytd` of a yearly series.
- A running total that's then scaled, like `(x[-1] + net) * 0.9`, never becomes a flow by way of its
  other phases. It may take any other kind from them.
- Holes are looked for only once a series' frequency is known. They don't hide a circle in the same
  period.
- Circles that share a line are reported once, at their first line, by the earliest circle through
  it. Where a frequency is neither known nor declared, lines are compared by their months.
- Series that read each other only in the same period, in different phases, aren't a running total.
- A series gets one warning for each series that it reads beyond each end of the timeline, on the
  phase that reaches furthest.
- A phase that has no value isn't reported if that comes from another such phase of its series. If
  it comes from a formula inside a conversion, that formula is named, as it is with one line.
- Names are ASCII letters, digits and `_`, and can't be timeline, input, opening, closing, month,
  quarter or year. Only a name can be shifted, and a shift other than 0 needs its sign.
- Lines end in LF or CR LF. Any other line break with text after it is an error, even in a comment.
- The `opening` or `closing` line in a help takes the place of any that its series has. If it would
  name a period outside the years 0001 to 9999, the help says to use a shorter shift.
- Years run from 0001 to 9999, a shift is at most 120,000 periods, and a formula nests at most 200
  deep.
