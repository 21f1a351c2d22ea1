# Notes

There are no open questions about the spec.

## Rules that must always hold

1. My balances are never summed across time: not by a rollup, not by adding one month's to
   another's, and not by piling them up in a running total. That covers a balance's level and its
   change over several periods, and not a ratio or interest that's made from it. "Limits" in
   README.md says where it ends.
2. A trailing total that I haven't scaled never goes into a `sum`, a `ytd` or a running total. A
   year-to-date total counts as a trailing total.
3. A running total is a flow only if I declare it one.
4. My monthly, quarterly and yearly series never combine unless I convert one of them.
5. A period is in a series' range only if every value that it needs is defined. `ytd(revenue)` needs
   revenue in every period of that year so far, and never from another year or a later period.
6. If a series builds on itself and I forgot its opening value, I'm told.
7. If a value depends on itself, I'm told. Depending on an earlier period of itself is fine.
8. From a series' first period to its last, each period has exactly one phase, or I get an error.
9. Cutting a line into phases with the same formula never makes a refused model pass, and never
   lengthens a range.
10. The order of a series' lines never changes whether my model passes.
11. Moving an added 1 within its sum never changes my kinds, or whether my model passes.
12. Every `opening` or `closing` line that a help tells me to write is accepted.
13. No help tells me to sum or spread a flow that overlaps.
14. A model with an error never passes, and no input crashes the checker.

## Other rules

### Kinds

- A number in a formula takes the kind of what it's added to. A named number is a ratio unless it's
  declared, so that one figure can't serve as both a monthly and a quarterly flow. So a phase of
  named numbers gives a ratio, unless its series is declared.
- A declaration has to agree with its formula, except that constant ratios may be declared any kind,
  and any ratio may be declared a rate or a duration.
- An added 1 counts only in its own sum. It may be in parentheses by itself, but `churn + 2 / 2` and
  `churn - -1` are rates.
- A series less itself in another period is a change, however far apart the two are, and has that
  series' frequency. `cash - debt[-1]` isn't a change, and is refused.
- A flow can't be limited by a balance, so `sold = min(demand, stock[-1])` is refused. It has to be
  written `min(demand, stock[-1] * share)`, with `share: monthly rate = 100%`.
- A series that only grows from its own past, like `x = x[-1] * (1 + growth)`, has to be declared.
  If it has a limit, as in `min(x[-1] + 500, revenue)`, it takes the limit's kind.

### Running totals

- **What counts as one.** A running total adds a series to its own past. Its own change counts as
  its past, even if the change has a name, a share or a limit. So if a flow's change over several
  periods is in the sum, as in `x = max(x[-1] + signups - x[-12], signups)`, the model is refused
  until `x` is declared a flow. Series that read each other only in the same period, in different
  phases, aren't a running total. Nor is a loop with a declared flow in it, if one series subtracts
  all that comes back to it: `profit = revenue - bonus` is a flow, for
  `bonus: flow = profit[-1] * 10%`.
- **Its kind, if it isn't declared.** The running totals in a loop are all balances, whatever their
  other phases give, unless their own formulas settle another kind. So a running ratio that's made
  from another of them has to be declared, unless it alone adds a 1. One that's then scaled, like
  `(x[-1] + net) * 0.9`, may take any kind but a flow from its other phases. None can be compared
  with a flow, as in `max(cash[-1] + net, 2 * costs)`. The limit has to be a balance, such as
  `costs * cover` for a duration `cover`.
- **Which series to declare a flow.** It has to be the total, and not a share that's added to it or
  taken off it. A declared flow is the total of its loop if its own past comes back to it through no
  other series' past, or if only declared flows add anything in that loop. So with
  `gross = mrr[-1] + new` and `mrr = gross * 0.97`, either may be declared. With
  `kept: flow = customers[-1] * 0.97` and `customers = kept + signups`, it's unclear which is the
  total, and `customers` gets `mixed-kinds` until it's declared too.
- **What may go into it.** Another balance, or a flow that overlaps, may be its floor or cap.
  Neither can be added to its past, even if the two are then scaled together, as in
  `x = (x[-1] + ltm) * 0.9`. So a running balance may be capped after a share of it is added or
  taken off, but not before: with `start = min(x[-1], cap)`, write `start * (1 - loss)` and not
  `start - start * loss`. A total that's capped by a trailing total overlaps too, so it can't lose a
  share of itself at all: `x: flow = min(x[-1] - x[-1] * 3% + signups, ltm)` is refused, and passes
  with `x[-1] * (1 - 3%)`.

### The moment of a balance

- An input is taken at the end of its period, and so is a balance that builds on its own past. So a
  high-water mark, `peak = max(peak[-1], cash)`, is this month's, and `peak - cash` passes. It's at
  no fixed moment if a balance from another moment passes into it, as in `max(peak[-1], cash[-1])`.
- A flow may be added to any balance, and leaves its moment as it was, with or without a name. So
  `cash[-1] + net` is this month's balance only as the definition of `cash` itself, and
  `cash - (cash[-1] + net)` has to be written `cash - cash[-1] - net`.
- A balance that's made from flows, like `revenue[+1] * days`, is taken at the end of the period,
  unless everything in it is shifted alike in the product itself, as in `revenue[-1] * days[-1]`.
  The same goes for a share of a constant balance, with or without a name: `limit * used[-1]` is
  last month's. If a balance that varies is a factor too, as in `limit * cash[-1] / debt`, the
  product has that balance's moment.
- A constant balance, or a constant share of one, fits any moment. A phase that's a constant balance
  or plain numbers takes the other phases' moment.
- A balance that's at no fixed moment, such as `max(cash, quarter)` or `repeat(staff, month)`, can
  be added only to a constant one. Two averages can be added if they cover the same moments.

### Flows that overlap

- A balance's change over several periods, like `cash - cash[-3]`, can't go into a `sum` or be added
  to a running total. Unlike a trailing total, nor can a share of it, even `(cash - cash[-3]) / 3`,
  but it may be multiplied by a rate first.
- A formula gets one error for what overlaps in its totals, which isn't reported again in the series
  that read it. It's `summed-balance` if a balance's long change goes in. Otherwise it's
  `invalid-rollup`, and names the series of the first trailing total. Spreading what overlaps
  because of a `ytd` counts as that one error, and comes after a `sum` that overlaps and before a
  running total. It's placed at `spread`, and the table still shows a flow.
- Where a help would say to sum or spread a flow that overlaps, it says to convert what that's made
  from. A mistake in the kinds of its formula hides that it overlaps. A conversion in the wrong
  direction is only told which functions go which way, whatever it converts.
- `ytd` gets a moving total's warnings, errors and helps, both for missing values and for what isn't
  a flow, and a formula inside it is named as one inside a conversion is. It overlaps even on a line
  for January alone. `ytd` of a yearly series is `invalid-rollup`, with no help, and of a constant
  is `undeclared`.

### Periods and missing values

- A year starts in January, so there are no fiscal years. A quarter or a year that's only partly in
  the timeline, or in a `from` or a `to`, is left out.
- A range lists a series' own periods, and not its opening or closing ones.
- `last` needs only the last part of its period. Every other rollup needs all the parts.
- Reading a series where it hasn't started or has ended shortens the reader's range. Inside the
  timeline, there's no warning. Beyond it, a series gets one warning for each series that it reads
  beyond each end, on the phase that reaches furthest. No help offers the shorter range to a series
  with several phases.
- It's `missing-opening` if a loop can't start. That includes one that never reads another period,
  if one of its series starts later than its reader. If another mistake hides a loop's frequency,
  its `ytd` counts only where it reaches back before the start of what it totals.
- It's an error if a series, or one of its phases, is left with no value at all. A phase isn't
  reported if that comes from another such phase of its series. If it comes from a formula inside a
  conversion, that formula is named.
- The `opening` or `closing` line in a help takes the place of any that its series has. If it would
  name a period outside the years 0001 to 9999, the help says to use a shorter shift.

### Phases and circles

- A second undated line for a name is `duplicate`, and so is a dated line that shares months with a
  dated one above, even one that's a duplicate itself. The message gives the months shared with the
  first such line.
- A hole between phases is `bad-periods`, at the phase that follows it in time, and so is an undated
  line with no period left. Both hide other findings about that series' periods, apart from a circle
  in the same period. Holes are looked for only once a series' frequency is known.
- If two declarations of a series disagree, or two formulas on what isn't declared, the first line
  that disagrees with one above is reported, and that column shows `?`. A phase isn't said to
  disagree if its own formula mixes kinds or frequencies, or for its `ytd` of a yearly series.
- A finding about one phase is on its line. One about the whole series, such as that it's a constant
  or that nothing gives its kind, is on its first line.
- Circles that share a line are reported once, at their first line, by the earliest circle through
  it. Where a frequency is neither known nor declared, lines are compared by their months. `ytd(x)`
  reads its own period, so `x` can't depend on it in that period.

### Mistakes that hide others

- Mistakes in syntax or names are reported alone, with no table. Those in the heads of statements
  come first, and hide those in formulas.
- A mistake in a frequency or a kind isn't reported again in the series that depend on it, and may
  hide their own mistakes of that sort until it's mended.

### The model's text

- Names are ASCII letters, digits and `_`. The only words that can't be names are timeline, input,
  opening, closing, month, quarter and year. Only a name can be shifted, and a shift other than 0
  needs its sign.
- Lines end in LF or CR LF. Any other line break with text after it is an error, even in a comment.
- Years run from 0001 to 9999, a shift is at most 120,000 periods, and a formula nests at most 200
  deep.
