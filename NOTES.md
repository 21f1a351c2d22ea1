# Notes

## Open questions about the spec

- **Is a reference beyond the timeline an error?** Year-on-year growth always has one, so it's a
  warning, and the series gets a shorter range. It's an error when a series that builds on itself
  can't start, or when a series is left with no value at all.
- **Is `x = x[-1] + flow` a balance or a flow?** Cash and recurring revenue are both written that
  way. It's taken to be a balance, which is the stricter reading, unless it's declared a flow.
- **Is a balance times a ratio a balance?** A share of cash is, but interest on cash isn't. So a
  ratio can be declared a `rate`, meaning "per period", and a balance times a rate is a flow.
- **May a ratio be averaged over a quarter?** No, since that weighs a small month like a large one.
- **When does a year start?** In January. There are no fiscal years.

## Rules that must always hold

1. My balances are never summed across time: not by a rollup, not by adding one month's to
   another's, and not by piling them up in a running total.
2. My monthly, quarterly and yearly series never combine unless I convert one of them.
3. A period is in a series' range only if every value that it needs is defined.
4. If a series builds on itself and I forgot its opening value, I'm told.
5. If a value depends on itself, I'm told. Depending on an earlier period of itself is fine.
6. A model with an error never passes, and no input crashes the checker.
