-:5:20: error[mixed-periods]: 'hiring_cost' is quarterly, but 'revenue' is monthly
  help: convert it: spread(hiring_cost, month) for a flow, or repeat(hiring_cost, month) for a balance or a ratio
-:6:8: error[missing-opening]: 'cash' builds on its own past, but has no opening value for 2026-12
  help: write 'opening cash'
-:7:13: error[invalid-rollup]: 'cash' is a balance, so 'sum(cash, year)' has no meaning
  help: balances are never summed across time: use last or average
-:8:21: error[summed-balance]: 'cash' and 'cash[-1]' are balances that aren't taken at one moment, so they can't be added or subtracted
  help: write average(x[-1..0]) for an average, or x - x[-1] for a change
-:8:21: warning[beyond-timeline]: 'mean_cash' needs 'cash' for 2026-12, beyond the start of the timeline
  help: write 'opening cash'
-:9:1: error[circular]: 'bonus' depends on itself in the same period: bonus -> net -> bonus
  help: have one of these read an earlier period, as in bonus[-1]
-:11:20: warning[beyond-timeline]: 'growth' needs 'revenue' for 2026-10 to 2026-12, beyond the start of the timeline
  help: write 'opening revenue from 2026-10', or accept the shorter range with 'from 2027-04' before the '='

SERIES       KIND     FREQUENCY  DEFINED
revenue      flow     monthly    2027-01 to 2027-12
hiring_cost  flow     quarterly  2027-Q1 to 2027-Q4
profit       flow     ?          -
cash         balance  monthly    -
year_cash    ?        yearly     -
mean_cash    balance  monthly    -
bonus        ?        monthly    -
net          ?        monthly    -
growth       ratio    monthly    2027-04 to 2027-12

5 errors, 2 warnings
