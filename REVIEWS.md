# Reviews

## 2027-01-07, of commit 7730526

I ran about 150 hand-written models through the built program, on `ytd`, phases, loops, averages,
changes, odd text and each of README.md's "Limits". In 80,000 random models with phases and `ytd`,
I looked for a crash, a verdict that changes when lines are reordered or cut, and a help that fails
when it's followed, and found none. I also tried a model cut off at each byte, one given twice, a
link, a folder, CR LF, UTF-16, a full disk and the report piped back in. Models of 5,000 to 15,000
series took under a second, and a formula nested 190 deep took 5 seconds. I found two bugs.

### Bug 1: a running total may pile up a balance if it also subtracts its own earlier value

    timeline 2027
    input cash: monthly balance
    opening total from 2026-01
    total = total[-1] + cash - total[-12]

**Right answer:** `summed-balance`, and exit code 1. With opening values of 0, December's `total` is
the twelve months' cash added up. SPEC.md and rule 1 in NOTES.md rule that out, README.md says "A
balance that builds on its own past can't have another balance added to it", and "Limits" doesn't
list it. The same formula is refused if it's written `(total[-1] + cash) - total[-12]`. It's one
slip away from a hand-written moving total, `total[-1] + cash - cash[-12]`, which is refused too.

**What it did:** `0 errors, 0 warnings` and exit code 0, with `total` a balance for all of 2027.

Rule 7 breaks in the same way. With a monthly flow `revenue`, this last line passes, though it adds
up twelve year-to-date totals. With parentheses around its first two terms, it's `invalid-rollup`.

    total: flow = total[-1] + ytd(revenue) - total[-12]

### Bug 2: two averages of averages can't be added, though they cover the same moments

    timeline 2027
    input engineers: monthly balance
    input sellers: monthly balance
    q_engineers = average(engineers, quarter)
    q_sellers = average(sellers, quarter)
    staff = average(q_engineers, year) + average(q_sellers, year)

**Right answer:** it passes, with `staff` a yearly balance for 2027. Both terms cover the same twelve
month ends, with the same weights, and NOTES.md says "Two averages can be added if they cover the
same moments". `average(q_engineers + q_sellers, year)`, which is the same figure, passes.

**What it did:** exit code 1, and no range for `staff`:

    error[summed-balance]: 'average(q_engineers, year)' and 'average(q_sellers, year)' are balances that aren't taken at one moment, so they can't be added or subtracted

It also refuses to add the yearly averages of `average(cash[-1..0])` and `average(debt[-1..0])`,
which is the form that its own help recommends.

### For the owner to decide

Each of these follows from README.md or NOTES.md, and I saw each happen. The likeliest to hurt
come first.

1. **`cash * (interest + 1)` is called a flow, and `sum` of it over a year passes,** for a monthly
   rate `interest`. That adds up twelve balances. With `1 + interest` it's refused. `cash * (1.02 -
   churn)` can be summed too. NOTES.md says that only a leading 1 makes a ratio, but "Limits" doesn't
   say what that lets through.
2. **A share of a year-to-date total can be summed, or paid every month.** For
   `tax = ytd(profit) * 25%`, both `sum(tax, year)` and `cash = cash[-1] + revenue - tax` pass, and
   count January's tax twelve times. Unlike a royalty on `ltm`, that's seldom meant. The correct
   catch-up, `tax = ytd(profit) * 25% - paid[-1]` with `paid = ytd(tax)`, is refused.
3. **`sold - sold[-1]`, for `sold = ytd(revenue)`, passes as the month's flow** and can be summed. In
   January it's that month's revenue less the whole of last year's.
4. **`ytd(revenue) - spread(ytd(budget), month)` passes,** and compares revenue so far with a third of
   the budget through the quarter's end. This is the open question in NOTES.md.
5. **A series that starts from actuals can still be told that it has no opening value.** This gets
   `missing-opening` for `sales`, which is an error. Only January's `growth` lacks a value, and
   outside a loop that would be a warning. Starting that line `from 2027-02` gets round it, if the
   last line gets `from 2027-07`, but the help offers only `opening sales`.

       timeline 2027 to 2028
       input sales: monthly flow to 2027-06
       sales = sales[-1] * (1 + growth)
       growth to 2027-06 = sales / sales[-1] - 1
       growth = average(growth[-3..-1])

6. **A running total that's declared a flow can be summed:** `sum(so_far, year)` passes for
   `so_far: flow = so_far[-1] + revenue`, though it's refused for `ytd(revenue)`.
7. **Parentheses can hide a balance's month.** `(cash[-1] / debt) * debt + cash` passes, and without
   them it's refused.

All that "Limits" says will pass does so, and the owner has already accepted those.
