# Reviews

Each review describes the commit that it names. "Limits" in README.md has the findings that remain.

## 2027-01-07, of commit 7730526

I ran about 150 hand-written models through the built program, on `ytd`, phases, loops, averages,
changes, odd text and each of README.md's "Limits". In 80,000 random models with phases and `ytd`,
I looked for a crash, a verdict that changes when lines are reordered or cut, and a help that fails
when it's followed, and found none. I also tried a model cut off at each byte, one given twice, a
link, a folder, CR LF, UTF-16, a full disk and the report piped back in. Models of 5,000 to 15,000
series took under a second, and a formula nested 190 deep took 5 seconds. I found two bugs.

### Bug 1: a running total may pile up a balance if it also subtracts its own earlier value

    timeline 2027
    input cash: monthly balance
    opening total from 2026-01
    total = total[-1] + cash - total[-12]

**Right answer:** `summed-balance`, and exit code 1. With opening values of 0, December's `total` is
the twelve months' cash added up. SPEC.md and rule 1 in NOTES.md rule that out, README.md says "A
balance that builds on its own past can't have another balance added to it", and "Limits" doesn't
list it. The same formula is refused if it's written `(total[-1] + cash) - total[-12]`. It's one
slip away from a hand-written moving total, `total[-1] + cash - cash[-12]`, which is refused too.

**What it did:** `0 errors, 0 warnings` and exit code 0, with `total` a balance for all of 2027.

Rule 7 breaks in the same way. With a monthly flow `revenue`, this last line passes, though it adds
up twelve year-to-date totals. With parentheses around its first two terms, it's `invalid-rollup`.

    total: flow = total[-1] + ytd(revenue) - total[-12]

### Bug 2: two averages of averages can't be added, though they cover the same moments

    timeline 2027
    input engineers: monthly balance
    input sellers: monthly balance
    q_engineers = average(engineers, quarter)
    q_sellers = average(sellers, quarter)
    staff = average(q_engineers, year) + average(q_sellers, year)

**Right answer:** it passes, with `staff` a yearly balance for 2027. Both terms cover the same twelve
month ends, with the same weights, and NOTES.md says "Two averages can be added if they cover the
same moments". `average(q_engineers + q_sellers, year)`, which is the same figure, passes.

**What it did:** exit code 1, and no range for `staff`:

    error[summed-balance]: 'average(q_engineers, year)' and 'average(q_sellers, year)' are balances that aren't taken at one moment, so they can't be added or subtracted

It also refuses to add the yearly averages of `average(cash[-1..0])` and `average(debt[-1..0])`,
which is the form that its own help recommends.

### For the owner to decide

Each of these follows from README.md or NOTES.md, and I saw each happen. The likeliest to hurt
come first.

1. **`cash * (interest + 1)` is called a flow, and `sum` of it over a year passes,** for a monthly
   rate `interest`. That adds up twelve balances. With `1 + interest` it's refused. `cash * (1.02 -
   churn)` can be summed too. NOTES.md says that only a leading 1 makes a ratio, but "Limits" doesn't
   say what that lets through.
2. **A share of a year-to-date total can be summed, or paid every month.** For
   `tax = ytd(profit) * 25%`, both `sum(tax, year)` and `cash = cash[-1] + revenue - tax` pass, and
   count January's tax twelve times. Unlike a royalty on `ltm`, that's seldom meant. The correct
   catch-up, `tax = ytd(profit) * 25% - paid[-1]` with `paid = ytd(tax)`, is refused.
3. **`sold - sold[-1]`, for `sold = ytd(revenue)`, passes as the month's flow** and can be summed. In
   January it's that month's revenue less the whole of last year's.
4. **`ytd(revenue) - spread(ytd(budget), month)` passes,** and compares revenue so far with a third of
   the budget through the quarter's end. This is the open question in NOTES.md.
5. **A series that starts from actuals can still be told that it has no opening value.** This gets
   `missing-opening` for `sales`, which is an error. Only January's `growth` lacks a value, and
   outside a loop that would be a warning. Starting that line `from 2027-02` gets round it, if the
   last line gets `from 2027-07`, but the help offers only `opening sales`.

       timeline 2027 to 2028
       input sales: monthly flow to 2027-06
       sales = sales[-1] * (1 + growth)
       growth to 2027-06 = sales / sales[-1] - 1
       growth = average(growth[-3..-1])

6. **A running total that's declared a flow can be summed:** `sum(so_far, year)` passes for
   `so_far: flow = so_far[-1] + revenue`, though it's refused for `ytd(revenue)`.
7. **Parentheses can hide a balance's month.** `(cash[-1] / debt) * debt + cash` passes, and without
   them it's refused.

All that "Limits" says will pass does so, and the owner has already accepted those.

## 2027-01-07, a second review, of commit b4d5935

I looked where the review above didn't, with about 75 hand-written models: constant balances, loops
with a declared series in them, balances that feed each other, rates at another frequency, and the
helps that advise a conversion or a declaration. I ran 60,000 random models with conversions nested
inside loops, each with its terms and factors in two orders. None crashed. The order mattered in 22,
all with a leading 1 (bug 6, or gap 1 above). I also tried formulas of 5,000 terms, nesting at its
limit, pasted characters such as `−` and `$`, series named `from` and `to`, odd file names and bad
arguments, and found nothing there. I found four more bugs, numbered on from those above.

### Bug 3: an undeclared running total is called a flow, and summed, if another series is declared one

    timeline 2027
    input signups: monthly flow
    input lost: monthly flow to 2027-03
    lost = customers[-1] * 3%
    opening customers
    customers = max(customers[-1] + signups - lost, signups)
    total = sum(customers, year)

**Right answer:** an error, and exit code 1. `total` adds up twelve months' customer counts, which
rule 1 rules out. Nothing declares `customers` a flow, and NOTES.md says "An undeclared running total
can't be compared with a flow". Without the line that gives actuals for `lost`, it gets
`mixed-kinds`. A test in src/kind_guesses.tests expects a declared flow in the loop to let this
through, but neither NOTES.md nor "Limits" has that exception.

**What it did:** `0 errors, 0 warnings` and exit code 0, with `customers` and `total` shown as flows.

It also happens with no `max`, though "An undeclared running total is a balance, whatever its other
phases give":

    timeline 2027
    input signups: monthly flow
    customers to 2027-01 = signups
    kept from 2027-02 = customers[-1] * 0.97
    lost: flow from 2027-02 = customers[-1] * 1%
    customers = kept + signups - lost
    total = sum(customers, year)

### Bug 4: last month's share of a constant balance is taken for this month's balance

    timeline 2027
    input limit: balance
    input used: monthly ratio
    opening used
    debt = limit * used
    debt_before = limit * used[-1]
    both = debt + debt_before

**Right answer:** `summed-balance`, and exit code 1. `debt_before` is exactly `debt[-1]`, so `both`
adds one month's balance to another's, against rule 1. The two terms are balances, and not the
"ratios or interest" that "Limits" lets through. Everything in `debt_before` that can be shifted is
shifted in the product, as NOTES.md asks of `revenue[-1] * days[-1]`. With a monthly `limit`, and
`limit[-1] * used[-1]`, it's refused.

**What it did:** `0 errors, 0 warnings` and exit code 0. `limit * used + limit * used[-1]` passes too.
And the sound `cash[-1] - debt_before`, for a monthly balance `cash`, gets `summed-balance`, though
both are last month's.

### Bug 5: the help for mixed frequencies says to sum or spread a total that overlaps

    timeline 2027
    input revenue: monthly flow
    input budget: quarterly flow
    behind = ytd(budget) - ytd(revenue)

**Right answer:** `mixed-periods`, with a help that says to convert what the total is made from, as
in `ytd(sum(revenue, quarter))`, which passes. NOTES.md says "A flow that overlaps in either way is
never told to use `sum` for a rollup", and README.md says to write "not a `sum` or `last` of
`ytd(revenue)`".

**What it did:** it advised just those two, and each is then refused as `invalid-rollup`:

    help: convert it: sum(ytd(revenue), quarter) for a flow, or last(ytd(revenue), quarter) for a balance or a ratio

It gives the same help for `debt / ltm` with a quarterly `debt`, and for `gain = cash - cash[-12]`.

The other way round is worse. For `ytd(revenue) - ytd(budget)`, it advises
`spread(ytd(budget), month)`. That passes with no warning, and in March it compares three months'
revenue with one month's budget. So the checker itself leads the user into gap 4 above.

### Bug 6: some running totals aren't recognized, and the help says to declare them flows

    timeline 2027
    input signups: monthly flow
    input retention: monthly ratio
    opening customers
    kept = customers[-1] * retention
    customers = kept + signups

**Right answer:** it passes, with `kept` and `customers` balances for 2027. NOTES.md says "The running
totals in a loop are all taken to be balances, unless their formulas settle another kind". It passes
as `customers = customers[-1] * retention + signups`, and with `(1 - 3%)` in place of `retention`.

**What it did:** exit code 1, and `?` for both kinds. It does the same with `0.97` for `retention`.

    error[undeclared]: nothing says whether 'customers' is a balance, a flow or a ratio
      help: declare it, as in 'customers: flow = ...'

If that's written as shown, `sum(customers, year)` passes. `staff = 1 + staff[-1] - leavers` gets the
same error for a monthly flow `leavers`, though `2 + staff[-1] - leavers` is a balance.

### For the owner to decide

These follow from README.md or NOTES.md, or aren't ruled out by them. I saw each happen, and the
likeliest to hurt come first.

8. **A quarterly or yearly rate can be applied in full every month.** For a quarterly rate `churn`,
   `customers = customers[-1] * repeat(1 - churn, month) + signups` passes, and loses a quarter's
   churn each month. So does `cash[-1] * repeat(1 + apr, month)` for a yearly rate. README.md says
   that rates can't be converted, but also that `1 - rate` is a ratio, and ratios can. For
   `kept = 1 - churn`, the help offers `repeat(kept, month)`. The sound
   `1 + repeat(apr, month) / 12` is refused.
9. **Cash with an overdraft is refused, for a reason that isn't true.** It's told that `cash[-1]` and
   `debt[-1]` "aren't taken at one moment", though NOTES.md puts each at the end of its period. The
   refusal may be meant, since a running balance "can't have another balance added to it", but nothing
   is counted twice. `position = position[-1] + net` gets round it, and no help says so.

       timeline 2027
       input net: monthly flow
       opening cash
       opening debt
       position = cash[-1] - debt[-1] + net
       cash = max(position, 0)
       debt = max(-position, 0)

10. **Last month's receivables can be added to this month's if the duration isn't shifted.** With
    `days: monthly duration = 1.5`, which never changes, `revenue * days + revenue[-1] * days`
    passes. "Limits" lists this only for shifts that have names of their own.
11. **The help for a shorter range doesn't fit a line that has a `to`.** `g to 2027-06 = r / r[-1]` is
    told to put `from 2027-02` "before the '='", which is a syntax error. It has to go before `to`.
