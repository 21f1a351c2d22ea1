// Whole reports on series that have several lines.
import server/scenarios
import ../main { expect_report }

test "a model passes whose actuals give way to forecasts, and whose bonuses start in July"
    with scenarios {
  model = """
    timeline 2027 to 2028
    input revenue: monthly flow to 2027-03
    revenue from 2028 = revenue[-1] * 1.05
    revenue from 2027-04 to 2027 = signups * price
    input signups: monthly flow from 2027-04 to 2027
    input price: ratio
    input cogs: monthly flow to 2027-03
    cogs = revenue * share
    share to 2027-03 = cogs / revenue
    share = average(share[-3..-1])
    bonus = 0
    raise: monthly flow = 0
    bonus from 2027-07 = revenue * 2%
    raise from 2027-09 to 2027-09 = 2_000_000
    input cash: monthly balance to 2027-03
    cash = cash[-1] + revenue - cogs - bonus + raise
    board = sum(revenue - cogs - bonus, year)

    """

  printed = """
    SERIES   KIND     FREQUENCY  DEFINED
    revenue  flow     monthly    2027-01 to 2028-12
    signups  flow     monthly    2027-04 to 2027-12
    price    ratio    constant   always
    cogs     flow     monthly    2027-01 to 2028-12
    share    ratio    monthly    2027-01 to 2028-12
    bonus    flow     monthly    2027-01 to 2028-12
    raise    flow     monthly    2027-01 to 2028-12
    cash     balance  monthly    2027-01 to 2028-12
    board    flow     yearly     2027 to 2028

    0 errors, 0 warnings

    """

  expect_report(model, printed, exit_code: 0)
}

test "lines that share months are duplicates" with scenarios {
  model = """
    timeline 2027
    sales from 2027-03 = sales[-1] * 1.1
    input sales: monthly flow to 2027-04
    rent: monthly flow = 4_000
    rent from 2027-Q3 = 5_000
    rent = 4_500

    """

  printed = """
    -:3:7: error[duplicate]: 'sales' is defined twice for 2027-03 to 2027-04
    -:6:1: error[duplicate]: 'rent' is defined twice

    2 errors, 0 warnings

    """

  expect_report(model, printed, exit_code: 1)
}

test "a hole between phases is refused, and so is a line with no period left" with scenarios {
  model = """
    timeline 2027
    input net: monthly flow
    cash from 2027-06 = cash[-1] + net
    input cash: monthly balance to 2027-03
    input hires: quarterly flow to 2027-04
    hires from 2027-05 = 2
    input rent: monthly flow to 2027
    rent = 4_000
    input fees: quarterly flow to 2027-04
    fees = fees[-1]

    """

  printed = """
    -:3:1: error[bad-periods]: 'cash' has no phase for 2027-04 to 2027-05
    -:6:1: error[bad-periods]: 'hires' has no phase for 2027-Q2
    -:8:1: error[bad-periods]: 'rent' has no period left for this line

    SERIES  KIND     FREQUENCY  DEFINED
    net     flow     monthly    2027-01 to 2027-12
    cash    balance  monthly    -
    hires   flow     quarterly  -
    rent    flow     monthly    -
    fees    flow     quarterly  2027-Q1 to 2027-Q4

    3 errors, 0 warnings

    """

  expect_report(model, printed, exit_code: 1)
}

test "phases that disagree on a frequency or a kind are refused" with scenarios {
  model = """
    timeline 2027
    input raise: monthly flow
    input net: monthly flow
    input lease: quarterly flow
    rent to 2027-06 = net * 5%
    rent = lease
    cash to 2027-01 = raise
    cash = cash[-1] + net
    input staff: monthly balance to 2027-03
    staff = raise * 2

    """

  printed = """
    -:6:1: error[mixed-periods]: 'rent' is quarterly here, but monthly on line 5
    -:8:1: error[mixed-kinds]: 'cash' is a balance here, but a flow on line 7
    -:10:1: error[mixed-kinds]: 'staff' is a balance, but its formula gives a flow

    SERIES  KIND     FREQUENCY  DEFINED
    raise   flow     monthly    2027-01 to 2027-12
    net     flow     monthly    2027-01 to 2027-12
    lease   flow     quarterly  2027-Q1 to 2027-Q4
    rent    flow     ?          -
    cash    ?        monthly    -
    staff   balance  monthly    -

    3 errors, 0 warnings

    """

  expect_report(model, printed, exit_code: 1)
}

test "a phase needs only what it reads" with scenarios {
  model = """
    timeline 2027 to 2028
    input sales: monthly flow to 2027-03
    sales = sales[-12] * 1.2
    opening sales from 2026-07
    input costs: monthly flow
    growth to 2027-06 = costs / costs[-1] - 1
    growth = 3%
    input grant: monthly flow to 2027
    aid to 2027 = grant
    aid = grant * 50%
    input plan: monthly flow from 2027-07
    hires to 2027-03 = 2
    hires = plan

    """

  printed = """
    -:3:9: error[missing-opening]: 'sales' builds on its own past, but has no opening value for 2026-04 to 2026-06
      help: write 'opening sales from 2026-04'
    -:6:29: warning[beyond-timeline]: 'growth' needs 'costs' for 2026-12, beyond the start of the timeline
      help: write 'opening costs'
    -:10:1: error[never-defined]: 'aid' has no value in any month of this phase: 2028-01 depends on 'grant' for 2028-01, which has none
      help: write 'closing grant', or choose other periods with 'from' or 'to'

    SERIES  KIND   FREQUENCY  DEFINED
    sales   flow   monthly    -
    costs   flow   monthly    2027-01 to 2028-12
    growth  ratio  monthly    2027-02 to 2028-12
    grant   flow   monthly    2027-01 to 2027-12
    aid     flow   monthly    -
    plan    flow   monthly    2027-07 to 2028-12
    hires   flow   monthly    2027-01 to 2027-03, 2027-07 to 2028-12

    2 errors, 1 warning

    """

  expect_report(model, printed, exit_code: 1)
}

test "a circle needs a period that its lines all cover" with scenarios {
  model = """
    timeline 2027
    input revenue: monthly flow
    input cogs: monthly flow to 2027-03
    cogs = revenue * share
    share to 2027-04 = cogs / revenue
    share = 40%
    early: monthly flow to 2027-03 = late
    late from 2027-04 = early
    opening late from 2027-01
    closing early to 2027-12

    """

  printed = """
    -:4:1: error[circular]: 'cogs' depends on itself in the same period: cogs -> share -> cogs
      help: have one of these read an earlier period, as in cogs[-1]

    SERIES   KIND   FREQUENCY  DEFINED
    revenue  flow   monthly    2027-01 to 2027-12
    cogs     flow   monthly    -
    share    ratio  monthly    -
    early    flow   monthly    2027-01 to 2027-03
    late     flow   monthly    2027-04 to 2027-12

    1 error, 0 warnings

    """

  expect_report(model, printed, exit_code: 1)
}

test "a running balance starts from other balances or a number" with scenarios {
  model = """
    timeline 2027
    input net: monthly flow
    input repaid: monthly flow
    input bank: monthly balance to 2027-03
    input till: monthly balance to 2027-03
    cash to 2027-03 = bank + till
    cash = cash[-1] + net
    begin to 2027-01 = 50_000
    begin = debt[-1]
    debt = begin - repaid
    net_debt = last(debt - cash, quarter)

    """

  printed = """
    SERIES    KIND     FREQUENCY  DEFINED
    net       flow     monthly    2027-01 to 2027-12
    repaid    flow     monthly    2027-01 to 2027-12
    bank      balance  monthly    2027-01 to 2027-03
    till      balance  monthly    2027-01 to 2027-03
    cash      balance  monthly    2027-01 to 2027-12
    begin     balance  monthly    2027-01 to 2027-12
    debt      balance  monthly    2027-01 to 2027-12
    net_debt  balance  quarterly  2027-Q1 to 2027-Q4

    0 errors, 0 warnings

    """

  expect_report(model, printed, exit_code: 0)
}

test "a series is judged from all its phases together" with scenarios {
  model = """
    timeline 2027 to 2028
    input revenue: monthly flow
    input cash: monthly balance
    pace to 2027 = revenue
    pace = sum(revenue[-11..0])
    board = sum(pace, quarter)
    held to 2027 = cash
    held = cash[-1]
    both = held + cash
    pile to 2027-01 = cash
    pile = pile[-1] + cash

    """

  printed = """
    -:6:9: error[invalid-rollup]: 'sum(pace, quarter)' adds up totals that overlap, so it counts 'revenue' more than once
      help: add up 'revenue' itself, or multiply the total by the share that falls in one period
    -:9:15: error[summed-balance]: 'held' and 'cash' are balances that aren't taken at one moment, so they can't be added or subtracted
      help: write average(x[-1..0]) for an average, or x - x[-1] for a change
    -:11:8: error[summed-balance]: 'pile' builds on its own past, so it sums the balance 'cash' across time
      help: only flows can move a running balance, and a balance times a rate is a flow

    SERIES   KIND     FREQUENCY  DEFINED
    revenue  flow     monthly    2027-01 to 2028-12
    cash     balance  monthly    2027-01 to 2028-12
    pace     flow     monthly    2027-01 to 2028-12
    board    flow     quarterly  -
    held     balance  monthly    2027-01 to 2028-12
    both     balance  monthly    -
    pile     balance  monthly    -

    3 errors, 0 warnings

    """

  expect_report(model, printed, exit_code: 1)
}
