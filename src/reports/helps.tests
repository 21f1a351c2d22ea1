// Whole reports on what a help advises.
import server/scenarios
import ../main { expect_report }

test "a flow that overlaps isn't told to use sum" with scenarios {
  model = """
    timeline 2027
    input revenue: monthly flow
    input cash: monthly balance
    opening revenue from 2026-01
    opening cash from 2026-01
    ltm = sum(revenue[-11..0])
    gain = cash - cash[-12]
    a = last(ltm, quarter)
    b = max(gain, year)
    c = last(revenue, quarter)

    """

  printed = """
    -:8:5: error[invalid-rollup]: 'ltm' is a flow, so 'last(ltm, quarter)' has no meaning
      help: its periods overlap: convert what it's made from first
    -:9:5: error[invalid-rollup]: 'gain' is a flow, so 'max(gain, year)' has no meaning
      help: its periods overlap: convert what it's made from first
    -:10:5: error[invalid-rollup]: 'revenue' is a flow, so 'last(revenue, quarter)' has no meaning
      help: a longer period's flow is the total of its parts: use sum

    SERIES   KIND     FREQUENCY  DEFINED
    revenue  flow     monthly    2027-01 to 2027-12
    cash     balance  monthly    2027-01 to 2027-12
    ltm      flow     monthly    2027-01 to 2027-12
    gain     flow     monthly    2027-01 to 2027-12
    a        ?        quarterly  -
    b        ?        yearly     -
    c        ?        quarterly  -

    3 errors, 0 warnings

    """

  expect_report(model, printed, exit_code: 1)
}

test "a help never names a period that can't be written" with scenarios {
  model = """
    timeline 9999
    input a: monthly flow
    b = b[-119988] + a
    c = a[+2]
    d = a[+1]

    """

  printed = """
    -:3:5: error[missing-opening]: 'b' builds on its own past, but has no opening value for 0000-01 to 0000-12
      help: use a shorter shift (years run from 0001 to 9999)
    -:4:5: warning[beyond-timeline]: 'c' needs 'a' for 10000-01 to 10000-02, beyond the end of the timeline
      help: use a shorter shift (years run from 0001 to 9999), or accept the shorter range with 'to 9999-10' before the '='
    -:5:5: warning[beyond-timeline]: 'd' needs 'a' for 10000-01, beyond the end of the timeline
      help: write 'closing a', or accept the shorter range with 'to 9999-11' before the '='

    SERIES  KIND     FREQUENCY  DEFINED
    a       flow     monthly    9999-01 to 9999-12
    b       balance  monthly    -
    c       flow     monthly    9999-01 to 9999-10
    d       flow     monthly    9999-01 to 9999-11

    1 error, 2 warnings

    """

  expect_report(model, printed, exit_code: 1)
}

test "the list of functions ends with ytd" with scenarios {
  model = """
    timeline 2027
    input revenue: monthly flow
    sold = mtd(revenue)

    """

  printed = """
    -:3:8: error[unknown-name]: no function is named 'mtd'
      help: there are sum, average, last, min, max, spread, repeat and ytd

    1 error, 0 warnings

    """

  expect_report(model, printed, exit_code: 1)
}

test "mixed frequencies aren't mended by converting a flow that overlaps" with scenarios {
  model = """
    timeline 2027
    input revenue: monthly flow
    input budget: quarterly flow
    input debt: quarterly balance
    opening revenue from 2026-02
    ltm = sum(revenue[-11..0])
    ahead = ytd(revenue) - ytd(budget)
    behind = ytd(budget) - ytd(revenue)
    leverage = debt / ltm
    gap = revenue - budget

    """

  printed = """
    -:7:24: error[mixed-periods]: 'ytd(budget)' is quarterly, but 'ytd(revenue)' is monthly
      help: its periods overlap: convert what it's made from first
    -:8:24: error[mixed-periods]: 'ytd(revenue)' is monthly, but 'ytd(budget)' is quarterly
      help: its periods overlap: convert what it's made from first
    -:9:19: error[mixed-periods]: 'ltm' is monthly, but 'debt' is quarterly
      help: its periods overlap: convert what it's made from first
    -:10:17: error[mixed-periods]: 'budget' is quarterly, but 'revenue' is monthly
      help: convert it: spread(budget, month) for a flow, or repeat(budget, month) for a balance or a ratio

    SERIES    KIND              FREQUENCY  DEFINED
    revenue   flow              monthly    2027-01 to 2027-12
    budget    flow              quarterly  2027-Q1 to 2027-Q4
    debt      balance           quarterly  2027-Q1 to 2027-Q4
    ltm       flow              monthly    2027-01 to 2027-12
    ahead     flow              ?          -
    behind    flow              ?          -
    leverage  ratio (duration)  ?          -
    gap       flow              ?          -

    4 errors, 0 warnings

    """

  expect_report(model, printed, exit_code: 1)
}

test "a ytd changes no help for a wrong-way conversion, or for a balance that holds it"
    with scenarios {
  model = """
    timeline 2027
    input revenue: monthly flow
    input cash: monthly balance
    input debt: quarterly balance
    sold = ytd(revenue)
    twice = ytd(sold)
    board = sum(twice, quarter)
    backward = spread(sold, quarter)
    funds = cash + sold
    net = debt - funds

    """

  printed = """
    -:6:9: error[invalid-rollup]: 'ytd(sold)' adds up totals that overlap, so it counts 'revenue' more than once
      help: add up 'revenue' itself, or multiply the total by the share that falls in one period
    -:8:12: error[invalid-rollup]: 'sold' is monthly, so 'spread(sold, quarter)' can't convert it
      help: sum, average, last, min and max make longer periods, and spread and repeat make shorter ones
    -:10:14: error[mixed-periods]: 'funds' is monthly, but 'debt' is quarterly
      help: convert it: sum(funds, quarter) for a flow, or last(funds, quarter) for a balance or a ratio

    SERIES    KIND     FREQUENCY  DEFINED
    revenue   flow     monthly    2027-01 to 2027-12
    cash      balance  monthly    2027-01 to 2027-12
    debt      balance  quarterly  2027-Q1 to 2027-Q4
    sold      flow     monthly    2027-01 to 2027-12
    twice     flow     monthly    -
    board     flow     quarterly  -
    backward  flow     ?          -
    funds     balance  monthly    2027-01 to 2027-12
    net       balance  ?          -

    3 errors, 0 warnings

    """

  expect_report(model, printed, exit_code: 1)
}
