// Whole reports on flows that overlap: trailing totals, and changes over several periods.
import server/scenarios
import ../main { expect_report }

test "a sum of trailing totals is refused, once" with scenarios {
  model = """
    timeline 2027
    input revenue: monthly flow
    opening revenue from 2026-02
    ltm = sum(revenue[-11..0])
    board = sum(ltm, quarter)
    annual = sum(board, year)

    """

  printed = """
    -:5:9: error[invalid-rollup]: 'sum(ltm, quarter)' adds up totals that overlap, so it counts 'revenue' more than once
      help: add up 'revenue' itself, or multiply the total by the share that falls in one period

    SERIES   KIND  FREQUENCY  DEFINED
    revenue  flow  monthly    2027-01 to 2027-12
    ltm      flow  monthly    2027-01 to 2027-12
    board    flow  quarterly  -
    annual   flow  yearly     -

    1 error, 0 warnings

    """

  expect_report(model, printed, exit_code: 1)
}

test "a running total of trailing totals is refused" with scenarios {
  model = """
    timeline 2027
    input sales: quarterly flow
    input costs: monthly flow
    opening sales
    opening cash
    half = sum(sales[-1..0])
    net = max(spread(half, month) - costs, 0)
    cash = cash[-1] + net

    """

  printed = """
    -:8:19: error[invalid-rollup]: 'cash' adds up totals that overlap, so it counts 'sales' more than once
      help: add up 'sales' itself, or multiply the total by the share that falls in one period

    SERIES  KIND     FREQUENCY  DEFINED
    sales   flow     quarterly  2027-Q1 to 2027-Q4
    costs   flow     monthly    2027-01 to 2027-12
    half    flow     quarterly  2027-Q1 to 2027-Q4
    net     flow     monthly    2027-01 to 2027-12
    cash    balance  monthly    -

    1 error, 0 warnings

    """

  expect_report(model, printed, exit_code: 1)
}

test "a share of a trailing total may be summed, and so may its change over one period"
    with scenarios {
  model = """
    timeline 2027
    input revenue: monthly flow
    input capex: monthly flow
    opening revenue from 2026-02
    opening capex from 2024-02
    opening ltm
    opening assets
    ltm = sum(revenue[-11..0])
    royalty = sum(ltm * 2%, year)
    growth = sum(ltm - ltm[-1], year)
    smooth = sum(average(revenue[-2..0]) + sum(capex[0..0]), quarter)
    wear = sum(capex[-35..0]) / 36
    assets = assets[-1] + capex - wear

    """

  printed = """
    SERIES   KIND     FREQUENCY  DEFINED
    revenue  flow     monthly    2027-01 to 2027-12
    capex    flow     monthly    2027-01 to 2027-12
    ltm      flow     monthly    2027-01 to 2027-12
    royalty  flow     yearly     2027
    growth   flow     yearly     2027
    smooth   flow     quarterly  2027-Q1 to 2027-Q4
    wear     flow     monthly    2027-01 to 2027-12
    assets   balance  monthly    2027-01 to 2027-12

    0 errors, 0 warnings

    """

  expect_report(model, printed, exit_code: 0)
}

test "the first trailing total is named, unless a balance's long change goes in too"
    with scenarios {
  model = """
    timeline 2027
    input revenue: monthly flow
    input costs: monthly flow
    input cash: monthly balance
    opening revenue from 2026-01
    opening costs from 2026-01
    opening cash from 2026-01
    a = sum(sum(costs[-2..0]) - sum(revenue[-2..0]), year)
    b = sum(sum(revenue[-2..0]) - (cash - cash[-3]), year)

    """

  printed = """
    -:8:5: error[invalid-rollup]: 'sum(sum(costs[-2..0]) - sum(revenue[-2..0]), year)' adds up totals that overlap, so it counts 'costs' more than once
      help: add up 'costs' itself, or multiply the total by the share that falls in one period
    -:9:5: error[summed-balance]: 'sum(sum(revenue[-2..0]) - (cash - cash[-3]), year)' adds up changes that overlap, so it sums the balance 'cash' across time
      help: add up its change over one period, cash - cash[-1], or a moving average of that

    SERIES   KIND     FREQUENCY  DEFINED
    revenue  flow     monthly    2027-01 to 2027-12
    costs    flow     monthly    2027-01 to 2027-12
    cash     balance  monthly    2027-01 to 2027-12
    a        flow     yearly     -
    b        flow     yearly     -

    2 errors, 0 warnings

    """

  expect_report(model, printed, exit_code: 1)
}

test "a long change isn't summed and a short one is, with the earlier period first" with scenarios {
  model = """
    timeline 2027
    input cash: monthly balance
    opening cash from 2026-10
    burn = cash[-3] - cash
    wrong = sum(burn, quarter)
    right = sum(cash[-1] - cash, quarter)

    """

  printed = """
    -:5:9: error[summed-balance]: 'sum(burn, quarter)' adds up changes that overlap, so it sums the balance 'cash' across time
      help: add up its change over one period, cash - cash[-1], or a moving average of that

    SERIES  KIND     FREQUENCY  DEFINED
    cash    balance  monthly    2027-01 to 2027-12
    burn    flow     monthly    2027-01 to 2027-12
    wrong   flow     quarterly  -
    right   flow     quarterly  2027-Q1 to 2027-Q4

    1 error, 0 warnings

    """

  expect_report(model, printed, exit_code: 1)
}
