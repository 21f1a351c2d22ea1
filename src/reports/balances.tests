// Whole reports on the moments that balances are taken at.
import server/scenarios
import ../main { expect_report }

test "last month's share of a constant balance is last month's balance" with scenarios {
  model = """
    timeline 2027
    input limit: balance
    input used: monthly ratio
    input cash: monthly balance
    opening used
    opening cash
    debt = limit * used
    debt_before = limit * used[-1]
    both = debt + debt_before
    inline = limit * used + limit * used[-1]
    net_before = cash[-1] - debt_before
    room = limit - debt_before
    spare = cash[-1] - limit * 80%

    """

  printed = """
    -:9:15: error[summed-balance]: 'debt' and 'debt_before' are balances that aren't taken at one moment, so they can't be added or subtracted
      help: write average(x[-1..0]) for an average, or x - x[-1] for a change
    -:10:25: error[summed-balance]: 'limit * used' and 'limit * used[-1]' are balances that aren't taken at one moment, so they can't be added or subtracted
      help: write average(x[-1..0]) for an average, or x - x[-1] for a change

    SERIES       KIND     FREQUENCY  DEFINED
    limit        balance  constant   always
    used         ratio    monthly    2027-01 to 2027-12
    cash         balance  monthly    2027-01 to 2027-12
    debt         balance  monthly    2027-01 to 2027-12
    debt_before  balance  monthly    2027-01 to 2027-12
    both         balance  monthly    -
    inline       balance  monthly    -
    net_before   balance  monthly    2027-01 to 2027-12
    room         balance  monthly    2027-01 to 2027-12
    spare        balance  monthly    2027-01 to 2027-12

    2 errors, 0 warnings

    """

  expect_report(model, printed, exit_code: 1)
}

test "a running balance takes the moment of a limit that's a share of a constant" with scenarios {
  model = """
    timeline 2027
    input cash: monthly balance
    input net: monthly flow
    input limit: balance
    input used: monthly ratio
    opening used
    opening debt
    opening peak
    opening total from 2026-11
    debt = min(debt[-1] - debt[-1] * 2% + net, limit * used)
    worth = cash - debt
    peak = max(peak[-1], limit * used[-1])
    spare = cash - peak
    rise = total[-1] - total[-2]
    total = cash + rise * 50%

    """

  printed = """
    -:13:16: error[summed-balance]: 'cash' and 'peak' are balances that aren't taken at one moment, so they can't be added or subtracted
      help: write average(x[-1..0]) for an average, or x - x[-1] for a change
    -:15:9: error[summed-balance]: 'total' builds on its own past, so it sums the balance 'cash' across time
      help: only flows can move a running balance, and a balance times a rate is a flow

    SERIES  KIND     FREQUENCY  DEFINED
    cash    balance  monthly    2027-01 to 2027-12
    net     flow     monthly    2027-01 to 2027-12
    limit   balance  constant   always
    used    ratio    monthly    2027-01 to 2027-12
    debt    balance  monthly    2027-01 to 2027-12
    worth   balance  monthly    2027-01 to 2027-12
    peak    balance  monthly    2027-01 to 2027-12
    spare   balance  monthly    -
    rise    flow     monthly    -
    total   balance  monthly    -

    2 errors, 0 warnings

    """

  expect_report(model, printed, exit_code: 1)
}
