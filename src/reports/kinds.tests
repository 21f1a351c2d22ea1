// Whole reports on the kinds that formulas give.
import server/scenarios
import ../main { expect_report }

test "customers are kept at one less their rates of loss" with scenarios {
  model = """
    timeline 2027
    input signups: monthly flow
    input churn: monthly rate
    input outages: monthly flow
    opening customers
    kept = 1 - churn - outages / customers[-1]
    customers = customers[-1] * kept + signups

    """

  printed = """
    SERIES     KIND          FREQUENCY  DEFINED
    signups    flow          monthly    2027-01 to 2027-12
    churn      ratio (rate)  monthly    2027-01 to 2027-12
    outages    flow          monthly    2027-01 to 2027-12
    kept       ratio         monthly    2027-01 to 2027-12
    customers  balance       monthly    2027-01 to 2027-12

    0 errors, 0 warnings

    """

  expect_report(model, printed, exit_code: 0)
}

test "a 1 that's added makes a ratio of a rate, wherever it stands" with scenarios {
  model = """
    timeline 2027
    input cash: monthly balance
    input interest: monthly rate
    input fee: monthly rate
    grown = cash * (interest + 1)
    total = sum(grown, year)
    net = cash * (interest + 100% - fee)
    earned = sum(cash * (interest + 1%), year)

    """

  printed = """
    -:6:9: error[invalid-rollup]: 'grown' is a balance, so 'sum(grown, year)' has no meaning
      help: balances are never summed across time: use last or average

    SERIES    KIND          FREQUENCY  DEFINED
    cash      balance       monthly    2027-01 to 2027-12
    interest  ratio (rate)  monthly    2027-01 to 2027-12
    fee       ratio (rate)  monthly    2027-01 to 2027-12
    grown     balance       monthly    2027-01 to 2027-12
    total     ?             yearly     -
    net       balance       monthly    2027-01 to 2027-12
    earned    flow          yearly     2027

    1 error, 0 warnings

    """

  expect_report(model, printed, exit_code: 1)
}
