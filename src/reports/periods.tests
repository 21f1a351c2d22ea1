// Whole reports on missing values and circles through other periods.
import server/scenarios
import ../main { expect_report }

test "a missing opening value is reported even where mixed frequencies hide the periods"
    with scenarios {
  model = """
    timeline 2027
    input revenue: monthly flow
    input hiring: quarterly flow
    cash = cash[-1] + revenue - hiring
    input bank: monthly balance to 2027-03
    bank = bank[-3] + revenue - hiring
    input till: monthly balance to 2027-03
    till = till[-4] + revenue - hiring

    """

  printed = """
    -:4:8: error[missing-opening]: 'cash' builds on its own past, but has no opening value
      help: write 'opening cash'
    -:4:29: error[mixed-periods]: 'hiring' is quarterly, but 'cash[-1]' is monthly
      help: convert it: spread(hiring, month) for a flow, or repeat(hiring, month) for a balance or a ratio
    -:6:29: error[mixed-periods]: 'hiring' is quarterly, but 'bank' is monthly
      help: convert it: spread(hiring, month) for a flow, or repeat(hiring, month) for a balance or a ratio
    -:8:8: error[missing-opening]: 'till' builds on its own past, but has no opening value
      help: write 'opening till'
    -:8:29: error[mixed-periods]: 'hiring' is quarterly, but 'till' is monthly
      help: convert it: spread(hiring, month) for a flow, or repeat(hiring, month) for a balance or a ratio

    SERIES   KIND     FREQUENCY  DEFINED
    revenue  flow     monthly    2027-01 to 2027-12
    hiring   flow     quarterly  2027-Q1 to 2027-Q4
    cash     balance  ?          -
    bank     balance  ?          -
    till     balance  ?          -

    5 errors, 0 warnings

    """

  expect_report(model, printed, exit_code: 1)
}

test "a circle through a rollup and a spread names the period of each step" with scenarios {
  model = """
    timeline 2027
    input revenue: monthly flow
    profit: flow = revenue - spread(bonus, month)
    total = sum(profit, quarter)
    bonus = total * 10%

    """

  printed = """
    -:3:1: error[circular]: 'profit' depends on itself: profit in 2027-01 -> bonus in 2027-Q1 -> total in 2027-Q1 -> profit in 2027-01
      help: have one of these read an earlier period

    SERIES   KIND  FREQUENCY  DEFINED
    revenue  flow  monthly    2027-01 to 2027-12
    profit   flow  monthly    -
    total    flow  quarterly  -
    bonus    flow  quarterly  -

    1 error, 0 warnings

    """

  expect_report(model, printed, exit_code: 1)
}
