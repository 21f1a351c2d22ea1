// Whole reports on year-to-date totals.
import server/scenarios
import ../main { expect_report }

test "year-to-date totals compare revenue with budget" with scenarios {
  model = """
    timeline 2027 to 2028
    input revenue: monthly flow
    input cogs: monthly flow
    input budget: quarterly flow
    ahead = ytd(revenue) - ytd(spread(budget, month))
    margin = ytd(revenue - cogs) / ytd(revenue)
    plan = ytd(budget)
    attained = ytd(sum(revenue, quarter)) / plan

    """

  printed = """
    SERIES    KIND   FREQUENCY  DEFINED
    revenue   flow   monthly    2027-01 to 2028-12
    cogs      flow   monthly    2027-01 to 2028-12
    budget    flow   quarterly  2027-Q1 to 2028-Q4
    ahead     flow   monthly    2027-01 to 2028-12
    margin    ratio  monthly    2027-01 to 2028-12
    plan      flow   quarterly  2027-Q1 to 2028-Q4
    attained  ratio  quarterly  2027-Q1 to 2028-Q4

    0 errors, 0 warnings

    """

  expect_report(model, printed, exit_code: 0)
}

test "a year-to-date total never counts a year from partway" with scenarios {
  model = """
    timeline 2027-04 to 2028-12
    input revenue: monthly flow
    input cogs: monthly flow
    opening cogs from 2027-01
    sold = ytd(revenue)
    spent = ytd(cogs)

    """

  printed = """
    -:5:8: warning[beyond-timeline]: 'sold' needs 'revenue' for 2027-01 to 2027-03, beyond the start of the timeline
      help: write 'opening revenue from 2027-01', or accept the shorter range with 'from 2028-01' before the '='

    SERIES   KIND  FREQUENCY  DEFINED
    revenue  flow  monthly    2027-04 to 2028-12
    cogs     flow  monthly    2027-04 to 2028-12
    sold     flow  monthly    2028-01 to 2028-12
    spent    flow  monthly    2027-04 to 2028-12

    0 errors, 1 warning

    """

  expect_report(model, printed, exit_code: 0)
}

test "a year-to-date total starts in the first whole year, and ends with what it totals"
    with scenarios {
  model = """
    timeline 2027 to 2029
    input grants: quarterly flow from 2027-Q2 to 2029-Q2
    input revenue: monthly flow
    input cogs: monthly flow to 2028-05
    granted = ytd(grants)
    gross from 2027-07 = ytd(revenue - cogs)

    """

  printed = """
    SERIES   KIND  FREQUENCY  DEFINED
    grants   flow  quarterly  2027-Q2 to 2029-Q2
    revenue  flow  monthly    2027-01 to 2029-12
    cogs     flow  monthly    2027-01 to 2028-05
    granted  flow  quarterly  2028-Q1 to 2029-Q2
    gross    flow  monthly    2027-07 to 2028-05

    0 errors, 0 warnings

    """

  expect_report(model, printed, exit_code: 0)
}

test "a series may be named ytd" with scenarios {
  model = """
    timeline 2027 to 2028
    input revenue: monthly flow to 2027-03
    revenue = revenue[-1] * 1.05
    ytd = ytd(revenue)
    growth from 2028 = ytd / ytd[-12] - 1

    """

  printed = """
    SERIES   KIND   FREQUENCY  DEFINED
    revenue  flow   monthly    2027-01 to 2028-12
    ytd      flow   monthly    2027-01 to 2028-12
    growth   ratio  monthly    2028-01 to 2028-12

    0 errors, 0 warnings

    """

  expect_report(model, printed, exit_code: 0)
}

test "a year-to-date total with no whole year so far has no value" with scenarios {
  model = """
    timeline 2027
    input revenue: monthly flow from 2027-04
    sold = ytd(revenue)

    """

  printed = """
    -:3:1: error[never-defined]: 'sold' has no value in any month: 2027-01 depends on 'revenue' for 2027-01, which has none
      help: write 'opening revenue from 2027-01', or choose other periods with 'from' or 'to'

    SERIES   KIND  FREQUENCY  DEFINED
    revenue  flow  monthly    2027-04 to 2027-12
    sold     flow  monthly    -

    1 error, 0 warnings

    """

  expect_report(model, printed, exit_code: 1)
}

test "a yearly series has no year-to-date total" with scenarios {
  model = """
    timeline 2027
    input budget: yearly flow
    plan = ytd(budget)

    """

  printed = """
    -:3:8: error[invalid-rollup]: 'budget' is yearly, so 'ytd(budget)' has no meaning

    SERIES  KIND  FREQUENCY  DEFINED
    budget  flow  yearly     2027
    plan    flow  ?          -

    1 error, 0 warnings

    """

  expect_report(model, printed, exit_code: 1)
}

test "a year-to-date total isn't spread, though a moving total may be" with scenarios {
  model = """
    timeline 2027
    input revenue: monthly flow
    input budget: quarterly flow
    opening budget
    plan = ytd(budget)
    ahead = ytd(revenue) - spread(ytd(budget), month)
    earlier = spread(plan - budget, month)
    held = repeat(plan, month)
    sound = ytd(revenue) - ytd(spread(budget, month))
    half = spread(sum(budget[-1..0]), month)

    """

  printed = """
    -:6:24: error[invalid-rollup]: 'spread(ytd(budget), month)' spreads a year-to-date total, so it has no meaning
      help: its periods overlap: convert what it's made from first
    -:7:11: error[invalid-rollup]: 'spread(plan - budget, month)' spreads a year-to-date total, so it has no meaning
      help: its periods overlap: convert what it's made from first
    -:8:8: error[invalid-rollup]: 'plan' is a flow, so 'repeat(plan, month)' has no meaning
      help: its periods overlap: convert what it's made from first

    SERIES   KIND  FREQUENCY  DEFINED
    revenue  flow  monthly    2027-01 to 2027-12
    budget   flow  quarterly  2027-Q1 to 2027-Q4
    plan     flow  quarterly  2027-Q1 to 2027-Q4
    ahead    flow  monthly    -
    earlier  flow  monthly    -
    held     ?     monthly    -
    sound    flow  monthly    2027-01 to 2027-12
    half     flow  monthly    2027-01 to 2027-12

    3 errors, 0 warnings

    """

  expect_report(model, printed, exit_code: 1)
}
