// Whole reports on series that build on their own past.
import server/scenarios
import ../main { expect_report }

test "running totals keep their kinds beside a 1, a declaration or their own change"
    with scenarios {
  model = """
    timeline 2027
    input net: monthly flow
    input leavers: monthly flow
    input new: monthly flow
    input interest: monthly rate
    input salary: monthly rate
    opening cash
    opening staff
    opening crew
    opening mrr
    opening trend from 2026-11
    cash = cash[-1] * (interest + 1) + net
    staff = staff[-1] + 1 - leavers
    crew = 1 + crew[-1] - leavers
    payroll = staff * (salary + 500)
    gross = mrr[-1] + new
    mrr: flow = gross * 0.97
    sales = sum(mrr, year)
    trend = trend[-1] + (trend[-1] - trend[-2]) + net

    """

  printed = """
    SERIES    KIND          FREQUENCY  DEFINED
    net       flow          monthly    2027-01 to 2027-12
    leavers   flow          monthly    2027-01 to 2027-12
    new       flow          monthly    2027-01 to 2027-12
    interest  ratio (rate)  monthly    2027-01 to 2027-12
    salary    ratio (rate)  monthly    2027-01 to 2027-12
    cash      balance       monthly    2027-01 to 2027-12
    staff     balance       monthly    2027-01 to 2027-12
    crew      balance       monthly    2027-01 to 2027-12
    payroll   flow          monthly    2027-01 to 2027-12
    gross     flow          monthly    2027-01 to 2027-12
    mrr       flow          monthly    2027-01 to 2027-12
    sales     flow          yearly     2027
    trend     balance       monthly    2027-01 to 2027-12

    0 errors, 0 warnings

    """

  expect_report(model, printed, exit_code: 0)
}

test "actuals for what's lost don't make a flow of a running total" with scenarios {
  model = """
    timeline 2027
    input signups: monthly flow
    input lost: monthly flow to 2027-03
    lost = customers[-1] * 3%
    opening customers
    customers = max(customers[-1] + signups - lost, signups)
    total = sum(customers, year)

    """

  printed = """
    -:6:1: error[mixed-kinds]: 'customers' is a running total, like a balance, but it's compared with a flow
      help: compare it with a balance, such as a flow times a duration, or declare it, as in 'customers: flow = ...'

    SERIES     KIND  FREQUENCY  DEFINED
    signups    flow  monthly    2027-01 to 2027-12
    lost       flow  monthly    -
    customers  flow  monthly    -
    total      flow  yearly     -

    1 error, 0 warnings

    """

  expect_report(model, printed, exit_code: 1)
}

test "a declared loss and a first month of signups don't make a flow of a running total"
    with scenarios {
  model = """
    timeline 2027
    input signups: monthly flow
    customers to 2027-01 = signups
    kept from 2027-02 = customers[-1] * 0.97
    lost: flow from 2027-02 = customers[-1] * 1%
    customers = kept + signups - lost
    total = sum(customers, year)

    """

  printed = """
    -:6:1: error[mixed-kinds]: 'customers' is a balance here, but a flow on line 3

    SERIES     KIND  FREQUENCY  DEFINED
    signups    flow  monthly    2027-01 to 2027-12
    customers  ?     monthly    -
    kept       ?     monthly    -
    lost       flow  monthly    -
    total      ?     yearly     -

    1 error, 0 warnings

    """

  expect_report(model, printed, exit_code: 1)
}

test "a series' own change doesn't hide what's added to it" with scenarios {
  model = """
    timeline 2027
    input cash: monthly balance
    input revenue: monthly flow
    opening total from 2026-01
    opening other from 2026-11
    opening sold from 2026-01
    opening sound from 2026-01
    total = total[-1] + cash - total[-12]
    other = cash + (other[-1] - other[-2])
    sold: flow = sold[-1] + ytd(revenue) - sold[-12]
    sound: flow = sound[-1] + revenue - sound[-12]

    """

  printed = """
    -:8:9: error[summed-balance]: 'total' builds on its own past, so it sums the balance 'cash' across time
      help: only flows can move a running balance, and a balance times a rate is a flow
    -:9:9: error[summed-balance]: 'other' builds on its own past, so it sums the balance 'cash' across time
      help: only flows can move a running balance, and a balance times a rate is a flow
    -:10:25: error[invalid-rollup]: 'sold' adds up totals that overlap, so it counts 'revenue' more than once
      help: add up 'revenue' itself, or multiply the total by the share that falls in one period

    SERIES   KIND     FREQUENCY  DEFINED
    cash     balance  monthly    2027-01 to 2027-12
    revenue  flow     monthly    2027-01 to 2027-12
    total    balance  monthly    -
    other    balance  monthly    -
    sold     flow     monthly    -
    sound    flow     monthly    2027-01 to 2027-12

    3 errors, 0 warnings

    """

  expect_report(model, printed, exit_code: 1)
}

test "a declared bonus leaves profit a flow, but doubtful running totals have to be declared"
    with scenarios {
  model = """
    timeline 2027
    input revenue: monthly flow
    input signups: monthly flow
    opening profit
    opening recent from 2026-01
    opening customers
    bonus: flow = profit[-1] * 10%
    profit = revenue - bonus
    annual = sum(profit, year)
    recent = max(recent[-1] + signups - recent[-12], signups)
    kept: flow = customers[-1] * 0.97
    customers = kept + signups

    """

  printed = """
    -:10:1: error[mixed-kinds]: 'recent' is a running total, like a balance, but it's compared with a flow
      help: compare it with a balance, such as a flow times a duration, or declare it, as in 'recent: flow = ...'
    -:12:1: error[mixed-kinds]: 'customers' is a running total, like a balance, but it's 'kept' that's declared a flow
      help: declare it and its shares as balances, or declare it a flow too, as in 'customers: flow = ...'

    SERIES     KIND  FREQUENCY  DEFINED
    revenue    flow  monthly    2027-01 to 2027-12
    signups    flow  monthly    2027-01 to 2027-12
    bonus      flow  monthly    2027-01 to 2027-12
    profit     flow  monthly    2027-01 to 2027-12
    annual     flow  yearly     2027
    recent     flow  monthly    -
    kept       flow  monthly    -
    customers  flow  monthly    -

    2 errors, 0 warnings

    """

  expect_report(model, printed, exit_code: 1)
}

test "a total that's kept by one less a rate is recognized, but not by a plain share"
    with scenarios {
  model = """
    timeline 2027
    input signups: monthly flow
    input churn: monthly rate
    input market: monthly flow
    opening users
    opening members
    opening orders
    grown = users[-1] * (1 - churn)
    users = grown + signups
    kept = members[-1] * 0.97
    members = kept + signups
    orders = min(orders[-1] + 500, market)
    rent = 5_000
    net = orders - rent

    """

  printed = """
    -:11:1: error[undeclared]: nothing says whether 'members' is a balance, a flow or a ratio
      help: declare it, as in 'members: flow = ...'
    -:14:16: error[mixed-kinds]: 'orders' is a flow and 'rent' is a ratio, so they can't be added or subtracted
      help: a named number is a ratio unless it's declared, as in 'rent: monthly flow = 5000'

    SERIES   KIND          FREQUENCY  DEFINED
    signups  flow          monthly    2027-01 to 2027-12
    churn    ratio (rate)  monthly    2027-01 to 2027-12
    market   flow          monthly    2027-01 to 2027-12
    grown    balance       monthly    2027-01 to 2027-12
    users    balance       monthly    2027-01 to 2027-12
    kept     ?             monthly    -
    members  ?             monthly    -
    orders   flow          monthly    2027-01 to 2027-12
    rent     ratio         constant   always
    net      ?             monthly    -

    2 errors, 0 warnings

    """

  expect_report(model, printed, exit_code: 1)
}
