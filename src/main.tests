// These tests run the real main on a simulated machine.
import server/scenarios { CommandResult, run_command, start_command, write_file }

const startup: [u8] = embed "../examples/startup.forecast"
const startup_report: [u8] = embed "../examples/startup.report"
const mistakes: [u8] = embed "../examples/mistakes.forecast"
const mistakes_report: [u8] = embed "../examples/mistakes.report"

fn with_tool(scene: fn()) {
  files = [("good", "timeline 2027\ninput sales: monthly flow\n")]
  scenarios.run(main, autostart: false, files: files.map(x => (x.0, x.1.bytes)), scene)
}

test "a sound model passes" with scenarios {
  with_tool(() => {
    expect run_command("good") == CommandResult {
      stdout: """
        SERIES  KIND  FREQUENCY  DEFINED
        sales   flow  monthly    2027-01 to 2027-12

        0 errors, 0 warnings

        """,
    }
  })
}

test "the examples give the reports that are kept beside them" with scenarios {
  with_tool(() => {
    expect run_command("-", input: startup) == CommandResult { stdout: startup_report.utf8_lossy() }
    expect run_command("-", input: mistakes)
      == CommandResult { exit_code: 1, stdout: mistakes_report.utf8_lossy() }
  })
}

test "mistakes are listed in the order of their lines" with scenarios {
  with_tool(() => {
    expect run_command("-", input: "\u{feff}timeline 2027\na = b\nc = sum(a)\n") == CommandResult {
      exit_code: 1,
      stdout: """
        -:2:5: error[unknown-name]: no series is named 'b'
        -:3:10: error[syntax]: expected ',', but found ')'
          help: say what to convert to, as in sum(x, quarter)

        2 errors, 0 warnings

        """,
    }
  })
}

test "a model that can't be read exits with 2" with scenarios {
  with_tool(() => {
    expect run_command("x")
      == CommandResult { exit_code: 2, stderr: "flowcheck: \"x\": no such file or folder\n" }

    write_file("binary", [u8(255)])
    expect run_command("binary")
      == CommandResult { exit_code: 2, stderr: "flowcheck: the model isn't UTF-8 text\n" }
    expect run_command("").exit_code == 2
    expect run_command("--help").stdout.contains("usage")
  })
}

test "a reader that goes away ends the tool with 141" with scenarios {
  with_tool(() => {
    process = start_command("good")
    process.close_output()
    expect process.wait_for_exit(1m) == 141
  })
}

fn expect_report(model: Str, printed: Str, exit_code: u8) {
  with_tool(() => {
    expect run_command("-", input: model) == CommandResult { exit_code, stdout: printed }
  })
}

test "a sum of trailing totals is refused, once" with scenarios {
  model = """
    timeline 2027
    input revenue: monthly flow
    opening revenue from 2026-02
    ltm = sum(revenue[-11..0])
    board = sum(ltm, quarter)
    annual = sum(board, year)

    """

  printed = """
    -:5:9: error[invalid-rollup]: 'sum(ltm, quarter)' adds up totals that overlap, so it counts 'revenue' more than once
      help: add up 'revenue' itself, or multiply the total by the share that falls in one period

    SERIES   KIND  FREQUENCY  DEFINED
    revenue  flow  monthly    2027-01 to 2027-12
    ltm      flow  monthly    2027-01 to 2027-12
    board    flow  quarterly  -
    annual   flow  yearly     -

    1 error, 0 warnings

    """

  expect_report(model, printed, exit_code: 1)
}

test "so is a running total of them" with scenarios {
  model = """
    timeline 2027
    input sales: quarterly flow
    input costs: monthly flow
    opening sales
    opening cash
    half = sum(sales[-1..0])
    net = max(spread(half, month) - costs, 0)
    cash = cash[-1] + net

    """

  printed = """
    -:8:19: error[invalid-rollup]: 'cash' adds up totals that overlap, so it counts 'sales' more than once
      help: add up 'sales' itself, or multiply the total by the share that falls in one period

    SERIES  KIND     FREQUENCY  DEFINED
    sales   flow     quarterly  2027-Q1 to 2027-Q4
    costs   flow     monthly    2027-01 to 2027-12
    half    flow     quarterly  2027-Q1 to 2027-Q4
    net     flow     monthly    2027-01 to 2027-12
    cash    balance  monthly    -

    1 error, 0 warnings

    """

  expect_report(model, printed, exit_code: 1)
}

test "a share of a trailing total may be summed, and so may its change over one period"
    with scenarios {
  model = """
    timeline 2027
    input revenue: monthly flow
    input capex: monthly flow
    opening revenue from 2026-02
    opening capex from 2024-02
    opening ltm
    opening assets
    ltm = sum(revenue[-11..0])
    royalty = sum(ltm * 2%, year)
    growth = sum(ltm - ltm[-1], year)
    smooth = sum(average(revenue[-2..0]) + sum(capex[0..0]), quarter)
    wear = sum(capex[-35..0]) / 36
    assets = assets[-1] + capex - wear

    """

  printed = """
    SERIES   KIND     FREQUENCY  DEFINED
    revenue  flow     monthly    2027-01 to 2027-12
    capex    flow     monthly    2027-01 to 2027-12
    ltm      flow     monthly    2027-01 to 2027-12
    royalty  flow     yearly     2027
    growth   flow     yearly     2027
    smooth   flow     quarterly  2027-Q1 to 2027-Q4
    wear     flow     monthly    2027-01 to 2027-12
    assets   balance  monthly    2027-01 to 2027-12

    0 errors, 0 warnings

    """

  expect_report(model, printed, exit_code: 0)
}

test "the first trailing total is named, unless a balance's long change goes in too"
    with scenarios {
  model = """
    timeline 2027
    input revenue: monthly flow
    input costs: monthly flow
    input cash: monthly balance
    opening revenue from 2026-01
    opening costs from 2026-01
    opening cash from 2026-01
    a = sum(sum(costs[-2..0]) - sum(revenue[-2..0]), year)
    b = sum(sum(revenue[-2..0]) - (cash - cash[-3]), year)

    """

  printed = """
    -:8:5: error[invalid-rollup]: 'sum(sum(costs[-2..0]) - sum(revenue[-2..0]), year)' adds up totals that overlap, so it counts 'costs' more than once
      help: add up 'costs' itself, or multiply the total by the share that falls in one period
    -:9:5: error[summed-balance]: 'sum(sum(revenue[-2..0]) - (cash - cash[-3]), year)' adds up changes that overlap, so it sums the balance 'cash' across time
      help: add up its change over one period, cash - cash[-1], or a moving average of that

    SERIES   KIND     FREQUENCY  DEFINED
    revenue  flow     monthly    2027-01 to 2027-12
    costs    flow     monthly    2027-01 to 2027-12
    cash     balance  monthly    2027-01 to 2027-12
    a        flow     yearly     -
    b        flow     yearly     -

    2 errors, 0 warnings

    """

  expect_report(model, printed, exit_code: 1)
}

test "a flow that overlaps isn't told to use sum" with scenarios {
  model = """
    timeline 2027
    input revenue: monthly flow
    input cash: monthly balance
    opening revenue from 2026-01
    opening cash from 2026-01
    ltm = sum(revenue[-11..0])
    gain = cash - cash[-12]
    a = last(ltm, quarter)
    b = max(gain, year)
    c = last(revenue, quarter)

    """

  printed = """
    -:8:5: error[invalid-rollup]: 'ltm' is a flow, so 'last(ltm, quarter)' has no meaning
      help: its periods overlap: convert what it's made from first
    -:9:5: error[invalid-rollup]: 'gain' is a flow, so 'max(gain, year)' has no meaning
      help: its periods overlap: convert what it's made from first
    -:10:5: error[invalid-rollup]: 'revenue' is a flow, so 'last(revenue, quarter)' has no meaning
      help: a longer period's flow is the total of its parts: use sum

    SERIES   KIND     FREQUENCY  DEFINED
    revenue  flow     monthly    2027-01 to 2027-12
    cash     balance  monthly    2027-01 to 2027-12
    ltm      flow     monthly    2027-01 to 2027-12
    gain     flow     monthly    2027-01 to 2027-12
    a        ?        quarterly  -
    b        ?        yearly     -
    c        ?        quarterly  -

    3 errors, 0 warnings

    """

  expect_report(model, printed, exit_code: 1)
}

test "a help never names a period that can't be written" with scenarios {
  model = """
    timeline 9999
    input a: monthly flow
    b = b[-119988] + a
    c = a[+2]
    d = a[+1]

    """

  printed = """
    -:3:5: error[missing-opening]: 'b' builds on its own past, but has no opening value for 0000-01 to 0000-12
      help: use a shorter shift (years run from 0001 to 9999)
    -:4:5: warning[beyond-timeline]: 'c' needs 'a' for 10000-01 to 10000-02, beyond the end of the timeline
      help: use a shorter shift (years run from 0001 to 9999), or accept the shorter range with 'to 9999-10' before the '='
    -:5:5: warning[beyond-timeline]: 'd' needs 'a' for 10000-01, beyond the end of the timeline
      help: write 'closing a', or accept the shorter range with 'to 9999-11' before the '='

    SERIES  KIND     FREQUENCY  DEFINED
    a       flow     monthly    9999-01 to 9999-12
    b       balance  monthly    -
    c       flow     monthly    9999-01 to 9999-10
    d       flow     monthly    9999-01 to 9999-11

    1 error, 2 warnings

    """

  expect_report(model, printed, exit_code: 1)
}

test "a long change isn't summed and a short one is, with the earlier period first" with scenarios {
  model = """
    timeline 2027
    input cash: monthly balance
    opening cash from 2026-10
    burn = cash[-3] - cash
    wrong = sum(burn, quarter)
    right = sum(cash[-1] - cash, quarter)

    """

  printed = """
    -:5:9: error[summed-balance]: 'sum(burn, quarter)' adds up changes that overlap, so it sums the balance 'cash' across time
      help: add up its change over one period, cash - cash[-1], or a moving average of that

    SERIES  KIND     FREQUENCY  DEFINED
    cash    balance  monthly    2027-01 to 2027-12
    burn    flow     monthly    2027-01 to 2027-12
    wrong   flow     quarterly  -
    right   flow     quarterly  2027-Q1 to 2027-Q4

    1 error, 0 warnings

    """

  expect_report(model, printed, exit_code: 1)
}

test "customers are kept at one less their rates of loss" with scenarios {
  model = """
    timeline 2027
    input signups: monthly flow
    input churn: monthly rate
    input outages: monthly flow
    opening customers
    kept = 1 - churn - outages / customers[-1]
    customers = customers[-1] * kept + signups

    """

  printed = """
    SERIES     KIND          FREQUENCY  DEFINED
    signups    flow          monthly    2027-01 to 2027-12
    churn      ratio (rate)  monthly    2027-01 to 2027-12
    outages    flow          monthly    2027-01 to 2027-12
    kept       ratio         monthly    2027-01 to 2027-12
    customers  balance       monthly    2027-01 to 2027-12

    0 errors, 0 warnings

    """

  expect_report(model, printed, exit_code: 0)
}

test "actuals give way to forecasts, and bonuses start in July" with scenarios {
  model = """
    timeline 2027 to 2028
    input revenue: monthly flow to 2027-03
    revenue from 2028 = revenue[-1] * 1.05
    revenue from 2027-04 to 2027 = signups * price
    input signups: monthly flow from 2027-04 to 2027
    input price: ratio
    input cogs: monthly flow to 2027-03
    cogs = revenue * share
    share to 2027-03 = cogs / revenue
    share = average(share[-3..-1])
    bonus = 0
    raise: monthly flow = 0
    bonus from 2027-07 = revenue * 2%
    raise from 2027-09 to 2027-09 = 2_000_000
    input cash: monthly balance to 2027-03
    cash = cash[-1] + revenue - cogs - bonus + raise
    board = sum(revenue - cogs - bonus, year)

    """

  printed = """
    SERIES   KIND     FREQUENCY  DEFINED
    revenue  flow     monthly    2027-01 to 2028-12
    signups  flow     monthly    2027-04 to 2027-12
    price    ratio    constant   always
    cogs     flow     monthly    2027-01 to 2028-12
    share    ratio    monthly    2027-01 to 2028-12
    bonus    flow     monthly    2027-01 to 2028-12
    raise    flow     monthly    2027-01 to 2028-12
    cash     balance  monthly    2027-01 to 2028-12
    board    flow     yearly     2027 to 2028

    0 errors, 0 warnings

    """

  expect_report(model, printed, exit_code: 0)
}

test "lines that share months are duplicates" with scenarios {
  model = """
    timeline 2027
    sales from 2027-03 = sales[-1] * 1.1
    input sales: monthly flow to 2027-04
    rent: monthly flow = 4_000
    rent from 2027-Q3 = 5_000
    rent = 4_500

    """

  printed = """
    -:3:7: error[duplicate]: 'sales' is defined twice for 2027-03 to 2027-04
    -:6:1: error[duplicate]: 'rent' is defined twice

    2 errors, 0 warnings

    """

  expect_report(model, printed, exit_code: 1)
}

test "a hole between phases, and a line with no period left" with scenarios {
  model = """
    timeline 2027
    input net: monthly flow
    cash from 2027-06 = cash[-1] + net
    input cash: monthly balance to 2027-03
    input hires: quarterly flow to 2027-04
    hires from 2027-05 = 2
    input rent: monthly flow to 2027
    rent = 4_000
    input fees: quarterly flow to 2027-04
    fees = fees[-1]

    """

  printed = """
    -:3:1: error[bad-periods]: 'cash' has no phase for 2027-04 to 2027-05
    -:6:1: error[bad-periods]: 'hires' has no phase for 2027-Q2
    -:8:1: error[bad-periods]: 'rent' has no period left for this line

    SERIES  KIND     FREQUENCY  DEFINED
    net     flow     monthly    2027-01 to 2027-12
    cash    balance  monthly    -
    hires   flow     quarterly  -
    rent    flow     monthly    -
    fees    flow     quarterly  2027-Q1 to 2027-Q4

    3 errors, 0 warnings

    """

  expect_report(model, printed, exit_code: 1)
}

test "phases that disagree" with scenarios {
  model = """
    timeline 2027
    input raise: monthly flow
    input net: monthly flow
    input lease: quarterly flow
    rent to 2027-06 = net * 5%
    rent = lease
    cash to 2027-01 = raise
    cash = cash[-1] + net
    input staff: monthly balance to 2027-03
    staff = raise * 2

    """

  printed = """
    -:6:1: error[mixed-periods]: 'rent' is quarterly here, but monthly on line 5
    -:8:1: error[mixed-kinds]: 'cash' is a balance here, but a flow on line 7
    -:10:1: error[mixed-kinds]: 'staff' is a balance, but its formula gives a flow

    SERIES  KIND     FREQUENCY  DEFINED
    raise   flow     monthly    2027-01 to 2027-12
    net     flow     monthly    2027-01 to 2027-12
    lease   flow     quarterly  2027-Q1 to 2027-Q4
    rent    flow     ?          -
    cash    ?        monthly    -
    staff   balance  monthly    -

    3 errors, 0 warnings

    """

  expect_report(model, printed, exit_code: 1)
}

test "a phase needs only what it reads" with scenarios {
  model = """
    timeline 2027 to 2028
    input sales: monthly flow to 2027-03
    sales = sales[-12] * 1.2
    opening sales from 2026-07
    input costs: monthly flow
    growth to 2027-06 = costs / costs[-1] - 1
    growth = 3%
    input grant: monthly flow to 2027
    aid to 2027 = grant
    aid = grant * 50%
    input plan: monthly flow from 2027-07
    hires to 2027-03 = 2
    hires = plan

    """

  printed = """
    -:3:9: error[missing-opening]: 'sales' builds on its own past, but has no opening value for 2026-04 to 2026-06
      help: write 'opening sales from 2026-04'
    -:6:29: warning[beyond-timeline]: 'growth' needs 'costs' for 2026-12, beyond the start of the timeline
      help: write 'opening costs'
    -:10:1: error[never-defined]: 'aid' has no value in any month of this phase: 2028-01 depends on 'grant' for 2028-01, which has none
      help: write 'closing grant', or choose other periods with 'from' or 'to'

    SERIES  KIND   FREQUENCY  DEFINED
    sales   flow   monthly    -
    costs   flow   monthly    2027-01 to 2028-12
    growth  ratio  monthly    2027-02 to 2028-12
    grant   flow   monthly    2027-01 to 2027-12
    aid     flow   monthly    -
    plan    flow   monthly    2027-07 to 2028-12
    hires   flow   monthly    2027-01 to 2027-03, 2027-07 to 2028-12

    2 errors, 1 warning

    """

  expect_report(model, printed, exit_code: 1)
}

test "a circle needs a period that its lines all cover" with scenarios {
  model = """
    timeline 2027
    input revenue: monthly flow
    input cogs: monthly flow to 2027-03
    cogs = revenue * share
    share to 2027-04 = cogs / revenue
    share = 40%
    early: monthly flow to 2027-03 = late
    late from 2027-04 = early
    opening late from 2027-01
    closing early to 2027-12

    """

  printed = """
    -:4:1: error[circular]: 'cogs' depends on itself in the same period: cogs -> share -> cogs
      help: have one of these read an earlier period, as in cogs[-1]

    SERIES   KIND   FREQUENCY  DEFINED
    revenue  flow   monthly    2027-01 to 2027-12
    cogs     flow   monthly    -
    share    ratio  monthly    -
    early    flow   monthly    2027-01 to 2027-03
    late     flow   monthly    2027-04 to 2027-12

    1 error, 0 warnings

    """

  expect_report(model, printed, exit_code: 1)
}

test "a running balance starts from other balances or a number" with scenarios {
  model = """
    timeline 2027
    input net: monthly flow
    input repaid: monthly flow
    input bank: monthly balance to 2027-03
    input till: monthly balance to 2027-03
    cash to 2027-03 = bank + till
    cash = cash[-1] + net
    begin to 2027-01 = 50_000
    begin = debt[-1]
    debt = begin - repaid
    net_debt = last(debt - cash, quarter)

    """

  printed = """
    SERIES    KIND     FREQUENCY  DEFINED
    net       flow     monthly    2027-01 to 2027-12
    repaid    flow     monthly    2027-01 to 2027-12
    bank      balance  monthly    2027-01 to 2027-03
    till      balance  monthly    2027-01 to 2027-03
    cash      balance  monthly    2027-01 to 2027-12
    begin     balance  monthly    2027-01 to 2027-12
    debt      balance  monthly    2027-01 to 2027-12
    net_debt  balance  quarterly  2027-Q1 to 2027-Q4

    0 errors, 0 warnings

    """

  expect_report(model, printed, exit_code: 0)
}

test "a series is judged from all its phases together" with scenarios {
  model = """
    timeline 2027 to 2028
    input revenue: monthly flow
    input cash: monthly balance
    pace to 2027 = revenue
    pace = sum(revenue[-11..0])
    board = sum(pace, quarter)
    held to 2027 = cash
    held = cash[-1]
    both = held + cash
    pile to 2027-01 = cash
    pile = pile[-1] + cash

    """

  printed = """
    -:6:9: error[invalid-rollup]: 'sum(pace, quarter)' adds up totals that overlap, so it counts 'revenue' more than once
      help: add up 'revenue' itself, or multiply the total by the share that falls in one period
    -:9:15: error[summed-balance]: 'held' and 'cash' are balances that aren't taken at one moment, so they can't be added or subtracted
      help: write average(x[-1..0]) for an average, or x - x[-1] for a change
    -:11:8: error[summed-balance]: 'pile' builds on its own past, so it sums the balance 'cash' across time
      help: only flows can move a running balance, and a balance times a rate is a flow

    SERIES   KIND     FREQUENCY  DEFINED
    revenue  flow     monthly    2027-01 to 2028-12
    cash     balance  monthly    2027-01 to 2028-12
    pace     flow     monthly    2027-01 to 2028-12
    board    flow     quarterly  -
    held     balance  monthly    2027-01 to 2028-12
    both     balance  monthly    -
    pile     balance  monthly    -

    3 errors, 0 warnings

    """

  expect_report(model, printed, exit_code: 1)
}

test "year-to-date totals compare revenue with budget" with scenarios {
  model = """
    timeline 2027 to 2028
    input revenue: monthly flow
    input cogs: monthly flow
    input budget: quarterly flow
    ahead = ytd(revenue) - ytd(spread(budget, month))
    margin = ytd(revenue - cogs) / ytd(revenue)
    plan = ytd(budget)
    attained = ytd(sum(revenue, quarter)) / plan

    """

  printed = """
    SERIES    KIND   FREQUENCY  DEFINED
    revenue   flow   monthly    2027-01 to 2028-12
    cogs      flow   monthly    2027-01 to 2028-12
    budget    flow   quarterly  2027-Q1 to 2028-Q4
    ahead     flow   monthly    2027-01 to 2028-12
    margin    ratio  monthly    2027-01 to 2028-12
    plan      flow   quarterly  2027-Q1 to 2028-Q4
    attained  ratio  quarterly  2027-Q1 to 2028-Q4

    0 errors, 0 warnings

    """

  expect_report(model, printed, exit_code: 0)
}

test "a year is never counted from partway" with scenarios {
  model = """
    timeline 2027-04 to 2028-12
    input revenue: monthly flow
    input cogs: monthly flow
    opening cogs from 2027-01
    sold = ytd(revenue)
    spent = ytd(cogs)

    """

  printed = """
    -:5:8: warning[beyond-timeline]: 'sold' needs 'revenue' for 2027-01 to 2027-03, beyond the start of the timeline
      help: write 'opening revenue from 2027-01', or accept the shorter range with 'from 2028-01' before the '='

    SERIES   KIND  FREQUENCY  DEFINED
    revenue  flow  monthly    2027-04 to 2028-12
    cogs     flow  monthly    2027-04 to 2028-12
    sold     flow  monthly    2028-01 to 2028-12
    spent    flow  monthly    2027-04 to 2028-12

    0 errors, 1 warning

    """

  expect_report(model, printed, exit_code: 0)
}

test "a total starts in the first whole year, and ends with what it totals" with scenarios {
  model = """
    timeline 2027 to 2029
    input grants: quarterly flow from 2027-Q2 to 2029-Q2
    input revenue: monthly flow
    input cogs: monthly flow to 2028-05
    granted = ytd(grants)
    gross from 2027-07 = ytd(revenue - cogs)

    """

  printed = """
    SERIES   KIND  FREQUENCY  DEFINED
    grants   flow  quarterly  2027-Q2 to 2029-Q2
    revenue  flow  monthly    2027-01 to 2029-12
    cogs     flow  monthly    2027-01 to 2028-05
    granted  flow  quarterly  2028-Q1 to 2029-Q2
    gross    flow  monthly    2027-07 to 2028-05

    0 errors, 0 warnings

    """

  expect_report(model, printed, exit_code: 0)
}

test "a series may be named ytd" with scenarios {
  model = """
    timeline 2027 to 2028
    input revenue: monthly flow to 2027-03
    revenue = revenue[-1] * 1.05
    ytd = ytd(revenue)
    growth from 2028 = ytd / ytd[-12] - 1

    """

  printed = """
    SERIES   KIND   FREQUENCY  DEFINED
    revenue  flow   monthly    2027-01 to 2028-12
    ytd      flow   monthly    2027-01 to 2028-12
    growth   ratio  monthly    2028-01 to 2028-12

    0 errors, 0 warnings

    """

  expect_report(model, printed, exit_code: 0)
}

test "a total with no whole year so far has no value" with scenarios {
  model = """
    timeline 2027
    input revenue: monthly flow from 2027-04
    sold = ytd(revenue)

    """

  printed = """
    -:3:1: error[never-defined]: 'sold' has no value in any month: 2027-01 depends on 'revenue' for 2027-01, which has none
      help: write 'opening revenue from 2027-01', or choose other periods with 'from' or 'to'

    SERIES   KIND  FREQUENCY  DEFINED
    revenue  flow  monthly    2027-04 to 2027-12
    sold     flow  monthly    -

    1 error, 0 warnings

    """

  expect_report(model, printed, exit_code: 1)
}

test "a yearly series has no year-to-date total" with scenarios {
  model = """
    timeline 2027
    input budget: yearly flow
    plan = ytd(budget)

    """

  printed = """
    -:3:8: error[invalid-rollup]: 'budget' is yearly, so 'ytd(budget)' has no meaning

    SERIES  KIND  FREQUENCY  DEFINED
    budget  flow  yearly     2027
    plan    flow  ?          -

    1 error, 0 warnings

    """

  expect_report(model, printed, exit_code: 1)
}

test "the list of functions ends with ytd" with scenarios {
  model = """
    timeline 2027
    input revenue: monthly flow
    sold = mtd(revenue)

    """

  printed = """
    -:3:8: error[unknown-name]: no function is named 'mtd'
      help: there are sum, average, last, min, max, spread, repeat and ytd

    1 error, 0 warnings

    """

  expect_report(model, printed, exit_code: 1)
}

test "mixed frequencies aren't mended by converting a flow that overlaps" with scenarios {
  model = """
    timeline 2027
    input revenue: monthly flow
    input budget: quarterly flow
    input debt: quarterly balance
    opening revenue from 2026-02
    ltm = sum(revenue[-11..0])
    ahead = ytd(revenue) - ytd(budget)
    behind = ytd(budget) - ytd(revenue)
    leverage = debt / ltm
    gap = revenue - budget

    """

  printed = """
    -:7:24: error[mixed-periods]: 'ytd(budget)' is quarterly, but 'ytd(revenue)' is monthly
      help: its periods overlap: convert what it's made from first
    -:8:24: error[mixed-periods]: 'ytd(revenue)' is monthly, but 'ytd(budget)' is quarterly
      help: its periods overlap: convert what it's made from first
    -:9:19: error[mixed-periods]: 'ltm' is monthly, but 'debt' is quarterly
      help: its periods overlap: convert what it's made from first
    -:10:17: error[mixed-periods]: 'budget' is quarterly, but 'revenue' is monthly
      help: convert it: spread(budget, month) for a flow, or repeat(budget, month) for a balance or a ratio

    SERIES    KIND              FREQUENCY  DEFINED
    revenue   flow              monthly    2027-01 to 2027-12
    budget    flow              quarterly  2027-Q1 to 2027-Q4
    debt      balance           quarterly  2027-Q1 to 2027-Q4
    ltm       flow              monthly    2027-01 to 2027-12
    ahead     flow              ?          -
    behind    flow              ?          -
    leverage  ratio (duration)  ?          -
    gap       flow              ?          -

    4 errors, 0 warnings

    """

  expect_report(model, printed, exit_code: 1)
}

test "a year-to-date total isn't spread, though a moving total may be" with scenarios {
  model = """
    timeline 2027
    input revenue: monthly flow
    input budget: quarterly flow
    opening budget
    plan = ytd(budget)
    ahead = ytd(revenue) - spread(ytd(budget), month)
    earlier = spread(plan - budget, month)
    held = repeat(plan, month)
    sound = ytd(revenue) - ytd(spread(budget, month))
    half = spread(sum(budget[-1..0]), month)

    """

  printed = """
    -:6:24: error[invalid-rollup]: 'spread(ytd(budget), month)' spreads a year-to-date total, so it has no meaning
      help: its periods overlap: convert what it's made from first
    -:7:11: error[invalid-rollup]: 'spread(plan - budget, month)' spreads a year-to-date total, so it has no meaning
      help: its periods overlap: convert what it's made from first
    -:8:8: error[invalid-rollup]: 'plan' is a flow, so 'repeat(plan, month)' has no meaning
      help: its periods overlap: convert what it's made from first

    SERIES   KIND  FREQUENCY  DEFINED
    revenue  flow  monthly    2027-01 to 2027-12
    budget   flow  quarterly  2027-Q1 to 2027-Q4
    plan     flow  quarterly  2027-Q1 to 2027-Q4
    ahead    flow  monthly    -
    earlier  flow  monthly    -
    held     ?     monthly    -
    sound    flow  monthly    2027-01 to 2027-12
    half     flow  monthly    2027-01 to 2027-12

    3 errors, 0 warnings

    """

  expect_report(model, printed, exit_code: 1)
}

test "a 1 that's added makes a ratio of a rate, wherever it stands" with scenarios {
  model = """
    timeline 2027
    input cash: monthly balance
    input interest: monthly rate
    input fee: monthly rate
    grown = cash * (interest + 1)
    total = sum(grown, year)
    net = cash * (interest + 100% - fee)
    earned = sum(cash * (interest + 1%), year)

    """

  printed = """
    -:6:9: error[invalid-rollup]: 'grown' is a balance, so 'sum(grown, year)' has no meaning
      help: balances are never summed across time: use last or average

    SERIES    KIND          FREQUENCY  DEFINED
    cash      balance       monthly    2027-01 to 2027-12
    interest  ratio (rate)  monthly    2027-01 to 2027-12
    fee       ratio (rate)  monthly    2027-01 to 2027-12
    grown     balance       monthly    2027-01 to 2027-12
    total     ?             yearly     -
    net       balance       monthly    2027-01 to 2027-12
    earned    flow          yearly     2027

    1 error, 0 warnings

    """

  expect_report(model, printed, exit_code: 1)
}

test "running totals keep their kinds beside a 1, a declaration or their own change"
    with scenarios {
  model = """
    timeline 2027
    input net: monthly flow
    input leavers: monthly flow
    input new: monthly flow
    input interest: monthly rate
    input salary: monthly rate
    opening cash
    opening staff
    opening crew
    opening mrr
    opening trend from 2026-11
    cash = cash[-1] * (interest + 1) + net
    staff = staff[-1] + 1 - leavers
    crew = 1 + crew[-1] - leavers
    payroll = staff * (salary + 500)
    gross = mrr[-1] + new
    mrr: flow = gross * 0.97
    sales = sum(mrr, year)
    trend = trend[-1] + (trend[-1] - trend[-2]) + net

    """

  printed = """
    SERIES    KIND          FREQUENCY  DEFINED
    net       flow          monthly    2027-01 to 2027-12
    leavers   flow          monthly    2027-01 to 2027-12
    new       flow          monthly    2027-01 to 2027-12
    interest  ratio (rate)  monthly    2027-01 to 2027-12
    salary    ratio (rate)  monthly    2027-01 to 2027-12
    cash      balance       monthly    2027-01 to 2027-12
    staff     balance       monthly    2027-01 to 2027-12
    crew      balance       monthly    2027-01 to 2027-12
    payroll   flow          monthly    2027-01 to 2027-12
    gross     flow          monthly    2027-01 to 2027-12
    mrr       flow          monthly    2027-01 to 2027-12
    sales     flow          yearly     2027
    trend     balance       monthly    2027-01 to 2027-12

    0 errors, 0 warnings

    """

  expect_report(model, printed, exit_code: 0)
}

test "actuals for what's lost don't make a flow of a running total" with scenarios {
  model = """
    timeline 2027
    input signups: monthly flow
    input lost: monthly flow to 2027-03
    lost = customers[-1] * 3%
    opening customers
    customers = max(customers[-1] + signups - lost, signups)
    total = sum(customers, year)

    """

  printed = """
    -:6:1: error[mixed-kinds]: 'customers' is a running total, like a balance, but it's compared with a flow
      help: compare it with a balance, such as a flow times a duration, or declare it, as in 'customers: flow = ...'

    SERIES     KIND  FREQUENCY  DEFINED
    signups    flow  monthly    2027-01 to 2027-12
    lost       flow  monthly    -
    customers  flow  monthly    -
    total      flow  yearly     -

    1 error, 0 warnings

    """

  expect_report(model, printed, exit_code: 1)
}

test "nor do a declared loss and a first month of signups" with scenarios {
  model = """
    timeline 2027
    input signups: monthly flow
    customers to 2027-01 = signups
    kept from 2027-02 = customers[-1] * 0.97
    lost: flow from 2027-02 = customers[-1] * 1%
    customers = kept + signups - lost
    total = sum(customers, year)

    """

  printed = """
    -:6:1: error[mixed-kinds]: 'customers' is a balance here, but a flow on line 3

    SERIES     KIND  FREQUENCY  DEFINED
    signups    flow  monthly    2027-01 to 2027-12
    customers  ?     monthly    -
    kept       ?     monthly    -
    lost       flow  monthly    -
    total      ?     yearly     -

    1 error, 0 warnings

    """

  expect_report(model, printed, exit_code: 1)
}

test "a series' own change doesn't hide what's added to it" with scenarios {
  model = """
    timeline 2027
    input cash: monthly balance
    input revenue: monthly flow
    opening total from 2026-01
    opening other from 2026-11
    opening sold from 2026-01
    opening sound from 2026-01
    total = total[-1] + cash - total[-12]
    other = cash + (other[-1] - other[-2])
    sold: flow = sold[-1] + ytd(revenue) - sold[-12]
    sound: flow = sound[-1] + revenue - sound[-12]

    """

  printed = """
    -:8:9: error[summed-balance]: 'total' builds on its own past, so it sums the balance 'cash' across time
      help: only flows can move a running balance, and a balance times a rate is a flow
    -:9:9: error[summed-balance]: 'other' builds on its own past, so it sums the balance 'cash' across time
      help: only flows can move a running balance, and a balance times a rate is a flow
    -:10:25: error[invalid-rollup]: 'sold' adds up totals that overlap, so it counts 'revenue' more than once
      help: add up 'revenue' itself, or multiply the total by the share that falls in one period

    SERIES   KIND     FREQUENCY  DEFINED
    cash     balance  monthly    2027-01 to 2027-12
    revenue  flow     monthly    2027-01 to 2027-12
    total    balance  monthly    -
    other    balance  monthly    -
    sold     flow     monthly    -
    sound    flow     monthly    2027-01 to 2027-12

    3 errors, 0 warnings

    """

  expect_report(model, printed, exit_code: 1)
}

test "last month's share of a constant balance is last month's balance" with scenarios {
  model = """
    timeline 2027
    input limit: balance
    input used: monthly ratio
    input cash: monthly balance
    opening used
    opening cash
    debt = limit * used
    debt_before = limit * used[-1]
    both = debt + debt_before
    inline = limit * used + limit * used[-1]
    net_before = cash[-1] - debt_before
    room = limit - debt_before
    spare = cash[-1] - limit * 80%

    """

  printed = """
    -:9:15: error[summed-balance]: 'debt' and 'debt_before' are balances that aren't taken at one moment, so they can't be added or subtracted
      help: write average(x[-1..0]) for an average, or x - x[-1] for a change
    -:10:25: error[summed-balance]: 'limit * used' and 'limit * used[-1]' are balances that aren't taken at one moment, so they can't be added or subtracted
      help: write average(x[-1..0]) for an average, or x - x[-1] for a change

    SERIES       KIND     FREQUENCY  DEFINED
    limit        balance  constant   always
    used         ratio    monthly    2027-01 to 2027-12
    cash         balance  monthly    2027-01 to 2027-12
    debt         balance  monthly    2027-01 to 2027-12
    debt_before  balance  monthly    2027-01 to 2027-12
    both         balance  monthly    -
    inline       balance  monthly    -
    net_before   balance  monthly    2027-01 to 2027-12
    room         balance  monthly    2027-01 to 2027-12
    spare        balance  monthly    2027-01 to 2027-12

    2 errors, 0 warnings

    """

  expect_report(model, printed, exit_code: 1)
}
