// Tests of the command itself, which run the real main on a simulated machine. The tests in
// reports/ run it too, to check whole reports on each topic.
import server/scenarios { CommandResult, run_command, start_command, write_file }

const readme: [u8] = embed "../README.md"
const plan: [u8] = embed "../examples/plan.forecast"
const startup: [u8] = embed "../examples/startup.forecast"
const startup_report: [u8] = embed "../examples/startup.report"
const mistakes: [u8] = embed "../examples/mistakes.forecast"
const mistakes_report: [u8] = embed "../examples/mistakes.report"

fn with_tool(scene: fn()) {
  files = [("good", "timeline 2027\ninput sales: monthly flow\n")]
  scenarios.run(main, autostart: false, files: files.map(x => (x.0, x.1.bytes)), scene)
}

// Runs the command on a model, and expects all that it prints.
pub fn expect_report(model: Str, printed: Str, exit_code: u8) {
  with_tool(() => {
    expect run_command("-", input: model) == CommandResult { exit_code, stdout: printed }
  })
}

test "a sound model passes" with scenarios {
  with_tool(() => {
    expect run_command("good") == CommandResult {
      stdout: """
        SERIES  KIND  FREQUENCY  DEFINED
        sales   flow  monthly    2027-01 to 2027-12

        0 errors, 0 warnings

        """,
    }
  })
}

test "a model is read from a file, whose path starts each finding" with scenarios {
  model = """
    # A board pack, read from a file.
    timeline 2027
    input revenue: monthly flow
    input costs: monthly flow
    input staff: quarterly balance
    input salary: monthly rate  # per head
    input floor: balance
    opening cash = 250_000
    closing costs
    payroll = repeat(staff, month) * salary
    cash = cash[-1] + revenue
      - costs - payroll
    runway = (cash - floor) / average(costs[+1..+3])
    held = average(cash, quarter)
    lowest = min(cash, year)

    """

  printed = """
    plans/board.forecast:13:27: warning[beyond-timeline]: 'runway' needs 'costs' for 2028-02 to 2028-03, beyond the end of the timeline
      help: write 'closing costs to 2028-03', or accept the shorter range with 'to 2027-10' before the '='

    SERIES   KIND              FREQUENCY  DEFINED
    revenue  flow              monthly    2027-01 to 2027-12
    costs    flow              monthly    2027-01 to 2027-12
    staff    balance           quarterly  2027-Q1 to 2027-Q4
    salary   ratio (rate)      monthly    2027-01 to 2027-12
    floor    balance           constant   always
    payroll  flow              monthly    2027-01 to 2027-12
    cash     balance           monthly    2027-01 to 2027-12
    runway   ratio (duration)  monthly    2027-01 to 2027-10
    held     balance           quarterly  2027-Q1 to 2027-Q4
    lowest   balance           yearly     2027

    0 errors, 1 warning

    """

  with_tool(() => {
    write_file("plans/board.forecast", model)
    expect run_command("plans/board.forecast") == CommandResult { stdout: printed }
  })
}

test "the examples give the reports that are kept beside them" with scenarios {
  with_tool(() => {
    expect run_command("-", input: startup) == CommandResult { stdout: startup_report.utf8_lossy() }
    expect run_command("-", input: mistakes)
      == CommandResult { exit_code: 1, stdout: mistakes_report.utf8_lossy() }
  })
}

fn as_code_block(text: Str) -> Text {
  text.lines().map(line => if line.is_empty() { "\n" } else { "    {line}\n" }).join("")
}

test "README.md shows its example's model and report as they are" with scenarios {
  with_tool(() => {
    write_file("examples/plan.forecast", plan)
    printed = run_command("examples/plan.forecast").stdout
    expect printed.ends_with("1 error, 1 warning\n")
    expect readme.contains(as_code_block(plan.utf8_lossy()))
    expect readme.contains(as_code_block(printed))
  })
}

test "mistakes are listed in the order of their lines" with scenarios {
  with_tool(() => {
    expect run_command("-", input: "\u{feff}timeline 2027\na = b\nc = sum(a)\n") == CommandResult {
      exit_code: 1,
      stdout: """
        -:2:5: error[unknown-name]: no series is named 'b'
        -:3:10: error[syntax]: expected ',', but found ')'
          help: say what to convert to, as in sum(x, quarter)

        2 errors, 0 warnings

        """,
    }
  })
}

test "a model that can't be read exits with 2" with scenarios {
  with_tool(() => {
    expect run_command("x")
      == CommandResult { exit_code: 2, stderr: "flowcheck: \"x\": no such file or folder\n" }

    write_file("binary", [u8(255)])
    expect run_command("binary")
      == CommandResult { exit_code: 2, stderr: "flowcheck: the model isn't UTF-8 text\n" }
    expect run_command("").exit_code == 2
    expect run_command("--help").stdout.contains("usage")
  })
}

test "a reader that goes away ends the tool with 141" with scenarios {
  with_tool(() => {
    process = start_command("good")
    process.close_output()
    expect process.wait_for_exit(1m) == 141
  })
}
