// What the checker has to say about a model.
import ./formula { Reach }

pub table Code    | label: Str        | is_error: Bool {
  syntax          | "syntax"          | true
  unknown_name    | "unknown-name"    | true
  duplicate       | "duplicate"       | true
  bad_periods     | "bad-periods"     | true
  mixed_periods   | "mixed-periods"   | true
  invalid_rollup  | "invalid-rollup"  | true
  undeclared      | "undeclared"      | true
  circular        | "circular"        | true
  mixed_kinds     | "mixed-kinds"     | true
  summed_balance  | "summed-balance"  | true
  missing_opening | "missing-opening" | true
  never_defined   | "never-defined"   | true
  beyond_timeline | "beyond-timeline" | false
}

// `at` is a byte offset in the model's text. `help` says how to mend the problem, or is empty.
pub data Finding {
  code: Code,
  at: Size,
  message: Text,
  help: Text = "",

  // What the help says to sum or spread, if that's a flow: a series, and how it's read. The help is
  // replaced if that turns out to overlap.
  to_add_up: (Int, Reach)? = none,
}

// The findings so far, and which series they've found fault with.
pub type Findings {
  pub readonly all: List<Finding>,
  pub readonly is_faulty: List<Bool>,
  pub readonly has_error: Bool = false,
}
  claim @has_error == @all.any(finding => finding.code.is_error)

pub fn Findings.new(series_count: Size) -> Findings {
  Findings { all: [], is_faulty: List.filled(series_count, false) }
}

pub fn Findings.add(edit self, series: Int, take finding: Finding) {
  if finding.code.is_error {
    @is_faulty[series] = true
    @has_error = true
  }

  @all.push(finding)
}

pub fn Findings.set_help(edit self, index: Int, help: Str) { @all[index].help = help }
