// What the checker has to say about a model.

pub table Code | label: Str     | is_error: Bool {
  syntax       | "syntax"       | true
  unknown_name | "unknown-name" | true
  duplicate    | "duplicate"    | true
  bad_periods  | "bad-periods"  | true
}

// `at` is a byte offset in the model's text. `help` says how to mend the problem, or is empty.
pub data Finding { code: Code, at: Size, message: Text, help: Text = "" }
