// flowcheck FILE
//
// Exits with 0 if the model has no errors, with 1 if it has, with 2 if it can't be read, and with 3
// if the report can't be written.
import cli
import io
import ./report

// Checks the formulas of a financial forecast, and lists each series' kind and periods.
data Options {
  model: cli.FileOrDash,  // the model to check, or - for standard input
}

Options is cli.Cli { model as "FILE" }

fn main() -> u8 {
  options = cli.read<Options>("flowcheck") catch e { return cli.report(e) }
  contents = io.reader_or_stdin(options.model.path()).read_all() catch e {
    return io.report(2, "flowcheck: {e}")
  }

  source = contents.utf8() else return io.report(2, "flowcheck: the model isn't UTF-8 text")
  checked = report.check(options.model.text(), source.trim_prefix("\u{feff}"))
  io.with_stdout(add => add(checked.text)) catch e {
    return io.report(3, "flowcheck: the report is incomplete: {e}")
  }

  if checked.has_errors { 1 } else { 0 }
}
