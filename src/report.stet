// Checks a model's text, and lays out what was found.
import printf
import scan
import unicode
import ./checker { Summary }
import ./findings { Finding }
import ./frequencies { Cadence }
import ./model { Kind }
import ./parser

pub data Report { text: Text, has_errors: Bool }

pub fn check(file_name: Str, source: Str) -> Report {
  // A model passes just when it can be read and the checks find no error.
  claim if parser.parse(source) fails _ { result.has_errors }
  claim if parser.parse(source) returns model {
    result.has_errors == checker.analyze(model).findings.any(finding => finding.code.is_error)
  }

  parsed = parser.parse(source) catch e { return lay_out(file_name, source, e.findings, []) }
  analysis = checker.analyze(parsed)
  lay_out(file_name, source, analysis.findings, analysis.series)
}

fn lay_out(file_name: Str, source: Str, found: [Finding], series: [Summary]) -> Report {
  claim result.has_errors == found.any(finding => finding.code.is_error)

  errors = found.count(finding => finding.code.is_error)
  warnings = found.size - errors
  text = findings_text(file_name, source, found)
    + table_text(series)
    + "{errors.with_noun("error", "errors")}, {warnings.with_noun("warning", "warnings")}\n"
  Report { text, has_errors: errors > 0 }
}

fn table_text(series: [Summary]) -> Text {
  if series.is_empty() { return "" }

  var rows: List<List<Text>> = [["SERIES", "KIND", "FREQUENCY", "DEFINED"]]
  for summary in series {
    rows.push([
      summary.name,
      kind_text(summary.kind),
      cadence_text(summary.cadence),
      range_text(summary),
    ])
  }

  unicode.format_table(rows, []) + "\n"
}

fn kind_text(kind: Kind?) -> Text {
  known = kind else return "?"
  if known is :rate | :duration { "ratio ({known.name})" } else { known.name }
}

fn cadence_text(cadence: Cadence) -> Text {
  match cadence {
    :constant => "constant"
    :periodic(frequency) => frequency.name
    :unknown => "?"
  }
}

pub fn range_text(summary: Summary) -> Text {
  runs = summary.range else return "-"
  frequency = summary.cadence.frequency() else return "always"
  runs.map(run => frequency.span_text(run)).join(", ")
}

fn findings_text(file_name: Str, source: Str, found: [Finding]) -> Text {
  lines = scan.LineIndex(source)
  file = printf.replace_control_chars(file_name)
  var text = ""
  for finding in found.sorted_by(finding => finding.at) {
    position = lines.position(finding.at)
    severity = if finding.code.is_error { "error" } else { "warning" }
    text += "{file}:{position.line}:{position.column}: "
    text += "{severity}[{finding.code.label}]: {finding.message}\n"
    if not finding.help.is_empty() { text += "  help: {finding.help}\n" }
  }

  if found.is_empty() { text } else { text + "\n" }
}
