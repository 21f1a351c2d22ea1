// Helpers for tests, which add a few lines to a small model and look at what's found.
import ./checker { Analysis, Summary }
import ./model { Kind }
import ./parser
import ./report

const preamble = """
  timeline 2027 to 2028
  input revenue: monthly flow
  input hires: quarterly flow
  input bank: monthly balance
  input debt: monthly balance
  input staff: quarterly balance
  input margin: monthly ratio
  input tax: quarterly ratio
  input churn: monthly rate
  input floor: balance
  """

pub fn analyze(lines: Str) -> Analysis {
  source = if lines.starts_with("timeline") { "{lines}" } else { "{preamble}\n{lines}" }
  checker.analyze(parser.parse(source))
}

pub fn passes(analysis: Analysis) -> Bool { not analysis.findings.any(each => each.code.is_error) }

pub fn summary(lines: Str, name: Str = "x") -> Summary {
  analyze(lines).series.first_where(series => series.name == name) else panic("it's not defined")
}

// The kind of x, in a model that has to be free of errors.
pub fn kind(lines: Str) -> Kind? {
  expect errors(lines) == ""
  summary(lines).kind
}

pub fn range(lines: Str, name: Str = "x") -> Text { report.range_text(summary(lines, name)) }

pub fn messages(lines: Str) -> List<Text> {
  analyze(lines).findings.map(finding => "{finding.code.label}: {finding.message}")
}

// The labels of the errors alone.
pub fn errors(lines: Str) -> Text {
  analyze(lines).findings.filter(each => each.code.is_error).map(each => each.code.label).join(" ")
}
