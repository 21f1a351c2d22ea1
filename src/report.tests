// Throws formulas of every shape at the checker, most of them nonsense.
import random
import ./samples { analyze, passes }
import ./sketches { pick }

const names: List<Text> = ["a", "b", "c", "flow", "stock", "share", "speed", "fixed", "q_flow"]

const inputs = """
  timeline 2027-02 to 2028-12
  input flow: monthly flow
  input stock: monthly balance from 2027-04
  input share: monthly ratio
  input speed: monthly rate
  input fixed: balance
  input q_flow: quarterly flow

  """

fn random_formula(edit rng: random.Rng, depth: Int, has_ytd: Bool) -> Text {
  if has_ytd and rng.below(8) == 0 { return "ytd({random_formula(edit rng, depth, has_ytd)})" }

  name = pick(edit rng, names)
  if depth == 0 {
    return pick(edit rng, [name, name, name, "{name}[-1]", "{name}[-1]", "{name}[+1]", "1", "5%"])
  }

  left = random_formula(edit rng, depth - 1, has_ytd)
  right = random_formula(edit rng, rng.below(depth), has_ytd)
  method = pick(edit rng, ["sum", "average", "max"])
  conversion = pick(edit rng, [method, "last", "spread", "repeat"])
  unit = pick(edit rng, ["month", "quarter", "year"])
  pick(edit rng, [
    "{left} + {right}",
    "{left} - {right}",
    "({left}) * {right}",
    "{left} / -({right})",
    "min({left}, {right})",
    "{method}({name}[-2..-1])",
    "{conversion}({left}, {unit})",
  ])
}

fn random_model(seed: Int, has_phases: Bool, has_ytd: Bool) -> Text {
  var rng = random.new(seed), text = "{inputs}"
  for name in ["a", "b", "c"] {
    head = pick(edit rng, ["", "", "", "", ": monthly", ": balance", ": flow", " from 2028"])
    text += "{name}{head} = {random_formula(edit rng, rng.below(3), has_ytd)}\n"
    if has_phases and rng.below(2) == 0 {
      end = pick(edit rng, ["2027", "2027", "2027-07"])
      text += pick(edit rng, [
        "{name} to {end} = {random_formula(edit rng, rng.below(2), has_ytd)}\n",
        "input {name}: {pick(edit rng, ["flow", "balance", "monthly ratio"])} to {end}\n",
      ])
    }

    if rng.below(3) == 0 {
      text += "{pick(edit rng, ["opening", "opening", "closing"])} {name}\n"
    }
  }

  text
}

test "a model either has an error, or has a kind and some periods for every series" {
  set_time_limit(120s)
  (has_phases, has_ytd) = (each(false, true), each(false, true))
  var passed = 0
  for seed in 0..20_000 {
    analysis = analyze(random_model(seed, has_phases, has_ytd))
    if not passes(analysis) { continue }

    passed += 1
    for summary in analysis.series {
      expect summary.kind is not none and summary.cadence != :unknown
      expect summary.range is some(runs) and runs.is_empty() == (summary.cadence == :constant)
    }
  }

  expect passed >= if has_phases { 100 } else { 500 }
}

test "a damaged model gets a report" (seed: u16, position: u16, inserted: Text, removed: u8) {
  text = random_model(seed, has_phases: each(false, true), has_ytd: each(false, true))
  at = Int(position) % text.size
  damaged = text[..at] + inserted + text[min(at + removed % 4, text.size)..]
  report = check("model", damaged)
  expect report.has_errors == report.text.contains(": error[")
}
