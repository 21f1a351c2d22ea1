// A 1 that's added means the same wherever it stands in its sum.
import random
import ./model { Kind }
import ./samples { analyze, errors, summary }
import ./sketches { pick }

// Writes a sum, with one more term at the position `at`, or else last. Each term has its sign.
fn sum_with(terms: [Text], extra: Str, at: Int) -> Text {
  var all: List<Text> = copy terms
  all.insert(min(at, all.size), extra)
  all.join(" ").trim_prefix("+ ")
}

test "a rate becomes a ratio just when 1 is added to it" {
  (extra, is_one_added) = each(
    ("+ 1", true),
    ("+ 1.0", true),
    ("+ 100%", true),
    ("+ (1)", true),
    ("- 1", false),
    ("+ -1", false),
    ("+ 1%", false),
    ("+ 1.02", false),
    ("+ 1 / 12", false),
  )
  rates = each("+ churn", "- churn", "+ churn,- revenue / bank", "+ churn,- churn[-1],+ 2%")
  factor = sum_with(rates.split(',').map(term => "{term}"), extra, at: each(0..4))
  expect summary("x = {factor}").kind == if is_one_added { Kind.ratio } else { Kind.rate }
  expect errors("x = sum(bank * ({factor}), year)")
    == if is_one_added { "invalid-rollup" } else { "" }
}

test "a running total with a 1 in it is a balance" {
  kept = each("x[-1]", "x[-1] * 0.97", "x[-1] * (churn + 1)", "start")
  total = sum_with(["+ {kept}", "- revenue"], "+ 1", at: each(0..3))
  formula = each("{total}", "max({total}, 0)", "({total}) * (1 - churn)")
  lines = "x = {formula}\nstart = x[-1]\nopening x"
  expect errors(lines) == "" and summary(lines).kind == :balance
}

test "a ratio with a 1 in it is no running total, even if it builds on its own past" {
  kept = sum_with(["- y[-1] * 0.5", "- revenue / x[-1]"], "+ 1", at: each(0..3))
  lines = "y = {kept}\nx = x[-1] * y + revenue\nopening x\nopening y"
  expect errors(lines) == "" and summary(lines, "y").kind == :ratio
}

// Three series that read each other. The seed chooses all but where each 1 stands.
fn random_model(seed: Int, edit places: random.Rng) -> Text {
  var rng = random.new(seed), lines = "opening bank\n"
  for (name, earlier) in [("x", "revenue"), ("y", "x"), ("z", "y")] {
    values: List<Text> = ["revenue", "churn", "margin", "x[-1]", "y[-1] * 0.9", "z[-1]", earlier]
    (own, other) = ("+ {name}[-1]", "{pick(edit rng, ["+", "-"])} {pick(edit rng, values)}")
    total = sum_with([own, other], "+ 1", places.below(3))
    factor =
      sum_with([pick(edit rng, ["- churn", "+ revenue / x[-1]", other])], "+ 1", places.below(2))
    shapes: List<Text> = [
      total,
      factor,
      "({total}) * ({factor})",
      "max({total}, {pick(edit rng, values)})",
      "{name}[-1] * ({factor}) + revenue",
      "{pick(edit rng, values)} * ({factor})",
    ]

    head = pick(edit rng, ["", "", "", "", "", ": flow", ": balance"])
    lines += "{name}{head} = {pick(edit rng, shapes)}\nopening {name}\n"
    if rng.below(6) == 0 {
      lines += "{name} to 2027-03 = {pick(edit rng, ["revenue", "bank", "0"])}\n"
    }
  }

  lines
}

test "moving a 1 within its sum changes neither the table nor the errors" {
  set_time_limit(120s)
  var places = random.new(1), passed = 0
  for seed in 0..6000 {
    (lines, moved) = (random_model(seed, edit places), random_model(seed, edit places))
    expect (moved, analyze(moved).series, errors(moved))
      == (moved, analyze(lines).series, errors(lines))
    if errors(lines) == "" { passed += 1 }
  }

  expect passed >= 300
}
