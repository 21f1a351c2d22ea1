// Rewrites a model's lines in ways that mustn't get it past the checker.
import random
import ./balance_worlds
import ./period_worlds
import ./samples { analyze, passes }
import ./sketches { Line, World, pick }

fn random_world(seed: Int, has_ytd: Bool) -> World {
  has_phases = seed % 4 < 2
  if seed % 2 == 0 {
    period_worlds.random_world(seed, has_phases, has_ytd)
  } else {
    balance_worlds.random_world(seed, has_phases, has_ytd)
  }
}

// Cuts one line of a series in two, between two of its periods. An undated line may stay so.
fn cut(take world: World, index: Int, edit rng: random.Rng) -> World {
  covered = world.covered(world.series[index])
  if covered.is_empty() { return world }

  edit sketch = world.series[index]
  var lines = sketch.lines()
  at = rng.below(lines.size)
  (starts, line) = (covered[at], copy lines[at])
  if starts.size < 2 { return world }

  month = starts[1 + rng.below(starts.size - 1)]
  if line.is_dated() or (lines.size == 1 and rng.below(2) == 0) {
    lines[at].to = month - 1
    lines.push(Line { ..line, from: month })
  } else {
    // A dated line may have some of this period's months, and they can't be named twice.
    end = month + sketch.length - 1
    if lines.any(
      each => each.is_dated() and (each.from else 0) <= end and month <= (each.to else end)
    ) {
      return world
    }

    lines.push(Line { ..line, from: month, to: end })
  }

  (sketch.from, sketch.to, sketch.others) = (lines[0].from, lines[0].to, copy lines[1..])
  world
}

// Returns whether the model passed, both before and after.
fn check_cutting(seed: Int, has_ytd: Bool) -> (Bool, Bool) {
  var rng = random.new(seed), world = random_world(seed, has_ytd)
  before = analyze(world.text())
  for index in 0..world.series.size {
    for _ in 0..pick(edit rng, [0, 1, 1, 2]) { world = cut(world, index, edit rng) }
  }

  after = analyze(world.text())
  wrongly_passed = if passes(after) and not passes(before) { world.text() } else { "" }
  expect wrongly_passed == ""

  // A cut can leave a phase with no value, which is an error. Nothing else may change.
  expect not passes(before)
    or after.findings.all(each => each.code is :never_defined | :beyond_timeline)
  for index, summary in after.series {
    if summary.range is not none and before.series[index].range is not none {
      expect summary == before.series[index]
    }
  }

  (passes(before), passes(after))
}

test "cutting a line into phases never makes a refused model pass, or changes a range" {
  set_time_limit(120s)
  has_ytd = each(false, true)
  var counts = Map<(Bool, Bool), Int>()
  for seed in 0..6000 { counts.increment(check_cutting(seed, has_ytd)) }

  expect counts[(true, true)] >= 300 and counts[(false, false)] >= 300
}

// Returns whether the model passed.
fn check_order(seed: Int, has_ytd: Bool) -> Bool {
  var rng = random.new(seed)
  var lines = random_world(seed, has_ytd).text().lines().map(line => "{line}")
  expected = analyze(lines.join("\n"))
  for _ in 0..3 {
    rng.shuffle(edit lines[1..])
    text = lines.join("\n")
    shuffled = analyze(text)
    expect (text, passes(shuffled)) == (text, passes(expected))
    expect not passes(expected) or shuffled.series.all(summary => expected.series.has(summary))
  }

  passes(expected)
}

test "the order of lines changes neither whether a model passes nor its rows" {
  set_time_limit(120s)
  has_ytd = each(false, true)
  var passed = 0
  for seed in 0..4000 {
    if check_order(seed, has_ytd) { passed += 1 }
  }

  expect passed >= 300
}

// `stet test --for 5m` keeps drawing these.
test "neither cutting nor reordering lines gets a model from any seed past the checker" (
  seed: u32,
) {
  has_ytd = each(false, true)
  _ = check_cutting(seed, has_ytd)
  _ = check_order(seed, has_ytd)
}
