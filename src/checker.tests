// Compares the checker with a slow, plain reading of the rules, on small random models. The plain
// reading knows a period only as its first month and its length, and calls nothing of the
// checker's.
import ./parser
import ./period_worlds { random_world }
import ./samples { passes }
import ./sketches {
  Node, Sketch, World, are_a_change, converted_starts, starts_so_far, without_changes,
}

// Each series and period that a formula reads, for one of its own periods.
fn needs(world: World, node: Node, length: Int, start: Int) -> List<(Int, Int)> {
  match node {
    :name(target, _) if world.series[target].length == 0 => []
    :name(target, offset) => [(target, start + offset * length)]
    :window(_, target, first, last) => {
      List.filled_by(last - first + 1, n => (target, start + (first + n) * length))
    }
    :converted(function, from, inner) => {
      converted_starts(function, from, length, start)
        .flat_map(each => needs(world, inner, from, each))
    }
    :ytd(inner) => starts_so_far(length, start).flat_map(each => needs(world, inner, length, each))
    else => node.children().flat_map(child => needs(world, child, length, start))
  }
}

// What each period of a series needs, which is only what its own line reads.
fn all_needs(world: World, index: Int) -> List<(Int, List<(Int, Int)>)> {
  sketch = world.series[index]
  var all = List<(Int, List<(Int, Int)>)>()
  for at, starts in world.covered(sketch) {
    formula = sketch.lines()[at].formula
    all += starts.map(start => {
      (start, formula.map(node => needs(world, node, sketch.length, start)) else [])
    })
  }

  all
}

// Whether a line has no period, or one between two others has no line.
fn has_bad_periods(world: World, sketch: Sketch) -> Bool {
  own = world.own(sketch)
  world.covered(sketch).any(starts => starts.is_empty())
    or (own is [first, .., last] and last - first != (own.size - 1) * sketch.length)
}

fn mixes_frequencies(world: World, node: Node, length: Int) -> Bool {
  match node {
    :name(target, _) => not [0, length].has(world.series[target].length)
    :converted(_, from, inner) => mixes_frequencies(world, inner, from)
    else => node.children().any(child => mixes_frequencies(world, child, length))
  }
}

fn depends(world: World, reader: Int, target: Int, steps: Int = 4) -> Bool {
  sketch = world.series[reader]
  needed = sketch.formulas().flat_map(formula => needs(world, formula, sketch.length, 2028 * 12))
  targets = Set.of(needed.map(need => need.0))
  steps > 0 and targets.any(each => each == target or depends(world, each, target, steps - 1))
}

// Whether a node is a year-to-date total or a moving total of two or more periods, or has one in it
// that isn't scaled. With `only_ytd`, a moving total doesn't count.
fn overlaps(world: World, node: Node, only_ytd: Bool = false, steps: Int = 4) -> Bool {
  match node {
    :window("sum", _, first, last) if first < last and not only_ytd => true
    :ytd(_) => true
    :name(target, _) | :window(_, target, _, _) => {
      steps > 0
        and world.series[target].formulas().any(own => overlaps(world, own, only_ytd, steps - 1))
    }
    :product(_) => false
    :terms([one, other])
      if are_a_change(one, other)
        and (one.value, other.value) is (:name(_, a), :name(_, b))
        and (a == b + 1 or b == a + 1) => false
    else => node.children().any(child => overlaps(world, child, only_ytd, steps))
  }
}

// Whether a node sums what overlaps, or spreads what overlaps because of a year-to-date total.
fn sums_overlap(world: World, node: Node) -> Bool {
  is_refused = match node {
    :window("sum", target, _, _) => overlaps(world, :name(target, 0))
    :converted("sum", _, inner) | :ytd(inner) => overlaps(world, inner)
    :converted("spread", _, inner) => overlaps(world, inner, only_ytd: true)
    else => false
  }

  is_refused or node.children().any(child => sums_overlap(world, child))
}

// The parts whose values pass into a node, whole or as a share.
fn kept_parts(node: Node) -> List<Node> {
  match node {
    :product(product) => [product.main]
    :terms(terms) => without_changes(terms)
    else => node.children()
  }
}

fn keeps(world: World, node: Node, series: Int, steps: Int = 4) -> Bool {
  if node is :name(target, _) | :window(_, target, _, _) {
    if target == series { return true }
    return steps > 0
      and world.series[target].formulas().any(own => keeps(world, own, series, steps - 1))
  }

  kept_parts(node).any(part => keeps(world, part, series, steps))
}

// Whether a series' value passes into a node by way of another period.
fn keeps_past(world: World, node: Node, series: Int, steps: Int = 8) -> Bool {
  match node {
    :name(target, 0) => {
      steps > 0
        and world.series[target].formulas().any(own => keeps_past(world, own, series, steps - 1))
    }
    :name(_, _) | :window(_, _, _, _) | :converted(_, _, _) | :ytd(_) => keeps(world, node, series)
    else => kept_parts(node).any(part => keeps_past(world, part, series, steps))
  }
}

// Whether a node in a series' formula adds what overlaps to that series' own past.
fn piles_up_overlap(world: World, node: Node, series: Int) -> Bool {
  parts = kept_parts(node)
  if node is :terms(_) and parts is [one, other] {
    if keeps(world, one, series) and overlaps(world, other) { return true }
    if keeps(world, other, series) and overlaps(world, one) { return true }
  }

  parts.any(part => piles_up_overlap(world, part, series))
}

fn totals_overlap(world: World) -> Bool {
  for index, sketch in world.series {
    for formula in sketch.formulas() {
      if sums_overlap(world, formula) { return true }
      if piles_up_overlap(world, formula, index) and keeps_past(world, :name(index, 0), index) {
        return true
      }
    }
  }

  false
}

// Works out values until no more can be, and returns each series' defined periods. With
// `is_generous`, every opening and closing value that could be wanted is there, so only a circle
// can leave anything out.
fn work_out(world: World, is_generous: Bool) -> List<List<Int>> {
  own = world.series.map(sketch => world.own(sketch))
  given = world.series.map(sketch => world.given(sketch))
  wanted = List.filled_by(own.size, index => all_needs(world, index))
  var values = Set<(Int, Int)>()
  loop {
    count = values.size
    for index, periods in wanted {
      for (start, cells) in periods {
        if values.has((index, start)) { continue }

        has_all = cells.all(((target, needed)) => {
          values.has((target, needed))
            or given[target].has(needed)
            or (is_generous and not own[target].has(needed))
        })

        if has_all { values.add((index, start)) }
      }
    }

    if values.size == count { break }
  }

  List.filled_by(own.size, index => own[index].filter(start => values.has((index, start))))
}

// Whether any formula needs a period that its target doesn't have, and which passes the test.
fn lacks(world: World, test: fn(Int, Int, Int) -> Bool) -> Bool {
  has = world.series.map(sketch => world.own(sketch) + world.given(sketch))
  for reader in 0..world.series.size {
    for (target, start) in all_needs(world, reader).flat_map(each => each.1) {
      if not has[target].has(start) and test(reader, target, start) { return true }
    }
  }

  false
}

fn reported_starts(runs: [Span], length: Int) -> List<Int> {
  runs.flat_map(run => List.filled_by(run.last - run.first + 1, n => (run.first + n) * length))
}

// Compares everything that's reported about a world's periods, and names how it turned out.
fn compare(world: World) -> Str {
  analysis = analyze(parser.parse(world.text()))
  labels = analysis.findings.map(finding => finding.code.label)
  is_mixed = world.series.any(sketch => {
    sketch.formulas().any(formula => mixes_frequencies(world, formula, sketch.length))
  })

  expect labels.has("mixed-periods") == is_mixed
  if is_mixed { return "mixed" }

  is_misplaced = world.series.any(sketch => has_bad_periods(world, sketch))
  expect labels.has("bad-periods") == is_misplaced
  if is_misplaced { return "bad-periods" }

  defined = work_out(world, is_generous: false)
  for index, summary in analysis.series {
    length = world.series[index].length
    expect (summary.cadence.frequency()?.months else 0) == length
    runs = summary.range else continue
    expect reported_starts(runs, length) == defined[index]
  }

  is_circular = work_out(world, is_generous: true) != world.series.map(sketch => world.own(sketch))
  expect labels.has("circular") == is_circular
  if is_circular { return "circular" }

  has_overlap = totals_overlap(world)
  expect labels.has("invalid-rollup") == has_overlap

  lacks_opening = lacks(world, (reader, target, start) => {
    start < world.own(world.series[target])[0] and depends(world, target, reader)
  })

  expect labels.has("missing-opening") == lacks_opening
  if lacks_opening { return "missing-opening" }
  if has_overlap { return "overlap" }

  var has_empty = false
  for index, sketch in world.series {
    for starts in world.covered(sketch) {
      if not starts.any(start => defined[index].has(start)) { has_empty = true }
    }
  }

  expect passes(analysis) == not has_empty
  if has_empty { return "never-defined" }

  is_beyond = lacks(world, (_, target, start) => {
    start < world.first_month or start + world.series[target].length - 1 > world.last_month
  })

  expect labels.has("beyond-timeline") == is_beyond
  expect analysis.series.all(summary => summary.range is not none)
  if is_beyond { "warned" } else { "clean" }
}

// What a world has of the features that could be left undrawn by mistake.
fn features(world: World) -> List<Text> {
  var found = List<Text>()
  if world.text().contains("* s4") { found.push("constant") }
  for sketch in world.series {
    if sketch.to is not none { found.push("to") }
    if not sketch.declares_length { found.push("inferred frequency") }
    if sketch.formula is some(formula) { found += formula.shapes() }
  }

  found
}

test "ranges, circles, gaps, overlaps and mixed frequencies match the plain reading" {
  set_time_limit(120s)
  var outcomes = Map<Text, Int>(), passed = Map<Text, Int>()
  for seed in 0..6000 {
    world = random_world(seed)
    outcome = compare(world)
    outcomes.increment(outcome)
    if outcome is "warned" | "clean" {
      for feature in features(world) { passed.increment(feature) }
    }
  }

  expect outcomes.size == 7 and outcomes.all((_, count) => count >= 30)
  expect passed.size == 22 and passed.all((_, count) => count >= 30)
}

test "models with phases, and their holes, match the plain reading" {
  set_time_limit(120s)
  var outcomes = Map<Text, Int>()
  for seed in 0..6000 {
    outcomes.increment(compare(random_world(seed, has_phases: true)))
  }

  expect outcomes.size == 8 and outcomes.all((_, count) => count >= 30)
}

test "models with year-to-date totals match the plain reading" {
  set_time_limit(120s)
  var outcomes = Map<Text, Int>(), passed = Map<Text, Int>()
  for seed in 0..6000 {
    world = random_world(seed, has_phases: seed % 2 == 0, has_ytd: true)
    outcome = compare(world)
    outcomes.increment(outcome)
    if outcome is "warned" | "clean" {
      for feature in features(world) { passed.increment(feature) }
    }
  }

  expect outcomes.size == 8 and outcomes.all((_, count) => count >= 30)
  expect passed["ytd of a name"] >= 30 and passed["ytd of a formula"] >= 30
}

// `stet test --for 5m` keeps drawing these.
test "a model from any seed matches the plain reading" (seed: u32) {
  _ = compare(random_world(seed, has_phases: each(false, true), has_ytd: each(false, true)))
}
