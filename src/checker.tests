// Compares the checker with a slow, plain reading of the rules, on small random models. The plain
// reading knows a period only as its first month and its length, and calls nothing of the
// checker's.
import random
import ./parser

// A reference to `target`. With no function it's shifted by `offset`. With one, it's a window of
// two periods from `offset` if the two series' frequencies are the same, and otherwise a
// conversion.
type Term { target: Int, offset: Int, function: Text }

// A series whose periods are `length` months long. It's an input if it has no terms.
type Sketch { length: Int, first_month: Int, openings: Int, closings: Int, terms: List<Term> }

type World { kind: Text, first_month: Int, last_month: Int, series: List<Sketch> }

fn pick<T: Copy>(edit rng: random.Rng, choices: [T]) -> T { choices[rng.below(choices.size)] }

fn random_world(seed: Int, kind: Str, rollups: [Str], windows: [Str]) -> World {
  var rng = random.new(seed)
  first_month = 2027 * 12 + pick(edit rng, [0, 0, 1, 5, 9])
  last_month = 2029 * 12 + pick(edit rng, [-1, -1, 1, 4])
  var world = World { kind, first_month, last_month, series: [] }
  lengths = List.filled_by(4, _ => pick(edit rng, [1, 1, 1, 3, 3, 12]))
  for index, length in lengths {
    var terms = List<Term>()
    for _ in 0..if index == 0 { 0 } else { pick(edit rng, [0, 1, 1, 2, 2]) } {
      target = if rng.below(4) == 0 { rng.below(4) } else { rng.below(index) }
      function = if lengths[target] == length {
        if rng.below(4) == 0 { pick(edit rng, windows) } else { "" }
      } else if rng.below(20) == 0 {
        ""  // The conversion is forgotten.
      } else if lengths[target] < length {
        pick(edit rng, rollups)
      } else {
        "repeat"
      }

      terms.push(Term { target, offset: pick(edit rng, [-2, -1, -1, -1, 0, 0, 1]), function })
    }

    world.series.push(Sketch {
      length,
      first_month: first_month + pick(edit rng, [0, 0, 0, 2]),
      openings: pick(edit rng, [0, 1, 2, 2]),
      closings: pick(edit rng, [0, 0, 1]),
      terms,
    })
  }

  world
}

fn month_text(month: Int) -> Text { "{month / 12}-{(month % 12 + 1).zero_pad(2)}" }

fn signed(offset: Int) -> Text {
  if offset > 0 { "+{offset}" } else { "{offset}" }
}

table words(length: Int) -> (Str, Str) {
  1    => ("monthly", "month")
  3    => ("quarterly", "quarter")
  else => ("yearly", "year")
}

fn World.text(self) -> Text {
  var text = "timeline {month_text(@first_month)} to {month_text(@last_month)}\n"
  for index, sketch in @series {
    head = "s{index}: {words(sketch.length).0} {@kind} from {month_text(sketch.first_month)}"
    formula = sketch.terms.map(term => @term_text(sketch, term)).join(" + ")
    text += if sketch.terms.is_empty() { "input {head}\n" } else { "{head} = {formula}\n" }

    given = @given(sketch)
    if sketch.openings > 0 { text += "opening s{index} from {month_text(given[0])}\n" }
    if sketch.closings > 0 { text += "closing s{index}\n" }
  }

  text
}

fn World.term_text(self, reader: Sketch, term: Term) -> Text {
  if term.function == "" { return "s{term.target}[{signed(term.offset)}]" }
  if @series[term.target].length == reader.length {
    return "{term.function}(s{term.target}[{signed(term.offset)}..{signed(term.offset + 1)}])"
  }

  "{term.function}(s{term.target}, {words(reader.length).1})"
}

fn starts_between(length: Int, first_month: Int, last_month: Int) -> List<Int> {
  var starts = List<Int>()
  for month in first_month..=last_month {
    if month % length == 0 and month + length - 1 <= last_month { starts.push(month) }
  }

  starts
}

fn World.own(self, sketch: Sketch) -> List<Int> {
  starts_between(sketch.length, sketch.first_month, @last_month)
}

fn World.given(self, sketch: Sketch) -> List<Int> {
  own = @own(sketch)
  List.filled_by(sketch.openings, n => own[0] - (sketch.openings - n) * sketch.length)
    + List.filled_by(sketch.closings, n => own[own.size - 1] + (n + 1) * sketch.length)
}

fn World.needs(self, reader: Sketch, start: Int, term: Term) -> List<Int> {
  length = @series[term.target].length
  if term.function == "" { return [start + term.offset * length] }
  if length == reader.length {
    return [term.offset, term.offset + 1].map(n => start + n * length)
  }

  if term.function == "repeat" { return [start - start % length] }
  if term.function == "last" { return [start + reader.length - length] }
  starts_between(length, start, start + reader.length - 1)
}

fn World.mixes_frequencies(self) -> Bool {
  @series.any(sketch => {
    sketch.terms.any(term => term.function == "" and @series[term.target].length != sketch.length)
  })
}

fn World.depends(self, reader: Int, target: Int, steps: Int = 4) -> Bool {
  steps > 0 and @series[reader].terms.any(term => {
    term.target == target or @depends(term.target, target, steps - 1)
  })
}

// `moments` has each value that could be worked out, as the month ends of the inputs that are in
// it.
type Values { moments: Map<(Int, Int), Set<Int>> = Map(), sums_across_time: Bool = false }

fn Values.merge(edit self, parts: [Set<Int>], is_sum: Bool) -> Set<Int> {
  var merged = Set<Int>()
  for part in parts {
    if is_sum and merged.size > 0 and part.size > 0 and part != merged { @sums_across_time = true }
    merged.add_all(part)
  }

  merged
}

// Works out values until no more can be. With `is_generous`, every opening and closing value that
// could be wanted is there, so only a circle can leave anything out.
fn World.work_out(self, is_generous: Bool) -> Values {
  var values = Values {}
  for index, sketch in @series {
    own = @own(sketch)
    around = starts_between(sketch.length, @first_month - 48, @last_month + 48)
    for start in if is_generous { around } else { @given(sketch) } {
      if not own.has(start) { values.moments[(index, start)] = Set() }
    }
  }

  loop {
    count = values.moments.size
    for index, sketch in @series {
      for start in @own(sketch) { @work_out_period(index, start, edit values) }
    }

    if values.moments.size == count { return values }
  }
}

fn World.work_out_period(self, index: Int, start: Int, edit values: Values) {
  sketch = @series[index]
  if values.moments.has((index, start)) { return }

  var terms = List<Set<Int>>()
  if sketch.terms.is_empty() { terms.push(Set.of([start + sketch.length])) }
  for term in sketch.terms {
    var parts = List<Set<Int>>()
    for needed in @needs(sketch, start, term) {
      parts.push(values.moments.get((term.target, needed)) else return)
    }

    terms.push(values.merge(parts, is_sum: term.function == "sum"))
  }

  total = values.merge(terms, is_sum: true)
  values.moments[(index, start)] = total
}

fn World.defined(self, index: Int, values: Values) -> List<Int> {
  @own(@series[index]).filter(start => values.moments.has((index, start)))
}

// Whether any formula needs a period that its target doesn't have, and which passes the test.
fn World.lacks(self, test: fn(Int, Int, Int) -> Bool) -> Bool {
  for reader, sketch in @series {
    for term in sketch.terms {
      has = @own(@series[term.target]) + @given(@series[term.target])
      needed = @own(sketch).flat_map(start => @needs(sketch, start, term))
      if needed.any(start => not has.has(start) and test(reader, term.target, start)) {
        return true
      }
    }
  }

  false
}

fn reported_starts(runs: [Span], length: Int) -> List<Int> {
  runs.flat_map(run => List.filled_by(run.last - run.first + 1, n => (run.first + n) * length))
}

// Compares everything that's reported about a world of ratios, and names how it turned out.
fn compare(world: World) -> Str {
  analysis = analyze(parser.parse(world.text()))
  labels = analysis.findings.map(finding => finding.code.label)
  expect labels.has("mixed-periods") == world.mixes_frequencies()
  if world.mixes_frequencies() { return "mixed" }

  (values, generous) = (world.work_out(is_generous: false), world.work_out(is_generous: true))
  for index, summary in analysis.series {
    runs = summary.range else continue
    expect reported_starts(runs, world.series[index].length) == world.defined(index, values)
  }

  indexes = [0, 1, 2, 3]
  is_circular = indexes.any(each => world.defined(each, generous) != world.own(world.series[each]))
  expect labels.has("circular") == is_circular
  if is_circular { return "circular" }

  lacks_opening = world.lacks((reader, target, start) => {
    world.depends(target, reader) and start < world.own(world.series[target])[0]
  })

  expect labels.has("missing-opening") == lacks_opening
  if lacks_opening { return "missing-opening" }

  has_empty = indexes.any(index => world.defined(index, values).is_empty())
  expect analysis.findings.any(finding => finding.code.is_error) == has_empty
  if has_empty { return "never-defined" }

  is_beyond = world.lacks((_, target, start) => {
    start < world.first_month or start + world.series[target].length - 1 > world.last_month
  })

  expect labels.has("beyond-timeline") == is_beyond
  expect analysis.series.all(summary => summary.range is not none)
  if is_beyond { "warned" } else { "clean" }
}

test "ranges, circles, gaps and mixed frequencies match the plain reading" {
  var outcomes = Map<Text, Int>()
  for seed in 0..3000 {
    outcomes.increment(compare(random_world(seed, "ratio", ["last", "max"], ["average", "min"])))
  }

  expect outcomes.size == 6 and outcomes.all((_, count) => count >= 30)
}

test "no model that sums a balance across time is accepted" {
  var accepted = 0, harmful = 0
  for seed in 0..3000 {
    world = random_world(seed, "balance", ["last", "average", "sum"], ["average", "sum"])
    if world.mixes_frequencies() { continue }

    has_error = analyze(parser.parse(world.text())).findings.any(finding => finding.code.is_error)
    if world.work_out(is_generous: false).sums_across_time {
      expect has_error
      harmful += 1
    }

    if not has_error { accepted += 1 }
  }

  expect accepted >= 300 and harmful >= 300
}
