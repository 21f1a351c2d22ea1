// Draws models of balances and flows, with formulas of every shape. Most make sense, and now and
// then a balance slips in where a flow belongs.
import random
import ./sketches { Effect, Line, Node, Product, Sketch, Term, World, are_a_change, pick }

type Drawing {
  rng: random.Rng,
  series: List<Sketch>,
  has_phases: Bool,
  has_ytd: Bool,
  reader: Int = 0,
}

pub fn random_world(seed: Int, has_phases: Bool = false, has_ytd: Bool = false) -> World {
  constant = Sketch { kind: "balance", length: 0 }
  var drawing = Drawing { rng: random.new(seed), series: [constant], has_phases, has_ytd }
  for length in [1, 3, 12] {
    for kind in ["balance", "flow", "ratio", "rate", "duration"] {
      drawing.series.push(Sketch { kind, length })
    }
  }

  first = drawing.series.size
  usual_length = pick(edit drawing.rng, [1, 1, 3, 12])
  for _ in 0..=drawing.rng.below(3) {
    drawing.series.push(Sketch {
      kind: pick(edit drawing.rng, ["balance", "balance", "flow"]),
      length: pick(edit drawing.rng, [usual_length, usual_length, usual_length, 1, 3]),
      declares_kind: drawing.rng.below(3) == 0,
      openings: 4,
      closings: 2,
    })
  }

  for index in first..drawing.series.size {
    drawing.reader = index
    (kind, length) = (drawing.series[index].kind, drawing.series[index].length)
    drawing.series[index].formula = drawing.node(kind, length, 1 + drawing.rng.below(2))
    if has_phases and drawing.rng.below(4) > 0 {
      depth = pick(edit drawing.rng, [0, 0, 1])
      formula: Node? = if drawing.rng.below(4) == 0 {
        none
      } else {
        drawing.node(kind, length, depth)
      }

      drawing.series[index].others.push(Line { formula, from: 2028 * 12, to: 2029 * 12 - 1 })
    }
  }

  World { first_month: 2027 * 12, last_month: 2030 * 12 - 1, series: drawing.series }
}

fn Drawing.node(edit self, wanted: Str, length: Int, depth: Int) -> Node {
  kind = if @rng.below(20) == 0 { "balance" } else { wanted }
  if @has_ytd and length < 12 and @rng.below(if kind == "flow" { 3 } else { 20 }) == 0 {
    return :ytd(@node(kind, length, @rng.below(depth + 1)))
  }

  if depth == 0 { return @reference(kind, length) }

  match @rng.below(10) {
    0..=4 => @sum(kind, length, depth)
    5 => {
      choices = List.filled_by(2, _ => @node(kind, length, @rng.below(depth)))
      :extreme(pick(edit @rng, ["min", "max"]), choices)
    }
    6 | 7 => @product(kind, length, depth - 1)
    else => {
      from = pick(edit @rng, [1, 3, 12].filter(each => each != length))
      :converted(@conversion(kind, from, length), from, @node(kind, from, depth - 1))
    }
  }
}

fn Drawing.conversion(edit self, kind: Str, from: Int, length: Int) -> Text {
  if kind == "flow" or @rng.below(10) == 0 {
    return if from < length { "sum" } else { "spread" }
  }

  if from > length { "repeat" } else { pick(edit @rng, ["last", "last", "average", "max"]) }
}

fn Drawing.sum(edit self, kind: Str, length: Int, depth: Int) -> Node {
  var terms: List<Term> = [Term { value: @node(kind, length, @rng.below(depth)) }]
  for _ in 0..=@rng.below(2) {
    added: List<Term> = match @rng.below(8) {
      0 => [Term { value: :number }]
      1 => {
        changed = @target("balance", length)
        earlier = Node.name(changed, pick(edit @rng, [-1, -1, -3]))
        [Term { value: :name(changed, 0) }, Term { value: earlier, is_negative: true }]
      }
      else => {
        value = @node(pick(edit @rng, [kind, kind, "flow"]), length, @rng.below(depth))
        [Term { value, is_negative: @rng.below(3) == 0 }]
      }
    }

    if not is_ambiguous(terms + added) { terms += added }
  }

  // Parentheses around one name are no sum, and would hide a change from `are_a_change`.
  if terms is [only] { return only.value }

  @rng.shuffle(edit terms)
  :terms(terms)
}

// Whether a term could be part of either of two changes, as in `a + a[-1] - a[-2]`. The parser's
// tests cover those.
fn is_ambiguous(terms: [Term]) -> Bool {
  terms.any(term => terms.count(other => are_a_change(term, other)) > 1)
}

fn Drawing.product(edit self, kind: Str, length: Int, depth: Int) -> Node {
  (ratio, rate) = (@name("ratio", length), @name("rate", length))
  duration = @name("duration", length)
  var effect = Effect.scales, main_kind = kind, others = List<(Text, Node)>()
  match @rng.below(8) {
    0 => others.push(("/", :number))
    1 => others.push((pick(edit @rng, ["*", "/"]), ratio))
    2 => {
      var growth: List<Term> = [Term { value: :number }, Term { value: rate }]
      @rng.shuffle(edit growth)
      others.push(("*", :terms(growth)))
    }
    3 => {
      both = @node(pick(edit @rng, ["balance", "flow"]), length, depth)
      others = [("*", both), ("/", both)]
    }
    _ if kind == "flow" => {
      (effect, main_kind) = (:makes_flow, "balance")
      others.push(if @rng.below(2) == 0 { ("*", rate) } else { ("/", duration) })
    }
    else => {
      (effect, main_kind) = (:makes_balance, "flow")
      others.push(if @rng.below(2) == 0 { ("/", rate) } else { ("*", duration) })
    }
  }

  main = @node(main_kind, length, depth)
  :product(Product { effect, main, others, is_main_last: @rng.below(4) == 0 })
}

fn Drawing.reference(edit self, kind: Str, length: Int) -> Node {
  match @rng.below(12) {
    // A phase that's constant takes the others' moment, so it can't be judged by itself.
    0 if kind == "balance" and not @has_phases => :name(0, 0)
    1 | 2 => {
      function = pick(edit @rng, ["average", "average", "max", "sum"])
      :window(function, @target(kind, length), pick(edit @rng, [-1, -2, -3]), 0)
    }
    else => @name(kind, length)
  }
}

// A series that's written later is read from the past, so that few models are circular.
fn Drawing.name(edit self, kind: Str, length: Int) -> Node {
  target = @target(kind, length)
  offsets: List<Int> = if target < @reader { [0, 0, 0, 0, -1, -1, -1, 1] } else { [-1, -1, -1, -2] }
  :name(target, pick(edit @rng, offsets))
}

fn Drawing.target(edit self, kind: Str, length: Int) -> Int {
  var fitting = List<Int>()
  for index, sketch in @series {
    if sketch.kind == kind and sketch.length == length { fitting.push(index) }
  }

  pick(edit @rng, fitting)
}
