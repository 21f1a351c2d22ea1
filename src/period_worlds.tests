// Draws models whose series are all flows or all ratios, so that only their periods can be wrong.
import random
import ./sketches { Line, Node, Product, Sketch, Term, World, pick }

// The series after those that have periods is a constant.
const periodic_count = 4

type Drawing {
  rng: random.Rng,
  kind: Text,
  lengths: List<Int>,
  has_phases: Bool,
  has_ytd: Bool,
  reader: Int = 0,
}

pub fn random_world(seed: Int, has_phases: Bool = false, has_ytd: Bool = false) -> World {
  var rng = random.new(seed)
  first_month = 2027 * 12 + pick(edit rng, [0, 0, 1, 5, 9])
  last_month = 2029 * 12 + pick(edit rng, [-1, -1, 1, 4])
  lengths = List.filled_by(periodic_count, _ => pick(edit rng, [1, 1, 1, 3, 3, 12]))
  kind: Text = if has_ytd or rng.below(2) == 0 { "flow" } else { "ratio" }

  var drawing = Drawing { rng, kind, lengths, has_phases, has_ytd }, series = List<Sketch>()
  for _ in lengths { series.push(drawing.next_series(first_month, last_month)) }

  formula: Node? = if drawing.rng.below(2) == 0 { :number } else { none }
  series.push(Sketch { kind: "ratio", length: 0, formula, declares_kind: formula is none })
  World { first_month, last_month, series }
}

fn Drawing.next_series(edit self, first_month: Int, last_month: Int) -> Sketch {
  length = @lengths[@reader]
  var sketch = Sketch {
    kind: @kind,
    length,
    openings: pick(edit @rng, [0, 1, 2, 2]),
    closings: pick(edit @rng, [0, 0, 1, 2]),
  }

  if @rng.below(4) == 0 { sketch.from = first_month + pick(edit @rng, [0, 2, 2]) }

  // A yearly series keeps all of 2028, which may be its only year.
  if @rng.below(4) == 0 {
    sketch.to = if length == 12 { 2029 * 12 - 1 } else { last_month - pick(edit @rng, [1, 2, 7]) }
  }

  if @reader > 0 and @rng.below(5) > 0 {
    formula = @around(@read(@target(), length, 2), length, 2)
    sketch.declares_length = not @has_frequency(formula, length) or @rng.below(2) == 0
    sketch.formula = formula
  }

  if @has_phases and length < 12 and @rng.below(3) > 0 { @add_phases(edit sketch) }

  @reader += 1
  sketch
}

// Cuts the timeline in three, mostly between quarters, and gives a line to some of the parts.
fn Drawing.add_phases(edit self, edit sketch: Sketch) {
  second = 2028 * 12 + pick(edit @rng, [0, 0, 0, 1, 3])
  third = 2028 * 12 + pick(edit @rng, [6, 6, 6, 6, 7, 9])
  var parts: List<(Int?, Int?)> = [(sketch.from, second - 1), (second, third - 1), (third, none)]
  @rng.shuffle(edit parts)
  (sketch.from, sketch.to) = if @rng.below(3) == 0 { parts[2] } else { (none, none) }

  is_undated = (sketch.from else sketch.to) is none
  count = pick(
    edit @rng,
    if is_undated { [1, 1, 1, 1, 1, 1, 2, 2, 2, 3] } else { [1, 2, 2, 2, 2, 2, 2, 2, 2, 2] },
  )
  for (from, to) in parts[..count] {
    formula: Node? = match @rng.below(6) {
      0 | 1 => none
      drawn if drawn == 2 or @reader == 0 => :number
      else => @around(@read(@rng.below(periodic_count), sketch.length, 1), sketch.length, 1)
    }

    sketch.others.push(Line { formula, from, to })
  }
}

// Whether a formula is sure to have this frequency with no declaration.
fn Drawing.has_frequency(self, node: Node, length: Int) -> Bool {
  match node {
    :name(target, _) | :window(_, target, _, _) => target < @reader and @lengths[target] == length
    :converted(_, _, _) => true
    else => node.children().any(child => @has_frequency(child, length))
  }
}

fn Drawing.target(edit self) -> Int {
  @rng.below(if @rng.below(4) == 0 { periodic_count } else { @reader })
}

fn Drawing.offset(edit self) -> Int { pick(edit @rng, [-2, -1, -1, -1, 0, 0, 1]) }

// A formula that has this node in it.
fn Drawing.around(edit self, node: Node, length: Int, depth: Int) -> Node {
  constant = Node.name(periodic_count, 0)
  other = @read(@target(), length, depth - 1)
  match @rng.below(16) {
    0..=5 => node
    6..=8 => :terms([Term { value: node }, Term { value: other, is_negative: @rng.below(2) == 0 }])
    9 => :terms([Term { value: :number }, Term { value: node }])
    10 | 11 => :extreme("min", [other, node])
    12 | 13 => scaled(node, [("*", constant)], is_main_last: @rng.below(2) == 0)
    14 => scaled(node, [("*", node), ("/", other)], is_main_last: false)

    // Any conversion is forgotten.
    else => :terms([Term { value: node }, Term { value: :name(@target(), @offset()) }])
  }
}

fn scaled(main: Node, others: [(Text, Node)], is_main_last: Bool) -> Node {
  :product(Product { effect: :scales, main, others, is_main_last })
}

// Reads a series for one whose periods are `length` months long.
fn Drawing.read(edit self, target: Int, length: Int, depth: Int) -> Node {
  (from, offset, is_flow) = (@lengths[target], @offset(), @kind == "flow")
  if @has_ytd and length < 12 and depth >= 0 and @rng.below(3) == 0 {
    inner = @read(target, length, -1)
    total =
      Node.ytd(if depth > 0 and @rng.below(2) == 0 { @around(inner, length, depth) } else { inner })

    // A share of it may go into another total.
    if @rng.below(2) == 0 { return total }
    return scaled(total, [("*", :number)], is_main_last: false)
  }

  if from == length {
    if @rng.below(4) > 0 { return :name(target, offset) }

    function = pick(edit @rng, ["average", "min", if is_flow { "sum" } else { "max" }])
    return :window(function, target, offset, offset + 1)
  }

  function = if from > length {
    if is_flow { "spread" } else { "repeat" }
  } else {
    if is_flow { "sum" } else { pick(edit @rng, ["last", "max"]) }
  }

  if depth <= 0 or @rng.below(2) == 0 { return :converted(function, from, :name(target, 0)) }
  :converted(function, from, @around(@read(target, from, 0), from, depth))
}
