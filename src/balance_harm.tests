// Looks for a balance that's summed across time in a model that passes. It follows each value back
// through the calendar to the balances in it, and knows nothing of the checker's timings.
import ./balance_worlds { random_world }
import ./samples { analyze, passes }
import ./sketches { Node, Product, Sketch, World, converted_starts, starts_so_far, without_changes }

// The months at whose ends a value's balances are taken. There's one set for each value that a
// `min` or a `max` might choose, and none if it holds no balance that varies.
type Moments = List<Set<Int>>

type Reading {
  world: read World,
  is_balance: [Bool],       // This is what the checker reports, and `is_harmful` doubts it.
  entered: List<Int> = [],  // The running balances being followed, whose own past is left out.
}

// The series whose values pass into a node, and whether each comes from another period.
fn carried(node: Node) -> List<(Int, Bool)> {
  match node {
    :number => []
    :name(target, offset) => [(target, offset != 0)]
    :window(_, target, _, _) => [(target, true)]
    :converted(_, _, inner) | :ytd(inner) => carried(inner).map(((target, _)) => (target, true))
    :terms(terms) => without_changes(terms).flat_map(term => carried(term))
    :extreme(_, choices) => choices.flat_map(choice => carried(choice))
    :product(product) => if product.effect == :scales { carried(product.main) } else { [] }
  }
}

fn Reading.carried_into(self, series: Int) -> List<(Int, Bool)> {
  @world.series[series].formulas().flat_map(formula => carried(formula))
}

// The series that both pass into this one and come from it.
fn Reading.loop_of(self, series: Int) -> List<Int> {
  @upstream(series).keys().filter(other => @upstream(other).has(series))
}

fn Reading.upstream(self, series: Int) -> Set<Int> {
  var found = Set<Int>(), due: List<Int> = [series]
  while due.pop() is some(next) {
    for (target, _) in @carried_into(next) {
      if not found.has(target) { due.push(target) }
      found.add(target)
    }
  }

  found
}

fn Reading.builds_on_its_past(self, series: Int) -> Bool {
  @loop_of(series).any(member => @carried_into(member).has((series, true)))
}

fn Reading.of_series(self, series: Int, start: Int) -> Moments {
  sketch = @world.series[series]
  if sketch.length == 0 or @entered.has(series) { return [] }

  own: Moments = if @is_balance[series] { [Set.of([start + sketch.length])] } else { [] }
  formula = sketch.formula else return own
  if @builds_on_its_past(series) {
    inside = Reading { ..self, entered: @entered + [series] }
    return distinct([own, inside.of_node(formula, sketch.length, start)])
  }

  inherited = @of_node(formula, sketch.length, start)
  if inherited.is_empty() { own } else { inherited }
}

// The moments of each value that passes into a node.
fn Reading.of_parts(self, node: Node, length: Int, start: Int) -> List<Moments> {
  match node {
    :number => []
    :name(target, offset) => [@of_series(target, start + offset * length)]
    :window(_, target, first, last) => {
      List.filled_by(last - first + 1, n => @of_series(target, start + (first + n) * length))
    }
    :converted(function, from, inner) => {
      converted_starts(function, from, length, start).map(each => @of_node(inner, from, each))
    }
    :ytd(inner) => starts_so_far(length, start).map(each => @of_node(inner, length, each))
    :terms(terms) => without_changes(terms).map(term => @of_node(term, length, start))
    :extreme(_, choices) => choices.map(choice => @of_node(choice, length, start))
    :product(product) => match product.effect {
      :scales => {
        inherited = @of_node(product.main, length, start)
        is_made = inherited.is_empty() and @is_share_of_constant(product)
        [if is_made { @made(node, length, start) } else { inherited }]
      }
      :makes_flow => []
      :makes_balance => [@made(node, length, start)]
    }
  }
}

// The moment of a balance that's made from flows, or from a constant and a share that varies.
fn Reading.made(self, node: Node, length: Int, start: Int) -> Moments {
  offset = if @offsets_in(node).keys() is [only] { only } else { 0 }
  [Set.of([start + (offset + 1) * length])]
}

fn Reading.is_share_of_constant(self, product: Product) -> Bool {
  balances = carried(product.main).filter(((target, _)) => @is_balance[target])
  product.others is [(_, share)]
    and not @offsets_in(share).is_empty()
    and not balances.is_empty()
    and balances.all(((target, _)) => @world.series[target].length == 0)
}

// The periods that a node reads. What spans several counts as this one.
fn Reading.offsets_in(self, node: Node) -> Set<Int> {
  match node {
    :name(target, offset) if @world.series[target].length > 0 => Set.of([offset])
    :window(_, _, _, _) | :converted(_, _, _) | :ytd(_) => Set.of([0])
    else => Set.of(node.children().flat_map(child => @offsets_in(child).keys()))
  }
}

fn Reading.of_node(self, node: Node, length: Int, start: Int) -> Moments {
  parts = @of_parts(node, length, start)
  is_average = node is :window("average", _, _, _) | :converted("average", _, _)
  if not is_average or parts.any(part => part.size != 1) { return distinct(parts) }

  [Set.of(parts.flat_map(part => part[0].keys()))]
}

fn Reading.sums_across_time(self, node: Node, length: Int, start: Int) -> Bool {
  varying = @of_parts(node, length, start).filter(part => not part.is_empty())
  if node is :window("sum", _, _, _) | :converted("sum" | "spread", _, _) | :ytd(_)
      and varying.size > 0 {
    return true
  }

  if node is :terms(_) and varying.size > 1 and distinct(varying).size > 1 { return true }

  inner_length = if node is :converted(_, from, _) { from } else { length }
  node.children().any(child => @sums_across_time(child, inner_length, start - start % inner_length))
}

fn distinct(parts: [Moments]) -> Moments {
  var all = Moments()
  for part in parts {
    for months in part { all.push_unique(months) }
  }

  all
}

// How much of a node is balances, given that of each series, if every sign is a plus. Each `min`
// or `max` takes one bit from `sides` to choose by.
fn weight(node: Node, weights: [F64], edit sides: Int) -> F64 {
  match node {
    :number => 0.0
    :name(target, _) | :window(_, target, _, _) => weights[target]
    :converted(_, _, inner) | :ytd(inner) => weight(inner, weights, edit sides)
    :terms(terms) => without_changes(terms).sum(term => weight(term, weights, edit sides))
    :extreme(_, choices) => {
      side = sides % 2
      sides /= 2
      weight(choices[side], weights, edit sides)
    }
    :product(product) => match product.effect {
      :scales => weight(product.main, weights, edit sides)
      :makes_flow => 0.0
      :makes_balance => 1.0
    }
  }
}

fn Reading.formula_in_loop(self, member: Int) -> read Node {
  @world.series[member].formula else panic("an input is in no loop")
}

// Whether a series grows without end, for any way that each `min` and `max` could always choose.
fn Reading.piles_up(self, series: Int) -> Bool {
  members = @loop_of(series)
  extremes = members.sum(member => {
    @formula_in_loop(member).shapes().count(shape => shape is "min" | "max")
  })

  for sides in 0..2.pow(extremes) {
    if @grows(series, members, sides) { return true }
  }

  false
}

// The series starts at 0, with no flows and every other balance at 1.
fn Reading.grows(self, series: Int, members: [Int], sides: Int) -> Bool {
  var weights = List.filled_by(@is_balance.size, each => {
    if @is_balance[each] and not members.has(each) { 1.0 } else { 0.0 }
  })

  var halfway = 0.0
  for round in 0..10 {
    if round == 5 { halfway = weights[series] }
    var unused = sides
    for member in members {
      weights[member] = weight(@formula_in_loop(member), weights, edit unused)
    }
  }

  weights[series] > halfway
}

// Whether a series adds something to its own past, which reaches it by way of nothing declared.
fn Reading.is_plain_total(self, series: Int) -> Bool {
  var undeclared = copy @world
  for edit sketch in undeclared.series {
    if sketch.declares_kind { sketch.formula = none }
  }

  members = (Reading { world: undeclared, is_balance: [] }).loop_of(series)
  undeclared.series[series].formula is some(formula) and adds_to(formula, members)
}

fn adds_to(node: Node, members: [Int]) -> Bool {
  if not carried(node).any(((target, _)) => members.has(target)) { return false }
  if node is :product(product) { return adds_to(product.main, members) }

  (node is :terms(terms) and terms.count(term => term.value is not :number) > 1)
    or node.children().any(child => adds_to(child, members))
}

// A series that holds a balance and is called something else counts too, as it could be summed.
fn Reading.is_harmful(self) -> Bool {
  for index, sketch in @world.series {
    formula = sketch.formula else continue
    for start in @world.own(sketch).first_items(3) {
      holds_balance = not @of_node(formula, sketch.length, start).is_empty()
      if holds_balance and not @is_balance[index] { return true }
      if @sums_across_time(formula, sketch.length, start) { return true }
    }

    if @piles_up(index) or (@is_plain_total(index) and not @is_balance[index]) { return true }
  }

  false
}

// Names how a model turned out, or else what's in it if it passed.
fn judge(world: World) -> List<Text> {
  analysis = analyze(world.text())
  if analysis.findings.any(finding => finding.code == :circular) { return [] }

  is_balance = analysis.series.map(series => series.kind == :balance)
  reading = Reading { world, is_balance }
  if reading.is_harmful() {
    wrongly_passed = if passes(analysis) { world.text() } else { "" }
    expect wrongly_passed == ""
    return ["harmful"]
  }

  if not passes(analysis) { return [] }

  shapes = world.series.flat_map(sketch => sketch.formula.map(formula => formula.shapes()) else [])
  if reading.builds_on_its_past(world.series.size - 1) { shapes + ["running"] } else { shapes }
}

test "no model that sums a balance across time passes, and every shape of formula can" {
  set_time_limit(120s)
  var counts = Map<Text, Int>()
  for seed in 0..20_000 {
    for outcome in judge(random_world(seed)) { counts.increment(outcome) }
  }

  expect counts.size == 25 and counts.all((_, count) => count >= 10)
  expect counts["harmful"] >= 3000
}

test "no model with year-to-date totals passes if it sums a balance across time" {
  set_time_limit(120s)
  var counts = Map<Text, Int>()
  for seed in 0..6000 {
    for outcome in judge(random_world(seed, has_ytd: true)) { counts.increment(outcome) }
  }

  expect counts["ytd of a name"] >= 30 and counts["ytd of a formula"] >= 30
  expect counts["harmful"] >= 1000
}

// Each world that keeps just one line of each series, for all of its periods.
fn with_one_line_each(world: World) -> List<World> {
  var worlds: List<World> = [world]
  for index, sketch in world.series {
    // A kind that's declared on any line, as an input's is, counts for all of them.
    declares_kind = sketch.declares_kind or sketch.lines().any(line => line.formula is none)
    worlds = worlds.flat_map(other => {
      sketch.lines().map(line => {
        var chosen = copy other
        chosen.series[index] = Sketch { ..sketch, formula: line.formula, declares_kind, others: [] }
        chosen
      })
    })
  }

  worlds
}

// Phases are judged together, so no choice among them may do harm. Returns whether the model
// passed.
fn judge_phases(world: World) -> Bool {
  analysis = analyze(world.text())
  if not passes(analysis) { return false }

  is_balance = analysis.series.map(series => series.kind == :balance)
  for chosen in with_one_line_each(world) {
    wrongly_passed = if (Reading { world: chosen, is_balance }).is_harmful() {
      world.text()
    } else {
      ""
    }

    expect wrongly_passed == ""
  }

  true
}

test "no model passes that would sum a balance across time with any one phase of each series" {
  set_time_limit(120s)
  var passed = 0
  for seed in 0..12_000 {
    world = random_world(seed, has_phases: true)
    if judge_phases(world) and world.series.any(each => not each.others.is_empty()) { passed += 1 }
  }

  expect passed >= 500
}

// `stet test --for 5m` keeps drawing these.
test "no model from any seed passes if it sums a balance across time" (seed: u32) {
  has_ytd = each(false, true)
  _ = judge(random_world(seed, has_ytd: has_ytd))
  _ = judge_phases(random_world(seed, has_phases: true, has_ytd))
}
