// Models for random tests to draw, and their text. A sketch knows a period only as its first month
// and its length, and uses nothing of the checker's.
import random

pub type Node =
  | number
  | name(target: Int, offset: Int)
  | window(function: Text, target: Int, first: Int, last: Int)
  | converted(function: Text, from: Int, Node)  // The inner node's periods are `from` months long.
  | ytd(Node)
  | terms(List<Term>)
  | extreme(function: Text, List<Node>)
  | product(Product)

pub data Term { value: Node, is_negative: Bool = false }

// What a product does to its main factor: takes a share of it, makes a flow of it, as a rate does,
// or makes a balance of it, as a duration does.
pub type Effect = scales | makes_flow | makes_balance

// Each of the others comes with its `*` or `/`.
pub data Product { effect: Effect, main: Node, others: List<(Text, Node)>, is_main_last: Bool }

// An input has no formula.
pub data Line { formula: Node?, from: Int? = none, to: Int? = none }

pub data Sketch {
  kind: Text,
  length: Int,  // It's 0 for a constant.
  formula: Node? = none,
  declares_kind: Bool = true,
  declares_length: Bool = true,
  from: Int? = none,
  to: Int? = none,
  openings: Int = 0,
  closings: Int = 0,
  others: List<Line> = [],  // The lines after the first, which `formula`, `from` and `to` are for.
}

pub fn Sketch.lines(self) -> List<Line> {
  [Line { formula: @formula, from: @from, to: @to }] + @others
}

pub fn Sketch.formulas(self) -> List<Node> { @lines().filter_map(line => line.formula) }

pub fn Line.is_dated(self) -> Bool { (@from else @to) is not none }

pub data World { first_month: Int, last_month: Int, series: List<Sketch> }

pub fn pick<T: Copy>(edit rng: random.Rng, choices: [T]) -> T { choices[rng.below(choices.size)] }

pub fn Node.children(self) -> List<Node> {
  match self {
    :number | :name(_, _) | :window(_, _, _, _) => []
    :converted(_, _, inner) | :ytd(inner) => [inner]
    :terms(terms) => terms.map(term => term.value)
    :extreme(_, choices) => choices
    :product(product) => product.others.map(other => other.1) + [product.main]
  }
}

pub fn are_a_change(one: Term, other: Term) -> Bool {
  (:name(target, offset), :name(other_target, other_offset)) =
    (one.value, other.value) else return false

  target == other_target and offset != other_offset and one.is_negative != other.is_negative
}

pub fn without_changes(terms: [Term]) -> List<Node> {
  terms.filter(term => not terms.any(other => are_a_change(term, other))).map(term => term.value)
}

// Names each operation in a formula, so that a test can count what it has tried.
pub fn Node.shapes(self) -> List<Text> {
  shape: Text = match self {
    :number | :name(_, _) => return []
    :window(function, _, _, _) => "moving {function}"
    :converted(function, _, :name(_, 0)) => "{function} of a name"
    :converted(function, _, _) => "{function} of a formula"
    :ytd(:name(_, 0)) => "ytd of a name"
    :ytd(_) => "ytd of a formula"
    :terms(terms) if without_changes(terms).size < terms.size => "change"
    :terms(terms) => if terms.any(term => term.is_negative) { "subtraction" } else { "addition" }
    :extreme(function, _) => function
    :product(product) => product.effect.name
  }

  @children().flat_map(child => child.shapes()) + [shape]
}

fn starts_between(length: Int, first_month: Int, last_month: Int) -> List<Int> {
  var starts = List<Int>()
  for month in first_month..=last_month {
    if month % length == 0 and month + length - 1 <= last_month { starts.push(month) }
  }

  starts
}

// The periods of each line. One that's undated has all that the others leave.
pub fn World.covered(self, sketch: Sketch) -> List<List<Int>> {
  if sketch.length == 0 { return [] }

  whole = sketch.lines().map(line => {
    (
      line.is_dated(),
      starts_between(sketch.length, line.from else @first_month, line.to else @last_month),
    )
  })

  taken = whole.flat_map(((is_dated, starts)) => if is_dated { starts } else { [] })
  whole.map(((is_dated, starts)) => starts.filter(start => is_dated or not taken.has(start)))
}

pub fn World.own(self, sketch: Sketch) -> List<Int> { @covered(sketch).flatten().sorted() }

// The opening periods, and then the closing ones.
pub fn World.given(self, sketch: Sketch) -> List<Int> {
  own = @own(sketch)
  List.filled_by(sketch.openings, n => own[0] - (sketch.openings - n) * sketch.length)
    + List.filled_by(sketch.closings, n => own[own.size - 1] + (n + 1) * sketch.length)
}

// The periods, `from` months long, that a conversion reads for one that's `length` months long.
pub fn converted_starts(function: Str, from: Int, length: Int, start: Int) -> List<Int> {
  if from > length { return [start - start % from] }
  if function == "last" { return [start + length - from] }
  starts_between(from, start, start + length - 1)
}

// The periods from the start of a year through the one that starts in this month.
pub fn starts_so_far(length: Int, start: Int) -> List<Int> {
  starts_between(length, start / 12 * 12, start + length - 1)
}

pub fn World.text(self) -> Text {
  var text = "timeline {month_text(@first_month)} to {month_text(@last_month)}\n"
  for index, sketch in @series {
    for at, line in sketch.lines() {
      head = head_text(sketch, line, is_first: at == 0)
      text += match line.formula {
        some(formula) => "s{index}{head} = {formula.written(sketch.length)}\n"
        none => "input s{index}{head}\n"
      }
    }

    given = @given(sketch)
    if sketch.openings == 1 { text += "opening s{index}\n" }
    if sketch.openings > 1 { text += "opening s{index} from {month_text(given[0])}\n" }
    if sketch.closings == 1 { text += "closing s{index}\n" }
    if sketch.closings > 1 {
      text += "closing s{index} to {month_text(given[given.size - 1] + sketch.length - 1)}\n"
    }
  }

  text
}

fn head_text(sketch: Sketch, line: Line, is_first: Bool) -> Text {
  var head = ""
  if is_first and sketch.declares_length and sketch.length > 0 {
    head += " {words(sketch.length).0}"
  }

  if line.formula is none or (is_first and sketch.declares_kind) { head += " {sketch.kind}" }
  if not head.is_empty() { head = ":{head}" }
  if line.from is some(month) { head += " from {month_text(month)}" }
  if line.to is some(month) { head += " to {month_text(month)}" }
  head
}

fn Node.written(self, length: Int) -> Text {
  match self {
    :number => "1"
    :name(target, offset) => if offset == 0 { "s{target}" } else { "s{target}[{signed(offset)}]" }
    :window(function, target, first, last) => {
      "{function}(s{target}[{signed(first)}..{signed(last)}])"
    }
    :converted(function, from, inner) => "{function}({inner.written(from)}, {words(length).1})"
    :ytd(inner) => "ytd({inner.written(length)})"
    :terms(terms) => {
      parts = terms.map(term => {
        "{if term.is_negative { "-" } else { "+" }} {term.value.operand(length)}"
      })

      parts.join(" ").trim_prefix("+ ")
    }
    :extreme(function, choices) => {
      "{function}({choices.map(choice => choice.written(length)).join(", ")})"
    }
    :product(product) => {
      main = product.main.operand(length)
      others = product.others.map(((sign, other)) => " {sign} {other.operand(length)}").join("")
      if product.is_main_last { "1{others} * {main}" } else { "{main}{others}" }
    }
  }
}

fn Node.operand(self, length: Int) -> Text {
  if self is :terms(_) | :product(_) { "({@written(length)})" } else { @written(length) }
}

fn month_text(month: Int) -> Text { "{month / 12}-{(month % 12 + 1).zero_pad(2)}" }

fn signed(offset: Int) -> Text {
  if offset > 0 { "+{offset}" } else { "{offset}" }
}

table words(length: Int) -> (Str, Str) {
  1    => ("monthly", "month")
  3    => ("quarterly", "quarter")
  else => ("yearly", "year")
}
