// A running total is a flow only if it's declared one, whatever else in its loop is.
import ./samples { errors, messages, summary }

// A share of x, written on one line or with actuals, and how x reads it.
fn each_share(name: Str, figure: Str) -> (Text, Text) {
  (formula, read) = each(("x[-1] * {figure}", "{name}"), ("x * {figure}", "{name}[-1]"))
  lines = each(
    "{name} = {formula}",
    "{name}: flow = {formula}",
    "input {name}: monthly flow to 2027-03\n{name} = {formula}",
  )
  ("{lines}\nopening {name}", read)
}

test "declaring a share of a running total never makes it a flow, and declaring the total does" {
  set_time_limit(120s)
  (lost_lines, lost) = each_share("lost", each("3%", "margin", "3% + revenue"))
  (kept_line, kept) = each(
    ("", "x[-1]"),
    ("", "x[-1] * 0.97"),
    ("kept = x[-1] * 0.97", "kept"),
    ("kept = x[-1] * margin", "kept"),
    ("kept: flow = x[-1] * 0.97", "kept"),
    ("kept: flow = x[-1] * 0.97 + lost[-1] * 5%", "kept"),
    ("kept: flow = x[-1] * 0.97\nopening kept", "kept[-1]"),
  )
  formula = each(
    "{kept} + revenue - {lost}",
    "max({kept} + revenue - {lost}, revenue)",
    "({kept} + revenue + {lost}) * 0.9",
    "max(gross - {lost}, revenue)\ngross = {kept} + revenue",
  )
  first = each("", "x to 2027-01 = revenue")
  rest = "{first}\n{lost_lines}\n{kept_line}\nopening x"
  undeclared = "x = {formula}\n{rest}"
  expect errors(undeclared) != "" or summary(undeclared).kind == :balance

  // If x comes back only by way of kept's past, another series that adds could be the total.
  has_other_sum = formula.contains("gross") or lost_lines.contains("+ revenue")
  is_unclear = kept == "kept[-1]" and has_other_sum
  expect is_unclear or errors("x: flow = {formula}\n{rest}\ny = sum(x, year)") == ""
}

test "a total that's written over two lines may be declared on either" {
  lines = "gross = x[-1] + revenue\nx = gross * 0.97\nopening x"
  declared = each("gross", "x")
  expect errors("{lines.replace("{declared} =", "{declared}: flow =")}\ny = sum(x, year)") == ""
}

test "a declared total may be moved by a share of another flow that comes from it" {
  lines = "x: flow = x[-1] + profit[-1] * 10%\nprofit = x - revenue\nopening x\nopening profit"
  expect errors(lines) == "" and summary(lines, "profit").kind == :flow
}

test "a flow that keeps none of its past, and only pays a declared share of it, is no total" {
  formula =
    each("revenue - y", "-y + revenue", "revenue - z\nz = y + 500", "revenue - y - y[-1] * 2%")
  lines = "y: flow = max(x[-1], 0) * 10%\nx = {formula}\nopening x\nopening y"
  expect errors(lines) == "" and summary(lines).kind == :flow
}

test "a declared total doesn't make a flow of a second running total in its loop" {
  lines = "y: monthly flow = y[-1] + x[-1] * 1%\nx = max(x[-1] + y, y)\nopening x\nopening y"
  expect messages(lines)
    == ["mixed-kinds: 'x' is a running total, like a balance, but it's compared with a flow"]
}

test "where either of two series could be the total, declaring one isn't enough" {
  lines = each(
    "y: flow = x[-1] * 0.97\nx = y + revenue",
    "y: flow = x[-1] * 0.97\nx = y[-1] + revenue",
    "y: flow = x[-1] + revenue\nx = y - revenue * 3%",
    "y: flow = x[-1]\nx = y + revenue",
    "y: flow = revenue - x[-1]\nx = revenue * 2 - y",
    "y: flow = x[-1] * 0.97\nx = revenue - (500 - y)",
    "y: flow = x[-1] * 0.97\nx = y + revenue - y[-1] * 1%",
  )
  expect messages("{lines}\nopening x\nopening y")
    == ["mixed-kinds: 'x' is a running total, like a balance, but it's 'y' that's declared a flow"]
  expect errors("{lines.replace("\nx =", "\nx: flow =")}\nopening x\nopening y") == ""
}

test "a total that's kept by a plain share gets the error that it gets with one less a share" {
  formula = each("kept + revenue - lost", "max(kept + revenue - lost, {each("0", "revenue")})")
  lines = "x to 2027-01 = revenue\nkept from 2027-02 = x[-1] * (1 - 3%)\nx = {formula}\n"
    + "lost{each("", ": flow")} from 2027-02 = x[-1] * 1%"
  expect messages(lines.replace("(1 - 3%)", each("0.97", "margin"))) == messages(lines)
}
