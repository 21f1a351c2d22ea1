// Reads the words, numbers and signs of one statement.
import printf
import scan
import ./findings { Finding }

const digits = ascii_set("0123456789")
const figure_chars = ascii_set("0123456789_")
const word_chars = ascii_set_where(c => c is 'a'..='z' | 'A'..='Z' | '0'..='9' | '_')

// A stretch of the model's text, in bytes.
pub data Place { start: Size, end: Size }

// Returns what's written at a place, on one line and without its comments.
pub fn Place.text_in(self, source: Str) -> Text {
  var words = List<Str>()
  for line in source[@start..@end].lines() {
    for word in line.cut('#').0.words() { words.push(word) }
  }

  words.join(" ")
}

pub type Tokens {
  input: scan.Scanner,
  base: Size,  // Where the statement starts in the model's text.
  end: Size,   // Where the last token that was read ends.
}

pub fn Tokens.new(source: Str, statement: Place) -> Tokens {
  input = scan.new(source[statement.start..statement.end], scan.Comments { line: "#" })
  Tokens { input, base: statement.start, end: statement.start }
}

pub fn Tokens.is_at_end(edit self) -> Bool { @input.skip_to_token() is none }

// Returns where the next token starts, or where the last one ends if there are no more.
pub fn Tokens.position(edit self) -> Size {
  if @is_at_end() { @end } else { @base + @input.offset() }
}

// Whether the next token is on a later line than the last one.
pub fn Tokens.is_at_new_line(edit self) -> Bool {
  next = @position()
  @input.text[@end - @base..next - @base].has('\n')
}

pub fn Tokens.place_since(self, start: Size) -> Place { Place { start, end: @end } }

fn Tokens.mark_end(edit self) { @end = @base + @input.offset() }

pub fn Tokens.eat(edit self, sign: Str) -> Bool {
  if not @input.eat_token(sign) { return false }
  @mark_end()
  true
}

pub fn Tokens.eat_keyword(edit self, keyword: Str) -> Bool {
  if not @input.eat_keyword(keyword, word_chars) { return false }
  @mark_end()
  true
}

pub fn Tokens.need(edit self, sign: Str) {
  if not @eat(sign) { fail @expected("'{sign}'") }
}

// Reads the next run of bytes that are in the set.
pub fn Tokens.eat_run(edit self, set: AsciiSet) -> Text? {
  run: Text = @input.eat_word(set)
  if run.is_empty() { return none }
  @mark_end()
  run
}

fn Tokens.is_at_digit(edit self) -> Bool { @input.skip_to_token() is some(c) and c.is_digit() }

pub fn Tokens.eat_word(edit self) -> Text? {
  if @is_at_digit() { none } else { @eat_run(word_chars) }
}

pub fn Tokens.eat_digits(edit self) -> Text? { @eat_run(digits) }

// Reads a number such as 12, 250_000, 0.5 or 3%, and returns its value.
pub fn Tokens.eat_number(edit self) -> F64? {
  if not @is_at_digit() { return none }

  var figure = @input.eat_while(figure_chars).replace("_", "")
  if @input.eat(".") { figure += ".{@input.eat_while(digits)}0" }
  value = figure.to_float() else F64.infinity()  // It can only be too large to read.
  is_percentage = @input.eat("%")
  @mark_end()
  if is_percentage { value / 100.0 } else { value }
}

// Says that the next token isn't what the grammar wants.
pub fn Tokens.expected(edit self, wanted: Str, help: Str = "") -> Finding {
  at = @position()
  var ahead = copy @input
  word = ahead.eat_word(word_chars)
  found = match @input.peek() {
    none => "the end of the line"
    some(c) if word.is_empty() => "'{printf.replace_control_chars("{c}")}'"
    some(_) => "'{word}'"
  }

  Finding { code: :syntax, at, message: "expected {wanted}, but found {found}", help }
}
