// The syntax of the lines that begin, divide and end a condition.
import ./characters { blanks, is_key, spaces }

pub type Test = equal(Text, Text) | has_value(key: Text)

pub data Condition { test: Test, is_negated: Bool }

// An `if…`, an `else` with or without another condition, and an `endif`.
pub type Directive = begin(Condition) | otherwise(Condition?) | end

// Reads a line that has no comment, and no space before it. Returns none if it's anything else, or
// if it has text at its end that make would complain of.
pub fn read_directive(code: Str) -> Directive? {
  match split_word(code.trim_end_chars(spaces)) {
    ("endif", "") => :end
    ("else", "") => :otherwise(none)
    ("else", rest) => :otherwise(try read_condition(rest))
    else => :begin(try read_condition(code.trim_end_chars(spaces)))
  }
}

fn split_word(code: Str) -> (Str, Str) {
  (word, rest) = code.cut_in(blanks)
  (word, (rest else "").trim_start_chars(spaces))
}

fn read_condition(code: Str) -> Condition? {
  (word, rest) = split_word(code)
  test: Test = match word {
    "ifeq" | "ifneq" => try read_comparison(rest)
    "ifdef" | "ifndef" if is_key(rest) => :has_value(rest)
    else => return none
  }

  Condition { test, is_negated: word.starts_with("ifn") }
}

// make drops the space beside the comma, but compares any that's beside a parenthesis.
fn read_comparison(code: Str) -> Test? {
  (left, rest) = try cut_outside_parentheses(try code.strip_prefix("("), ',')
  (right, extra) = try cut_outside_parentheses(rest, ')')
  if not extra.is_empty() { return none }
  :equal(left.trim_end_chars(blanks), right.trim_start_chars(spaces))
}

fn cut_outside_parentheses(text: Str, mark: u8) -> (Str, Str)? {
  var depth = 0
  for at, byte in text.bytes {
    if byte == mark and depth <= 0 { return (text[..at], text[at + 1..]) }
    if byte == '(' { depth += 1 }
    if byte == ')' { depth -= 1 }
  }

  none
}
