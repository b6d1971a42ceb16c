// The syntax of `$(KEY)`, `${KEY}` and `$(strip …)`.
import ./characters { blanks, is_key }

// The pieces of a `$(strip …)` lie between its two ends, so nesting takes no recursion.
pub type Piece = plain(Text) | reference(key: Text) | begin_strip | end_strip

const marks = ascii_set("$()")

// Returns none if the text has any other `$`.
pub fn pieces_of(text: Str) -> List<Piece>? {
  // For each parenthesis that's open in a `$(strip …)`, whether it began one.
  var open = List<Bool>(), pieces = List<Piece>(), rest = text
  while (if open.is_empty() { rest.find('$') } else { rest.find_in(marks) }) is some(at) {
    pieces.push(:plain(rest[..at]))
    mark = rest[at]
    rest = rest[at + 1..]
    if mark == '(' {
      open.push(false)
      pieces.push(:plain("("))
    } else if mark == ')' {
      pieces.push(if open.pop() == true { :end_strip } else { :plain(")") })
    } else if rest.strip_prefix("(strip") is some(argument) and argument.skip(0, blanks) > 0 {
      open.push(true)
      pieces.push(:begin_strip)
      rest = argument.trim_start_chars(blanks)
    } else {
      (key, after) = try cut_key(rest)
      pieces.push(:reference(key))
      rest = after
    }
  }

  if not open.is_empty() { return none }
  pieces.push(:plain(rest))
  pieces
}

// Reads the `(KEY)` or `{KEY}` that follows a `$`, and returns what comes after it too.
fn cut_key(text: Str) -> (Str, Str)? {
  (key, after) = match text.get(0) {
    some('(') => text[1..].cut(')')
    some('{') => text[1..].cut('}')
    else => return none
  }

  if is_key(key) { (key, try after) } else { none }
}

pub fn keys_in(text: Str) -> List<Text> {
  pieces = pieces_of(text) else panic("a file with any other $ isn't read")
  pieces.filter_map(piece => if piece is :reference(key) { key } else { none })
}

// make looks for no comment inside a `$(…)`.
pub fn cut_comment(line: Str) -> (Str, Str?) {
  if not line.has('$') { return line.cut('#') }

  var depth = 0
  for at, byte in line.bytes {
    match byte {
      '#' if depth == 0 => return (line[..at], line[at + 1..])
      '(' if depth > 0 or line[..at].ends_with("$") => depth += 1
      ')' if depth > 0 => depth -= 1
      else => {}
    }
  }

  (line, none)
}
