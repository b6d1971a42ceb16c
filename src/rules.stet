// The syntax of a settings file: the assignments and conditions of a makefile, and nothing else.
import ./characters { blanks, key_characters, spaces }
import ./conditions { Directive, Test, read_directive }
import ./references { cut_comment, keys_in, pieces_of }

pub const file_name = "rules.mk"

// After `:=`, make expands a value and each later `+=` at once, and not when the key is used.
// `replaces` is whether an inherited value is lost.
pub table Operator | symbol: Str | replaces: Bool {
  set              | "="         | true
  set_simple       | ":="        | true
  append           | "+="        | false
  set_if_unset     | "?="        | false
}

// One assignment. `words` is the value split at the space just before each word, so joining them
// gives the value back exactly, and appending to a list is the same as appending its words. Any
// other space, such as that after the value, stays on the word before it.
pub data Rule { key: Text, operator: Operator, words: List<Text> }

pub fn Rule.value(self) -> Text { @words.join(" ") }

// For a value that's in no file. It's never planned, so it needn't be split into words.
pub fn Rule.unsplit(key: Str, operator: Operator, value: Str) -> Rule {
  Rule { key, operator, words: if value.is_empty() { [] } else { [value] } }
}

pub fn Rule.has_dollar(self) -> Bool { @words.any(word => word.has('$')) }

pub type Statement = assignment(Rule) | directive(Directive)

fn Statement.test(self) -> read Test? {
  :directive(:begin(condition)) | :directive(:otherwise(some(condition))) = self else return none
  condition.test
}

// The texts that make may have to expand.
fn Statement.templates(self) -> List<Text> {
  if self is :assignment(rule) and rule.has_dollar() { return [rule.value()] }
  if @test() is some(:equal(left, right)) { [left, right] } else { [] }
}

// The keys that the statement refers to or tests.
pub fn Statement.keys_read(self) -> List<Text> {
  if @test() is some(:has_value(key)) { return [key] }
  @templates().flat_map(text => keys_in(text))
}

// The assignments, whatever conditions they're in.
pub spec fn rules_in(statements: [Statement]) -> [Rule] {
  last = statements.last() else return []
  earlier = rules_in(statements[..statements.size - 1])
  if last is :assignment(rule) { earlier + [rule] } else { earlier }
}

pub fn assignments(take statements: List<Statement>) -> List<Rule> {
  claim result == rules_in(old statements)

  var rules = List<Rule>()
  for statement in take statements {
    if take statement is :assignment(rule) { rules.push(rule) }
  }

  rules
}

// Where a statement is written. It covers several lines if they're joined by backslashes.
pub data Place { first_line: Int, last_line: Int, comment: Text }

// The fields are read-only so that the statements can only come from parsing the text.
pub type RulesFile {
  pub readonly text: Text,
  pub readonly statements: List<Statement>,
  pub readonly places: List<Place>,
} where statements.size == places.size
  // Each statement is what the lines at its place say, and they're in the order of the text.
  claim every at, place in @places {
    is_statement(@text.lines(), place.first_line, place.last_line)
      and read_statement(@text.lines()[place.first_line - 1..place.last_line]) returns some(said)
      and said.statement == @statements[at]
  }

  claim every later, place in @places {
    every earlier in @places[..later] { earlier.last_line < place.first_line }
  }

  // No line is skipped, unless it's blank or a comment.
  claim @text.lines().size == 0 or not @text.lines()[@text.lines().size - 1].ends_with("\\")
  claim every last in 1..=@text.lines().size {
    every first in 1..=last {
      if is_statement(@text.lines(), first, last) {
        read_statement(@text.lines()[first - 1..last]) returns none
          or any place in @places { place.first_line == first and place.last_line == last }
      }
    }
  }

// Whether this statement is written in the file, beginning on this line.
pub spec fn RulesFile.has_statement(self, statement: Statement, line: Int) -> Bool {
  any at, place in @places { place.first_line == line and @statements[at] == statement }
}

// Whether these lines, counted from 1, are all that backslashes join into one.
spec fn is_statement(lines: [Str], first: Int, last: Int) -> Bool {
  1 <= first <= last <= lines.size
    and (first == 1 or not lines[first - 2].ends_with("\\"))
    and (every line in lines[first - 1..last - 1] { line.ends_with("\\") })
    and not lines[last - 1].ends_with("\\")
}

pub table Fault   | message: Str {
  not_assignment  | "isn't a plain assignment"
  other_dollar    | "has a $ that isn't a $(KEY), a $\{KEY} or a $(strip ...)"
  uses_file_list  | "uses MAKEFILE_LIST, which a new file would change"
  stray_backslash | "has a backslash that doesn't join two lines"
  unbalanced      | "has a condition that doesn't balance"
  nul_byte        | "has a NUL byte"
}

pub data SyntaxError { line: Int, fault: Fault }

// make adds the name of each file that it reads to this key.
const file_list = "MAKEFILE_LIST"

pub fn RulesFile.empty() -> RulesFile { RulesFile { text: "", statements: [], places: [] } }

// Fails at the first line that isn't understood. Skipping it wouldn't be safe, since an include
// may read or change any setting.
pub fn RulesFile.parse(text: Str) -> RulesFile {
  claim if succeeds { result.text == text }

  var statements = List<Statement>(), places = List<Place>(), first_line = 1
  lines = text.lines()
  for index, line in lines {
    invariant 1 <= first_line <= index + 1 and statements.size == places.size
    invariant first_line == 1 or not lines[first_line - 2].ends_with("\\")
    invariant every joined in lines[first_line - 1..index] { joined.ends_with("\\") }
    invariant index < lines.size or first_line == index + 1
    invariant every at, place in places {
      is_statement(lines, place.first_line, place.last_line)
        and place.last_line < first_line
        and read_statement(lines[place.first_line - 1..place.last_line]) returns some(said)
        and said.statement == statements[at]
    }

    last_line = index + 1

    // make drops the line break after one, so even a comment would swallow the next line.
    if line.has(0) { fail SyntaxError { line: last_line, fault: :nul_byte } }

    if line.ends_with("\\") {
      if line.ends_with("\\\\") or last_line == lines.size {
        fail SyntaxError { line: last_line, fault: :stray_backslash }
      }

      continue
    }

    found = read_statement(lines[first_line - 1..last_line]) catch fault {
      fail SyntaxError { line: first_line, fault }
    }

    if found is some(written) {
      statements.push(written.statement)
      places.push(Place { first_line, last_line, comment: written.comment })
    }

    first_line = last_line + 1
  }

  if first_unbalanced(statements) is some(at) {
    fail SyntaxError { line: places[at].first_line, fault: :unbalanced }
  }

  RulesFile { text, statements, places }
}

// Finds an `else` or an `endif` that has no condition to go with, or a condition that never ends.
fn first_unbalanced(statements: [Statement]) -> Size? {
  var open = List<OpenCondition>()
  for at, statement in statements {
    :directive(directive) = statement else continue
    if directive is :begin(_) {
      open.push(OpenCondition { begins_at: at })
      continue
    }

    innermost = open.pop() else return at
    if directive is :otherwise(condition) {
      if innermost.is_in_last_branch { return at }
      open.push(OpenCondition { ..innermost, is_in_last_branch: condition is none })
    }
  }

  open.first()?.begins_at
}

data OpenCondition { begins_at: Size, is_in_last_branch: Bool = false }

data Commented { statement: Statement, comment: Text }

// Reads lines that backslashes join into one. Returns none if that's blank or only a comment.
fn read_statement(lines: [Str]) -> Commented? {
  var joined = ""
  for line in lines { join_line(edit joined, line) }

  (before_comment, comment) = cut_comment(joined)
  code = before_comment.trim_start_chars(spaces)
  if code.is_empty() { return none }

  statement = parse_statement(code)
  if statement.templates().any(text => pieces_of(text) is none) { fail Fault.other_dollar }
  if statement.keys_read().has(file_list)
      or (statement is :assignment(rule) and rule.key == file_list) {
    fail Fault.uses_file_list
  }

  Commented { statement, comment: (comment else "").trim() }
}

// As in make, an assignment is tried first, so a key may be called `ifdef`.
fn parse_statement(code: Str) -> Statement {
  rule = parse_rule(code) catch :not_assignment {
    return :directive(read_directive(code) else fail Fault.not_assignment)
  }

  :assignment(rule)
}

// As in make, a backslash and all the blank space around it become one space.
fn join_line(edit joined: Text, line: Str) {
  part = line.trim_start_chars(blanks)
  continued = part.strip_suffix("\\") else return joined.add(part)
  if not continued.is_empty() { joined.add("{continued.trim_end_chars(blanks)} ") }
}

fn parse_rule(code: Str) -> Rule {
  key_end = code.skip(0, key_characters)
  (symbol, some(rest)) = code[code.skip(key_end, blanks)..].cut('=') else fail Fault.not_assignment
  if key_end == 0 { fail Fault.not_assignment }

  operator: Operator = match symbol {
    "" => :set
    ":" => :set_simple
    "+" => :append
    "?" => :set_if_unset
    else => fail Fault.not_assignment
  }

  value = rest.trim_start_chars(spaces)

  // It would escape the # of a comment, or swallow the next line once its space was trimmed.
  if value.trim_end_chars(spaces).ends_with("\\") { fail Fault.stray_backslash }

  var words = List<Text>()
  if not value.is_empty() {
    for word in value.split(' ') {
      if word.is_empty() { words[words.size - 1].push(' ') } else { words.push(word) }
    }
  }

  Rule { key: code[..key_end], operator, words }
}

fn Rule.code(self) -> Text {
  if @words.is_empty() { return "{@key} {@operator.symbol}" }
  "{@key} {@operator.symbol} {@value()}"
}

// For people to read. It leaves off the space after the value, so only `line` may go in a file.
pub fn Rule.text(self) -> Text { @code().trim_end_chars(spaces) }

// The line to write for a rule, without its line break. It keeps the value exactly.
pub fn Rule.line(self, comment: Str) -> Text {
  code = @code()

  // A bare # keeps the value's last space from an editor that trims lines.
  if comment.is_empty() {
    return if code == @text() { code } else { "{code}#" }
  }

  // Space before the # would join any value but an empty one.
  gap = if @words.is_empty() { "  " } else { "" }

  // A backslash at the very end would make the next line part of the comment.
  guard = if comment.ends_with("\\") { " " } else { "" }
  "{code}{gap}# {comment}{guard}"
}

// Counts every line, even a blank one, a comment or a last one that has no line break.
pub fn RulesFile.line_count(self) -> Size {
  claim result == counted_lines(@text.bytes) or (@text == "\u{feff}" and result == 0)

  proof one_line_per_break(@text.bytes)
  @text.lines().size
}

spec fn counted_lines(text: [u8]) -> Int {
  text.count_of('\n') + if text.size == 0 or text[text.size - 1] == '\n' { 0 } else { 1 }
}

proof fn one_line_per_break(text: [u8]) {
  claim text.line_list().size == counted_lines(text)
  decreases text.size

  end = text.find_or_end('\n')
  if end < text.size { one_line_per_break(text[end + 1..]) }
}

// The position of the statement that begins on this line.
pub fn RulesFile.position_of(self, line: Int) -> Size? {
  claim result == @places.find_where(place => place.first_line == line)

  at = @places.partition_point(place => place.first_line < line)
  if at < @places.size and @places[at].first_line == line { at } else { none }
}
