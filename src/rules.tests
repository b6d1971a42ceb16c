import ./conditions { Condition }

fn RulesFile.rules(self) -> List<Rule> { assignments(@statements) }

fn rules_of(text: Str) -> List<Text> { RulesFile.parse(text).rules().map(rule => rule.line("")) }

test "each operator is read, however it's spaced" {
  expect rules_of("A=1\n B := 2 \n\tC\t+=\t3 4\nD ?=\nE = -DX=1")
    == ["A = 1", "B := 2 #", "C += 3 4", "D ?=", "E = -DX=1"]
}

test "the space inside a value is kept" {
  expect rules_of("NAME = \"a  b\"\n") == ["NAME = \"a  b\""]
}

fn value_of(text: Str) -> Text { RulesFile.parse(text).rules()[0].words.join(" ") }

test "the space after a value is kept, up to the comment or the line break" {
  space = each(" ", "   ", "\t", " \u{b}", "\u{c} ", "\r ")
  end = each("", "\n", "\r\n", "#\n", "# why \n")
  expect value_of("A = {space}x{space}{end}") == "x{space}"
  expect value_of("A ={space}{end}") == ""
}

test "a CR is part of a value unless a LF follows it" {
  expect value_of(each("A = x\r", "A = x\r\r\n", "A = x\r#\n")) == "x\r"
}

test "a backslash after a value leaves one space" {
  expect value_of(each("A = x\\\n\n", "A = x \t\\\n  \\\n  # why\n")) == "x "
  expect value_of("A = x  \\\n  y  \n") == "x y  "
}

test "a value has the same words whether it's written on one line or appended" {
  first = each("x", "x ", "x   ", "x\t", "x \t", "x  y ")
  second = each("z", "z  ", "z  w")
  rules = RulesFile.parse("A = {first}\nA += {second}\nA = {first} {second}\n").rules()
  expect rules[0].words + rules[1].words == rules[2].words
  expect rules[2].words.join(" ") == "{first} {second}" and not rules[2].words.has("")
}

test "comments, blank lines and CR LF aren't part of any value" {
  file = RulesFile.parse("# top\r\n\r\nA = 1  # why $ #\r\nB = 2\r\n")
  expect file.rules().map(rule => rule.words.join(" ")) == ["1  ", "2"]
  expect file.places == [
    Place { first_line: 3, last_line: 3, comment: "why $ #" },
    Place { first_line: 4, last_line: 4, comment: "" },
  ]
}

test "a backslash joins lines, even in a comment" {
  file = RulesFile.parse("SRC += a.c \\\n\\\n    b.c\n# off \\\nA = 1\n")
  expect file.rules().map(rule => rule.text()) == ["SRC += a.c b.c"]
  expect file.places == [Place { first_line: 1, last_line: 3, comment: "" }]
}

test "what isn't a plain assignment is refused" {
  line = each("ifeq a b", "include x.mk", "export A = 1", "A != date", "all: A=1", "= 1", "A + = 1")
  expect RulesFile.parse("A = 1\n{line}\n") fails SyntaxError { line: 2, fault: :not_assignment }
}

test "a $ that isn't a reference or a strip is refused, in a value or a condition" {
  line = each(
    "A = $(shell date)",
    "A := $$",
    "A += $(strip a",
    "A = $#",
    "ifeq ($B,a)",
    "else ifneq (a,$(B:x=y))",
  )
  expect RulesFile.parse("ifdef A\n{line}\n") fails SyntaxError { line: 2, fault: :other_dollar }
}

test "any use of MAKEFILE_LIST is refused, but not a mention of it" {
  line =
    each("A = $(strip $\{@})", "ifdef @", "ifeq (a,$(@))", "@ += x").replace("@", "MAKEFILE_LIST")
  expect RulesFile.parse(line) fails SyntaxError { line: 1, fault: :uses_file_list }
  expect RulesFile.parse("A = MAKEFILE_LIST $(MAKEFILE_LISTS) # $(MAKEFILE_LIST)") succeeds
}

test "a # inside a strip begins no comment" {
  expect value_of("A = ($(strip (a)#b)# $(c") == "($(strip (a)#b)"
}

test "a backslash that would change meaning if lines moved is refused" {
  text = each("A = 1 \\\n", "A = 1\\\\\nB = 2\n", "A = 1\\#2\n", "A = 1\\ \nB = 2\n")
  expect RulesFile.parse(text) fails SyntaxError { line: 1, fault: :stray_backslash }
}

test "a NUL byte is refused, even in a comment" {
  line = each("B = x\u{0}y", "# \u{0}")
  expect RulesFile.parse("\n{line}\nA = 1\n") fails SyntaxError { line: 2, fault: :nul_byte }
}

test "what only looks like space isn't skipped" {
  expect rules_of("A = x \\\n\u{a0}\n") == ["A = x \u{a0}"]

  line = each("\u{a0}", "\u{feff}# note", "A\u{c}= 1")
  expect RulesFile.parse("A = 1\n{line}\n") fails SyntaxError { line: 2, fault: :not_assignment }
}

test "every line counts" {
  expect RulesFile.empty().line_count() == 0
  expect RulesFile.parse("# a\n\nA = 1\n").line_count() == 3
  expect RulesFile.parse("A = 1 \\\n 2").line_count() == 2
}

table Piece | text: Str {
  start     | "A = "
  append    | "B+="
  word      | "é"
  space     | " "
  tab       | "\t"
  backslash | "\\"
  hash      | "#"
  cr        | "\r"
  lf        | "\n"
}

test "any rule that's read can be written on a line, and reads back the same" (
  pieces: List<Piece>,
) {
  file = RulesFile.parse("A =" + pieces.map(piece => piece.text).join("")) catch _ { return }
  comment = each("", "why", "\\")
  ending = each("\n", "\r\n")
  written = file.rules().map(rule => "{rule.line(comment)}{ending}").join("")
  expect RulesFile.parse(written).rules() == file.rules()
}

test "control characters count as space just where they do for make" {
  expect rules_of("A = \u{b}x\n") == ["A = x"]
  expect rules_of("A = x \\\n\u{c}y\n") == ["A = x \u{c}y"]
  expect rules_of("A = x\r \\\n y\n") == ["A = x\r y"]
  expect rules_of("A = x \\\n\u{c}\\\n y\n") == ["A = x \u{c} y"]
}

test "conditions may be nested, indented, continued and commented" {
  file = RulesFile.parse("ifdef A # why\n\tifeq (a, \\\n b)\n  endif\nelse#\n  B = 1\nendif")
  expect file.places.map(place => place.first_line) == [1, 2, 4, 5, 6, 7]
  expect file.statements[1]
    == :directive(:begin(Condition { test: :equal("a", "b"), is_negated: false }))
}

test "a key may have the name of a directive" {
  expect rules_of("ifdef = 1\nelse := 2\nendif += 3\n") == ["ifdef = 1", "else := 2", "endif += 3"]
}

test "conditions that don't balance are refused" {
  (text, line) = each(
    ("A = 1\nifdef A\nifdef B\nendif\n", 2),
    ("ifdef A\nelse ifdef B\n", 1),
    ("else\n", 1),
    ("ifdef A\nendif\nendif\n", 3),
    ("ifdef A\nelse\nelse\nendif\n", 3),
    ("ifdef A\nelse\nifdef B\nendif\nelse ifdef B\nendif\n", 5),
  )
  expect RulesFile.parse(text) fails SyntaxError { line, fault: :unbalanced }
}

test "a line is refused even in a branch that's never taken" {
  expect RulesFile.parse("ifeq (a,b)\ninclude x\nendif\n") fails SyntaxError {
    line: 2,
    fault: :not_assignment,
  }
}
