fn sides(code: Str) -> (Text, Text)? {
  some(:begin(condition)) = read_directive(code) else return none
  :equal(left, right) = condition.test else return none
  (left, right)
}

test "each kind of condition is read, alone or after an else" {
  (code, test, is_negated) = each(
    ("ifeq (a,b)", Test.equal("a", "b"), false),
    ("ifneq\t(a,b) ", Test.equal("a", "b"), true),
    ("ifdef  A_1", Test.has_value("A_1"), false),
    ("ifndef A\t", Test.has_value("A"), true),
  )
  expect read_directive(code) == :begin(Condition { test, is_negated })
  expect read_directive("else {code}") == :otherwise(Condition { test, is_negated })
}

expect read_directive("else ") == :otherwise(none)
expect read_directive("endif\r") == :end

test "only the space beside the comma is dropped" {
  expect sides("ifeq ( a \t, \tb )") == (" a", "b ")
  expect sides("ifeq ( , )") == ("", "")
}

test "the sides end where make counts them to" {
  expect sides("ifeq ((a,b),(c),d)") == ("(a,b)", "(c),d")
  expect sides("ifeq (a),b)") == ("a)", "b")
}

test "any other line is refused" {
  code = each(
    "ifeq(a,b)",
    "ifeq \"a\" \"b\"",
    "ifeq (a)",
    "ifeq (a,(b)",
    "ifeq (a,b) c",
    "ifdef",
    "ifdef A B",
    "ifdef $(A)",
    "else else",
    "else endif",
    "else A = 1",
    "endif A",
  )
  expect read_directive(code) is none
}
