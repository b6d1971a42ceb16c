import ./helpers { changes, tree_of }
import ./plan { plan }

test "a comment that every copy has goes up with the line" {
  expect changes([("m/a", "A = 1 # Audio\n"), ("m/b", "A=1 #Audio\n")])
    == [("m", "A = 1 # Audio\n"), ("m/a", ""), ("m/b", "")]
}

test "a comment about one board doesn't" {
  expect changes([("m/a", "A = 1# x\n"), ("m/b", "A = 1\n"), ("m/c", "A = 1# x\n")])[0]
    == ("m", "A = 1\n")
}

test "a moved value that ends in any kind of space gets a bare #" {
  space = each(" ", "\t", "\r", "\u{b}", "\u{c}")
  text = "A = 1{space}"
  expect changes([("m/a", text), ("m/b", text)])[0] == ("m", "A = 1{space}#\n")
}

test "an empty value has no space to keep" {
  expect changes([("m/a", "A =# x\n"), ("m/b", "A =     # x\n")])[0] == ("m", "A =  # x\n")
  expect changes([("m/a", "A = \n"), ("m/b", "A =  # x\n")])[0] == ("m", "A =\n")
}

test "an exception keeps the comment of the line that it comes from" {
  expect changes([
    ("m", "A = 1 # x\n"),
    ("m/a", "A = 2\n"),
    ("m/b", "A = 2\n"),
    ("m/c", "board"),
  ])[3] == ("m/c", "A = 1 # x\n")
}

test "of two copies in a file, the one that no board reads is the one that goes" {
  expect changes([("m", "S = a\n"), ("m", "board"), ("m/p", "S += x# dead\nS = a\nS += x# live\n")])
    == [("m/p", "S += x# live\n")]
  expect changes([("m", "A = 2\nA = 1# first\nA = 1# copy\n")]) == [("m", "A = 1# first\n")]
}

test "lines are left alone even if their file takes on another list, and they change slots" {
  other = "S = b b\nS += z\nS += x\nS += y\n"
  expect changes([
    ("m", "S = a\nS += x# 1\nS += y# 2\nS += z# 3\n"),
    ("m/p", other),
    ("m/q", other),
    ("m/r", "board"),
  ])[0] == ("m", "S = b b\nS += z\nS += x# 1\nS += y# 2\n")
}

test "a copy moves up with its comment while another takes its place from below" {
  (model, revision) = ("S += x# one\nS += a\n", "S += x# two\nS += b\n")
  expect changes([("m/p", model), ("m/p/v1", revision), ("m/p/v2", revision), ("m/q", model)])[..2]
    == [("m", "S += x# one\nS += a\n"), ("m/p", "S += x# two\nS += b\n")]
}

test "a copy that its own file overrides doesn't cost the other its comment" {
  live = "S = b\nS += x# live\n"
  expect changes([("m/a", "S = a\nS += x# dead\n{live}"), ("m/b", live)])[0] == ("m", live)
}

test "a line that an alias reaches from elsewhere keeps its comment as it moves within the folder" {
  expect changes([
    ("m", "S = a\n"),
    ("m/p", "S ?= b\n"),
    ("m/p/v1", "S += x# one\nS += x# two\n"),
    ("m/p/v2", "S += x# one\nS += x# two\n"),
    ("n", "S = c d\n"),
    ("n/old", "-> m/p"),
  ])[0] == ("m/p", "S += x# one\nS += x# two\n")
}

test "a moved comment that ends in a backslash doesn't swallow the next line" {
  text = "A = 1 # /\\ \nB = 1\n"
  expect changes([("m/a", text), ("m/b", text)])[0] == ("m", "A = 1 # /\\ \nB = 1\n")
}

test "a last line that ends in a backslash and a lone CR doesn't swallow a new one" {
  expect changes([("m", "# \\\r"), ("m/a", "A = 1\n"), ("m/b", "A = 1\n")])[0]
    == ("m", "# \\\r\r\nA = 1\r\n")
  expect changes([("m", "\n# \\\r"), ("m/a", "A = 1\n"), ("m/b", "A = 1\n")])[0]
    == ("m", "\n# \\\r\r\nA = 1\n")
}

test "a byte order mark stays at the start of its file" {
  expect changes([
    ("m", "S = a\n"),
    ("m/a", "S = b\n"),
    ("m/b", "\u{feff}S = b\n"),
    ("m/c", "\u{feff}S += x\n"),
  ]) == [("m", "S = b\n"), ("m/a", ""), ("m/b", ""), ("m/c", "\u{feff}S = a\nS += x\n")]

  expect changes([("m", "\u{feff}"), ("m/a", "A = 1\n"), ("m/b", "A = 1\n")])[0]
    == ("m", "\u{feff}A = 1\n")
}

table Piece | text: Str {
  set       | "A = 1"
  append    | "A += 2"
  space     | " "
  backslash | "\\"
  hash      | "#"
  cr        | "\r"
  lf        | "\n"
  mark      | "\u{feff}"
}

// The planner panics if its text doesn't pass the proposal's check.
test "however files are laid out, the edited text says what was planned" (
  upper: List<Piece>,
  lower: List<Piece>,
) {
  parent = upper.map(piece => piece.text).join("")
  child = "B = 1" + lower.map(piece => piece.text).join("")
  _ = plan(tree_of([("m", parent), ("m/a", child), ("m/b", child)]))
}

test "a file that has to stay keeps both copies of a line that moves up past it" {
  expect changes([
    ("m/a", "A = 1\n"),
    ("m/b", "A = 1\n"),
    ("m/c", "A = 1\nA = 1# copy\n"),
    ("m/c", "shared"),
  ]) == [("m", "A = 1\n"), ("m/a", ""), ("m/b", "")]
}

test "a line isn't swapped for a copy from below if that would save no comment" {
  own = each("S += x\n", "S += x# why\n")
  tree =
    tree_of([("m/p", own), ("m/p/v1", "S += x\n"), ("m/p/v2", "S += x\n"), ("m/q", "S += x\n")])
  expect plan(tree).edits
      .map(change => (tree.folders[change.folder].path, change.counterparts.size))
    == [("m", 3), ("m/p/v1", 1), ("m/p/v2", 1), ("m/q", 1)]
}
