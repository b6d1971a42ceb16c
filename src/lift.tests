import ./helpers { changes }

test "a line that every revision has goes up to the model, and no higher" {
  expect changes([("m/pad/v1", "A = 1\n"), ("m/pad/v2", "A = 1\nB = 2\n")])
    == [("m/pad", "A = 1\n"), ("m/pad/v1", ""), ("m/pad/v2", "B = 2\n")]
}

test "a line isn't moved for no gain" {
  expect changes([("m/a", "A = 1\n"), ("m/b", "A = 2\n"), ("n/a/v1", "A = 1\n")]) == []
}

test "an exception is added where that makes the tree shorter" {
  expect changes([
    ("m", "A = 1\nB = 1\n"),
    ("m/a", "A = 2\n"),
    ("m/b", "A = 2\n"),
    ("m/c", "board"),
  ]) == [("m", "A = 2\nB = 1\n"), ("m/a", ""), ("m/b", ""), ("m/c", "A = 1\n")]
}

test "an exception goes before the appends that build on it" {
  expect changes([("m", "S = a\n"), ("m/a", "S = b\n"), ("m/b", "S = b\n"), ("m/c", "S += x\n")])
    == [("m", "S = b\n"), ("m/a", ""), ("m/b", ""), ("m/c", "S = a\nS += x\n")]
}

test "an exception keeps its := and the space after its value" {
  expect changes([("m", "S := a \n"), ("m/a", "S = a\n"), ("m/b", "S = a\n"), ("m/c", "S += x\n")])
    == [("m", "S = a\n"), ("m/a", ""), ("m/b", ""), ("m/c", "S := a #\nS += x\n")]
}

test "a gain is found even if no single level shows it" {
  expect changes([
    ("m/p/v1", "A = 1\n"),
    ("m/p/v2", "A = 2\n"),
    ("m/q/v1", "A = 3\n"),
    ("m/q/v2", "A = 1\n"),
  ]) == [("m", "A = 1\n"), ("m/p/v1", ""), ("m/q/v2", "")]
}

test "a board that doesn't have a key never gets it" {
  expect changes([("m/a", "A = 1\n"), ("m/b", "A = 1\n"), ("m/c", "board")]) == []
  expect changes([("m/a", "A = 1\n"), ("m/b", "A = 1\n"), ("m", "board")]) == []
}

test "an append goes up only if its place in every list stays the same" {
  expect changes([
    ("m", "S += m"),
    ("m/a", "S += x\nS += y\n"),
    ("m/b", "S += x\nS += z\nS += y\n"),
  ]) == [("m", "S += m\nS += x\n"), ("m/a", "S += y\n"), ("m/b", "S += z\nS += y\n")]
}

test "the top folder gets lines only if it has a file already" {
  expect changes([("m", "A = 1\n"), ("n", "A = 1\n")]) == []
  expect changes([("", "# All\r\n"), ("m", "A = 1\n"), ("n", "A = 1\n")])
    == [("", "# All\r\nA = 1\r\n"), ("m", ""), ("n", "")]
}

test "nothing goes above an unread branch, though lines still rise beside it" {
  trouble = each("denied", "include x\n")
  expect changes([
    ("m/p/v1", "A = 1\n"),
    ("m/p/v2", "A = 1\n"),
    ("m/q", "A = 1\n"),
    ("m/r", trouble),
  ]) == [("m/p", "A = 1\n"), ("m/p/v1", ""), ("m/p/v2", "")]
}

test "nor does anything go above an alias of an unread branch" {
  expect changes([("m/a", "A = 1\n"), ("m/b", "A = 1\n"), ("m/c", "-> n"), ("n", "denied")]) == []
}

test "an exception can restore what a pinned folder gives" {
  expect changes([
    ("m", "A = 1\n"),
    ("m", "shared"),
    ("m/p/a", "A = 2\n"),
    ("m/p/b", "A = 2\n"),
    ("m/p/c", "A = 2\n"),
    ("m/p/d", "board"),
  ]) == [("m/p", "A = 2\n"), ("m/p/a", ""), ("m/p/b", ""), ("m/p/c", ""), ("m/p/d", "A = 1\n")]
}

test "an alias beside its target doesn't get in the way" {
  expect changes([("m/a", "A = 1\n"), ("m/b", "A = 1\n"), ("m/old", "-> m/a")])
    == [("m", "A = 1\n"), ("m/a", ""), ("m/b", "")]
}

test "a line doesn't leave a folder that's reached from elsewhere, but may rise within it" {
  expect changes([
    ("m/a", "A = 1\n"),
    ("m/b", "A = 1\n"),
    ("m/p/v1", "A = 1\n"),
    ("m/p/v2", "A = 1\n"),
    ("n/clone", "-> m/p"),
  ])
    == [
      ("m", "A = 1\n"),
      ("m/a", ""),
      ("m/b", ""),
      ("m/p", "A = 1\n"),
      ("m/p/v1", ""),
      ("m/p/v2", ""),
    ]
}

test "a line doesn't rise above an alias that would inherit it" {
  expect changes([("m/a", "A = 1\n"), ("m/b", "A = 1\n"), ("m/clone", "-> n/p"), ("n/p", "board")])
    == []
}

test "a line doesn't move for nothing once the one before it is dropped, in a folder with an alias" {
  expect changes([
    ("m", "S = a\n"),
    ("m/p", "S ?= b\nS += x\n"),
    ("m/p/q/v1", "S += y\n"),
    ("m/p/q/v2", "S += y\n"),
    ("n", "S = c\n"),
    ("n/old", "-> m/p"),
  ]) == [("m/p", "S += x\n"), ("m/p/q", "S += y\n"), ("m/p/q/v1", ""), ("m/p/q/v2", "")]
}

test "a line doesn't move up to a copy that its file overrides" {
  expect changes([
    ("m", "S = b\nS += x\nS = a\n"),
    ("m/p", "S += x\n"),
    ("m/p/v1", "S += y\n"),
    ("m/p/v2", "S += y\n"),
  ]) == [("m", "S = a\n"), ("m/p", "S += x\nS += y\n"), ("m/p/v1", ""), ("m/p/v2", "")]
}

test "a line that's overridden in its own file isn't taken for one that's needed after it" {
  expect changes([
    ("m", "S = m\nS += x\n"),
    ("m/p", "S = m\n"),
    ("m/q", "S += x\nS = m\nS += x\n"),
    ("m/q/v1", "S += x\n"),
  ]) == [("m", "S = m\n"), ("m/p", ""), ("m/q", "S += x\n")]
}

test "an overridden line is kept in its slot, if a list that moves up can use it there" {
  (two, other) = ("S += x\nS += y\n", "S = n\nS += y\nS += x\n")
  expect changes([("m", two), ("m/p", two), ("m/p/v1", other), ("m/p/v2", other)])
    == [("m", "S = n\nS += y\n"), ("m/p", "S += x\n"), ("m/p/v1", ""), ("m/p/v2", "")]
}
