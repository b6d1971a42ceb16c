import ./helpers { changes }

test "a copy of an inherited line is dropped, and the original stays" {
  expect changes([("m", "A = 1\n"), ("m/a", "A=1\nB = 2\n")]) == [("m/a", "B = 2\n")]
}

test "space after a value makes it a different one, and space before it doesn't" {
  expect changes([("m", "A = yes   # why\n"), ("m", "board"), ("m/b", "A = yes\n")]) == []
  expect changes([("m", "A = yes   # why\n"), ("m/b", "A=yes   \n")]) == [("m/b", "")]
}

test "a := line is a copy only of another := line" {
  expect changes([("m", "A := 1\n"), ("m", "board"), ("m/a", "A := 1\n"), ("m/b", "A = 1\n")])
    == [("m/a", "")]
  expect changes([("m", "A = 1\n"), ("m", "board"), ("m/a", "A := 1\n")]) == []
}

test "a line that every board overrides is dropped" {
  expect changes([("m", "A = 1\n"), ("m/a", "A = 2\n"), ("m/b", "A = 3\n")]) == [("m", "")]
  expect changes([("m", "A = 1\n"), ("m", "board"), ("m/a", "A = 2\n")]) == []
}

test "a repeated append isn't redundant, since it makes the list longer" {
  expect changes([("m", "S += x\n"), ("m/a", "S += x\n")]) == []
}

test "a list that's spelled another way is redundant, but not in another order" {
  expect changes([
    ("m", "S = x\nS += y\n"),
    ("m", "board"),
    ("m/a", "S = x y\n"),
    ("m/b", "S = y x\n"),
  ]) == [("m/a", "")]
}

test "a ?= that comes too late is dropped, and so is an append of nothing" {
  expect changes([("m", "A = 1\n"), ("m/a", "A ?= 2\nA +=\nB +=\n")]) == [("m/a", "B +=\n")]
}

test "a = that shields a board from the build's own value stays" {
  expect changes([("a", "S =\nS += x\n")]) == []
}

test "one drop can make another line redundant" {
  expect changes([("m", "A = 1\n"), ("m", "board"), ("m/a", "A = 2\nA = 1\n")]) == [("m/a", "")]
}

test "a line that an alias needs stays" {
  expect changes([("m", "A = 1\n"), ("m", "board"), ("m/a", "A = 1\n"), ("n/old", "-> m/a")]) == []
}

test "a line that an unread branch may need stays, but its neighbors are still tidied" {
  expect changes([("m", "A = 1\nB = 1\n"), ("m/a", "A = 2\nB = 1\n"), ("m/b", "denied")])
    == [("m/a", "A = 2\n")]
}

test "a folder that an unread file's alias leads to is left alone" {
  expect changes([("m/a", "A = 1\nA = 1\n"), ("n", "include x\n"), ("n/old", "-> m/a")]) == []
}

test "comments, line endings and a missing last line break survive" {
  expect changes([("a", "# top\r\nA = 1 \\\r\n  2 # gone\r\n\r\nA  =  3 # kept")])
    == [("a", "# top\r\n\r\nA  =  3 # kept")]
}
