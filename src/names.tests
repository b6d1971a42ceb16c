import ./helpers { changes }

test "a name covers its folder and all below it, but not one that only begins alike" {
  name = each("m/a", "m/a/", "./m/a")
  expect ["", "m", "m/a", "m/a/v1", "m/a2", "n/m/a"].filter(path => is_selected(path, [name]))
    == ["m/a", "m/a/v1"]
}

test "only . covers the top folder" {
  expect is_selected("", ["."]) and is_selected("", ["./"]) and not is_selected("", ["m"])
}

test "nothing moves up out of the named folders, even if every sibling is named" {
  entries = [("m/a", "A = 1\n"), ("m/b", "A = 1\n")]
  expect changes(entries, ["m/a", "m/b"]) == []
  expect changes(entries, ["m/a", "m"]) == [("m", "A = 1\n"), ("m/a", ""), ("m/b", "")]
}

test "a copy of a line from above is dropped, and lines outside stay though they aren't needed" {
  expect changes([("m", "A = 1\nB = 1\nB = 2\n"), ("m/a", "A = 1\n"), ("m/b", "A = 1\n")], ["m/a"])
    == [("m/a", "")]
}

test "what an alias leads to is edited only if its real path is named" {
  entries = [("m/a", "A = 1\nA = 1\n"), ("n/old", "-> m/a")]
  expect changes(entries, [each("n", "n/old")]) == []
  expect changes(entries, ["m"]) == [("m/a", "A = 1\n")]
}

test "a board outside the named folders keeps what it reads inside them" {
  expect changes(
    [("m", "A = 1\n"), ("m/a", "A = 1\n"), ("m/b", "board"), ("n/old", "-> m/a")],
    ["m"],
  ) == []
  expect changes([("m/a", "A = 1\nA = 1\n"), ("n", "ifdef A\nendif\n"), ("n/old", "-> m/a")], ["m"])
    == []
}

// n/old reads n's file and then m/a's. It needs one of the two lines, and each makes the other
// look redundant.
test "two makers don't each drop a line for the other's sake" {
  entries = [
    ("m", "A = 1\n"),
    ("m", "board"),
    ("m/a", "A = 1\n"),
    ("n", "A = 1\n"),
    ("n/old", "-> m/a"),
  ]
  expect changes(entries, ["m"]) == [("m/a", "")]
  expect changes(entries, ["n"]) == []
}

test "a line stays above an alias whose list begins with it" {
  entries = [
    ("m", "S = x\n"),
    ("m", "board"),
    ("m/a", "S = x\nS += y\n"),
    ("n", "S = x\n"),
    ("n/old", "-> m/a"),
  ]
  expect changes(entries, ["m"]) == [("m/a", "S += y\n")]
  expect changes(entries, ["n"]) == []
}

test "nothing is lifted over an alias whose board may come to rely on what it inherits" {
  entries = [
    ("", "A = 1\n"),
    ("m/a", "A = 1\n"),
    ("n/b", "A = 2\n"),
    ("n/c", "A = 2\n"),
    ("n/old", "-> m/a"),
  ]
  expect changes(entries, ["m"]) == [("m/a", "")]
  expect changes(entries, ["n"]) == []
}

test "lines are still dropped and lifted above an alias that has another value" {
  own = each("A = 3\n", "A := 1\n", "A = 12\n")
  expect changes([("m/a", own), ("n", "A = 1\n"), ("n/old", "-> m/a")], ["n"]) == [("n", "")]
  expect changes([("m/a", own), ("n/b", "A = 1\n"), ("n/c", "A = 1\n"), ("n/old", "-> m/a")], ["n"])
    == [("n", "A = 1\n"), ("n/b", ""), ("n/c", "")]
}

test "an alias that stays within the named folders holds nothing back" {
  entries = [("m/a", "A = 1\n"), ("n", "A = 1\n"), ("n/old", "-> m/a")]
  expect changes(entries, ["m", "n"]) == [("n", "")]
}

// n/old/back reads n's file, then m's, then n/p's.
test "a path that comes back into the named folders brings the value that it had" {
  entries = [
    ("n", "A = 1\n"),
    ("n/a", "A = 2\n"),
    ("n/b", "A = 2\n"),
    ("n/p", "A = 2\n"),
    ("n/old", "-> m"),
    ("m/back", "-> n/p"),
  ]
  expect changes(entries, ["n"]) == []
}
