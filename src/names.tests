import ./helpers { changes }

test "a name covers its folder and all below it, but not one that only begins alike" {
  name = each("m/a", "m/a/", "./m/a")
  expect ["", "m", "m/a", "m/a/v1", "m/a2", "n/m/a"].filter(path => is_selected(path, [name]))
    == ["m/a", "m/a/v1"]
}

test "only . covers the top folder" {
  expect is_selected("", ["."]) and is_selected("", ["./"]) and not is_selected("", ["m"])
}

test "nothing moves up out of the named folders, even if every sibling is named" {
  entries = [("m/a", "A = 1\n"), ("m/b", "A = 1\n")]
  expect changes(entries, ["m/a", "m/b"]) == []
  expect changes(entries, ["m/a", "m"]) == [("m", "A = 1\n"), ("m/a", ""), ("m/b", "")]
}

test "a copy of a line from above is dropped, and lines outside stay though they aren't needed" {
  expect changes([("m", "A = 1\nB = 1\nB = 2\n"), ("m/a", "A = 1\n"), ("m/b", "A = 1\n")], ["m/a"])
    == [("m/a", "")]
}

test "what an alias leads to is edited only if its real path is named" {
  entries = [("m/a", "A = 1\nA = 1\n"), ("n/old", "-> m/a")]
  expect changes(entries, [each("n", "n/old")]) == []
  expect changes(entries, ["m"]) == [("m/a", "A = 1\n")]
}

test "a board outside the named folders keeps what it reads inside them" {
  expect changes(
    [("m", "A = 1\n"), ("m/a", "A = 1\n"), ("m/b", "board"), ("n/old", "-> m/a")],
    ["m"],
  ) == []
  expect changes([("m/a", "A = 1\nA = 1\n"), ("n", "ifdef A\nendif\n"), ("n/old", "-> m/a")], ["m"])
    == []
}
