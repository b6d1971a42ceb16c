fn followed(text: Str, overrides: [Rule] = []) -> Followed {
  follow([RulesFile.parse(text)], [0], overrides)
}

// The line of each rule that's followed, and the line that it's under.
fn lines_of(text: Str) -> List<(Int, Int?)> {
  followed(text).origins
    .filter_map(origin => origin.location)
    .map(place => (place.line, place.under))
}

test "only the first branch whose condition is met is taken" {
  chain = "ifdef A\nX = a\nelse ifdef B\nX = b\nelse\nX = c\nendif\nX += z\n"
  expect lines_of("A = 1\nB = 1\n{chain}")[2..] == [(4, 3), (10, none)]
  expect lines_of("A =\nB = 1\n{chain}")[2..] == [(6, 5), (10, none)]
  expect lines_of("A =\nB =\n{chain}")[2..] == [(8, 7), (10, none)]
}

test "no branch is taken inside one that wasn't" {
  expect lines_of("ifeq (a,b)\nifeq (a,a)\nX = 1\nelse\nX = 2\nendif\nX = 3\nendif\n") == []
}

test "a line after an inner condition is under the outer one again" {
  expect lines_of("ifndef A\nifneq (a,b)\nX = 1\nendif\nX = 2\nendif\n") == [(3, 2), (5, 1)]
}

test "a condition is asked once, when it's reached" {
  expect lines_of("ifndef A\nA = 1\nB = 1\nelse\nC = 1\nendif\n") == [(2, 1), (3, 1)]
  expect lines_of("ifdef A\nB = 1\nendif\nA = 1\n") == [(4, none)]
}

fn value_of(text: Str) -> Text { followed(text).settings["A"].words.join(" ") }

test "only := expands at once, and += on a value that began with it" {
  expect value_of("B = 1\nA {each("=", "?=", "+=")} $(B)\nA += $(B)\n") == "$(B) $(B)"
  expect value_of("B = 1\nA := $(B)\nB = 2\nA += $(B) $(A)\nA ?= $(B)\n") == "1 2 1"
  expect value_of("A := 1\nA = 2\nA += $(A)\n") == "2 $(A)"
}

test "an expansion keeps the space at its ends, and an empty one adds none" {
  expect value_of("A := $(E)  x $(E)\nA += $(E)\n") == "  x "
  expect value_of("A := $(E)\nA += x\n") == "x"
}

test "ifdef asks whether any text is stored, and expands nothing" {
  expect lines_of("A = $(A)\nB := $(E)\nifdef A\nX = 1\nendif\nifdef B\nX = 2\nendif\n")[2..]
    == [(4, 3)]
}

test "a loop matters only where make would expand it" {
  looping = "L = $(L)\nS := 1\n"
  expect followed(
    "{looping}S ?= $(L)\nifdef S\nelse ifeq ($(L),)\nifeq ($(L),)\nA := $(L)\nendif\nendif\n"
  ) succeeds

  text = each(
    "\nA := $(L)",
    "\nS += $(L)",
    "\nifeq (,$(L))\nendif",
    "ifndef S\nelse ifeq ($(L),)\nendif",
  )
  expect followed("{looping}{text}") fails Unexpandable { line: 4, .. }
}

test "no line changes a key that the command line gives" {
  text = "A {each("=", ":=", "+=", "?=")} {each("x", "$(A)")}\nB := $(A)\n"
  found = followed(text, [Rule.unsplit("A", :set, "1")]).settings
  expect found["A"] == Setting { operator: :set, words: ["1"], sources: [0] }
  expect found["B"].words == ["1"]
}

test "a := is expanded even if it's overridden, but a += then isn't" {
  overrides = [Rule.unsplit("A", :set, "1")]
  expect followed("L = $(L)\nA := $(L)\n", overrides) fails Unexpandable { line: 2, .. }
  expect followed("L = $(L)\nA := 2\nA += $(L)\n", overrides) succeeds
}
