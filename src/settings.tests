import ./rules { RulesFile, assignments }

fn setting_of(text: Str) -> Setting? {
  resolve(assignments(RulesFile.parse(text).statements)).get("A")
}

test "a later = replaces all that came before" {
  expect setting_of("A = 1\nA += 2\nA = 3\nB = 4")
    == Setting { operator: :set, words: ["3"], sources: [2] }
}

test "+= extends a list in order, and keeps repeats" {
  expect setting_of("A = x y\nB = 1\nA += z x")
    == Setting { operator: :set, words: ["x", "y", "z", "x"], sources: [0, 2] }
}

test "a list that's never set still extends whatever the build gives it" {
  expect setting_of("A += x\nA += y")
    == Setting { operator: :append, words: ["x", "y"], sources: [0, 1] }
}

test "?= counts only where nothing came before, and an empty value is something" {
  expect setting_of("A ?= 1\nA ?= 2")
    == Setting { operator: :set_if_unset, words: ["1"], sources: [0] }
  expect setting_of("A =\nA ?= 2") == Setting { operator: :set, words: [], sources: [0] }
  expect setting_of("B = 1") is none
}
