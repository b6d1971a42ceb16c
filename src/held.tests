import ./helpers { changes }
import ./plan { plan }
import ./rules { Rule, RulesFile }
import ./tree { Tree }
import ./worlds { Lines, Twists, world }

fn held_by(text: Str) -> List<Text> { held_keys(RulesFile.parse(text).statements).keys().sorted() }

test "a file holds the keys that it tests, or assigns in any branch" {
  expect held_by("A = 1\nifdef B\nC = 1\nelse ifndef D\nelse\nE += 1\nendif\nF = 1\n")
    == ["B", "C", "D", "E"]
  expect held_by("ifeq (A,B)\nifeq (C,D)\nendif\nE = 1\nendif\n") == ["E"]
}

test "a file holds the keys that it refers to, or gives a value with a $" {
  expect held_by("A = $(B) $(strip $\{C})\nD += $(strip x)\nE = 1 # $(F)\n") == ["A", "B", "C", "D"]
  expect held_by("ifeq ($(A),B)\nelse ifneq (C,$(D))\nendif\n") == ["A", "D"]
}

const tests_a = "ifdef A\nendif\n"

test "a held key keeps its lines above, in and below the file that holds it" {
  expect changes([
    ("m", "A = 1\nA = 1\n"),
    ("m/p", "A = 1\n{tests_a}A = 1\n"),
    ("m/p/v", "A = 1\n"),
  ]) == []
}

test "a held key is still lifted beside the path, and other keys along it" {
  both = "A = 1\nB = 1\n"
  expect changes([("m/a", "{both}{tests_a}"), ("m/p/1", both), ("m/p/2", both)]) == [
    ("m", "B = 1\n"),
    ("m/a", "A = 1\n{tests_a}"),
    ("m/p", "A = 1\n"),
    ("m/p/1", ""),
    ("m/p/2", ""),
  ]
}

test "a key is held in a folder that a board reaches by an alias" {
  expect changes([("m/a", "A = 1\nA = 1\n"), ("n", tests_a), ("n/old", "-> m/a")]) == []
  expect changes([("m/a", tests_a), ("n", "A = 1\nA = 1\n"), ("n/old", "-> m/a")]) == []
}

test "a folder where a key is held gets no exception for it" {
  entries = [
    ("m", "A = 1\n"),
    ("m/a", "A = 2\n"),
    ("m/b", "A = 2\n"),
    ("m/c", "board"),
    ("n", tests_a),
    ("n/old", "-> m/c"),
  ]
  expect changes(entries) == []
}

test "a new line goes after a condition that ends its file" {
  expect changes([("m", "ifdef B\nC = 1\nendif"), ("m/a", "A = 1\n"), ("m/b", "A = 1\n")])[0]
    == ("m", "ifdef B\nC = 1\nendif\nA = 1\n")
}

// Each edit of a key's lines: its folder, its rule and whether it's a removal.
fn edits_for(key: Str, tree: Tree) -> List<(Size, Rule, Bool)> {
  plan(tree).edits
    .filter(change => change.rule.key == key)
    .map(change => (change.folder, change.rule, change.action is :remove(_)))
}

test "holding a key stops its edits on the boards' paths, and costs nothing else" (
  common: [Lines; 4],
  own: [Lines?; 12],
  twists: Twists,
  chosen: [u8; 2],
) {
  plain = world(common, own, twists)
  holders = chosen[..]
    .map(number => Int(number) % plain.folders.size)
    .filter(id => plain.folders[id].file_state is :parsed)

  // In the other tree, the same paths are closed to every key, as shared files are.
  var holding = copy plain.folders, closed = copy plain.folders
  for id in holders {
    holding[id].file = RulesFile.parse("{plain.folders[id].file.text}ifdef K\nX = $(Y)\nendif\n")
    for board in plain.boards.filter(board => board.chain.has(id)) {
      for folder in board.chain { closed[folder].is_shared = true }
    }
  }

  expect edits_for("K", Tree.new(holding)) == edits_for("K", Tree.new(closed))
  expect edits_for("L", Tree.new(holding)) == edits_for("L", plain)
}
