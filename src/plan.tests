// Plans random trees, and judges the result by a model that's written from the brief alone.
import ./worlds { Lines, Twists, appended, assignments, world }

// Reads the files' text as make would, and gives each key's kind and value. `given` is what the
// build itself has set for K.
fn model(files: [RulesFile], chain: [Size], given: Str?) -> Map<Text, (Text, Text)> {
  var values = Map<Text, (Text, Text)>()
  if given is some(value) { values["K"] = ("given", value) }
  for id in chain {
    for line in assignments("", files[id].text) {
      if line.starts_again() or not values.has(line.key) {
        values[line.key] = (line.operator, line.value)
      } else if line.operator == "+=" {
        (kind, value) = values[line.key]
        values[line.key] = (kind, appended(value, line.value))
      }
    }
  }

  values
}

fn line_breaks(files: [RulesFile]) -> Int { files.sum(file => file.text.count("\n")) }

test "no board changes, nothing unread is touched, and the tree doesn't grow" (
  common: [Lines; 4],
  own: [Lines?; 12],
  twists: Twists,
) {
  tree = world(common, own, twists)
  before = tree.files()
  after = plan(tree).after
  for board in tree.boards {
    expect model(after, board.chain, none) == model(before, board.chain, none)
    expect model(after, board.chain, "built in") == model(before, board.chain, "built in")
  }

  for twist in twists {
    :denied(spot) | :garbled(spot) = twist else continue
    for id, folder in tree.folders {
      is_above = folder.path.is_empty() or "{spot.path}/".starts_with("{folder.path}/")
      if is_above { expect after[id] == before[id] }
    }
  }

  expect after == before or line_breaks(after) < line_breaks(before)
}

test "once it's applied, the boards are the same ones and nothing is left to propose" (
  common: [Lines; 4],
  own: [Lines?; 12],
  twists: Twists,
) {
  tree = world(common, own, twists)
  var folders = copy tree.folders
  for id, file in plan(tree).after {
    if file == folders[id].file { continue }
    folders[id].file = file
    folders[id].file_state = :parsed
  }

  applied = Tree.new(folders)
  expect applied.boards == tree.boards and applied.unknown_boards == tree.unknown_boards
  expect plan(applied).edits == []
}
