// Plans random trees, and judges the result by a model that's written from the brief alone.
import ./worlds { Lines, Owner, Spot, Twist, Twists, appended, assignments, name_lists, world }

// Reads the files' text as make would, and gives each key's kind and value. `given` is what the
// build itself has set for K.
fn model(files: [RulesFile], chain: [Size], given: Str?) -> Map<Text, (Text, Text)> {
  var values = Map<Text, (Text, Text)>()
  if given is some(value) { values["K"] = ("given", value) }
  for id in chain {
    for line in assignments("", files[id].text) {
      if line.starts_again() or not values.has(line.key) {
        values[line.key] = (line.operator, line.value)
      } else if line.operator == "+=" {
        (kind, value) = values[line.key]
        values[line.key] = (kind, appended(value, line.value))
      }
    }
  }

  values
}

fn line_breaks(files: [RulesFile]) -> Int { files.sum(file => file.text.count("\n")) }

test "no board changes, nothing unread is touched, and the tree doesn't grow" (
  common: [Lines; 4],
  own: [Lines?; 12],
  twists: Twists,
) {
  tree = world(common, own, twists)
  before = tree.files()
  after = plan(tree).after
  for board in tree.boards {
    expect model(after, board.chain, none) == model(before, board.chain, none)
    expect model(after, board.chain, "built in") == model(before, board.chain, "built in")
  }

  for twist in twists {
    :denied(spot) | :garbled(spot) = twist else continue
    for id, folder in tree.folders {
      is_above = folder.path.is_empty() or "{spot.path}/".starts_with("{folder.path}/")
      if is_above { expect after[id] == before[id] }
    }
  }

  expect after == before or line_breaks(after) < line_breaks(before)
}

test "once it's applied, the boards are the same ones and nothing is left to propose" (
  common: [Lines; 4],
  own: [Lines?; 12],
  twists: Twists,
) {
  tree = world(common, own, twists)
  var folders = copy tree.folders
  for id, file in plan(tree).after {
    if file == folders[id].file { continue }
    folders[id].file = file
    folders[id].file_state = :parsed
  }

  applied = Tree.new(folders)
  expect applied.boards == tree.boards and applied.unknown_boards == tree.unknown_boards
  expect plan(applied).edits == []
}

test "patches for folders that don't overlap stay inside them, and any of them can be merged" (
  common: [Lines; 4],
  own: [Lines?; 12],
  twists: Twists,
  aliases: [(Spot, Spot); 2],
  owners: [Owner; 12],
) {
  tree =
    world(common, own, twists + aliases[..].map(((inside, target)) => Twist.alias(inside, target)))
  before = tree.files()
  var mixes: List<List<RulesFile>> = [before]
  for names in name_lists(owners) {
    var merged = copy mixes
    for id, file in plan(tree, names).after {
      if file == before[id] { continue }
      expect names.any(name => "{tree.folders[id].path}/".starts_with("{name}/"))
      for edit files in merged { files[id] = file }
    }

    mixes.append(merged)
  }

  for files in mixes {
    expect line_breaks(files) <= line_breaks(before)
    for board in tree.boards {
      expect model(files, board.chain, none) == model(before, board.chain, none)
      expect model(files, board.chain, "built in") == model(before, board.chain, "built in")
    }
  }
}

test "unless an alias leads out of them, named folders are planned as if all else were pinned" (
  common: [Lines; 4],
  own: [Lines?; 12],
  twists: Twists,
  owners: [Owner; 12],
) {
  tree = world(common, own, twists)
  expect plan(tree, ["m", "."]).edits == plan(tree).edits

  for names in name_lists(owners) {
    is_inside =
      tree.folders.map(folder => names.any(name => "{folder.path}/".starts_with("{name}/")))
    var pinned = copy tree.folders, leads_out = false
    for id, folder in tree.folders {
      if not is_inside[id] { pinned[id].is_shared = true }
      if is_inside[id] and folder.children.any(child => not is_inside[child.folder]) {
        leads_out = true
      }
    }

    if not leads_out {
      expect plan(tree, names).edits == plan(Tree.new(pinned)).edits
    }
  }
}
