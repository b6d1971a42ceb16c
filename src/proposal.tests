import ./helpers { tree_of }

// Checks a proposal to give these folders' files these texts, by replacing every rule in them.
fn propose(tree: Tree, texts: [(Str, Str)], names: [Text] = []) -> Proposal {
  var after = tree.files(), edits = List<Edit>()
  for (path, text) in texts {
    folder = tree.folders.find_where(other => other.path == path) else panic("no such folder")
    for at, statement in after[folder].statements {
      :assignment(rule) = statement else continue
      edits.push(Edit { folder, rule, action: :remove(after[folder].places[at]) })
    }

    after[folder] = RulesFile.parse(text)
    for rule in assignments(after[folder].statements) {
      edits.push(Edit { folder, rule, action: :insert(1) })
    }
  }

  Proposal.check(tree, after, edits, names)
}

test "a lift that changes no board is accepted" {
  tree = tree_of([("m/a", "A = 1\nS += x\n"), ("m/b", "A = 1\nS += x y\n")])
  proposal = propose(tree, [("m", "S += x\nA = 1\n"), ("m/a", ""), ("m/b", "S += y\n")])
  expect line_count(proposal.before) == 4 and line_count(proposal.after) == 3
}

test "any change to a board is refused" {
  text = each(
    "A = 2\nS += x y\n",
    "S += x y\n",
    "A = 1\nS += x y\nB =\n",
    "A = 1\nS += y x\n",
    "A = 1\nS = x y\n",
    "A := 1\nS += x y\n",
    "A = 1 # why\nS += x y\n",
    "A = 1\nS += x \nS += y\n",
  )
  expect propose(tree_of([("a", "A = 1\nS += x\nS += y\n")]), [("a", text)]) fails :changes_a_board
}

test "a change that only shows if the build gives the key a value is refused" {
  expect propose(tree_of([("a", "A ?= x\nA += y\n")]), [("a", "A ?= x y\n")]) fails :changes_a_board
}

test "a change that only shows in a branch that isn't taken by default is refused" {
  (before, after) = each(
    ("A = 1\nifdef X\nA = 1\nendif\n", "ifdef X\nA = 1\nendif\n"),
    ("A = 1\nifdef X\nendif\n", "ifdef X\nA = 1\nendif\n"),
    ("A = 1\nifdef A\nB = 1\nendif\nA = 2\n", "ifdef A\nB = 1\nendif\nA = 2\n"),
    ("ifdef X\nB = 1\nendif\n", "ifdef Y\nB = 1\nendif\n"),
  )
  expect propose(tree_of([("a", before)]), [("a", after)]) fails :changes_a_board
}

test "a change that only shows through an alias is refused" {
  tree = tree_of([("m", "A = 1\n"), ("m/a", "A = 1\n"), ("n/old", "-> m/a")])
  expect propose(tree, [("m/a", "")]) fails :changes_a_board
}

test "an edit above or below what couldn't be read is refused" {
  above = tree_of([("m/a", "A = 1\n"), ("m/b", "A = 1\n"), ("m/c", "denied")])
  expect propose(above, [("m", "A = 1\n"), ("m/a", ""), ("m/b", "")]) fails :touches_unread

  below = tree_of([("m", "include x\n"), ("m/a", "A = 1\nA = 1\n")])
  expect propose(below, [("m/a", "A = 1\n")]) fails :touches_unread
}

test "an edit to a shared file is refused" {
  tree = tree_of([("a", "A = 1\nA = 1\n"), ("a", "shared")])
  expect propose(tree, [("a", "A = 1\n")]) fails :touches_shared
}

test "an edit or a new file outside the named folders is refused" {
  tree = tree_of([("m/a", "A = 1\nA = 1\n"), ("m/b", "A = 1\n"), ("n/old", "-> m/a")])
  expect propose(tree, [("m/a", "A = 1\n")], ["m/a"]) succeeds
  expect propose(tree, [("m/a", "A = 1\n")], [each("m/b", "n", "n/old")]) fails :touches_unnamed
  expect propose(
    tree,
    [("m", "A = 1\n"), ("m/a", "A = 1\n"), ("m/b", "")],
    ["m/a", "m/b"],
  ) fails :touches_unnamed
}

test "a value may change at an alias that leads out only if the board has a different one" {
  (own, is_different) =
    each(("A = 2\n", true), ("A := 1\n", true), ("A = 1\n", false), ("A = 1 2\n", false))
  tree = tree_of([("m/a", own), ("n", "A = 1\n"), ("n/old", "-> m/a")])
  expect propose(tree, [("n", "")], ["m", "n"]) succeeds
  if is_different {
    expect propose(tree, [("n", "")], ["n"]) succeeds
  } else {
    expect propose(tree, [("n", "")], ["n"]) fails :cannot_be_merged
  }
}

test "a line isn't moved across another patch's folder" {
  tree = tree_of([
    ("", "A = 2\n"),
    ("n", "A = 1\n"),
    ("n/p", "A = 2\n"),
    ("n/old", "-> m"),
    ("m/back", "-> n/p"),
  ])
  moved = [("n", "A = 2\n"), ("n/p", "")]
  expect propose(tree, moved) succeeds
  expect propose(tree, moved, ["n"]) fails :cannot_be_merged
}

test "a new file is refused if it would add a board, or stop a folder from being one" {
  docs = each("a/docs", "docs")
  tree = tree_of([("a", "A = 1\nA = 1\n"), (docs, "folder")])
  expect propose(tree, [("a", "A = 1\n"), (docs, "A = 1\n")]) fails :adds_or_hides_a_board
}

test "even one more comment is refused" {
  expect propose(tree_of([("a", "A = 1\n")]), [("a", "A = 1\n# why\n")]) fails :adds_lines
}

test "edits are refused unless they're just the change that's made" {
  tree = tree_of([("", "A = 1\nS += x\nA = 1\n")])
  file = tree.folders[0].file
  written = assignments(file.statements)
  after: List<RulesFile> = [RulesFile.parse("A = 1\nS += x\n")]
  removal = Edit { folder: 0, rule: written[2], action: :remove(file.places[2]) }
  expect Proposal.check(tree, after, [removal]) succeeds

  wrong: List<List<Edit>> = [
    [],
    [Edit { ..removal, action: :remove(file.places[0]) }],  // the same rule, on another line
    [Edit { ..removal, rule: written[1] }],
    [Edit { ..removal, folder: 1 }],
    [removal, Edit { ..removal, action: :insert(1) }],
    [removal, Edit { ..removal, action: :insert(9) }],
  ]

  for edits in wrong { expect Proposal.check(tree, after, edits) fails :misstated }
}
