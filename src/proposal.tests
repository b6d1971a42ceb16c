import ./helpers { tree_of }

// Checks a proposal to give these folders' files these texts.
fn propose(tree: Tree, texts: [(Str, Str)]) -> Proposal {
  var after = tree.files()
  for (path, text) in texts {
    id = tree.folders.find_where(folder => folder.path == path) else panic("no such folder")
    after[id] = RulesFile.parse(text)
  }

  Proposal.check(tree, after)
}

test "a lift that changes no board is accepted" {
  tree = tree_of([("m/a", "A = 1\nS += x\n"), ("m/b", "A = 1\nS += x y\n")])
  proposal = propose(tree, [("m", "S += x\nA = 1\n"), ("m/a", ""), ("m/b", "S += y\n")])
  expect line_count(proposal.before) == 4 and line_count(proposal.after) == 3
}

test "any change to a board is refused" {
  text = each(
    "A = 2\nS += x y\n",
    "S += x y\n",
    "A = 1\nS += x y\nB =\n",
    "A = 1\nS += y x\n",
    "A = 1\nS = x y\n",
  )
  expect propose(tree_of([("a", "A = 1\nS += x\nS += y\n")]), [("a", text)]) fails :changes_a_board
}

test "a change that only shows through an alias is refused" {
  tree = tree_of([("m", "A = 1\n"), ("m/a", "A = 1\n"), ("n/old", "-> m/a")])
  expect propose(tree, [("m/a", "")]) fails :changes_a_board
}

test "an edit above or below what couldn't be read is refused" {
  above = tree_of([("m/a", "A = 1\n"), ("m/b", "A = 1\n"), ("m/c", "denied")])
  expect propose(above, [("m", "A = 1\n"), ("m/a", ""), ("m/b", "")]) fails :touches_unread

  below = tree_of([("m", "include x\n"), ("m/a", "A = 1\nA = 1\n")])
  expect propose(below, [("m/a", "A = 1\n")]) fails :touches_unread
}

test "an edit to a shared file is refused" {
  tree = tree_of([("a", "A = 1\nA = 1\n"), ("a", "shared")])
  expect propose(tree, [("a", "A = 1\n")]) fails :touches_shared
}

test "a new file is refused if it would add a board, or stop a folder from being one" {
  docs = each("a/docs", "docs")
  tree = tree_of([("a", "A = 1\nA = 1\n"), (docs, "folder")])
  expect propose(tree, [("a", "A = 1\n"), (docs, "A = 1\n")]) fails :adds_or_hides_a_board
}

test "even one more comment is refused" {
  expect propose(tree_of([("a", "A = 1\n")]), [("a", "A = 1\n# why\n")]) fails :adds_lines
}
