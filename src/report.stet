// Explains a proposal to a maintainer, key by key.
import ./disk { Folder, FolderId }
import ./edits { Edit }
import ./held { held_keys }
import ./names { is_selected }
import ./proposal { Proposal }
import ./rules { RulesFile }
import ./show { line }
import ./tree { Tree }

pub fn report(proposal: Proposal) -> Text {
  var text = ""
  for key, edits in proposal.edits.group_by(change => change.rule.key) {
    text.add(line(key))
    folders = proposal.tree.folders
    for change in edits.sorted_by(change => path_order(folders[change.folder])) {
      text.add(line("  {describe(change, folders)}"))
    }

    text.add("\n")
  }

  text + summary(proposal) + holdings(proposal.tree, proposal.names)
}

fn path_order(folder: Folder) -> List<Str> { folder.path.split('/').list() }

fn describe(change: Edit, folders: [Folder]) -> Text {
  path = folders[change.folder].file_path()
  rule = change.rule.text()
  match (change.action, change.counterparts) {
    (:remove(_), []) => "- {path}:{change.line()}: {rule}  (not needed)"
    (:remove(_), [_, ..]) => "- {path}:{change.line()}: {rule}  (moves up)"
    (:insert(_), []) => "+ {path}: {rule}  (exception)"
    (:insert(_), lower) =>
      "+ {path}: {rule}  (replaces {lower.size.with_noun("line", "lines")} below)"
  }
}

fn summary(proposal: Proposal) -> Text {
  tree = proposal.tree
  boards =
    tree.boards.count(board => is_selected(board.name, proposal.names)).with_noun("board", "boards")
  before = named_line_count(proposal.before, proposal.is_named)
  after = named_line_count(proposal.after, proposal.is_named)
  var text = if proposal.after == proposal.before {
    "Nothing to propose for {boards} in {before.with_noun("line", "lines")}.\n"
  } else {
    "{before.with_commas()} lines would become {after.with_commas()}, with the same settings for {boards}.\n"
  }

  if not tree.unread.is_empty() {
    paths = tree.problems().size.with_noun("path", "paths")
    text.add("{paths} couldn't be read. The files above and below are left as they are.\n")
  }

  text
}

fn named_line_count(files: [RulesFile], is_named: [Bool]) -> Int {
  var count = 0
  for id, file in files {
    if is_named[id] { count += file.line_count() }
  }

  count
}

// The folders whose files the named boards read, including those whose settings are unknown.
fn folders_read(tree: Tree, names: [Text]) -> Set<FolderId> {
  var read = Set<FolderId>()
  for board in tree.boards + tree.unknown_boards {
    if is_selected(board.name, names) { read.extend(board.chain) }
  }

  read
}

fn holdings(tree: Tree, names: [Text]) -> Text {
  var rows = List<(List<Str>, Text)>()
  for id in folders_read(tree, names) {
    folder = tree.folders[id]
    keys = held_keys(folder.file.statements).keys().sorted()
    if keys.is_empty() { continue }
    rows.push((path_order(folder), line("{folder.file_path()} holds {keys.join(", ")}.")))
  }

  rows.sorted().map(((_, row)) => row).join("")
}
