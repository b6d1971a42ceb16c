// Explains a proposal to a maintainer, key by key.
import ./disk { Folder }
import ./edits { Edit }
import ./held { held_keys }
import ./proposal { Proposal, line_count }
import ./show { line }

pub fn report(proposal: Proposal) -> Text {
  var text = ""
  for key, edits in proposal.edits.group_by(change => change.rule.key) {
    text.add(line(key))
    folders = proposal.tree.folders
    for change in edits.sorted_by(change => path_order(folders[change.folder])) {
      text.add(line("  {describe(change, folders)}"))
    }

    text.add("\n")
  }

  text + summary(proposal) + holdings(proposal.tree.folders)
}

fn path_order(folder: Folder) -> List<Str> { folder.path.split('/').list() }

fn describe(change: Edit, folders: [Folder]) -> Text {
  path = folders[change.folder].file_path()
  rule = change.rule.text()
  match (change.action, change.counterparts) {
    (:remove(_), []) => "- {path}:{change.line()}: {rule}  (not needed)"
    (:remove(_), [_, ..]) => "- {path}:{change.line()}: {rule}  (moves up)"
    (:insert(_), []) => "+ {path}: {rule}  (exception)"
    (:insert(_), lower) =>
      "+ {path}: {rule}  (replaces {lower.size.with_noun("line", "lines")} below)"
  }
}

fn summary(proposal: Proposal) -> Text {
  tree = proposal.tree
  boards = tree.boards.size.with_noun("board", "boards")
  (before, after) = (line_count(proposal.before), line_count(proposal.after))
  var text = if proposal.after == proposal.before {
    "Nothing to propose for {boards} in {before.with_noun("line", "lines")}.\n"
  } else {
    "{before.with_commas()} lines would become {after.with_commas()}, with the same settings for {boards}.\n"
  }

  if not tree.unread.is_empty() {
    paths = tree.problems().size.with_noun("path", "paths")
    text.add("{paths} couldn't be read. The files above and below are left as they are.\n")
  }

  text
}

fn holdings(folders: [Folder]) -> Text {
  var rows = List<(List<Str>, Text)>()
  for folder in folders {
    keys = held_keys(folder.file.statements).keys().sorted()
    if keys.is_empty() { continue }
    rows.push((path_order(folder), line("{folder.file_path()} holds {keys.join(", ")}.")))
  }

  rows.sorted().map(((_, row)) => row).join("")
}
