// Lists boards' final settings, and the line that each value came from.
import printf { replace_control_chars }
import ./follow { Followed, Origin, follow }
import ./names { is_selected }
import ./origins { trace_settings }
import ./rules { Rule }
import ./tree { Board, Tree }

// `is_expanded` is false if any board that's listed needed an expansion that couldn't be made.
pub data Listing { text: Text, is_expanded: Bool }

pub fn show(tree: Tree, wanted: [Text], overrides: [Rule] = []) -> Listing {
  files = tree.files()
  var sections = List<(Text, Text)>(), is_expanded = true
  for board in tree.boards {
    if not is_selected(board.name, wanted) { continue }

    rows = describe(tree, follow(files, board.chain, overrides)) catch stuck {
      is_expanded = false
      line("  unknown: {tree.folders[stuck.folder].file_path()}:{stuck.line} can't be expanded")
    }

    sections.push((board.name, line(heading(tree, board)) + rows))
  }

  for board in tree.unknown_boards {
    if is_selected(board.name, wanted) {
      sections.push(
        (board.name, line(heading(tree, board)) + line("  unknown: a settings file can't be read"))
      )
    }
  }

  sections.sort()
  Listing { text: sections.map(((_, text)) => text[..]).join("\n"), is_expanded }
}

fn heading(tree: Tree, board: Board) -> Text {
  real_path = tree.folders[board.chain[board.chain.size - 1]].path
  is_alias = board.chain.size > 1 and real_path != board.name
  if is_alias { "{board.name} (alias of {real_path})" } else { board.name }
}

fn describe(tree: Tree, followed: Followed) -> Text {
  var text = ""
  for setting in trace_settings(followed) {
    whole = setting.whole.text()
    if setting.origins is [only] {
      text.add(line("  {whole}  ({location(tree, only)})"))
    } else {
      text.add(line("  {whole}"))
      for origin in setting.origins {
        text.add(line("      {origin.rule.text()}  ({location(tree, origin)})"))
      }
    }
  }

  text
}

fn location(tree: Tree, origin: Origin) -> Text {
  written = origin.location else return "--set"
  place = "{tree.folders[written.folder].file_path()}:{written.line}"
  if written.under is some(branch) { "{place}, under line {branch}" } else { place }
}

// Names and values come from strangers, so they mustn't reach a terminal as they are.
pub fn line(text: Str) -> Text { replace_control_chars(text.replace("\t", " ")) + "\n" }
