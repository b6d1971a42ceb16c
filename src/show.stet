// Lists boards' final settings, and the line that each value came from.
import printf { replace_control_chars }
import ./rules { Rule, RulesFile }
import ./settings
import ./tree { Board, Tree, rules_along }

// Whether `name` is one of `wanted` or is below one. Wanting nothing in particular means all.
pub fn is_selected(name: Str, wanted: [Text]) -> Bool {
  wanted.is_empty() or wanted.any(spelled => {
    folder = spelled.trim_suffix("/").trim_prefix("./")
    folder == "." or "{name}/".starts_with("{folder}/")
  })
}

pub fn show(tree: Tree, wanted: [Text]) -> Text {
  files = tree.files()
  var sections = List<(Text, Text)>()
  for board in tree.boards {
    if is_selected(board.name, wanted) { sections.push((board.name, describe(tree, files, board))) }
  }

  for board in tree.unknown_boards {
    if is_selected(board.name, wanted) {
      sections.push(
        (board.name, line(heading(tree, board)) + line("  unknown: a settings file can't be read"))
      )
    }
  }

  sections.sort()
  sections.map(((_, text)) => text).join("\n")
}

fn heading(tree: Tree, board: Board) -> Text {
  real_path = tree.folders[board.chain[board.chain.size - 1]].path
  is_alias = board.chain.size > 1 and real_path != board.name
  if is_alias { "{board.name} (alias of {real_path})" } else { board.name }
}

fn describe(tree: Tree, files: [RulesFile], board: Board) -> Text {
  rules = rules_along(files, board.chain)
  origins = board.chain.flat_map(id => {
    path = tree.folders[id].file_path()
    files[id].places.map(place => "{path}:{place.first_line}")
  })

  final = settings.resolve(rules)
  var text = line(heading(tree, board))
  for key in final.keys().sorted() {
    setting = final[key]
    whole = Rule { key, operator: setting.operator, words: setting.words }.text()
    if setting.sources is [only] {
      text.add(line("  {whole}  ({origins[only]})"))
    } else {
      text.add(line("  {whole}"))
      for at in setting.sources { text.add(line("      {rules[at].text()}  ({origins[at]})")) }
    }
  }

  text
}

// Names and values come from strangers, so they mustn't reach a terminal as they are.
pub fn line(text: Str) -> Text { replace_control_chars(text.replace("\t", " ")) + "\n" }
