// Turns a finished draft into changes to the text of files.
import ./disk { FolderId }
import ./draft { Draft, RuleId, Written }
import ./rules { Place, Rule, RulesFile }

pub type Action = remove(Place)

pub data Edit { folder: FolderId, rule: Rule, action: Action }

// Returns the edits in the order of their folders.
pub fn edits_of(draft: Draft, files: [RulesFile]) -> List<Edit> {
  var edits = List<Edit>()
  for folder in draft.planned.keys().sorted() {
    edits.append(folder_edits(draft, folder, files[folder]))
  }

  edits
}

// Keeps the written lines that match the planned ones in order, and removes the rest.
fn folder_edits(draft: Draft, folder: FolderId, file: RulesFile) -> List<Edit> {
  planned = draft.planned[folder]
  var edits = List<Edit>(), next = 0
  for line in draft.written[folder] {
    if planned.get(next) == line.rule {
      next += 1
    } else {
      action = Action.remove(file.places[line.index])
      edits.push(Edit { folder, rule: draft.rules[line.rule], action })
    }
  }

  edits
}

// Returns the text of a file after its edits. Every other line stays, byte for byte.
pub fn rewrite(text: Str, edits: [Edit]) -> Text {
  var lines = lines_with_endings(text)
  for change in edits {
    :remove(place) = change.action
    for number in place.first_line..=place.last_line { lines[number - 1].clear() }
  }

  lines.join("")
}

fn lines_with_endings(text: Str) -> List<Text> {
  var lines = List<Text>(), rest = text
  while rest.find('\n') is some(end) {
    lines.push(rest[..end + 1])
    rest = rest[end + 1..]
  }

  if not rest.is_empty() { lines.push(rest) }
  lines
}
