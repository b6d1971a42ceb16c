// Turns a finished draft into changes to the text of files.
import ./disk { FolderId }
import ./draft { Draft }
import ./layout { Layout }
import ./rules { Place, Rule, RulesFile }
import ./slots { Slot, kept_lines, planned_slots }

pub type Action = remove(Place) | insert(before_line: Int)

// `counterparts` has the folders of the edits that this one is the other half of. For an insertion,
// those are the removals below that it replaces, and if there are none, it's an exception. For a
// removal, it's the insertion above that replaces it, if any does.
pub data Edit {
  folder: FolderId,
  rule: Rule,
  action: Action,
  counterparts: List<FolderId> = [],
  comment: Text = "",  // what to write after an inserted rule
}

// The line that's removed, or that the new one goes before.
pub fn Edit.line(self) -> Int {
  match @action {
    :remove(place) => place.first_line
    :insert(before_line) => before_line
  }
}

// Returns the edits in the order of their folders. `written` has the slots of today's lines.
pub fn edits_of(
  draft: Draft,
  written: Map<FolderId, List<Slot>>,
  files: [RulesFile],
  layout: Layout,
) -> List<Edit> {
  planned = planned_slots(draft, layout)
  var edits = List<Edit>()
  for folder in planned.keys().sorted() {
    edits.append(
      folder_edits(draft, folder, files[folder], written.get(folder) else [], planned[folder])
    )
  }

  pair_lifts(edit edits, layout)
  comment_exceptions(edit edits, layout)
  edits
}

fn pair_lifts(edit edits: List<Edit>, layout: Layout) {
  var insertions = Map<(FolderId, Rule), Size>()
  for at, change in edits {
    if change.action is :insert(_) { insertions[(change.folder, change.rule)] = at }
  }

  for at in 0..edits.size {
    :remove(place) = edits[at].action else continue
    lift = nearest_above(insertions, edits[at], layout) else continue

    // A comment goes up only if every line has it. Otherwise it may be about just one board.
    is_agreed = edits[lift].counterparts.is_empty() or edits[lift].comment == place.comment
    edits[lift].comment = if is_agreed { place.comment } else { "" }

    (lower, upper) = (edits[at].folder, edits[lift].folder)
    edits[at].counterparts.push(upper)
    edits[lift].counterparts.push(lower)
  }
}

// An exception that takes over from a line above takes its comment too.
fn comment_exceptions(edit edits: List<Edit>, layout: Layout) {
  var comments = Map<(FolderId, Rule), Text>()
  for change in edits {
    if change.action is :remove(place) { comments[(change.folder, change.rule)] = place.comment }
  }

  for edit change in edits {
    if change.action is :insert(_) and change.counterparts.is_empty() {
      change.comment = nearest_above(comments, change, layout) else ""
    }
  }
}

// Looks for the edit's rule in each folder above the edit's own.
fn nearest_above<T: Copy>(found: Map<(FolderId, Rule), T>, change: Edit, layout: Layout) -> T? {
  var folder = change.folder
  loop {
    folder = try layout.sole_parent(folder)
    if found.get((folder, change.rule)) is some(value) { return value }
  }
}

// Removes the written lines that aren't kept. A new line goes before the next one that's kept, or
// else after the key's last line, or else at the end.
fn folder_edits(
  draft: Draft,
  folder: FolderId,
  file: RulesFile,
  written: [Slot],
  planned: [Slot],
) -> List<Edit> {
  places = (draft.written.get(folder) else []).map(line => file.places[line.index])
  var edits = List<Edit>(), is_kept = List.filled(written.size, false), next = 0
  for (kept, at) in kept_lines(draft, written, planned) {
    action = Action.insert(places[kept].first_line)
    for new in planned[next..at] {
      edits.push(Edit { folder, rule: draft.rules[new.rule], action })
    }

    is_kept[kept] = true
    next = at + 1
  }

  last_line = places.last()?.last_line else file.line_count()
  for new in planned[next..] {
    edits.push(Edit { folder, rule: draft.rules[new.rule], action: :insert(last_line + 1) })
  }

  for at, slot in written {
    if is_kept[at] { continue }
    edits.push(Edit { folder, rule: draft.rules[slot.rule], action: :remove(places[at]) })
  }

  edits
}

const byte_order_mark = "\u{feff}"

// Returns the text of a file after its edits. Every other line stays byte for byte, except that a
// last line gets a line break if it has none and a new line follows it.
pub fn rewrite(text: Str, edits: [Edit]) -> Text {
  lines = text.strip_prefix(byte_order_mark) else return rewrite_lines(text, edits)

  // The mark has to stay first. Anywhere else, it would be part of a key.
  rewritten = rewrite_lines(lines, edits)
  if rewritten.is_empty() { "" } else { "{byte_order_mark}{rewritten}" }
}

fn rewrite_lines(text: Str, edits: [Edit]) -> Text {
  ending = if text.cut('\n').0.ends_with("\r") { "\r\n" } else { "\n" }
  var lines = lines_with_endings(text) + [""]
  var inserted = List.filled(lines.size, Text())
  for change in edits {
    match change.action {
      :remove(place) => for number in place.first_line..=place.last_line {
        lines[number - 1].clear()
      }
      :insert(before_line) =>
        inserted[before_line - 1].add("{change.rule.line(change.comment)}{ending}")
    }
  }

  var rewritten = ""
  for at, line in lines {
    is_mid_line = not rewritten.is_empty() and not rewritten.ends_with("\n")
    if is_mid_line and not inserted[at].is_empty() {
      // A bare LF would make a last CR part of the line break, and expose a backslash before it.
      rewritten.add(if rewritten.ends_with("\r") { "\r\n" } else { ending })
    }

    rewritten.add(inserted[at])
    rewritten.add(line)
  }

  rewritten
}

fn lines_with_endings(text: Str) -> List<Text> {
  var lines = List<Text>(), rest = text
  while rest.find('\n') is some(end) {
    lines.push(rest[..end + 1])
    rest = rest[end + 1..]
  }

  if not rest.is_empty() { lines.push(rest) }
  lines
}
