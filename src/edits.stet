// Turns a finished draft into changes to the text of files.
import ./disk { FolderId }
import ./draft { Draft, Slot }
import ./layout { Layout }
import ./rules { Place, Rule, RulesFile }
import ./slots { kept_lines, planned_slots }

pub type Action = remove(Place) | insert(before_line: Int)

// `counterparts` has the folders of the edits that this one is the other half of. For an insertion,
// those are the removals below that it replaces, and if there are none, it's an exception. For a
// removal, it's the insertion above that replaces it, if any does.
pub data Edit {
  folder: FolderId,
  rule: Rule,
  action: Action,
  counterparts: List<FolderId> = [],
  comment: Text = "",  // what to write after an inserted rule
}

// The line that's removed, or that the new one goes before.
pub fn Edit.line(self) -> Int {
  match @action {
    :remove(place) => place.first_line
    :insert(before_line) => before_line
  }
}

// One key's edits, with the slot that each empties or fills.
data Changes {
  edits: List<Edit> = [],
  insertions: Map<(FolderId, Slot), Size> = Map(),  // positions in `edits`
  removals: List<(Size, Slot)> = [],
}

// Returns the edits in the order of their folders.
pub fn edits_of(draft: Draft, files: [RulesFile], layout: Layout) -> List<Edit> {
  planned = planned_slots(draft, layout)
  var changes = Changes {}

  // A folder comes after those above it, so it's known by then which of its lines move up.
  for folder in planned.keys().sorted() {
    if not draft.may_edit(layout, folder) { continue }

    had = draft.written_slots.get(folder) else []
    kept = kept_lines(had, planned[folder], slot => {
      nearest_above(changes.insertions, folder, slot, layout) is not none
    })

    changes.add(draft, folder, files[folder], planned[folder], kept)
  }

  changes.pair_lifts(layout)
  changes.comment_exceptions(layout)
  take changes.edits
}

// Removes the written lines that aren't kept. A new line goes before the next one that's kept, or
// else after the key's last line, or else at the end.
fn Changes.add(
  edit self,
  draft: Draft,
  folder: FolderId,
  file: RulesFile,
  planned: [Slot],
  kept: [(Size, Size)],
) {
  written = draft.written_slots.get(folder) else []
  places = (draft.written.get(folder) else []).map(line => file.places[line.index])
  var is_kept = List.filled(written.size, false), next = 0
  for (line, at) in kept {
    @insert(draft, folder, planned[next..at], places[line].first_line)
    is_kept[line] = true
    next = at + 1
  }

  last_line = places.last()?.last_line else file.line_count()
  @insert(draft, folder, planned[next..], last_line + 1)

  for at, slot in written {
    if is_kept[at] { continue }
    @removals.push((@edits.size, slot))
    @edits.push(Edit { folder, rule: draft.rules[slot.rule], action: :remove(places[at]) })
  }
}

fn Changes.insert(edit self, draft: Draft, folder: FolderId, slots: [Slot], before_line: Int) {
  for slot in slots {
    @insertions[(folder, slot)] = @edits.size
    @edits.push(Edit { folder, rule: draft.rules[slot.rule], action: :insert(before_line) })
  }
}

fn Changes.pair_lifts(edit self, layout: Layout) {
  for (at, slot) in @removals {
    lower = @edits[at].folder
    lift = nearest_above(@insertions, lower, slot, layout) else continue

    // A comment goes up only if every line has it. Otherwise it may be about just one board.
    comment = @edits[at].removed_comment()
    is_agreed = @edits[lift].counterparts.is_empty() or @edits[lift].comment == comment
    @edits[lift].comment = if is_agreed { comment } else { "" }

    @edits[at].counterparts.push(@edits[lift].folder)
    @edits[lift].counterparts.push(lower)
  }
}

// An exception that takes over from a line above takes its comment too.
fn Changes.comment_exceptions(edit self, layout: Layout) {
  removed = Map.of(@removals, ((at, slot)) => ((@edits[at].folder, slot), at))
  for (folder, slot), at in @insertions {
    if not @edits[at].counterparts.is_empty() { continue }
    source = nearest_above(removed, folder, slot, layout) else continue
    @edits[at].comment = @edits[source].removed_comment()
  }
}

fn Edit.removed_comment(self) -> Text {
  if @action is :remove(place) { place.comment } else { "" }
}

// Looks for an edit of the slot in each folder above this one.
fn nearest_above(
  found: Map<(FolderId, Slot), Size>,
  lower: FolderId,
  slot: Slot,
  layout: Layout,
) -> Size? {
  var folder = lower
  loop {
    folder = try layout.sole_parent(folder)
    if found.get((folder, slot)) is some(at) { return at }
  }
}

const byte_order_mark = "\u{feff}"

// Returns the text of a file after its edits. Every other line stays byte for byte, except that a
// last line gets a line break if it has none and a new line follows it.
pub fn rewrite(text: Str, edits: [Edit]) -> Text {
  lines = text.strip_prefix(byte_order_mark) else return rewrite_lines(text, edits)

  // The mark has to stay first. Anywhere else, it would be part of a key.
  rewritten = rewrite_lines(lines, edits)
  if rewritten.is_empty() { "" } else { "{byte_order_mark}{rewritten}" }
}

fn rewrite_lines(text: Str, edits: [Edit]) -> Text {
  ending = if text.cut('\n').0.ends_with("\r") { "\r\n" } else { "\n" }
  var lines = lines_with_endings(text) + [""]
  var inserted = List.filled(lines.size, Text())
  for change in edits {
    match change.action {
      :remove(place) => for number in place.first_line..=place.last_line {
        lines[number - 1].clear()
      }
      :insert(before_line) =>
        inserted[before_line - 1].add("{change.rule.line(change.comment)}{ending}")
    }
  }

  var rewritten = ""
  for at, line in lines {
    is_mid_line = not rewritten.is_empty() and not rewritten.ends_with("\n")
    if is_mid_line and not inserted[at].is_empty() {
      // A bare LF would make a last CR part of the line break, and expose a backslash before it.
      rewritten.add(if rewritten.ends_with("\r") { "\r\n" } else { ending })
    }

    rewritten.add(inserted[at])
    rewritten.add(line)
  }

  rewritten
}

fn lines_with_endings(text: Str) -> List<Text> {
  var lines = List<Text>(), rest = text
  while rest.find('\n') is some(end) {
    lines.push(rest[..end + 1])
    rest = rest[end + 1..]
  }

  if not rest.is_empty() { lines.push(rest) }
  lines
}
