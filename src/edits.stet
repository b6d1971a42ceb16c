// Turns a finished draft into changes to the text of files.
import ./disk { FolderId }
import ./draft { Draft, RuleId, Slot }
import ./layout { Layout }
import ./rules { Place, Rule, RulesFile }
import ./slots { kept_lines, planned_slots }

pub type Action = remove(Place) | insert(before_line: Int)

// `counterparts` has the folders of the edits that this one is the other half of. For an insertion,
// those are the removals below that it replaces, and if there are none, it's an exception. For a
// removal, it's the insertion above that replaces it, if any does.
pub data Edit {
  folder: FolderId,
  rule: Rule,
  action: Action,
  counterparts: List<FolderId> = [],
  comment: Text = "",  // what to write after an inserted rule
}

// The line that's removed, or that the new one goes before.
pub fn Edit.line(self) -> Int {
  match @action {
    :remove(place) => place.first_line
    :insert(before_line) => before_line
  }
}

// A slot in one folder's file.
type Site = (FolderId, Slot)

// One key's edits, with the slot that each empties or fills.
data Changes {
  edits: List<Edit> = [],
  insertions: Map<Site, Size> = Map(),  // positions in `edits`
  removals: List<(Size, Slot)> = [],
  shifts: Map<Site, Slot> = Map(),  // for a line that stays but changes slots, the one that it had
}

// Returns the edits in the order of their folders.
pub fn edits_of(draft: Draft, files: [RulesFile], layout: Layout) -> List<Edit> {
  // Going by slots alone, a file may lose a line and gain one that's just like it.
  var changes = Changes.new(draft, files, layout, Set())
  rewritten = changes.needless_rewrites(layout)
  if not rewritten.is_empty() { changes = Changes.new(draft, files, layout, rewritten) }
  take changes.edits
}

// The lines in `may_shift` may stay in their files to fill other slots.
fn Changes.new(draft: Draft, files: [RulesFile], layout: Layout, may_shift: Set<Site>) -> Changes {
  planned = planned_slots(draft, layout)
  var changes = Changes {}
  for folder in planned.keys().sorted() {
    if not draft.may_edit(layout, folder) { continue }

    written = draft.written_slots.get(folder) else []
    kept = kept_lines(written, planned[folder], slot => may_shift.has((folder, slot)))
    changes.add(draft, folder, files[folder], planned[folder], kept)
  }

  changes.pair_lifts(layout)
  changes.comment_exceptions(layout)
  changes
}

// Removes the written lines that aren't kept. A new line goes before the next one that's kept, or
// else after the key's last line, or else at the end.
fn Changes.add(
  edit self,
  draft: Draft,
  folder: FolderId,
  file: RulesFile,
  planned: [Slot],
  kept: [(Size, Size)],
) {
  written = draft.written_slots.get(folder) else []
  places = (draft.written.get(folder) else []).map(line => file.places[line.index])
  var is_kept = List.filled(written.size, false), next = 0
  for (line, at) in kept {
    @insert(draft, folder, planned[next..at], places[line].first_line)
    if written[line] != planned[at] { @shifts[(folder, planned[at])] = written[line] }
    is_kept[line] = true
    next = at + 1
  }

  last_line = places.last()?.last_line else file.line_count()
  @insert(draft, folder, planned[next..], last_line + 1)

  for at, slot in written {
    if is_kept[at] { continue }
    @removals.push((@edits.size, slot))
    @edits.push(Edit { folder, rule: draft.rules[slot.rule], action: :remove(places[at]) })
  }
}

fn Changes.insert(edit self, draft: Draft, folder: FolderId, slots: [Slot], before_line: Int) {
  for slot in slots {
    @insertions[(folder, slot)] = @edits.size
    @edits.push(Edit { folder, rule: draft.rules[slot.rule], action: :insert(before_line) })
  }
}

fn Changes.pair_lifts(edit self, layout: Layout) {
  for (at, slot) in @removals {
    lower = @edits[at].folder
    lift = @lift_of(lower, slot, layout) else continue

    // A comment goes up only if every line has it. Otherwise it may be about just one board.
    comment = @edits[at].removed_comment()
    is_agreed = @edits[lift].counterparts.is_empty() or @edits[lift].comment == comment
    @edits[lift].comment = if is_agreed { comment } else { "" }

    @edits[at].counterparts.push(@edits[lift].folder)
    @edits[lift].counterparts.push(lower)
  }
}

// The insertion that takes over from a removed line. If a line above stays to do that, it's the one
// that takes over from that line in turn.
fn Changes.lift_of(self, lower: FolderId, removed: Slot, layout: Layout) -> Size? {
  var folder = lower, slot = removed
  loop {
    folder = try layout.sole_parent(folder)
    if @insertions.get((folder, slot)) is some(at) { return at }
    slot = @shifts.get((folder, slot)) else slot
  }
}

// An exception that takes over from a line above takes its comment too.
fn Changes.comment_exceptions(edit self, layout: Layout) {
  comments =
    Map.of(@removals, ((at, slot)) => ((@edits[at].folder, slot), @edits[at].removed_comment()))
  for (lower, slot), at in @insertions {
    if not @edits[at].counterparts.is_empty() { continue }

    var folder = lower
    while layout.sole_parent(folder) is some(parent) and not comments.has((folder, slot)) {
      folder = parent
    }

    @edits[at].comment = comments.get((folder, slot)) else ""
  }
}

// The removed lines whose files gain the same rule. That's worth it only if the line moves up, and
// a comment has to go with it or with the copy that takes its place.
fn Changes.needless_rewrites(self, layout: Layout) -> Set<Site> {
  var gained = Map<(FolderId, RuleId), List<Size>>(), needless = Set<Site>()
  for (folder, slot), at in @insertions { gained.get_or_insert((folder, slot.rule), []).push(at) }

  for (at, slot) in @removals {
    folder = @edits[at].folder
    copies = gained.get((folder, slot.rule)) else continue
    moves_comment = @lift_of(folder, slot, layout) is some(lift) and copies.any(new => {
      comment = @edits[new].comment
      comment != @edits[at].removed_comment() and (comment != "" or @edits[lift].comment != "")
    })

    if not moves_comment { _ = needless.add((folder, slot)) }
  }

  needless
}

fn Edit.removed_comment(self) -> Text {
  if @action is :remove(place) { place.comment } else { "" }
}

const byte_order_mark = "\u{feff}"

// Returns the text of a file after its edits. Every other line stays byte for byte, except that a
// last line gets a line break if it has none and a new line follows it.
pub fn rewrite(text: Str, edits: [Edit]) -> Text {
  lines = text.strip_prefix(byte_order_mark) else return rewrite_lines(text, edits)

  // The mark has to stay first. Anywhere else, it would be part of a key.
  rewritten = rewrite_lines(lines, edits)
  if rewritten.is_empty() { "" } else { "{byte_order_mark}{rewritten}" }
}

fn rewrite_lines(text: Str, edits: [Edit]) -> Text {
  ending = if text.cut('\n').0.ends_with("\r") { "\r\n" } else { "\n" }
  var lines = lines_with_endings(text) + [""]
  var inserted = List.filled(lines.size, Text())
  for change in edits {
    match change.action {
      :remove(place) => for number in place.first_line..=place.last_line {
        lines[number - 1].clear()
      }
      :insert(before_line) =>
        inserted[before_line - 1].add("{change.rule.line(change.comment)}{ending}")
    }
  }

  var rewritten = ""
  for at, line in lines {
    is_mid_line = not rewritten.is_empty() and not rewritten.ends_with("\n")
    if is_mid_line and not inserted[at].is_empty() {
      // A bare LF would make a last CR part of the line break, and expose a backslash before it.
      rewritten.add(if rewritten.ends_with("\r") { "\r\n" } else { ending })
    }

    rewritten.add(inserted[at])
    rewritten.add(line)
  }

  rewritten
}

fn lines_with_endings(text: Str) -> List<Text> {
  var lines = List<Text>(), rest = text
  while rest.find('\n') is some(end) {
    lines.push(rest[..end + 1])
    rest = rest[end + 1..]
  }

  if not rest.is_empty() { lines.push(rest) }
  lines
}
