// Tells the copies of a repeated line apart, by where each stands in its list. A proposal changes
// no list, so a line that moves has the same slot in its new file.
import diff
import ./disk { FolderId }
import ./draft { Draft, RuleId, Slot }
import ./layout { Layout }
import ./rules { Rule }

// The number of words in a value, or none if the key isn't set.
pub fn word_count(draft: Draft, recipe: [RuleId]) -> Size? {
  if recipe.is_empty() { none } else { recipe.sum(id => draft.rules[id].words.size) }
}

// The offset of a line that follows a value with this many words.
pub fn offset_of(rule: Rule, words: Size?) -> Size {
  if rule.operator is :append { words else 0 } else { 0 }
}

pub fn words_after(rule: Rule, words: Size?) -> Size {
  if rule.operator is :set_if_unset and words is some(count) { return count }
  offset_of(rule, words) + rule.words.size
}

// The slots of a folder's planned lines. Where aliases give it several paths, any one will do, so
// long as it's always the same.
fn slots_in(draft: Draft, layout: Layout, folder: FolderId) -> List<Slot> {
  lines = draft.planned[folder]
  var slots = List<Slot>(), words = word_count(draft, draft.recipe(layout.first_path_above(folder)))
  for id in lines {
    slots.push(Slot { rule: id, offset: offset_of(draft.rules[id], words) })
    words = words_after(draft.rules[id], words)
  }

  var filled = Set<Slot>()
  for at in reverse 0..slots.size {
    if draft.rules[lines[at]].operator is not :append { continue }
    if not filled.add(slots[at]) { slots[at].offset = none }
  }

  slots
}

pub fn planned_slots(draft: Draft, layout: Layout) -> Map<FolderId, List<Slot>> {
  Map.of_pairs(draft.planned.map((folder, _) => (folder, slots_in(draft, layout, folder))))
}

// The slots that a folder's lines can fill without moving. A dropped `+=` can't if it stands before
// a line that starts the list again.
pub fn usable_slots(draft: Draft, layout: Layout, folder: FolderId) -> Set<Slot> {
  written = draft.written_slots.get(folder) else return Set()
  restart = written.find_last_where(slot => draft.rules[slot.rule].operator.replaces) else 0
  var usable = Set.of(written[restart..])
  if restart > 0 {
    planned = Set.of(slots_in(draft, layout, folder))
    for slot in written[..restart] {
      if draft.rules[slot.rule].operator is not :append or planned.has(slot) {
        _ = usable.add(slot)
      }
    }
  }

  usable
}

// Returns the positions of each written line that stays, and of the planned line that it serves as,
// in order. A line stays in its own slot if that's planned. Failing that, if it may shift, it
// stays in any free slot for its rule.
pub fn kept_lines(
  written: [Slot],
  planned: [Slot],
  may_shift: fn(Slot) -> Bool,
) -> List<(Size, Size)> {
  // Of two lines with the same slot, the first is the original.
  var positions = Map<Slot, Size>()
  for at, slot in reverse written { positions[slot] = at }

  var kept = List<(Size, Size)>()
  for at, slot in planned {
    if positions.get(slot) is some(own) and own >= after(kept).0 {
      keep_alike(edit kept, written[..own], planned[..at], may_shift)
      kept.push((own, at))
    }
  }

  keep_alike(edit kept, written, planned, may_shift)
  kept
}

// The positions that follow the last pair that's kept.
fn after(kept: [(Size, Size)]) -> (Size, Size) {
  kept.last().map(((line, slot)) => (line + 1, slot + 1)) else (0, 0)
}

// Keeps as many of the remaining lines as have the same rules in the same order.
fn keep_alike(
  edit kept: List<(Size, Size)>,
  written: [Slot],
  planned: [Slot],
  may_shift: fn(Slot) -> Bool,
) {
  (first_line, first_slot) = after(kept)
  if first_line == written.size or first_slot == planned.size { return }

  had: List<RuleId?> =
    written[first_line..].map(slot => if may_shift(slot) { slot.rule } else { none })
  wanted: List<RuleId?> = planned[first_slot..].map(slot => some(slot.rule))
  for change in diff.items(had, wanted) {
    if change is :same(line, slot) { kept.push((first_line + line, first_slot + slot)) }
  }
}
