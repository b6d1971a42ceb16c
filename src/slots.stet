// Tells the copies of a repeated line apart, by where each stands in its list. A proposal changes
// no list, so a line that moves has the same slot in its new file.
import diff
import ./disk { FolderId }
import ./draft { Draft, RuleId }
import ./layout { Layout }

// `offset` is the number of words that the list has before the line. It's 0 for all but a `+=`, and
// none for one whose file starts the list again and fills the same slot later.
pub data Slot { rule: RuleId, offset: Size? }

// The slots of one file's lines, given the recipe that the file inherits.
pub fn slots_of(draft: Draft, lines: [RuleId], inherited: [RuleId]) -> List<Slot> {
  var slots = List<Slot>(), size = inherited.sum(id => draft.rules[id].words.size)
  for at, id in lines {
    rule = draft.rules[id]
    offset = if rule.operator is :append { size } else { 0 }
    slots.push(Slot { rule: id, offset })

    is_ignored = rule.operator is :set_if_unset and (at > 0 or not inherited.is_empty())
    if not is_ignored { size = offset + rule.words.size }
  }

  var filled = Set<Slot>()
  for at in reverse 0..slots.size {
    if draft.rules[lines[at]].operator is not :append { continue }
    if not filled.add(slots[at]) { slots[at].offset = none }
  }

  slots
}

// The slots of each folder's planned lines. Where aliases give a folder several paths, any one will
// do, so long as it's always the same.
pub fn planned_slots(draft: Draft, layout: Layout) -> Map<FolderId, List<Slot>> {
  Map.of_pairs(draft.planned.map((folder, lines) => {
    (folder, slots_of(draft, lines, draft.recipe(layout.first_path_above(folder))))
  }))
}

// Returns the positions of each written line that stays, and of the planned line that it serves as,
// in order. A line stays in its own slot if that's planned. Failing that, unless it moves up, it
// stays in any free slot for its rule.
pub fn kept_lines(
  written: [Slot],
  planned: [Slot],
  moves_up: fn(Slot) -> Bool,
) -> List<(Size, Size)> {
  // Of two lines with the same slot, the first is the original.
  var positions = Map<Slot, Size>()
  for at, slot in reverse written { positions[slot] = at }

  var kept = List<(Size, Size)>()
  for at, slot in planned {
    if positions.get(slot) is some(own) and own >= after(kept).0 {
      keep_alike(edit kept, written[..own], planned[..at], moves_up)
      kept.push((own, at))
    }
  }

  keep_alike(edit kept, written, planned, moves_up)
  kept
}

// The positions that follow the last pair that's kept.
fn after(kept: [(Size, Size)]) -> (Size, Size) {
  kept.last().map(((line, slot)) => (line + 1, slot + 1)) else (0, 0)
}

// Keeps as many of the remaining lines as have the same rules in the same order.
fn keep_alike(
  edit kept: List<(Size, Size)>,
  written: [Slot],
  planned: [Slot],
  moves_up: fn(Slot) -> Bool,
) {
  (first_line, first_slot) = after(kept)
  if first_line == written.size or first_slot == planned.size { return }

  had: List<RuleId?> =
    written[first_line..].map(slot => if moves_up(slot) { none } else { slot.rule })
  wanted: List<RuleId?> = planned[first_slot..].map(slot => some(slot.rule))
  for change in diff.items(had, wanted) {
    if change is :same(line, slot) { kept.push((first_line + line, first_slot + slot)) }
  }
}
