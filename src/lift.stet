// Lifts common lines into parents, with exceptions, one region of the tree at a time.
import ./disk { FolderId }
import ./draft { Draft, Recipe, RuleId }
import ./layout { Layout, position_in }
import ./placement { Node, place }
import ./slots { usable_slots, word_count }

pub fn lift_common(edit draft: Draft, layout: Layout) {
  var line_counts = Map<FolderId, Int>()
  for folder, lines in draft.planned {
    if region_root(draft, layout, folder) is some(root) {
      line_counts.get_or_insert(root, 0) += lines.size
    }
  }

  involved = involved_folders(draft, layout)
  for root, line_count in line_counts {
    // A single line can only be improved on by dropping it, which has been tried.
    if line_count < 2 { continue }

    inherited = inherited_at(draft, layout, root)
    var region = Region { root }
    region.add(draft, layout, involved, root, none, inherited)
    unseen = if inherited.is_empty() { draft.recipe(layout.first_path_above(root)) } else { [] }
    placed = place(region.nodes, inherited, draft.rules, word_count(draft, unseen))
    if placed.sum(lines => lines.size) >= line_count { continue }

    for at, folder in region.folders {
      if not placed[at].is_empty() or draft.planned.has(folder) {
        draft.planned[folder] = placed[at]
      }
    }
  }
}

// A region is a plain tree of folders in which the key may be edited, and every chain enters it at
// its root. A folder is in none if it leads to no board.
fn region_root(draft: Draft, layout: Layout, folder: FolderId) -> FolderId? {
  if not draft.may_edit(layout, folder) or layout.through[folder].is_empty() { return none }

  var root = folder
  while layout.sole_parent(root) is some(parent) and draft.may_edit(layout, parent) {
    root = parent
  }

  root
}

// The part of a region that one key's plan may change. `folders` has each node's folder.
data Region { root: FolderId, nodes: List<Node> = [], folders: List<FolderId> = [] }

// Adds a folder and what's below it. Wherever a board's chain ends in the region or leaves it, the
// value has to stay what it is.
fn Region.add(
  edit self,
  draft: Draft,
  layout: Layout,
  involved: Set<FolderId>,
  folder: FolderId,
  parent: Size?,
  inherited: [RuleId],
) {
  at = @nodes.size
  depth = if parent is some(above) { @nodes[above].depth + 1 } else { 0 }
  @nodes.push(Node { parent, depth, written: usable_slots(draft, layout, folder) })
  @folders.push(folder)

  // If nothing below has a line for the key, all the boards there need this same value.
  value = draft.recipe([folder], inherited)
  if not involved.has(folder) {
    @nodes[at].need = value
    return
  }

  var is_needed = layout.is_board[folder]
  for child in layout.children[folder] {
    if not involved.has(child) and value.is_empty() {
      is_needed = true  // No exception can unset a key.
    } else if layout.sole_parent(child) == folder and draft.may_edit(layout, child) {
      @add(draft, layout, involved, child, at, value)
    } else if not ignores_inherited(draft, layout, child) {
      is_needed = true
    }
  }

  if is_needed { @nodes[at].need = value }
}

// Whether every board at or below a folder replaces the value that the folder inherits, and does so
// before another patch could rely on that.
fn ignores_inherited(draft: Draft, layout: Layout, folder: FolderId) -> Bool {
  layout.through[folder].all(index => {
    chain = layout.chains[index]
    start = position_in(chain, folder)
    end = draft.kept_exits(layout, chain).first_where(exit => exit >= start) else chain.size
    draft.replaces_value(chain[start..end])
  })
}

// The folders that have a line for the key, and all that are above them. Most keys are in a small
// corner of the tree, and the rest of it isn't walked.
fn involved_folders(draft: Draft, layout: Layout) -> Set<FolderId> {
  var involved = Set<FolderId>(), waiting = draft.planned.keys()
  while waiting.pop() is some(folder) {
    if involved.has(folder) { continue }
    _ = involved.add(folder)
    waiting.extend(layout.parents[folder])
  }

  involved
}

// If the paths to a root bring it different values, the region is planned as if it inherited
// nothing. Every board then gets the same lines as before, so its value is kept on all the paths.
fn inherited_at(draft: Draft, layout: Layout, root: FolderId) -> Recipe {
  if root == disk.top { return [] }

  var agreed: Recipe? = none
  for index in layout.through[root] {
    chain = layout.chains[index]
    recipe = draft.recipe(chain[..position_in(chain, root)])
    if agreed is some(earlier) and earlier != recipe { return [] }
    agreed = recipe
  }

  agreed else []
}
