// Drops the lines that no board would miss.
import ./disk { FolderId }
import ./draft { Draft }
import ./layout { Layout }

// Deeper folders have larger ids and go first, so of two equal lines it's the copy that's dropped.
pub fn drop_redundant(edit draft: Draft, layout: Layout) {
  for folder in reverse draft.planned.keys().sorted() {
    if not draft.may_edit(layout, folder) { continue }

    for at in reverse 0..draft.planned[folder].size {
      if is_redundant(edit draft, layout, folder, at) { _ = draft.planned[folder].remove(at) }
    }
  }
}

fn is_redundant(edit draft: Draft, layout: Layout, folder: FolderId, at: Size) -> Bool {
  for index in layout.through[folder] {
    chain = layout.chains[index]
    if is_missed(edit draft, chain, folder, at) { return false }

    for exit in draft.kept_exits(layout, chain) {
      if is_missed(edit draft, chain[..exit], folder, at) { return false }
    }
  }

  true
}

// Tries a chain without the line. The draft ends up as it began.
fn is_missed(edit draft: Draft, chain: [FolderId], folder: FolderId, at: Size) -> Bool {
  with_line = draft.recipe(chain)
  line = draft.planned[folder].remove(at)
  without_line = draft.recipe(chain)
  draft.planned[folder].insert(at, line)
  not draft.is_same_value(with_line, without_line)
}
