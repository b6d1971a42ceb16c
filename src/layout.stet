// The shape of the tree as the planner needs it, which is the same for every key.
import ./disk { FolderId }
import ./tree { Chain, Tree }

pub data Layout {
  // Every board's chain. An alias beside its target has the target's chain, which is listed once.
  chains: List<Chain>,
  // For each folder, the positions in `chains` of those that pass through it.
  through: List<List<Size>>,
  // For each folder, whether its file has to stay as it is.
  is_pinned: List<Bool>,
  // For each folder, the one just above it in every chain. It's none if aliases give it several.
  parents: List<FolderId?>,
  // For each folder, the root of its region, or none if it's pinned or on no board's chain. A
  // region is a plain tree of folders that may be edited, and every chain enters it at its root.
  regions: List<FolderId?>,
}

pub fn Layout.new(tree: Tree) -> Layout {
  chains = Set.of(tree.boards.map(board => board.chain)).keys()
  var through = List.filled(tree.folders.size, List<Size>())
  for index, chain in chains {
    for folder in chain { through[folder].push(index) }
  }

  is_pinned = pinned_folders(tree)
  parents = sole_parents(chains, tree.folders.size)
  Layout { chains, through, is_pinned, parents, regions: region_roots(chains, parents, is_pinned) }
}

fn sole_parents(chains: [Chain], folder_count: Size) -> List<FolderId?> {
  var parents = List.filled(folder_count, List<FolderId>())
  for chain in chains {
    for at in 1..chain.size { _ = parents[chain[at]].push_unique(chain[at - 1]) }
  }

  parents.map(own => if own is [only] { only } else { none })
}

fn region_roots(chains: [Chain], parents: [FolderId?], is_pinned: [Bool]) -> List<FolderId?> {
  var roots = List<FolderId?>.filled(parents.size, none)
  for chain in chains {
    for folder in chain {
      if is_pinned[folder] { continue }

      root_above = if parents[folder] is some(parent) { roots[parent] } else { none }
      roots[folder] = root_above else folder
    }
  }

  roots
}

fn pinned_folders(tree: Tree) -> List<Bool> {
  var is_pinned = tree.folders.map(folder => folder.is_shared)

  // The top is above the makers, so unless it has a file already, a build may not look for one.
  if tree.folders[disk.top].file_state is :absent { is_pinned[disk.top] = true }

  for branch in tree.unread {
    for folder in branch.chain { is_pinned[folder] = true }
  }

  for board in tree.unknown_boards {
    for folder in board.chain { is_pinned[folder] = true }
  }

  is_pinned
}
