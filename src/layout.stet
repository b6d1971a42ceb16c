// The shape of the tree as the planner needs it, which is the same for every key.
import ./disk { FolderId }
import ./tree { Chain, Tree }

// Every list but `chains` is indexed by FolderId, and knows only the paths that lead to boards.
pub data Layout {
  // Every board's chain. An alias beside its target has the target's chain, which is listed once.
  chains: List<Chain>,
  through: List<List<Size>>,      // the positions in `chains` of those that pass through the folder
  parents: List<List<FolderId>>,  // more than one if an alias leads here from another folder
  children: List<List<FolderId>>,
  is_board: List<Bool>,
  is_pinned: List<Bool>,  // whether its file has to stay as it is
  // The root of the folder's region, or none if it's pinned or leads to no board. A region is a
  // plain tree of folders that may be edited, and every chain enters it at its root.
  regions: List<FolderId?>,
}

pub fn Layout.new(tree: Tree) -> Layout {
  count = tree.folders.size
  var layout = Layout {
    chains: Set.of(tree.boards.map(board => board.chain)).keys(),
    through: List.filled(count, List<Size>()),
    parents: List.filled(count, List<FolderId>()),
    children: List.filled(count, List<FolderId>()),
    is_board: List.filled(count, false),
    is_pinned: pinned_folders(tree),
    regions: List<FolderId?>.filled(count, none),
  }

  for index, chain in layout.chains {
    layout.is_board[chain[chain.size - 1]] = true
    for at, folder in chain {
      layout.through[folder].push(index)
      if at > 0 and not layout.parents[folder].has(chain[at - 1]) {
        layout.parents[folder].push(chain[at - 1])
        layout.children[chain[at - 1]].push(folder)
      }
    }
  }

  for chain in layout.chains {
    for folder in chain {
      if layout.is_pinned[folder] { continue }

      root_above = if layout.sole_parent(folder) is some(parent) {
        layout.regions[parent]
      } else {
        none
      }

      layout.regions[folder] = root_above else folder
    }
  }

  layout
}

pub fn Layout.sole_parent(self, folder: FolderId) -> FolderId? {
  if @parents[folder] is [only] { only } else { none }
}

fn pinned_folders(tree: Tree) -> List<Bool> {
  var is_pinned = tree.folders.map(folder => folder.is_shared)

  // The top is above the makers, so unless it has a file already, a build may not look for one.
  if tree.folders[disk.top].file_state is :absent { is_pinned[disk.top] = true }

  for branch in tree.unread {
    for folder in branch.chain { is_pinned[folder] = true }
  }

  for board in tree.unknown_boards {
    for folder in board.chain { is_pinned[folder] = true }
  }

  // The planner can't yet tell which keys a condition touches.
  for board in tree.boards {
    if board.chain.any(id => tree.folders[id].file.statements.any(said => said is :directive(_))) {
      for folder in board.chain { is_pinned[folder] = true }
    }
  }

  is_pinned
}
