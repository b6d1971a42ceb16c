// The shape of the tree as the planner needs it, which is the same for every key.
import ./tree { Chain, Tree }

pub data Layout {
  // Every board's chain. An alias beside its target has the target's chain, which is listed once.
  chains: List<Chain>,
  // For each folder, the positions in `chains` of those that pass through it.
  through: List<List<Size>>,
  // For each folder, whether its file has to stay as it is.
  is_pinned: List<Bool>,
}

pub fn Layout.new(tree: Tree) -> Layout {
  chains = Set.of(tree.boards.map(board => board.chain)).keys()
  var through = List.filled(tree.folders.size, List<Size>())
  for index, chain in chains {
    for folder in chain { through[folder].push(index) }
  }

  Layout { chains, through, is_pinned: pinned_folders(tree) }
}

fn pinned_folders(tree: Tree) -> List<Bool> {
  var is_pinned = tree.folders.map(folder => folder.is_shared)
  for branch in tree.unread {
    for folder in branch.chain { is_pinned[folder] = true }
  }

  for board in tree.unknown_boards {
    for folder in board.chain { is_pinned[folder] = true }
  }

  is_pinned
}
