// The shape of the tree as the planner needs it, which is the same for every key.
import ./disk { FolderId }
import ./names { mark_named }
import ./tree { Chain, Tree }

// Every list but `chains` is indexed by FolderId, and knows only the paths that lead to boards.
pub data Layout {
  // Every board's chain. An alias beside its target has the target's chain, which is listed once.
  chains: List<Chain>,
  through: List<List<Size>>,      // the positions in `chains` of those that pass through the folder
  parents: List<List<FolderId>>,  // more than one if an alias leads here from another folder
  children: List<List<FolderId>>,
  is_board: List<Bool>,
  is_named: List<Bool>,   // whether it's at or below a named folder
  is_pinned: List<Bool>,  // whether its file has to stay as it is
}

pub fn Layout.new(tree: Tree, names: [Text]) -> Layout {
  count = tree.folders.size
  is_named = mark_named(tree.folders, names)
  var layout = Layout {
    chains: Set.of(tree.boards.map(board => board.chain)).keys(),
    through: List.filled(count, List<Size>()),
    parents: List.filled(count, List<FolderId>()),
    children: List.filled(count, List<FolderId>()),
    is_board: List.filled(count, false),
    is_pinned: pinned_folders(tree, is_named),
    is_named,
  }

  for index, chain in layout.chains {
    layout.is_board[chain[chain.size - 1]] = true
    for at, folder in chain {
      layout.through[folder].push(index)
      if at > 0 and not layout.parents[folder].has(chain[at - 1]) {
        layout.parents[folder].push(chain[at - 1])
        layout.children[chain[at - 1]].push(folder)
      }
    }
  }

  layout
}

pub fn Layout.sole_parent(self, folder: FolderId) -> FolderId? {
  if @parents[folder] is [only] { only } else { none }
}

// The folders above this one, on the first chain that passes through it.
pub fn Layout.first_path_above(self, folder: FolderId) -> [FolderId] {
  index = @through[folder].first() else return []
  @chains[index][..position_in(@chains[index], folder)]
}

pub fn position_in(chain: Chain, folder: FolderId) -> Size {
  chain.find(folder) else panic("the chain was listed as passing through the folder")
}

// Every folder on the path of a board that reads one of these folders' files, by any alias.
pub fn Layout.paths_through(self, folders: [FolderId]) -> Set<FolderId> {
  var found = Set<FolderId>()
  for folder in folders {
    for index in @through[folder] { found.extend(@chains[index]) }
  }

  found
}

fn pinned_folders(tree: Tree, is_named: [Bool]) -> List<Bool> {
  var is_pinned =
    List.filled_by(is_named.size, id => tree.folders[id].is_shared or not is_named[id])

  // The top is above the makers, so unless it has a file already, a build may not look for one.
  if tree.folders[disk.top].file_state is :absent { is_pinned[disk.top] = true }

  for branch in tree.unread {
    for folder in branch.chain { is_pinned[folder] = true }
  }

  for board in tree.unknown_boards {
    for folder in board.chain { is_pinned[folder] = true }
  }

  is_pinned
}
