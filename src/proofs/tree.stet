// Why the walk reaches every path.
part of tree

spec fn is_closed(folders: [Folder]) -> Bool {
  every folder in folders {
    every child in folder.children { child.folder < folders.size }
  }
}

spec fn Found.is_sound(self, folders: [Folder]) -> Bool {
  (every board in @boards {
    is_board(folders, board.chain) and is_readable(folders, board.chain)
  })
    and every board in @unknown_boards {
      is_board(folders, board.chain) and not is_readable(folders, board.chain)
    }
}

spec fn Found.extends(self, earlier: Found) -> Bool {
  earlier.boards.is_prefix_of(@boards)
    and earlier.unknown_boards.is_prefix_of(@unknown_boards)
    and earlier.unread.is_prefix_of(@unread)
}

spec fn Found.has_recorded(self, folders: [Folder], path: [FolderId]) -> Bool {
  is_recorded(folders, @boards, @unknown_boards, @unread, path)
}

// Whether `path` begins with `chain`, and goes on through one of these children.
spec fn goes_through(
  folders: [Folder],
  chain: [FolderId],
  children: [Child],
  path: [FolderId],
) -> Bool {
  is_path(folders, path)
    and chain.is_prefix_of(path)
    and path.size > chain.size
    and any child in children { child.folder == path[chain.size] }
}

proof fn goes_through_a_child(folders: [Folder], chain: [FolderId]) {
  require is_path(folders, chain)
  claim every path: Chain {
    if is_path(folders, path) and chain.is_prefix_of(path) {
      path == chain or goes_through(folders, chain, folders[chain[chain.size - 1]].children, path)
    }
  }
}
