// Finds the boards, and the folders that each one inherits from.
part proofs/tree

import ./disk { Child, Folder, FolderId, Problem }
import ./rules { RulesFile, Statement }

// The folders on a path, from the top downward. An alias stands for the folder that it leads to,
// and no folder appears twice.
pub type Chain = List<FolderId>

pub data Board { name: Text, chain: Chain }

// The chain ends at the folder in which something couldn't be read.
pub data Unread { problem: Problem, chain: Chain }

pub type Tree {
  pub readonly folders: List<Folder>,
  pub readonly boards: List<Board>,
  pub readonly unknown_boards: List<Board>,  // These inherit from a file that couldn't be read.
  pub readonly unread: List<Unread>,
}
  // No board and no unreadable branch is missed, by whatever aliases it's reached.
  claim every path: Chain {
    if is_path(@folders, path) {
      is_recorded(@folders, @boards, @unknown_boards, @unread, path)
    }
  }

  // No board is made up, and no settings are worked out below a file that couldn't be read.
  claim every board in @boards {
    is_board(@folders, board.chain) and is_readable(@folders, board.chain)
  }

  claim every board in @unknown_boards {
    is_board(@folders, board.chain) and not is_readable(@folders, board.chain)
  }

// A way down from the top, through subfolders and aliases, that enters no folder twice.
pub spec fn is_path(folders: [Folder], path: [FolderId]) -> Bool {
  path.size > 0
    and path[0] == disk.top
    and (every id in path { id < folders.size })
    and every at in 1..path.size {
      (any child in folders[path[at - 1]].children { child.folder == path[at] })
        and not path[..at].has(path[at])
    }
}

// A board has a keyboard.json, or else a rules.mk and no folder with either of those below it.
pub spec fn is_board(folders: [Folder], path: [FolderId]) -> Bool {
  if not is_path(folders, path) { return false }

  end = folders[path[path.size - 1]]
  end.has_marker or (end.file_state is not :absent and not has_files_below(folders, path))
}

pub spec fn has_files_below(folders: [Folder], path: [FolderId]) -> Bool {
  any longer: Chain {
    path.is_prefix_of(longer) and longer.size > path.size and ends_at_files(folders, longer)
  }
}

pub spec fn ends_at_files(folders: [Folder], path: [FolderId]) -> Bool {
  if not is_path(folders, path) { return false }

  end = folders[path[path.size - 1]]
  end.has_marker or end.file_state is not :absent
}

pub spec fn is_readable(folders: [Folder], path: [FolderId]) -> Bool {
  every id in path {
    id < folders.size and folders[id].file_state is not :unreadable
  }
}

// Something couldn't be read in the path's last folder, or an alias there leads back onto the path.
pub spec fn ends_unread(folders: [Folder], path: [FolderId]) -> Bool {
  if not is_path(folders, path) { return false }

  end = folders[path[path.size - 1]]
  end.problems.size > 0 or any child in end.children { path.has(child.folder) }
}

pub spec fn is_recorded(
  folders: [Folder],
  boards: [Board],
  unknown_boards: [Board],
  unread: [Unread],
  path: [FolderId],
) -> Bool {
  is_listed = if is_readable(folders, path) {
    any board in boards { board.chain == path }
  } else {
    any board in unknown_boards { board.chain == path }
  }

  (is_listed or not is_board(folders, path))
    and (not ends_unread(folders, path) or any branch in unread { branch.chain == path })
}

data Found { boards: List<Board> = [], unknown_boards: List<Board> = [], unread: List<Unread> = [] }

pub fn Tree.new(take folders: List<Folder>) -> Tree {
  require folders.size > 0
  require folders.all(folder => folder.children.all(child => child.folder < folders.size))
  claim result.folders == old folders

  var found = Found {}
  _ = visit(folders, "", [disk.top], edit found)
  Found { boards, unknown_boards, unread } = take found
  Tree { folders, boards, unknown_boards, unread }
}

// Returns whether there's a board at or below the chain's last folder.
fn visit(folders: [Folder], name: Str, chain: Chain, edit found: Found) -> Bool {
  proved require is_closed(folders) and is_path(folders, chain) and found.is_sound(folders)
  claim result == (ends_at_files(folders, chain) or has_files_below(folders, chain))
  claim found.is_sound(folders) and found.extends(old found)
  claim every path: Chain {
    if is_path(folders, path) and chain.is_prefix_of(path) { found.has_recorded(folders, path) }
  }

  folder = folders[chain[chain.size - 1]]
  found.add_problems(folder, chain)

  spec at_start = found
  var has_board_below = false
  for at, child in folder.children {
    invariant found.is_sound(folders) and found.extends(at_start)
    invariant has_board_below == any path: Chain {
      goes_through(folders, chain, folder.children[..at], path) and ends_at_files(folders, path)
    }

    invariant every path: Chain {
      if goes_through(folders, chain, folder.children[..at], path) {
        found.has_recorded(folders, path)
      }
    }

    invariant if (any earlier in folder.children[..at] { chain.has(earlier.folder) }) {
      any branch in found.unread { branch.chain == chain }
    }

    if chain.has(child.folder) {
      problem = Problem { path: disk.join(folder.path, child.name), reason: "it's part of a loop" }
      found.unread.push(Unread { problem, chain })
    } else {
      longer = copy chain + [child.folder]
      if visit(folders, disk.join(name, child.name), longer, edit found) { has_board_below = true }
    }
  }

  proof goes_through_a_child(folders, chain)
  prove has_board_below == has_files_below(folders, chain)
  if not is_buildable(folder, has_board_below) { return has_board_below }

  board = Board { name: if name.is_empty() { "." } else { name }, chain }
  if chain.any(above => folders[above].file_state is :unreadable) {
    found.unknown_boards.push(board)
  } else {
    found.boards.push(board)
  }

  true
}

fn Found.add_problems(edit self, folder: Folder, chain: Chain) {
  claim @boards == old @boards and @unknown_boards == old @unknown_boards
  claim (old @unread).is_prefix_of(@unread)
  claim if folder.problems.size > 0 {
    any branch in @unread { branch.chain == chain }
  }

  @unread.append(folder.problems.map(problem => Unread { problem, chain }))
}

fn is_buildable(folder: Folder, has_board_below: Bool) -> Bool {
  folder.has_marker or (folder.file_state is not :absent and not has_board_below)
}

// Each folder's settings file, by FolderId.
pub fn Tree.files(self) -> List<RulesFile> { @folders.map(folder => folder.file) }

// The statements that a build reads, in the order that it reads them.
pub spec fn read_along(files: [RulesFile], chain: [FolderId]) -> [Statement] {
  chain.flat_map(id => if id < files.size { files[id].statements } else { [] })
}

pub fn statements_along(files: [RulesFile], chain: [FolderId]) -> List<Statement> {
  claim result == read_along(files, chain)

  var statements = List<Statement>()
  for id in chain { statements.extend(files[id].statements) }
  statements
}

// Several paths may lead to the same problem, which is listed once.
pub fn Tree.problems(self) -> List<Problem> { Set.of(@unread.map(branch => branch.problem)).keys() }

pub fn Tree.has_board(self, matches: fn(Board) -> Bool) -> Bool {
  @boards.any(matches) or @unknown_boards.any(matches)
}
