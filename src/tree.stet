// Finds the boards, and the folders that each one inherits from.
import ./disk { Folder, FolderId, Problem }
import ./rules { Rule, RulesFile }

// The folders on a path, from the top downward. An alias stands for the folder that it leads to,
// and no folder appears twice.
pub type Chain = List<FolderId>

pub data Board { name: Text, chain: Chain }

// The chain ends at the folder in which something couldn't be read.
pub data Unread { problem: Problem, chain: Chain }

pub data Tree {
  folders: List<Folder>,
  boards: List<Board> = [],
  unknown_boards: List<Board> = [],  // These inherit from a file that couldn't be read.
  unread: List<Unread> = [],
}

pub fn Tree.new(take folders: List<Folder>) -> Tree {
  var tree = Tree { folders }, chain: Chain = [disk.top]
  _ = tree.visit("", edit chain)
  tree
}

// Returns whether there's a board at or below the chain's last folder.
fn Tree.visit(edit self, name: Str, edit chain: Chain) -> Bool {
  id = chain[chain.size - 1]
  for problem in @folders[id].problems { @unread.push(Unread { problem, chain }) }

  var has_board_below = false
  for child in copy @folders[id].children {
    if chain.has(child.folder) {
      path = disk.join(@folders[id].path, child.name)
      @unread.push(Unread { problem: Problem { path, reason: "it's part of a loop" }, chain })
      continue
    }

    chain.push(child.folder)
    if @visit(disk.join(name, child.name), edit chain) { has_board_below = true }
    _ = chain.pop()
  }

  if not is_buildable(@folders[id], has_board_below) { return has_board_below }

  board = Board { name: if name.is_empty() { "." } else { name }, chain }
  if chain.any(above => @folders[above].file_state is :unreadable) {
    @unknown_boards.push(board)
  } else {
    @boards.push(board)
  }

  true
}

fn is_buildable(folder: Folder, has_board_below: Bool) -> Bool {
  folder.has_marker or (folder.file_state is not :absent and not has_board_below)
}

// Each folder's settings file, by FolderId.
pub fn Tree.files(self) -> List<RulesFile> { @folders.map(folder => folder.file) }

// The rules that a build reads, in the order that it reads them.
pub spec fn read_along(files: [RulesFile], chain: [FolderId]) -> [Rule] {
  chain.flat_map(id => if id < files.size { files[id].rules } else { [] })
}

pub fn rules_along(files: [RulesFile], chain: [FolderId]) -> List<Rule> {
  claim result == read_along(files, chain)

  var rules = List<Rule>()
  for id in chain { rules.extend(files[id].rules) }
  rules
}

// Several paths may lead to the same problem, which is listed once.
pub fn Tree.problems(self) -> List<Problem> { Set.of(@unread.map(branch => branch.problem)).keys() }

pub fn Tree.has_board(self, matches: fn(Board) -> Bool) -> Bool {
  @boards.any(matches) or @unknown_boards.any(matches)
}
