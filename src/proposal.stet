// The promises that a proposal keeps. Whatever plans the changes has to get them past `check`, and
// only a Proposal is ever printed.
import ./disk { Folder, FolderId }
import ./edits { Edit }
import ./held { has_same_held_lines, keeps_held_lines }
import ./merging { can_merge, is_mergeable }
import ./names { is_selected, mark_named }
import ./replay { explains, is_explained }
import ./rules { RulesFile, assignments, rules_in }
import ./settings { has_same_values, keeps_values }
import ./tree { Chain, Tree, ends_unread, is_board, is_readable, read_along, statements_along }

// `before` and `after` have each folder's settings file, by FolderId, and `is_named` has whether
// it's at or below one of `names`. The edits are in the order of their keys.
pub type Proposal {
  pub readonly tree: Tree,
  pub readonly names: List<Text>,
  pub readonly is_named: List<Bool>,
  pub readonly before: List<RulesFile>,
  pub readonly after: List<RulesFile>,
  pub readonly edits: List<Edit>,
}
  claim @before == @tree.folders.map(folder => folder.file) and @after.size == @before.size

  // The edits that `propose` lists are the change that `patch` makes.
  claim is_explained(@before, @after, @edits)

  // Every board has the settings that it had, with its lists in the same order, in any build.
  claim every board in @tree.boards { has_same_settings(@before, @after, board.chain) }

  // No folder becomes a board, or stops being one, because a file was created.
  claim every path: Chain {
    is_board(applied(@tree.folders, @after), path) == is_board(@tree.folders, path)
  }

  // No file changes above a branch that couldn't be read, or for a board whose settings are
  // unknown.
  claim every branch in @tree.unread { is_untouched(@before, @after, branch.chain) }
  claim every board in @tree.unknown_boards { is_untouched(@before, @after, board.chain) }

  // A file that a link or an include leads to doesn't change, since the edit would land twice.
  claim every id, folder in @tree.folders {
    if folder.is_shared { @after[id] == @before[id] }
  }

  // No file changes outside the named folders.
  claim @is_named == @tree.folders.map(folder => is_selected(folder.path, @names))
  claim every id, is_inside in @is_named {
    if not is_inside { @after[id] == @before[id] }
  }

  // It can be merged with the proposals for any other folders.
  claim every board in @tree.boards { is_mergeable(@before, @after, @is_named, board.chain) }

  // The tree gets no longer.
  claim @after.sum(file => file.line_count()) <= @before.sum(file => file.line_count())

// A held key keeps its very lines. Any other keeps its value, whatever the build set beforehand.
pub spec fn has_same_settings(before: [RulesFile], after: [RulesFile], chain: [FolderId]) -> Bool {
  had = read_along(before, chain)
  has = read_along(after, chain)
  has_same_held_lines(had, has) and has_same_values(rules_in(had), rules_in(has))
}

pub spec fn is_untouched(before: [RulesFile], after: [RulesFile], chain: [FolderId]) -> Bool {
  every id in chain { after.get(id) == before.get(id) }
}

// What decides which folders are boards, once the files that have text in `after` exist.
pub spec fn applied(folders: [Folder], after: [RulesFile]) -> [Folder] {
  range_list(0, min(folders.size, after.size)).map(id => {
    is_created = folders[id].file_state is :absent and after[id].text.size > 0
    Folder {
      path: "",
      file_state: if is_created { :parsed } else { folders[id].file_state },
      has_marker: folders[id].has_marker,
      children: folders[id].children,
    }
  })
}

// The promises hold on every path through the folders and aliases, and not just on a list of them.
pub proof fn no_path_is_left_out(proposal: Proposal, path: Chain) {
  spec folders = proposal.tree.folders
  claim if is_board(folders, path) { has_same_settings(proposal.before, proposal.after, path) }
  claim if ends_unread(folders, path)
      or (is_board(folders, path) and not is_readable(folders, path)) {
    is_untouched(proposal.before, proposal.after, path)
  }

  if is_untouched(proposal.before, proposal.after, path) {
    prove read_along(proposal.after, path) == read_along(proposal.before, path)
  }
}

pub table Breach        | message: LogLine {
  changes_a_board       | "it would change a board's settings"
  adds_or_hides_a_board | "it would change which folders are boards"
  touches_unread        | "it would edit a file above or in a branch that couldn't be read"
  touches_shared        | "it would edit a file that's used elsewhere too"
  touches_unnamed       | "it would edit a file outside the named folders"
  cannot_be_merged      | "it could change a board once it's merged with a patch for other folders"
  adds_lines            | "it would make the tree longer"
  misstated             | "its edits aren't the change that it makes"
}

pub fn Proposal.check(
  take tree: Tree,
  take after: List<RulesFile>,
  take edits: List<Edit>,
  names: [Text] = [],
) -> Proposal {
  require after.size == tree.folders.size
  claim if succeeds {
    result.tree == old tree
      and result.after == old after
      and result.edits == old edits
      and result.names == names
  }

  before = tree.files()
  if not tree.boards.all(board => keeps_settings(before, after, board.chain)) {
    fail Breach.changes_a_board
  }

  if not tree.unread.all(branch => keeps_files(before, after, branch.chain))
      or not tree.unknown_boards.all(board => keeps_files(before, after, board.chain)) {
    fail Breach.touches_unread
  }

  is_named = mark_named(tree.folders, names)
  for id, folder in tree.folders {
    if folder.is_shared and after[id] != before[id] { fail Breach.touches_shared }
    if not is_named[id] and after[id] != before[id] { fail Breach.touches_unnamed }
  }

  if not tree.boards.all(board => can_merge(before, after, is_named, board.chain)) {
    fail Breach.cannot_be_merged
  }

  if line_count(after) > line_count(before) { fail Breach.adds_lines }

  if not keeps_boards(tree, after) { fail Breach.adds_or_hides_a_board }
  if not explains(before, after, edits) { fail Breach.misstated }

  Proposal { tree, names, is_named, before, after, edits }
}

fn keeps_boards(tree: Tree, after: [RulesFile]) -> Bool {
  proved require after.size == tree.folders.size
  claim if result {
    every path: Chain {
      is_board(applied(tree.folders, after), path) == is_board(tree.folders, path)
    }
  }

  var outlines = List<Folder>()
  for id, folder in tree.folders {
    invariant outlines == applied(tree.folders, after)[..id]

    var outline = Folder {
      path: "",
      file_state: folder.file_state,
      has_marker: folder.has_marker,
      children: folder.children,
    }

    if folder.file_state is :absent and not after[id].text.is_empty() {
      outline.file_state = :parsed
    }

    outlines.push(outline)
  }

  again = Tree.new(outlines)
  again.boards == tree.boards and again.unknown_boards == tree.unknown_boards
}

fn line_count(files: [RulesFile]) -> Int { files.sum(file => file.line_count()) }

fn keeps_files(before: [RulesFile], after: [RulesFile], chain: [FolderId]) -> Bool {
  claim result == is_untouched(before, after, chain)

  chain.all(id => after.get(id) == before.get(id))
}

fn keeps_settings(before: [RulesFile], after: [RulesFile], chain: [FolderId]) -> Bool {
  claim if result { has_same_settings(before, after, chain) }

  had = statements_along(before, chain)
  has = statements_along(after, chain)
  keeps_held_lines(had, has) and keeps_values(assignments(had), assignments(has))
}
