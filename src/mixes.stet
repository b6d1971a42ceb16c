// Why patches for folders that don't overlap can be merged in any order, or left out.
part proofs/mixes

import ./disk { FolderId }
import ./merging { is_mergeable, is_overridden, is_stretch, rules_along, stands_alone }
import ./proposal { Proposal }
import ./rules { Rule, RulesFile, Statement, rules_in }
import ./settings { final_value }
import ./tree { Chain, Tree, is_board, is_readable, read_along }

// `merged` has each file that one of the proposals changes, and the tree's own for all the rest.
// They were all made from that tree, and their folders don't overlap, so none names the top.
pub spec fn is_mix(tree: Tree, proposals: [Proposal], merged: [RulesFile]) -> Bool {
  merged.size == tree.folders.size
    and (every proposal in proposals { proposal.tree == tree and not may_edit(proposal, disk.top) })
    and (every id, folder in tree.folders {
      (every proposal in proposals {
        if proposal.after[id] != folder.file { merged[id] == proposal.after[id] }
      })
        and (merged[id] == folder.file
          or any proposal in proposals { merged[id] == proposal.after[id] })
    })
    and every first, one in proposals {
      every second, other in proposals {
        every id in 0..tree.folders.size {
          if may_edit(one, id) and may_edit(other, id) { first == second }
        }
      }
    }
}

spec fn may_edit(proposal: Proposal, id: Int) -> Bool { proposal.is_named.get(id) == true }

// However many are merged, the rules on each board's path give each key the value that they did,
// whatever the build gave it beforehand.
pub proof fn no_mix_changes_a_value(
  tree: Tree,
  proposals: [Proposal],
  merged: [RulesFile],
  path: Chain,
  given: [Rule],
  key: Text,
) {
  spec before = tree.folders.map(folder => folder.file)

  require is_mix(tree, proposals, merged) and is_board(tree.folders, path)

  claim final_value(given + rules_along(merged, path), key)
    == final_value(given + rules_along(before, path), key)

  mix = Mix { proposals, before, merged }
  prove mix.fits(path)
  if is_readable(tree.folders, path) {
    merges_from(mix, path, 0, given, key)
  } else {
    reads_alike(merged, before, path)
  }
}
