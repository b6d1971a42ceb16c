// Plans a shorter tree. Nothing here is trusted: the edited text is parsed again, and checked.
import ./disk { FolderId }
import ./draft { Draft, drafts_of }
import ./edits { Edit, edits_of, rewrite }
import ./held { held_keys }
import ./layout { Layout }
import ./lift { lift_common }
import ./proposal { Proposal }
import ./redundant { drop_redundant }
import ./rules { RulesFile }
import ./slots { planned_slots }
import ./tree { Tree }

// With any names, only the files at or below those folders change.
pub fn plan(take tree: Tree, names: [Text] = []) -> Proposal {
  layout = Layout.new(tree, names)
  var files = tree.files(), edits = List<Edit>()
  holders = holders_by_key(files)
  for unplanned in take drafts_of(files) {
    var draft = unplanned
    draft.held = layout.paths_through(holders.get(draft.key()) else [])
    draft.written_slots = planned_slots(draft, layout)
    shorten(edit draft, layout)
    edits.append(edits_of(draft, files, layout))
  }

  for folder, own_edits in edits.group_by(change => change.folder) {
    files[folder] = RulesFile.parse(rewrite(files[folder].text, own_edits)) catch _ {
      panic("the planner wrote a file that can't be parsed")
    }
  }

  Proposal.check(tree, files, edits, names) catch breach {
    panic("the planner made a proposal that was refused, since {breach.message}")
  }
}

fn holders_by_key(files: [RulesFile]) -> Map<Text, List<FolderId>> {
  var holders = Map<Text, List<FolderId>>()
  for folder, file in files {
    for key in held_keys(file.statements) { holders.get_or_insert(key, []).push(folder) }
  }

  holders
}

// One gain can make way for another, so this goes on until a round gains nothing.
fn shorten(edit draft: Draft, layout: Layout) {
  loop {
    before = draft.line_count()
    drop_redundant(edit draft, layout)
    lift_common(edit draft, layout)
    if draft.line_count() == before { return }
  }
}
