// Builds trees for tests, without a disk.
import ./disk { Child, Folder, FolderId, Problem }
import ./plan { plan }
import ./rules { RulesFile }
import ./tree { Tree }

// Each entry is a folder's path and the text of its rules.mk. A few texts mean something else:
// "board" is a keyboard.json, "-> PATH" an alias, "shared" marks the file as having another name,
// "denied" is a folder that can't be listed, and "folder" is one with no files.
pub fn tree_of(entries: [(Str, Str)]) -> Tree {
  var folders: List<Folder> = [Folder { path: "" }]
  for (path, text) in entries {
    if text.strip_prefix("-> ") is some(target) {
      (parent, name) = split_path(path)
      child = Child { name, folder: folder_at(edit folders, target) }
      id = folder_at(edit folders, parent)
      folders[id].children.push(child)
    } else {
      id = folder_at(edit folders, path)
      fill(edit folders[id], text)
    }
  }

  Tree.new(folders)
}

fn fill(edit folder: Folder, text: Str) {
  match text {
    "folder" => {}
    "board" => folder.has_marker = true
    "shared" => folder.is_shared = true
    "denied" => folder.problems.push(Problem { path: folder.path, reason: "denied" })
    else => {
      folder.file_state = :parsed
      folder.file = RulesFile.parse(text) catch _ {
        folder.file_state = :unreadable
        folder.problems.push(Problem { path: folder.file_path(), reason: "not understood" })
        RulesFile.empty()
      }
    }
  }
}

fn split_path(path: Str) -> (Str, Str) {
  (parent, some(name)) = path.cut_last('/') else return ("", path)
  (parent, name)
}

fn folder_at(edit folders: List<Folder>, path: Str) -> FolderId {
  if folders.find_where(folder => folder.path == path) is some(id) { return id }

  (parent_path, name) = split_path(path)
  parent = folder_at(edit folders, parent_path)
  child = Child { name, folder: folders.size }
  folders[parent].children.push(child)
  folders.push(Folder { path })
  child.folder
}

// Plans a tree, and returns the new text of each file that changes, by its folder's path.
pub fn changes(entries: [(Str, Str)], names: [Text] = []) -> List<(Text, Text)> {
  proposal = plan(tree_of(entries), names)
  var changed = List<(Text, Text)>()
  for id, file in proposal.after {
    if file != proposal.before[id] { changed.push((proposal.tree.folders[id].path, file.text)) }
  }

  changed.sorted()
}
