// The folders that are named on the command line. Naming none means the whole tree.
import ./disk { Folder }

// Whether `name` is one of `wanted` or is below one.
pub fn is_selected(name: Str, wanted: [Text]) -> Bool {
  wanted.is_empty() or wanted.any(spelled => {
    folder = spelled.trim_suffix("/").trim_prefix("./")
    folder == "." or "{name}/".starts_with("{folder}/")
  })
}

// Whether each folder is at or below a named one, by FolderId. This goes by real paths, since what
// an alias leads to may be another maker's.
pub fn mark_named(folders: [Folder], names: [Text]) -> List<Bool> {
  folders.map(folder => is_selected(folder.path, names))
}
