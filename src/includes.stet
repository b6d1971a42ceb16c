// Finds the other settings files that a file may include, without understanding the rest of it.
import ./rules

const max_path_bytes = 4096  // Linux opens no longer path.

// What may stand next to a path in a makefile, as in `$(wildcard $(TOP)/acme/rules.mk)`.
const path_ends = ascii_set(" \t\r\n()\{},=#\\\"'")

// The folders that a path may start from, in a makefile that's in `holder`: the top of the tree,
// each one down to the file's own, and the one above the tree, which names the top itself.
pub fn starts(top: Str, holder: Str) -> List<Text> {
  var folders: List<Text> = [top]
  for name in holder.split('/') {
    if not name.is_empty() { folders.push("{folders[folders.size - 1]}/{name}") }
  }

  // These two differ if the tree was given by a link.
  (above, name) = top.trim_end_chars("/").cut_last('/')
  folders + ["{top}/..", if name is none { "." } else { "{above}/" }]
}

expect starts("kb", "") == ["kb", "kb/..", "."]
expect starts("/qmk/kb", "m/a") == ["/qmk/kb", "/qmk/kb/m", "/qmk/kb/m/a", "/qmk/kb/..", "/qmk/"]

// Comments often speak of rules.mk, so with no folder before it the name counts only in an include.
fn includes_bare_name(line: Str) -> Bool {
  line.cut('#').0.cut_text("include") is (_, some(paths))
    and paths.split_in(path_ends).has(rules.file_name)
}

// Returns the folder of each rules.mk that the text names, even in a comment or a condition.
// Nothing says where the build runs, so each comes with all of its endings: keyboards/acme/pad may
// be acme/pad in this tree.
pub fn named_folders(text: Str) -> Set<Text> {
  var folders = Set<Text>()
  for word in text.split_in(path_ends) {
    path = word.strip_suffix("/{rules.file_name}") else continue
    var ending = path.last_bytes(max_path_bytes)
    loop {
      if not ending.is_empty() { _ = folders.add(ending) }
      (_, some(shorter)) = ending.cut('/') else break
      ending = shorter
    }
  }

  if text.replace("\r\n", "\n").replace("\\\n", " ").lines().any(includes_bare_name) {
    _ = folders.add(".")
  }

  folders
}

expect named_folders("include a.mk \\\n  rules.mk").keys() == ["."]
expect named_folders("# include it in rules.mk\n$(error see rules.mk)").is_empty()
expect named_folders("-include kb/m/a/rules.mk# why").keys() == ["kb/m/a", "m/a", "a"]
expect named_folders("include $(dir $(HERE))../a/rules.mk").keys() == ["../a", "a"]
expect named_folders("include a/common.mk $(ANY)/rules.mk").is_empty()
