// Finds the other settings files that a file may include, without understanding the rest of it.
import ./rules

const max_path_bytes = 4096  // Linux opens no longer path.

// What may stand next to a path in a makefile, as in `$(wildcard $(TOP)/acme/rules.mk)`.
const path_ends = ascii_set(" \t\r\n()\{},=#\\\"'")

// Returns the folder of each rules.mk that the text names, even in a comment or a condition.
// Nothing says where the build runs, so each comes with all of its endings: keyboards/acme/pad may
// be acme/pad in this tree.
pub fn named_folders(text: Str) -> Set<Text> {
  var folders = Set<Text>()
  for word in text.split_in(path_ends) {
    path = word.strip_suffix("/{rules.file_name}") else continue
    var ending = path.last_bytes(max_path_bytes)
    loop {
      if not ending.is_empty() { _ = folders.add(ending) }
      (_, some(shorter)) = ending.cut('/') else break
      ending = shorter
    }
  }

  folders
}

expect named_folders("-include kb/m/a/rules.mk# why").keys() == ["kb/m/a", "m/a", "a"]
expect named_folders("include $(dir $(HERE))../a/rules.mk").keys() == ["../a", "a"]
expect named_folders("include a/common.mk $(ANY)/rules.mk").is_empty()
