// Finds the settings files that a makefile may include, without understanding the rest of it.
//
// A folder's name can have any character but a slash, so the text alone doesn't say where a path
// begins. Every place where one could is tried, and followed for as long as it leads to a folder.
import ./characters { key_characters }
import ./rules

const max_path_bytes = 4096     // Linux opens no longer path.
const max_name_bytes = 4 * 255  // A name has 255 bytes at most, and each may be decoded as four.

// What may stand next to a path, as in `$(wildcard $(TOP)/acme/rules.mk)`.
const punctuation = ascii_set_where(c => not key_characters.has(c) and c is not '.' | '-' | '/')

// The folders that a path may start from, in a makefile that's in `holder`: the top of the tree,
// each one down to the file's own, and the one above the tree, which names the top itself.
pub fn starts(top: Str, holder: Str) -> List<Text> {
  var folders: List<Text> = [top]
  for name in holder.split('/') {
    if not name.is_empty() { folders.push("{folders[folders.size - 1]}/{name}") }
  }

  // These two differ if the tree was given by a link.
  (above, name) = top.trim_end_chars("/").cut_last('/')
  folders + ["{top}/..", if name is none { "." } else { "{above}/" }]
}

// Returns the folder of each rules.mk that the text names, even in a comment or a condition.
// `find` says which folder is at a path, if any is.
pub fn named_folders<Id: Key + Copy + Owned>(
  text: Str,
  starts: [Text],
  find: fn(Str) -> Id?,
) -> Set<Id> {
  var named = Set<Id>()
  for line in lines_to_search(text) {
    if includes_bare_name(line) { named.extend(starts.filter_map(start => find(start))) }

    // Where the text so far leads. It's kept past a rules.mk, which may begin a folder's name.
    var reached = Map<Id, Text>()
    pieces = line.split_text("/{rules.file_name}")
    for at in 1..pieces.size {
      path = if at == 1 { "{pieces[0]}" } else { "{rules.file_name}{pieces[at - 1]}" }
      for part in path.last_bytes(max_path_bytes).split('/') {
        reached = step(reached, part, starts, find)
      }

      if ends_name(pieces[at]) { named.extend(reached.keys()) }
    }
  }

  named
}

// Follows the text between two slashes, and returns each folder that it leads to, with its path.
// Nothing says where the build runs, so a path may also begin there: keyboards/acme/pad may be
// acme/pad in this tree.
fn step<Id: Key + Copy + Owned>(
  reached: Map<Id, Text>,
  part: Str,
  starts: [Text],
  find: fn(Str) -> Id?,
) -> Map<Id, Text> {
  var paths = reached.map((_, folder) => "{folder}/{part}"), name = part.last_bytes(max_name_bytes)
  loop {
    if not name.is_empty() { paths.append(starts.map(start => "{start}/{name}")) }
    name = name.cut_in(punctuation).1 else break
  }

  Map.of_pairs(paths.filter_map(path => (try find(path), path)))
}

// Whether a name ends where this text begins. It may end a sentence too.
fn ends_name(rest: Str) -> Bool {
  next = rest.trim_start_chars(".").get(0) else return true
  next >= 0x80 or punctuation.has(next)
}

// Comments often speak of rules.mk, so with no folder before it the name counts only in an include.
fn includes_bare_name(line: Str) -> Bool {
  line.cut('#').0.cut_text("include") is (_, some(paths))
    and paths.split_in(punctuation).has(rules.file_name)
}

// Each line with a rules.mk: as it's written, as make reads it, and as make's wildcards read that.
fn lines_to_search(text: Str) -> Set<Text> {
  var lines = Set<Text>()
  for line in text.replace("\r\n", "\n").replace("\\\n", " ").lines() {
    if not line.contains(rules.file_name) { continue }

    read = unescape(line.replace("$$", "$"), c => c is ' ' | '\t' | '#')
    lines.extend(["{line}", read, unescape(read, _ => true)])
  }

  lines
}

// Before a special character, each pair of backslashes stands for one, and an odd one is dropped.
fn unescape(line: Str, is_special: fn(Char) -> Bool) -> Text {
  var text = "", backslashes = 0
  for c in line.chars {
    if c == '\\' {
      backslashes += 1
      continue
    }

    text.add("\\".repeat(if is_special(c) { backslashes / 2 } else { backslashes }))
    text.push_char(c)
    backslashes = 0
  }

  text
}
