// Reads the folders as they are on the disk. What can't be read is recorded, and the rest goes on.
import io
import ./rules { RulesFile, SyntaxError }

const board_marker = "keyboard.json"

// A folder's position in the list that `scan` returns.
pub type FolderId = Size

pub const top: FolderId = 0

pub data Child { name: Text, folder: FolderId }

// Paths are relative to the top folder, whose own path is empty.
pub data Problem { path: Text, reason: Text }

pub data Folder {
  path: Text,
  file: RulesFile = RulesFile.empty(),
  file_state: FileState = :absent,
  has_marker: Bool = false,
  children: List<Child> = [],
  problems: List<Problem> = [],
}

pub type FileState = absent | parsed | unreadable

pub fn join(folder: Str, name: Str) -> Text {
  if folder.is_empty() { name } else { "{folder}/{name}" }
}

pub fn Folder.file_path(self) -> Text { join(@path, rules.file_name) }

// A keymap's rules.mk goes on top of a finished board, so it isn't a level of the tree.
fn is_skipped(name: Str) -> Bool { name.starts_with(".") or name == "keymaps" }

type Scan { root: io.Folder, folders: List<Folder> }

// Returns every folder, each after the one that holds it. Fails only if the top can't be listed.
pub fn scan(path: Path) -> List<Folder> {
  var scan = Scan { root: io.Folder.open_to_read(path), folders: [Folder { path: "" }] }
  scan.read_folder(top)

  var next = top + 1
  while next < scan.folders.size {
    scan.read_folder(next) catch e { scan.note(next, scan.folders[next].path, "{e.reason}") }
    next += 1
  }

  take scan.folders
}

fn Scan.read_folder(edit self, id: FolderId) {
  for entry in @root.list(@folders[id].path) {
    if is_skipped(entry.name) { continue }

    path = join(@folders[id].path, entry.name)
    if entry.name == rules.file_name {
      @read_file(id, path)
    } else if entry.name == board_marker {
      @folders[id].has_marker = true
    } else if entry.stat.kind is :folder {
      child = Child { name: entry.name, folder: @folders.size }
      @folders[id].children.push(child)
      @folders.push(Folder { path })
    }
  }
}

fn Scan.read_file(edit self, id: FolderId, path: Str) {
  @folders[id].file_state = :unreadable
  file = RulesFile.parse(@root.read_text(path)) catch e {
    reason = match e {
      io.Error(error) => "{error.reason}"
      SyntaxError(error) => "line {error.line} {error.fault.message}"
    }

    return @note(id, path, reason)
  }

  @folders[id].file = file
  @folders[id].file_state = :parsed
}

fn Scan.note(edit self, id: FolderId, path: Str, reason: Str) {
  @folders[id].problems.push(Problem { path, reason })
}
