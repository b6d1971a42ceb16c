// Reads the folders as they are on the disk. What can't be read is recorded, and the rest goes on.
import file_details
import io
import system
import ./includes
import ./rules { RulesFile, SyntaxError }

const board_marker = "keyboard.json"
const max_links = 40  // Linux follows no more than this many in a row.

// A folder's position in the list that `scan` returns.
pub type FolderId = Size

pub const top: FolderId = 0

// A subfolder, or an alias: a symbolic link to a folder that may be anywhere in the tree.
pub data Child { name: Text, folder: FolderId }

// Paths are relative to the top folder, whose own path is empty.
pub data Problem { path: Text, reason: Text }

pub data Folder {
  path: Text,
  file: RulesFile = RulesFile.empty(),
  file_state: FileState = :absent,
  has_marker: Bool = false,
  // A link, a mount or an include leads to the file too, so an edit would show up elsewhere.
  // That holds for an absent file too, if one would lead to it once it was created.
  is_shared: Bool = false,
  children: List<Child> = [],
  problems: List<Problem> = [],
}

pub type FileState = absent | parsed | unreadable

pub fn join(folder: Str, name: Str) -> Text {
  if folder.is_empty() { name } else { "{folder}/{name}" }
}

pub fn Folder.file_path(self) -> Text { join(@path, rules.file_name) }

fn is_hidden(name: Str) -> Bool { name.starts_with(".") }

// A keymap's rules.mk goes on top of a finished board, so it isn't a level of the tree.
fn is_skipped(name: Str) -> Bool { is_hidden(name) or name == "keymaps" }

// Whether it's a settings file or a level of the tree.
fn is_surveyed(entry: io.Entry) -> Bool {
  is_rules = entry.name == rules.file_name
  if entry.stat.kind is :folder { not is_rules and not is_skipped(entry.name) } else { is_rules }
}

// A device and an inode, which are the same by whatever name a file or folder is reached.
type Identity = (Int, Int)

fn identity(stat: io.Stat) -> Identity { (stat.device, stat.inode) }

data Link { folder: FolderId, name: Text }

type Scan {
  top_path: Path,
  root: io.Folder,
  folders: List<Folder>,
  // For a folder, its own id. For a settings file, the first folder in which it was seen.
  owners: Map<Identity, FolderId> = Map(),
  links: List<Link> = [],
  // What links and includes lead to: a file, or a folder that stands for its rules.mk.
  used_elsewhere: Set<Identity> = Set(),
}

type LinkFault = leaves_tree

// Returns every folder once, after the one that holds it. Fails only if the top can't be listed.
pub fn scan(top_path: Path) -> List<Folder> {
  root = io.Folder.open_to_read(top_path)
  top_stat = root.stat() else fail root.error("", :missing)
  var scan = Scan { top_path, root, folders: [Folder { path: "" }] }
  scan.record_owner(top, top_stat)
  scan.read_folder(top)

  var next = top + 1
  while next < scan.folders.size {
    scan.read_folder(next) catch e { scan.note(next, scan.folders[next].path, "{e.reason}") }
    next += 1
  }

  // These come last, since a link may lead to a folder that's found later.
  for link in copy scan.links { scan.follow(link) }
  for used in scan.used_elsewhere {
    if scan.owners.get(used) is some(owner) { scan.folders[owner].is_shared = true }
  }

  take scan.folders
}

fn Scan.read_folder(edit self, id: FolderId) {
  for entry in @root.list(@folders[id].path) {
    path = join(@folders[id].path, entry.name)

    // Whatever an entry is called, it may be a second name for a rules.mk.
    if entry.stat.kind is :link {
      @reserve_target(path)
    } else if entry.stat.kind is :file and entry.name != rules.file_name {
      _ = @used_elsewhere.add(identity(entry.stat))
    }

    if not is_surveyed(entry) { @search_for_includes(id, copy @folders[id].path, entry) }
    if is_skipped(entry.name) { continue }

    if entry.name == rules.file_name {
      @read_file(id, entry.stat)
    } else if entry.stat.kind is :link {
      @links.push(Link { folder: id, name: entry.name })
    } else if entry.stat.kind is :folder {
      child = Child { name: entry.name, folder: @folders.size }
      @folders[id].children.push(child)
      @folders.push(Folder { path })
      @record_owner(child.folder, entry.stat)
    } else if entry.name == board_marker {
      @folders[id].has_marker = true
    }
  }
}

fn Scan.read_file(edit self, id: FolderId, stat: io.Stat) {
  path = @folders[id].file_path()
  @folders[id].file_state = :unreadable
  file = @parse(id, @read_bytes(id, path, stat)) catch e {
    reason = match e {
      io.Error(error) => "{error.reason}"
      LinkFault(_) => "it leads out of the tree"
      SyntaxError(error) => "line {error.line} {error.fault.message}"
    }

    return @note(id, path, reason)
  }

  @folders[id].file = file
  @folders[id].file_state = :parsed
}

// A board whose settings are unknown still has to keep them, so what it includes is held back.
fn Scan.parse(edit self, id: FolderId, contents: [u8]) -> RulesFile {
  {
    text = contents.utf8() else fail @root.error(@folders[id].file_path(), :not_utf8)
    RulesFile.parse(text)
  } catch e {
    @reserve_included(copy @folders[id].path, contents)
    fail e
  }
}

// A build reads other makefiles too, so what they include is held back. The entry is in `parent`,
// at any depth below the surveyed folder `id`. No link is followed.
fn Scan.search_for_includes(edit self, id: FolderId, parent: Str, entry: io.Entry) {
  path = join(parent, entry.name)
  {
    if entry.stat.kind is :file and entry.name.ends_with(".mk") {
      @reserve_included(parent, @root.read(path))
    } else if entry.stat.kind is :folder and not is_hidden(entry.name) {
      for inner in @root.list(path) { @search_for_includes(id, path, inner) }
    }
  } catch e {
    @note(id, path, "{e.reason}")
  }
}

// Holds back each rules.mk that's named by a makefile in the folder `holder`.
fn Scan.reserve_included(edit self, holder: Str, contents: [u8]) {
  starts = includes.starts(@top_path.display(), holder)
  named = includes.named_folders(system.decode_file_name(contents), starts, path => folder_at(path))
  @used_elsewhere.add_all(named)
}

// Most of the paths that are tried lead nowhere, since only one of them is what the build means.
fn folder_at(path: Str) -> Identity? {
  found = io.stat(system.any_path(path)) catch _ { return none }
  if found is some(stat) and stat.kind is :folder { identity(stat) } else { none }
}

// Contents are only ever read through `root`, which follows no link. So a planted link can't make
// the survey print a file from outside the tree. main's claims hold all the code to that.
fn Scan.read_bytes(edit self, id: FolderId, path: Str, stat: io.Stat) -> List<u8> {
  if stat.kind is not :link {
    if stat.kind is :file { @record_owner(id, stat) }
    return @root.read(path)
  }

  @folders[id].is_shared = true
  top_prefix = "{io.real_path(@top_path).trim_suffix("/")}/"
  absolute = io.real_path(@through_links(path))
  target = absolute.strip_prefix(top_prefix) else fail LinkFault.leaves_tree
  @root.read(target)
}

fn Scan.follow(edit self, link: Link) {
  path = join(@folders[link.folder].path, link.name)
  found = io.stat(@through_links(path)) catch e { return @note(link.folder, path, "{e.reason}") }
  target = found else return @note(link.folder, path, "it leads to nothing")
  if target.kind is not :folder {
    if link.name == board_marker { @folders[link.folder].has_marker = true }
    return
  }

  folder = @owners.get(identity(target))
    else return @note(link.folder, path, "it leads to a folder that isn't surveyed")
  @folders[link.folder].children.push(Child { name: link.name, folder })
}

// Holds back the file that a link leads to. Even a link that leads to nothing would come to life if
// a proposal created its target.
fn Scan.reserve_target(edit self, path: Str) {
  link = @through_links(path)

  // Nothing more can be learned of a link that can't be followed.
  found = io.stat(link) catch _ { return }
  if found is some(target) {
    if target.kind is :file { _ = @used_elsewhere.add(identity(target)) }
  } else {
    holder = missing_rules_holder(link) catch _ { return }
    if holder is some(folder) { _ = @used_elsewhere.add(identity(folder)) }
  }
}

// If `link` leads to a rules.mk that doesn't exist, returns the folder that would hold it. The
// kernel won't say where such a link ends, so it's followed a step at a time.
fn missing_rules_holder(link: Path) -> io.Stat? {
  var path = link.display()
  for _ in 0..=max_links {
    (parent, some(name)) = path.cut_last('/') else panic("the path begins with a folder")
    folder = io.real_path(system.any_path("{parent}/"))
    stored = file_details.link_target(system.any_path("{folder}/{name}")) catch e {
      if e.reason is not :missing or name != rules.file_name { return none }
      return io.stat(system.any_path(folder))
    }

    target = system.decode_file_name(stored)
    path = if target.starts_with("/") { target } else { "{folder}/{target}" }
  }

  none
}

// Only for asking the kernel where a link ends up. It may leave the tree and come back, as
// ../../keyboards/acme does, and an alias that was missed could have its board changed.
fn Scan.through_links(self, path: Str) -> Path {
  below = @top_path.inside(path) else panic("a path is made of names from listings")
  below.any_links()
}

fn Scan.record_owner(edit self, id: FolderId, stat: io.Stat) {
  if @owners.get(identity(stat)) is some(first) {
    @folders[first].is_shared = true
    @folders[id].is_shared = true
  } else {
    @owners[identity(stat)] = id
  }
}

fn Scan.note(edit self, id: FolderId, path: Str, reason: Str) {
  @folders[id].problems.push(Problem { path, reason })
}
