import cli
import file_details
import io
import ./characters { is_key, spaces_and_breaks }
import ./disk
import ./names { is_selected }
import ./patch { patch }
import ./plan { plan }
import ./report { report }
import ./rules { Rule }
import ./show { Listing }
import ./tree { Tree }

// Surveys the rules.mk files in a tree of keyboard folders. It changes nothing.
type Command =
  // print final settings, and where each came from
  | show(dir: cli.File, boards: List<Text>, Build)
  // explain which lines could be dropped or moved up, in all of DIR or just in FOLDERS
  | propose(dir: cli.File, folders: List<Text>)
  // print the proposal as a patch, to apply in DIR with patch -p1
  | patch(dir: cli.File, folders: List<Text>)

Command is cli.Cli

data Build {
  set: List<(Text, Text)>,  // show the boards as `make KEY=VALUE` would build them
}
  where set.all(((key, _)) => is_key(key)), "a key for --set has only letters, digits and _",
    set.all(((_, value)) => not value.has('$')), "a value for --set can't have a $"

Build is cli.Cli { set as "--set KEY=VALUE" }

// As in a file, make drops the space before a value.
fn Build.overrides(self) -> List<Rule> {
  @set.map(((key, value)) => Rule.unsplit(key, :set, value.trim_start_chars(spaces_and_breaks)))
}

fn Command.dir(self) -> cli.File {
  match self {
    :show(named, _, _) | :propose(named, _) | :patch(named, _) => named
  }
}

fn Command.names(self) -> List<Text> {
  match self {
    :show(_, names, _) | :propose(_, names) | :patch(_, names) => names
  }
}

const partly_read: u8 = 1
const cannot_start: u8 = 2
const output_lost: u8 = 3

data NoSuchBoard { name: Text }

// It's incomplete if a board that it shows can't be expanded.
data Output { bytes: List<u8>, is_complete: Bool = true }

fn output_of(command: Command, tree: Tree) -> Output {
  names = command.names()
  for name in names {
    if not tree.has_board(board => is_selected(board.name, [name])) { fail NoSuchBoard { name } }
  }

  match command {
    :show(_, _, build) => {
      Listing { text, is_expanded } = show.show(tree, names, build.overrides())
      Output { bytes: text.into_bytes(), is_complete: is_expanded }
    }
    :propose(_, _) => Output { bytes: report(plan(tree, names)).into_bytes() }
    :patch(_, _) => Output { bytes: patch(plan(tree, names)) }
  }
}

fn main() -> u8 {
  // A survey changes nothing on the disk.
  claim never uses files except [files.read]

  // It reads no file outside the tree. Contents and listings come only through an io.Folder, which
  // follows no link and can't be left. The other three calls only say where a path leads.
  claim never uses files except [
    io.Folder.open_to_read,
    io.Folder.list,
    io.Folder.read,
    io.Folder.stat,
    io.stat,
    io.real_path,
    file_details.link_target,
  ]

  // The only folder that's opened is the one on the command line.
  claim before io.Folder.open_to_read(opened) {
    any cli.read<Command>(_, _, _, _, _) returned command {
      identical(opened, command.dir().path())
    }
  }

  command = cli.read<Command>("settings-tree") catch e { return cli.report(e) }
  folders = disk.scan(command.dir().path()) catch e {
    return io.report(cannot_start, "settings-tree: {e}")
  }

  tree = Tree.new(folders)
  for problem in tree.problems() {
    io.print_error(show.line("settings-tree: can't read {problem.path}: {problem.reason}").trim())
  }

  output = output_of(command, tree) catch e {
    return io.report(cannot_start, "settings-tree: no board was found at {e.name}")
  }

  io.with_stdout(add => add(output.bytes)) catch e {
    return io.report(output_lost, "settings-tree: the output is incomplete: {e}")
  }

  if tree.unread.is_empty() and output.is_complete { 0 } else { partly_read }
}
