import file_details
import system { FakeDisk }

with Fs, Disk, FileInfo, FileControl = FakeDisk.new()

fn write(path: Str, text: Str) { Fs.write_file("kb/{path}", text) }

fn problems() -> List<Text> {
  scan("kb").flat_map(folder => folder.problems).map(problem => "{problem.path}: {problem.reason}")
}

test "folders are found with their files and markers" {
  write("acme/rules.mk", "A = 1\n")
  write("acme/pad/keyboard.json", "")
  write("acme/pad/readme.md", "")
  expect scan("kb") == [
    Folder { path: "", children: [Child { name: "acme", folder: 1 }] },
    Folder {
      path: "acme",
      file: RulesFile.parse("A = 1\n"),
      file_state: :parsed,
      children: [Child { name: "pad", folder: 2 }],
    },
    Folder { path: "acme/pad", has_marker: true },
  ]
}

test "hidden folders and keymaps are left out" {
  write(".git/rules.mk", "")
  write("pad/keymaps/default/rules.mk", "")
  expect scan("kb").map(folder => folder.path) == ["", "pad"]
}

test "what can't be read is recorded, and the scan goes on" {
  write("a/rules.mk", "A = 1\ninclude x\n")
  Fs.write_file("kb/b/rules.mk", [0xff])
  write("c/rules.mk/inner", "")
  write("d/rules.mk", "")
  write("e/rules.mk", "")
  write("f/rules.mk", "A = 1\n")
  file_details.chmod("kb/d/rules.mk", 0)
  file_details.chmod("kb/e", 0)
  expect problems() == [
    "a/rules.mk: line 2 isn't a plain assignment",
    "b/rules.mk: it isn't UTF-8 text",
    "c/rules.mk: it's a folder",
    "d/rules.mk: access is denied",
    "e: access is denied",
  ]

  expect scan("kb").map(folder => folder.file_state)
    == [:absent, :unreadable, :unreadable, :unreadable, :unreadable, :absent, :parsed]
}

test "a folder that can be listed but not entered isn't taken for an empty one" {
  write("a/b/rules.mk", "")
  file_details.chmod("kb/a", 0o400)
  expect problems() == ["a: access is denied"]
}

test "a missing top folder is a failure" {
  expect scan("kb") fails io.Error { reason: :missing, .. }
}

fn link(path: Path, target: Path) { file_details.make_symlink(target, path) }

test "an alias leads to the same folder however its target is spelled" {
  write("a/readme.md", "")
  write("b/pad/rules.mk", "")
  link("kb/a/old", each("../b/pad", "/here/kb/b/pad", "../../kb/b/pad/", "../c/pad"))
  link("kb/c", "b")
  folders = scan("kb")
  expect folders[1].children == [Child { name: "old", folder: 3 }]
  expect folders[3].path == "b/pad" and problems() == []
}

test "a link that can't be followed is a problem, and one to a plain file isn't" {
  write("a/keymaps/rules.mk", "")
  Fs.write_file("outside/secret", "PASSWORD = 1\n")
  link("kb/a/dangling", "nothing")
  link("kb/a/license", "../../outside/secret")
  link("kb/a/maps", "keymaps")
  link("kb/a/out", "../../outside")
  link("kb/a/rules.mk", "../../outside/secret")
  link("kb/a/self", "self")
  expect problems() == [
    "a/rules.mk: it leads out of the tree",
    "a/dangling: it leads to nothing",
    "a/maps: it leads to a folder that isn't surveyed",
    "a/out: it leads to a folder that isn't surveyed",
    "a/self: the path or the operation is invalid",
  ]
}

test "a file with two names is read by both, and both are marked as shared" (is_hard: Bool) {
  write("a/keyboard.json", "")
  write("b/rules.mk", "A = 1\n")
  write("c/rules.mk", "A = 1\n")
  if is_hard {
    file_details.make_hard_link("kb/b/rules.mk", "kb/a/rules.mk")
  } else {
    link("kb/a/rules.mk", "../b/rules.mk")
  }

  folders = scan("kb")
  expect folders[1].file.text == "A = 1\n"
  expect folders.map(folder => folder.is_shared) == [false, true, true, false]
}

test "a missing file that a link leads to is marked as shared, so that it's never created" {
  for name in ["a", "b", "c"] { write("{name}/keyboard.json", "") }
  Fs.write_file("outside/readme.md", "")
  link("kb/old", "b")
  link("kb/c/common.mk", "../b/rules.mk")
  link("outside/back", "../kb/c/common.mk")
  link(
    "kb/a/rules.mk",
    each("../b/rules.mk", "/here/kb/old/rules.mk", "../c/common.mk", "../../outside/back"),
  )

  expect scan("kb").map(folder => folder.is_shared) == [false, true, true, false]
}

test "a link that no new rules.mk would mend holds no other folder back" {
  for name in ["a", "b"] { write("{name}/keyboard.json", "") }
  link("kb/a/rules.mk", each("../b/other.mk", "../b/gone/rules.mk", "/rules.mk", "rules.mk"))
  expect scan("kb").map(folder => folder.is_shared) == [false, true, false]
}

test "a file is marked as shared whatever its second name is" {
  for name in ["a", "b"] { write("{name}/keyboard.json", "") }
  kind = each("link", "hard link", "link to a missing file")
  if kind != "link to a missing file" { write("b/rules.mk", "A = 1\n") }
  if kind == "hard link" {
    file_details.make_hard_link("kb/b/rules.mk", "kb/a/common.mk")
  } else {
    link("kb/a/common.mk", "../b/rules.mk")
  }

  expect scan("kb").map(folder => folder.is_shared) == [false, false, true]
}

test "only a file, or a link to one, is a keyboard.json" {
  write("file/keyboard.json", "")
  write("folder/keyboard.json/rules.mk", "")
  for name in ["to_file", "to_folder", "to_nothing"] { write("{name}/readme.md", "") }
  link("kb/to_file/keyboard.json", "../file/keyboard.json")
  link("kb/to_folder/keyboard.json", "../file")
  link("kb/to_nothing/keyboard.json", "nothing")

  folders = scan("kb")
  expect folders.filter(folder => folder.has_marker).map(folder => folder.path)
    == ["file", "to_file"]
  expect folders.filter(folder => folder.children.size == 1).map(folder => folder.path)
    == ["folder", "to_folder"]
  expect problems() == ["to_nothing/keyboard.json: it leads to nothing"]
}

// All that's printed comes from the scan. main's claims rule out a read that leaves no trace in it.
test "what a file outside the tree holds makes no difference, however it's reached" {
  write("a/readme.md", "")
  link("kb/door", "../private")
  for folder in ["private", "kb2"] { Fs.write_file("{folder}/rules.mk", "TOKEN = hunter2\n") }

  // The last of these begins with the tree's own name.
  outside = each("../../private", "/here/private", "../door", "../../kb2")
  if each(true, false) {
    write("a/rules.mk", "include {outside}/rules.mk\n")
  } else {
    name = each("rules.mk", "common.mk", "keyboard.json", ".hidden")
    ending = each("/rules.mk", "/missing.mk", "")
    link("kb/a/{name}", system.any_path("{outside}{ending}"))
  }

  folders = scan("kb")
  for folder in ["private", "kb2"] { Fs.write_file("{folder}/rules.mk", "not a rule\n") }
  expect scan("kb") == folders
}

fn shared_paths() -> List<Text> {
  scan("kb").filter(folder => folder.is_shared).map(folder => folder.path)
}

const includes_b = "include kb/b/rules.mk\n"

test "only a .mk file is searched for includes, and not in a hidden folder or through a link" {
  write("a/keyboard.json", "")
  write("b/rules.mk", "A = 1\n")
  for path in ["a/Makefile", "a/x.mk.old", "a/.old/x.mk", "a/keymaps/.old/x.mk", ".wip/x.mk"] {
    write(path, includes_b)
  }

  link("kb/a/post_rules.mk", "../.wip/x.mk")
  link("kb/a/keymaps/rules.mk", "../../.wip/x.mk")
  link("kb/a/keymaps/wip", "../../.wip")
  link("kb/a/keymaps/broken.mk", "nothing")
  link("kb/b/keymaps", "../.wip")
  expect shared_paths() == [] and problems() == []

  write(each("a/.mk", "a/keymaps/x/y/z.mk", "a/rules.mk/x.mk"), includes_b)
  expect shared_paths() == ["b"]
}

test "whatever another makefile has in it, it changes nothing else" (contents: List<u8>) {
  write("a/rules.mk", "A = 1\n")
  folders = scan("kb")
  for path in ["a/post_rules.mk", "a/keymaps/default/rules.mk"] {
    Fs.write_file("kb/{path}", contents + "\ninclude a\u{0}b/rules.mk\n".bytes)
  }

  expect scan("kb").map(folder => Folder { ..folder, is_shared: false }) == folders
}

test "a makefile or a keymap that's denied is a problem, and the rest is still read" {
  write("a/rules.mk", "A = 1\n")
  write("a/post_rules.mk", "")
  write("a/keymaps/default/rules.mk", "")
  write("a/keymaps/via/rules.mk", includes_b)
  write("b/rules.mk", "A = 1\n")
  denied = each("a/post_rules.mk", "a/keymaps/default/rules.mk", "a/keymaps/default", "a/keymaps")
  file_details.chmod(system.any_path("kb/{denied}"), 0)
  expect problems() == ["{denied}: access is denied"]
  expect scan("kb").map(folder => (folder.file_state, folder.problems.size))
    == [(:absent, 0), (:parsed, 1), (:parsed, 0)]
  expect shared_paths() == if denied == "a/keymaps" { [] } else { ["b"] }
}

test "the top's own file is known by the tree's real name, or the one that it was given by" {
  Fs.write_file("work/readme.md", "")
  link("work/boards", "../kb")
  write("a/post_rules.mk", "include {each("kb", "boards", "/here/kb")}/rules.mk\n")
  expect scan("work/boards")[top].is_shared
}
