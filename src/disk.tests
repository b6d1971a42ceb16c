import file_details
import system { FakeDisk }

with Fs, Disk, FileInfo, FileControl = FakeDisk.new()

fn write(path: Str, text: Str) { Fs.write_file("kb/{path}", text) }

fn problems() -> List<Text> {
  scan("kb").flat_map(folder => folder.problems).map(problem => "{problem.path}: {problem.reason}")
}

test "folders are found with their files and markers" {
  write("acme/rules.mk", "A = 1\n")
  write("acme/pad/keyboard.json", "")
  write("acme/pad/readme.md", "")
  expect scan("kb") == [
    Folder { path: "", children: [Child { name: "acme", folder: 1 }] },
    Folder {
      path: "acme",
      file: RulesFile.parse("A = 1\n"),
      file_state: :parsed,
      children: [Child { name: "pad", folder: 2 }],
    },
    Folder { path: "acme/pad", has_marker: true },
  ]
}

test "hidden folders and keymaps are left out" {
  write(".git/rules.mk", "")
  write("pad/keymaps/default/rules.mk", "")
  expect scan("kb").map(folder => folder.path) == ["", "pad"]
}

test "what can't be read is recorded, and the scan goes on" {
  write("a/rules.mk", "A = 1\ninclude x\n")
  Fs.write_file("kb/b/rules.mk", [0xff])
  write("c/rules.mk/inner", "")
  write("d/rules.mk", "")
  write("e/rules.mk", "")
  write("f/rules.mk", "A = 1\n")
  file_details.chmod("kb/d/rules.mk", 0)
  file_details.chmod("kb/e", 0)
  expect problems() == [
    "a/rules.mk: line 2 isn't a plain assignment",
    "b/rules.mk: it isn't UTF-8 text",
    "c/rules.mk: it's a folder",
    "d/rules.mk: access is denied",
    "e: access is denied",
  ]

  expect scan("kb").map(folder => folder.file_state)
    == [:absent, :unreadable, :unreadable, :unreadable, :unreadable, :absent, :parsed]
}

test "a folder that can be listed but not entered isn't taken for an empty one" {
  write("a/b/rules.mk", "")
  file_details.chmod("kb/a", 0o400)
  expect problems() == ["a: access is denied"]
}

test "a missing top folder is a failure" {
  expect scan("kb") fails io.Error { reason: :missing, .. }
}
